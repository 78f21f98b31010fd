// Scenes of posting, listing and revising tasks.
import json
import server/scenarios
import ../main { with_server }
import ./helpers { due_in, log_in_admin, refusal_of, task_body }

with scenarios

fn worded_task_body(title: Str, details: Str) -> Text {
  json.object()
    .put("title", title)
    .put("details", details)
    .put("topics", ["sql"])
    .put("guess", 1000)
    .put("due", due_in(9))
    .finish()
}

test "the board lists open tasks by deadline, a page at a time" {
  with_server(() => {
    lead = log_in_admin()
    ali = lead.enroll("ali", "junior")
    (later, sooner) = (lead.post_task(1100), lead.post_task(900, due_in(3)))
    first = ali.client.get("/tasks?limit=1")
    expect first.text_at("items.0.id") == sooner
      and first.json_at("items.0.is_close_to_deadline") == "true"
    second = ali.client.get("/tasks?limit=1&from={first.text_at("next")}")
    expect second.text_at("items.0.id") == later and second.int_at("items.0.difficulty") == 1100

    expect lead.client.post("/tasks/{sooner}/cancel", "").status() == 200
    expect refusal_of(lead.client.put("/tasks/{sooner}", task_body(900, due_in(3)))) == "not_open"
    expect ali.client.get("/tasks").int_at("items.size") == 1
    expect ali.client.get("/tasks?status=canceled").text_at("items.0.id") == sooner
  })
}

test "a page has 50 tasks, unless up to 200 are asked for" {
  with_server(() => {
    lead = log_in_admin()
    for _ in 0..51 { _ = lead.post_task(1000, due_in(9)) }
    (usual, largest) = (lead.client.get("/tasks"), lead.client.get("/tasks?limit=200"))
    expect usual.int_at("items.size") == 50 and usual.json_at("next") != "null"
    expect largest.int_at("items.size") == 51 and largest.json_at("next") == "null"
    for query in ["limit=0", "limit=201", "status=late"] {
      expect lead.client.get("/tasks?{query}").status() == 400
    }
  })
}

test "a task needs topics, a guess on the scale and a real date" {
  with_server(() => {
    lead = log_in_admin()
    for body in [
      task_body(399, due_in(3)),
      task_body(2601, due_in(3)),
      task_body(1000, "2027-02-30"),
      task_body(1000, due_in(3), []),
      task_body(1000, due_in(3), ["SQL"]),
      task_body(1000, due_in(3), ["go", "go"]),
    ] {
      expect lead.client.post("/tasks", body).status() == 400
    }
  })
}

test "a title has up to 200 characters and details up to 4,000, which a revision can erase" {
  with_server(() => {
    lead = log_in_admin()
    (title, details) = ("é".repeat(200), "é".repeat(4000))
    for body in [
      worded_task_body("{title}é", ""),
      worded_task_body("   ", ""),
      worded_task_body(title, "{details}é"),
    ] {
      expect lead.client.post("/tasks", body).status() == 400
    }

    posted = lead.client.post("/tasks", worded_task_body(title, details))
    expect posted.status() == 201
    path = "/tasks/{posted.text_at("id")}"
    saved = lead.client.get(path)
    expect saved.text_at("title") == title and saved.text_at("details") == details

    expect lead.client.put(path, task_body(1000, due_in(9))).status() == 200
    expect lead.client.get(path).text_at("details") == ""
  })
}

test "a task keeps its lead, whoever revises it" {
  with_server(() => {
    admin = log_in_admin()
    (lubna, task) = (admin.enroll("lubna", "lead"), admin.post_task(1000))
    for guess in [1000, 1200, 800] {
      revised = lubna.client.put("/tasks/{task}", task_body(guess, due_in(3)))
      expect revised.text_at("lead") == admin.id and revised.int_at("guess") == guess
    }
  })
}
