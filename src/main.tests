import json
import random
import tasks
import server/access_test { Customer }
import server/request_search
import server/scenarios { Reply, TestClient, anonymous, as_user, kill, start, wait }
import server/two_worlds
import ./model
import ./scenes/helpers {
  Team, User, due_in, log_in_admin, many_ratings, next_month, refusal_of, signed_in, task_body,
  team, thursday, topics_in,
}

with scenarios

fn with_server(scene: fn()) {
  scenarios.run(main, settings: ["ADMIN_NAME=admin", "ADMIN_PASSWORD=admin password"], scene)
}

// ## People

test "only the admin gives out roles" {
  with_server(() => {
    admin = log_in_admin()
    (lead, ali) = (admin.enroll("lubna", "lead"), signed_in("/join", "ali"))
    expect ali.set_role(ali.id, "lead").status() == 403
    expect lead.set_role(ali.id, "junior").status() == 403
    expect admin.set_role("nobody", "junior").status() == 404
    expect admin.set_role(ali.id, "boss").status() == 400
    expect admin.set_role(ali.id, "junior").text_at("name") == "ali"
  })
}

test "the team can see who is on it, until they leave" {
  with_server(() => {
    admin = log_in_admin()
    ali = admin.enroll("ali", "junior")
    expect ali.client.get("/people").int_at("items.size") == 2
    expect admin.set_role(ali.id, "former").status() == 200
    expect ali.client.get("/people").status() == 403
  })
}

test "someone who joins sees nothing yet, and nobody else can take their name" {
  with_server(() => {
    listed = signed_in("/join", "zara").client.get("/tasks")
    expect listed.status() == 403 and listed.text_at("error") == "no_role"
    again = anonymous().post("/join", "name=zara&password=another+password", :form)
    expect refusal_of(again) == "taken"
  })
}

test "logging out ends the session" {
  with_server(() => {
    ali = team().ali
    expect ali.client.get("/tasks").status() == 200
    _ = ali.client.post("/logout", "")
    expect ali.client.get("/tasks").status() == 401
  })
}

test "the admin can replace the password that came from the settings" {
  with_server(() => {
    admin = log_in_admin()
    change = `{"old_password":"admin password","new_password":"a new long password"}`
    renewed = as_user("admin").with_login(admin.client.post("/password", change))
    expect admin.client.get("/people").status() == 401 and renewed.get("/people").status() == 200

    kill()
    start([])
    expect anonymous().post("/login", "name=admin&password=admin+password", :form).status() == 401
  })
}

// A new name in the settings adds an admin beside the first.
fn add_admin(name: Str) -> User {
  start(["ADMIN_NAME={name}", "ADMIN_PASSWORD={name} password"])
  signed_in("/login", name)
}

test "an admin who is no longer a lead can't let themself back in, or put out their successor" {
  role = each("former", "junior", "mentor")
  with_server(() => {
    (replaced, successor) = (log_in_admin(), add_admin("sara"))
    expect successor.set_role(replaced.id, role).status() == 200
    expect replaced.set_role(replaced.id, "lead").status() == 403
    expect replaced.set_role(successor.id, "former").status() == 403
    expect successor.set_role(replaced.id, "lead").status() == 200
  })
}

test "an admin can't step down, which could leave nobody to give out roles" {
  with_server(() => {
    admin = log_in_admin()
    for role in ["former", "junior", "mentor"] {
      expect admin.set_role(admin.id, role).text_at("error") == "own_role"
    }

    expect admin.set_role(admin.id, "lead").status() == 200
  })
}

test "when two admins put each other out at once, one of them stays" {
  with_server(() => {
    admins = [log_in_admin(), add_admin("sara")]
    replies = simulate(
      only: [],
      () => tasks.map_index(2, i => admins[i].set_role(admins[1 - i].id, "former")),
    )
    expect replies.map(reply => reply.status()).sorted() == [200, 403]
  })
}

// ## Mentors

test "a lead rates a mentor, who then sets their own places" {
  with_server(() => {
    lead = log_in_admin()
    (maha, omar) = (lead.enroll("maha", "mentor"), lead.enroll("omar", "mentor"))
    expect maha.appoint(maha, 1).status() == 403 and maha.set_places(maha, 1).status() == 404
    expect lead.appoint(maha, 1, `{"sql":3001}`).status() == 400
    expect lead.appoint(maha, 1, `{"SQL":1800}`).status() == 400
    expect lead.appoint(maha, 1).int_at("ratings.sql") == 1800
    expect maha.set_places(maha, 3).status() == 200 and omar.set_places(maha, 0).status() == 403
    expect omar.client.get("/mentors").int_at("items.0.places") == 3
  })
}

test "rating a mentor replaces all their ratings, within 100 topics and 100 places" {
  with_server(() => {
    Team { lead, maha, .. } = team()
    expect lead.appoint(maha, 100, `{"go":1500}`).json_at("ratings") == `{"go":1500}`
    listed = lead.client.get("/mentors")
    expect listed.json_at("items.0.ratings") == `{"go":1500}`
      and listed.int_at("items.0.places") == 100

    expect lead.appoint(maha, 101).status() == 400
    expect lead.appoint(maha, 1, many_ratings(101)).status() == 400
    expect lead.client.get("/mentors").body == listed.body
  })
}

test "juniors and people who have left aren't mentors" {
  with_server(() => {
    admin = log_in_admin()
    maha = admin.enroll("maha", "mentor")
    for role in ["junior", "former"] {
      expect admin.set_role(maha.id, "mentor").status() == 200
      expect admin.appoint(maha, 1).status() == 200
      expect admin.set_role(maha.id, role).status() == 200
      expect admin.client.get("/mentors").int_at("items.size") == 0
      expect admin.appoint(maha, 1).text_at("error") == "cannot_mentor"
    }
  })
}

// ## Tasks

fn worded_task_body(title: Str, details: Str) -> Text {
  json.object()
    .put("title", title)
    .put("details", details)
    .put("topics", ["sql"])
    .put("guess", 1000)
    .put("due", due_in(9))
    .finish()
}

test "the board lists open tasks by deadline, a page at a time" {
  with_server(() => {
    lead = log_in_admin()
    ali = lead.enroll("ali", "junior")
    (later, sooner) = (lead.post_task(1100), lead.post_task(900, thursday))
    first = ali.client.get("/tasks?limit=1")
    expect first.text_at("items.0.id") == sooner
      and first.json_at("items.0.is_close_to_deadline") == "true"
    second = ali.client.get("/tasks?limit=1&from={first.text_at("next")}")
    expect second.text_at("items.0.id") == later and second.int_at("items.0.difficulty") == 1100

    expect lead.client.post("/tasks/{sooner}/cancel", "").status() == 200
    expect lead.client.put("/tasks/{sooner}", task_body(900, thursday)).status() == 409
    expect ali.client.get("/tasks").int_at("items.size") == 1
    expect ali.client.get("/tasks?status=canceled").text_at("items.0.id") == sooner
  })
}

test "a page has 50 tasks, unless up to 200 are asked for" {
  with_server(() => {
    lead = log_in_admin()
    for _ in 0..51 { _ = lead.post_task(1000, due_in(9)) }
    (usual, largest) = (lead.client.get("/tasks"), lead.client.get("/tasks?limit=200"))
    expect usual.int_at("items.size") == 50 and usual.json_at("next") != "null"
    expect largest.int_at("items.size") == 51 and largest.json_at("next") == "null"
    for query in ["limit=0", "limit=201", "status=late"] {
      expect lead.client.get("/tasks?{query}").status() == 400
    }
  })
}

test "a task needs topics, a guess on the scale and a real date" {
  with_server(() => {
    lead = log_in_admin()
    for body in [
      task_body(399, thursday),
      task_body(2601, thursday),
      task_body(1000, "2027-02-30"),
      task_body(1000, thursday, []),
      task_body(1000, thursday, ["SQL"]),
      task_body(1000, thursday, ["go", "go"]),
    ] {
      expect lead.client.post("/tasks", body).status() == 400
    }
  })
}

test "a title has up to 200 characters and details up to 4,000, which a revision can erase" {
  with_server(() => {
    lead = log_in_admin()
    (title, details) = ("é".repeat(200), "é".repeat(4000))
    for body in [
      worded_task_body("{title}é", ""),
      worded_task_body("   ", ""),
      worded_task_body(title, "{details}é"),
    ] {
      expect lead.client.post("/tasks", body).status() == 400
    }

    posted = lead.client.post("/tasks", worded_task_body(title, details))
    expect posted.status() == 201
    path = "/tasks/{posted.text_at("id")}"
    saved = lead.client.get(path)
    expect saved.text_at("title") == title and saved.text_at("details") == details

    expect lead.client.put(path, task_body(1000, due_in(9))).status() == 200
    expect lead.client.get(path).text_at("details") == ""
  })
}

test "a task keeps its lead, whoever revises it" {
  with_server(() => {
    admin = log_in_admin()
    (lubna, task) = (admin.enroll("lubna", "lead"), admin.post_task(1000))
    for guess in [1000, 1200, 800] {
      revised = lubna.client.put("/tasks/{task}", task_body(guess, thursday))
      expect revised.text_at("lead") == admin.id and revised.int_at("guess") == guess
    }
  })
}

// ## Offers

test "one junior gets the mentor's place, and the next is told why they didn't" {
  with_server(() => {
    Team { lead, maha, ali, bilal } = team()
    (hard, _, easy) =
      (lead.post_task(1100), lead.post_task(1100), lead.post_task(900, topics: ["sql", "go"]))
    stretch = ali.ask()
    expect stretch.status() == 201
      and stretch.text_at("task.id") == hard
      and stretch.text_at("mentor") == maha.id
    expect stretch.text_at("reason")
      == "This is a stretch. It's rated 1100 and you're rated 1000 in sql, so your predicted chance is 36%. There are 31 days left, and maha has a place to mentor you."
    for user in [lead, maha] {
      expect user.client.get("/mentors").int_at("items.0.places_taken") == 1
    }

    listed = bilal.client.get("/mentors")
    expect listed.int_at("items.0.places") == 1 and not listed.contains("places_taken")

    routine = bilal.ask()
    expect routine.text_at("task.id") == easy and routine.json_at("mentor") == "null"
    expect routine.text_at("reason")
      == "This is within your level. It's rated 900 and you're rated 1000 in sql, your weakest of its topics, so your predicted chance is 64%. No qualified mentor has a free place for the tasks just above your level."
  })
}

test "a junior is told whether the harder tasks are missing or too far above them" {
  with_server(() => {
    Team { lead, ali, .. } = team()
    empty = ali.ask()
    expect refusal_of(empty) == "nothing_suits"
    expect empty.text_at("message")
      == "No open task suits you right now. There's no open task above your level for you."

    _ = lead.post_task(1151, due_in(9))
    too_hard = ali.ask()
    expect refusal_of(too_hard) == "nothing_suits"
    expect too_hard.text_at("message")
      == "No open task suits you right now. The harder tasks are too far above your level."
  })
}

test "asking again shows the same offer, and its task can't be changed meanwhile" {
  with_server(() => {
    Team { lead, ali, .. } = team()
    (task, _) = (lead.post_task(1000, thursday), lead.post_task(1000))
    (first, second) = (ali.ask(), ali.ask())
    expect first.text_at("reason").starts_with("This is due on 2027-03-04 and is within your level")
    expect second.status() == 200 and second.text_at("id") == first.text_at("id")
    expect lead.client.put("/tasks/{task}", task_body(2000, thursday)).status() == 409
    expect lead.client.post("/tasks/{task}/cancel", "").status() == 409
  })
}

test "a task stops being a stretch when the day turns in Lahore" {
  with_server(() => {
    Team { lead, maha, ali, bilal } = team()
    expect lead.set_places(maha, 2).status() == 200
    for _ in 0..2 { _ = lead.post_task(1100, "2027-03-05") }
    wait(9h + 50m)
    expect ali.ask().text_at("kind") == "stretch"
    wait(10m)
    refusal = bilal.ask()
    expect refusal.status() == 409 and refusal.text_at("error") == "nothing_suits"
    expect refusal.text_at("message")
      == "No open task suits you right now. The tasks just above your level are too close to their deadlines."
  })
}

test "juniors who ask at once don't share a task or a mentor's last place" {
  with_server(() => {
    Team { lead, ali, bilal, .. } = team()
    juniors = [ali, bilal, lead.enroll("zara", "junior")]
    for guess in [1100, 1100, 900] { _ = lead.post_task(guess) }
    replies = simulate(only: [], () => tasks.map_index(3, i => juniors[i].ask()))
    answers =
      replies.map(reply => reply.text_at(if reply.status() == 201 { "kind" } else { "error" }))
    expect answers.sorted() == ["nothing_suits", "routine", "stretch"]
  })
}

test "declining frees the task and the mentor, and it isn't offered to that junior again" {
  with_server(() => {
    Team { lead, ali, bilal, .. } = team()
    task = lead.post_task(1100)
    offer = ali.ask().text_at("id")
    expect bilal.end_offer(offer, "decline").status() == 404
    wait(59m)
    expect ali.end_offer(offer, "decline").text_at("task.status") == "open"
    expect ali.ask().status() == 409 and bilal.ask().text_at("task.id") == task

    // The old offer can't be used to take the task from Bilal.
    expect ali.end_offer(offer, "decline").text_at("error") == "ended"
    expect lead.end_offer(offer, "withdraw").text_at("error") == "ended"
  })
}

test "a declined task isn't offered to that junior again, even once it's revised" {
  with_server(() => {
    Team { lead, ali, bilal, .. } = team()
    task = lead.post_task(1000, due_in(9))
    expect ali.end_offer(ali.ask().text_at("id"), "decline").status() == 200
    revision = task_body(900, due_in(2))
    expect lead.client.put("/tasks/{task}", revision).status() == 200
    expect refusal_of(ali.ask()) == "nothing_suits"

    offer = bilal.ask()
    expect offer.text_at("task.id") == task and offer.text_at("kind") == "urgent"
    expect refusal_of(lead.client.put("/tasks/{task}", revision)) == "not_open"
  })
}

test "after an hour, only a lead can take a task back" {
  with_server(() => {
    Team { lead, ali, .. } = team()
    task = lead.post_task(1100)
    offer = ali.ask().text_at("id")
    wait(61m)
    expect ali.end_offer(offer, "decline").text_at("error") == "too_late"
    expect lead.end_offer(offer, "withdraw").text_at("status") == "withdrawn"
    expect ali.ask().text_at("task.id") == task
  })
}

test "nobody is given a role that can't carry on their stretch" {
  with_server(() => {
    Team { lead, maha, ali, .. } = team()
    _ = lead.post_task(1100)
    offer = ali.ask().text_at("id")
    for (user, role) in [(maha, "former"), (maha, "junior"), (ali, "mentor"), (ali, "lead")] {
      expect lead.set_role(user.id, role).text_at("error") == "busy"
    }

    expect lead.set_role(maha.id, "lead").status() == 200  // A lead can go on mentoring.
    expect lead.end_offer(offer, "withdraw").status() == 200
    for user in [maha, ali] { expect lead.set_role(user.id, "former").status() == 200 }
  })
}

// ## Outcomes

test "a success raises the junior, which brings a harder task in reach" {
  with_server(() => {
    Team { lead, ali, .. } = team()
    (_, harder) = (lead.post_task(1100), lead.post_task(1180))
    done = lead.judge(ali.ask().text_at("id"), "succeeded")
    expect done.json_at("rating_changes") == `[{"topic":"sql","before":1000,"after":1026}]`
    expect done.text_at("task.status") == "done"

    kill()
    start([])
    next = ali.ask()
    expect next.text_at("task.id") == harder
      and next.int_at("level") == 1026
      and next.int_at("difficulty") == 1170
  })
}

test "a failure puts the task back for someone else, and moves the bias of the lead who guessed" {
  with_server(() => {
    Team { lead, ali, bilal, .. } = team()
    lubna = lead.enroll("lubna", "lead")
    (task, others) = (lubna.post_task(1100), lead.post_task(2000))
    offer = ali.ask().text_at("id")
    expect lead.judge(offer, "failed").int_at("rating_changes.0.after") == 986
    expect ali.ask().status() == 409
    retry = bilal.ask()
    expect retry.text_at("task.id") == task and retry.int_at("difficulty") == 1106
    expect lead.client.get("/tasks/{others}").int_at("difficulty") == 2000
    expect lead.judge(offer, "failed").text_at("error") == "ended"
  })
}

test "at a chance of 99%, a success earns nothing and a failure costs 40" {
  with_server(() => {
    Team { lead, ali, .. } = team()
    _ = lead.rate(ali.id, `{"sql":1800}`)
    _ = lead.post_task(900, due_in(9))
    expect ali.attempt(lead, "succeeded").int_at("chance_percent") == 99
    expect topics_in(ali.progress()) == ["sql 1800 0 {lead.id}"] and lead.bias() == 0

    _ = lead.post_task(900, due_in(9))
    _ = ali.attempt(lead, "failed")
    expect topics_in(ali.progress()) == ["sql 1760 -40 {lead.id}"] and lead.bias() == 16
  })
}

test "near a deadline, it's the corrected guess that a junior has to match" {
  with_server(() => {
    Team { lead, ali, bilal, .. } = team()
    _ = lead.post_task(1000, thursday)
    expect lead.judge(ali.ask().text_at("id"), "failed").int_at("task.difficulty") == 1008
    expect bilal.ask().text_at("error") == "nothing_suits"
  })
}

test "raising another lead's guess keeps their bias, so the task gets harder" {
  with_server(() => {
    Team { lead, ali, bilal, .. } = team()
    lubna = lead.enroll("lubna", "lead")
    failed = lead.post_task(1000, due_in(9))
    _ = bilal.attempt(lead, "failed")
    expect lead.client.post("/tasks/{failed}/cancel", "").status() == 200
    task = lead.post_task(995, due_in(2))
    expect lead.client.get("/tasks/{task}").int_at("difficulty") == 1003

    revised = lubna.client.put("/tasks/{task}", task_body(1000, due_in(2)))
    expect revised.int_at("difficulty") == 1008
    expect revised.text_at("lead") == lead.id and refusal_of(ali.ask()) == "nothing_suits"

    _ = lead.rate(ali.id, `{"sql":1008}`)
    offer = ali.ask()
    expect offer.text_at("kind") == "urgent"
    expect lubna.judge(offer.text_at("id"), "succeeded").status() == 200
    expect lead.client.get("/outcomes").text_at("items.1.lead") == lead.id
    expect lead.bias() == 0 and lubna.bias() == 0
  })
}

test "when two leads judge an offer as its junior declines it, only one counts" {
  with_server(() => {
    Team { lead, ali, .. } = team()
    lubna = lead.enroll("lubna", "lead")
    _ = lead.post_task(1100)
    offer = ali.ask().text_at("id")
    replies = simulate(only: [], () => tasks.map_index(3, i => match i {
      0 => lead.judge(offer, "succeeded")
      1 => lubna.judge(offer, "failed")
      else => ali.end_offer(offer, "decline")
    }))

    expect replies.map(reply => reply.status()).sorted() == [200, 409, 409]
  })
}

// ## Tasks with several topics

// Ali tries a task of this difficulty, which includes the lead's bias.
fn Team.try_task(self, topics: List<Text>, difficulty: Int, verdict: Str) -> Reply {
  _ = @lead.post_task(difficulty - @lead.bias(), topics: topics)
  judged = @ali.attempt(@lead, verdict)
  expect judged.int_at("difficulty") == difficulty
  judged
}

// Raises Ali from 1000, by the 20 points that a task at their own level earns.
fn Team.train(self, topic: Text, target: Int) {
  for rating in 1000..target by 20 { _ = @try_task([topic], rating, "succeeded") }
}

test "a failure costs a strong topic little, and every new outcome has formula 2" {
  with_server(() => {
    staff = team()
    staff.train("sql", 1400)
    bias = staff.lead.bias()
    expect staff.try_task(["sql", "go"], 1000, "failed").json_at("rating_changes")
      == `[{"topic":"sql","before":1400,"after":1396},{"topic":"go","before":1000,"after":980}]`
    expect staff.ali.ratings() == "go 980, sql 1396" and staff.lead.bias() == bias + 8

    outcomes = staff.lead.client.get("/outcomes")
    for i in 0..21 { expect outcomes.int_at("items.{i}.formula") == 2 }
  })
}

test "a failed stretch costs each topic by its own chance" {
  with_server(() => {
    staff = team()
    _ = staff.lead.appoint(staff.maha, 1, `{"sql":1800,"css":1800,"go":1800}`)
    staff.train("sql", 1400)
    staff.train("css", 1100)
    bias = staff.lead.bias()
    expect staff.try_task(["sql", "css", "go"], 1100, "failed").text_at("kind") == "stretch"
    expect staff.ali.ratings() == "css 1089, go 986, sql 1397" and staff.lead.bias() == bias + 6
  })
}

test "topics that tie for the weakest each lose in full" {
  with_server(() => {
    staff = team()
    _ = staff.try_task(["sql", "go"], 900, "failed")
    expect staff.ali.ratings() == "go 974, sql 974"
  })
}

test "a loss of six and a half points is rounded up" {
  with_server(() => {
    staff = team()
    staff.train("sql", 1280)
    _ = staff.try_task(["sql", "go"], 980, "failed")
    expect staff.ali.ratings() == "go 979, sql 1273"
  })
}

test "doing as predicted on mixed tasks leaves a strong topic where it was" {
  with_server(() => {
    staff = team()
    staff.train("sql", 1400)
    bias = staff.lead.bias()
    for _ in 0..10 {
      _ = staff.try_task(["sql", "go"], 1000, "failed")
      _ = staff.try_task(["sql", "go"], 980, "succeeded")
    }

    expect staff.ali.ratings() == "go 1000, sql 1400" and staff.lead.bias() == bias
  })
}

// ## Progress

test "a junior sees their ratings, and each offer with its reason" {
  with_server(() => {
    Team { lead, ali, .. } = team()
    _ = lead.post_task(1100)
    _ = lead.post_task(1000, topics: ["go"])
    first = ali.ask()
    _ = lead.judge(first.text_at("id"), "succeeded")
    _ = lead.judge(ali.ask().text_at("id"), "failed")

    progress = ali.client.get("/people/{ali.id}/progress")
    expect progress.json_at("topics")
      == `[{"topic":"go","rating":980,"gained":-20,"set_by":null},{"topic":"sql","rating":1026,"gained":26,"set_by":null}]`
    expect progress.int_at("succeeded") == 1
      and progress.int_at("failed") == 1
      and progress.int_at("stretches_succeeded") == 1

    history = ali.client.get("/people/{ali.id}/offers")
    expect history.text_at("items.0.status") == "failed"
    expect history.text_at("items.1.reason") == first.text_at("reason")
    expect history.json_at("items.1.rating_changes")
      == `[{"topic":"sql","before":1000,"after":1026}]`
  })
}

test "an offer is only shown to its junior, its mentor and the leads" {
  with_server(() => {
    Team { lead, maha, ali, bilal } = team()
    _ = lead.post_task(1100)
    offer = ali.ask().text_at("id")
    expect lead.client.get("/offers").text_at("items.0.id") == offer
    expect maha.client.get("/people/{maha.id}/offers").text_at("items.0.id") == offer
    for path in ["/people/{ali.id}/progress", "/people/{ali.id}/offers"] {
      expect lead.client.get(path).status() == 200
      expect bilal.client.get(path).status() == 403 and maha.client.get(path).status() == 403
    }

    // A mentor who is made a junior gets no credit for Ali's work, and no longer sees it.
    _ = lead.judge(offer, "succeeded")
    expect lead.client.get("/offers").int_at("items.size") == 0
    expect lead.set_role(maha.id, "junior").status() == 200
    expect maha.client.get("/people/{maha.id}/offers").int_at("items.size") == 0
    expect maha.client.get("/people/{maha.id}/progress").int_at("succeeded") == 0
  })
}

// ## Handovers

test "takers come in the order of the people, a page at a time, without those who have left" {
  with_server(() => {
    Team { lead, ali, .. } = team()
    _ = lead.enroll("omar", "former")
    _ = lead.enroll("zara", "junior")
    task = lead.post_task(900, thursday)
    for limit in [1, 50] {
      expect lead.takers(task, limit) == ["maha cover", "ali urgent", "bilal urgent", "zara urgent"]
    }

    expect lead.client.get("/tasks/{task}/takers").text_at("items.1.id") == ali.id
    expect lead.client.get("/tasks/nothing/takers").status() == 404
  })
}

test "a stretch is handed to another junior with its mentor's place, and they can't decline it" {
  with_server(() => {
    Team { lead, maha, ali, bilal } = team()
    lubna = lead.enroll("lubna", "lead")
    task = lead.post_task(1100, due_in(4))
    expect ali.ask().json_at("handed_by") == "null"
    expect lead.risks().is_empty() and lead.takers(task) == ["maha cover", "bilal stretch"]
    expect refusal_of(lubna.hand(task, ali.id)) == "busy"

    handed = lubna.hand(task, bilal.id)
    offer = handed.text_at("id")
    expect handed.status() == 201 and handed.text_at("kind") == "stretch"
    expect handed.text_at("junior") == bilal.id
      and handed.json_at("senior") == "null"
      and handed.text_at("mentor") == maha.id
      and handed.text_at("handed_by") == lubna.id
    expect handed.text_at("reason")
      == "lubna handed you this task. It's rated 1100 and you're rated 1000 in sql, so your predicted chance is 36%. It's a stretch, and maha will mentor you."
    expect ali.latest_offer().text_at("items.0.status") == "withdrawn"
    expect ali.ratings() == "" and lead.places_taken() == 1  // Ali is still at the starting 1000.

    shown = bilal.ask()
    expect shown.status() == 200 and shown.body == handed.body
    expect bilal.latest_offer().text_at("items.0.id") == offer
    expect lead.client.get("/offers").text_at("items.0.id") == offer
    expect refusal_of(bilal.end_offer(offer, "decline")) == "handed_over"
    expect ali.end_offer(offer, "decline").status() == 404

    // Once it's close to its deadline, it can't go back to Ali.
    wait(24h)
    expect lead.risks() == ["{task} stretch_close {offer}"]
    expect refusal_of(lubna.hand(task, ali.id)) == "too_hard"
    expect bilal.latest_offer().text_at("items.0.status") == "active"
    expect refusal_of(bilal.end_offer(offer, "decline")) == "handed_over"
    expect lubna.hand(task, maha.id).text_at("kind") == "cover"
    expect bilal.latest_offer().text_at("items.0.status") == "withdrawn"
    expect lead.places_taken() == 0 and lead.risks().is_empty()
  })
}

test "a junior can be handed a task that they declined, and its outcome counts" {
  with_server(() => {
    Team { lead, ali, bilal, .. } = team()
    task = lead.post_task(900, due_in(9))
    for junior in [ali, bilal] {
      expect lead.risks().is_empty()
      expect junior.end_offer(junior.ask().text_at("id"), "decline").status() == 200
    }

    expect lead.risks() == ["{task} out_of_reach null"]
    handed = lead.hand(task, ali.id)
    expect handed.text_at("kind") == "routine" and handed.json_at("mentor") == "null"
    _ = lead.judge(handed.text_at("id"), "succeeded")
    expect ali.ratings() == "sql 1014" and lead.bias() == -6
    outcomes = lead.client.get("/outcomes")
    expect outcomes.text_at("items.0.offer") == handed.text_at("id")
      and outcomes.int_at("items.0.formula") == 2
    expect lead.client.get("/replay").json_at("matches") == "true"
  })
}

test "a lead's choice overrides the order of tasks and a failure, but not the junior's reach" {
  with_server(() => {
    Team { lead, ali, bilal, .. } = team()
    urgent = lead.post_task(800, thursday)
    expect refusal_of(lead.hand(lead.post_task(1151), bilal.id)) == "too_hard"
    expect lead.hand(lead.post_task(1150), bilal.id).text_at("kind") == "stretch"
    expect ali.attempt(lead, "failed").text_at("task.id") == urgent
    expect lead.hand(urgent, ali.id).text_at("kind") == "urgent"
  })
}

test "a handover only frees the place that its own task takes" {
  with_server(() => {
    Team { lead, maha, ali, bilal } = team()
    (older, newer) = (lead.post_task(1100, due_in(9)), lead.post_task(1100, due_in(9)))
    expect ali.ask().text_at("task.id") == older
    expect lead.risks().is_empty()  // Maha's place is only taken for now.
    expect refusal_of(lead.hand(newer, bilal.id)) == "no_mentor"
    expect refusal_of(lead.hand(newer, ali.id)) == "busy"
    _ = lead.set_places(maha, 0)
    expect lead.risks() == ["{newer} out_of_reach null"]
    expect refusal_of(lead.hand(older, bilal.id)) == "no_mentor"
    expect ali.latest_offer().text_at("items.0.status") == "active"

    // Covers need no place, and there's no limit on them.
    for task in [older, newer] { expect lead.hand(task, maha.id).status() == 201 }
    history = maha.client.get("/people/{maha.id}/offers")
    for i in 0..2 {
      expect history.text_at("items.{i}.senior") == maha.id
        and history.text_at("items.{i}.status") == "active"
    }
  })
}

test "a mentor covers a task that a failure put above every junior, and no rating moves" {
  with_server(() => {
    Team { lead, maha, ali, bilal } = team()
    task = lead.post_task(1000, due_in(2))
    offer = ali.ask().text_at("id")
    expect lead.risks().is_empty()
    expect lead.judge(offer, "failed").int_at("task.difficulty") == 1008
    expect lead.risks() == ["{task} unclaimed null"]
    expect ali.ratings() == "sql 980" and lead.takers(task) == ["maha cover"]
    for user in [ali, bilal, lead] { expect refusal_of(lead.hand(task, user.id)) == "too_hard" }

    cover = lead.hand(task, maha.id)
    expect cover.status() == 201 and cover.text_at("kind") == "cover"
    expect cover.int_at("level") == 1800 and cover.int_at("difficulty") == 1008
    expect cover.text_at("senior") == maha.id and cover.text_at("handed_by") == lead.id
    expect cover.json_at("junior") == "null" and cover.json_at("mentor") == "null"
    expect cover.text_at("reason")
      == "admin handed you this task. It's rated 1008 and you're rated 1800 in sql, so your predicted chance is 99%."
    expect lead.client.get("/offers").text_at("items.0.id") == cover.text_at("id")
    expect lead.risks().is_empty()
    expect lead.places_taken() == 0 and refusal_of(lead.hand(task, maha.id)) == "busy"
    expect refusal_of(lead.set_role(maha.id, "junior")) == "busy"

    kill()
    start([])
    done = lead.judge(cover.text_at("id"), "succeeded")
    expect done.text_at("task.status") == "done" and done.json_at("rating_changes") == "[]"
    expect lead.bias() == 8 and lead.client.get("/outcomes").int_at("items.size") == 1
    expect lead.client.get("/replay").json_at("matches") == "true"
    expect lead.takers(task).is_empty() and refusal_of(lead.hand(task, maha.id)) == "finished"
  })
}

test "a cover needs the task's rating in every topic, and its level is the weakest" {
  with_server(() => {
    Team { lead, maha, .. } = team()
    task = lead.post_task(900, topics: ["sql", "go"])
    expect refusal_of(lead.hand(task, maha.id)) == "too_hard"
    _ = lead.appoint(lead, 0, `{"sql":1500,"go":899}`)
    expect refusal_of(lead.hand(task, lead.id)) == "too_hard"
    _ = lead.appoint(lead, 0, `{"sql":1500,"go":900}`)
    expect lead.hand(task, lead.id).int_at("level") == 900
  })
}

test "a cover can't be declined, and one that's withdrawn or failed opens its task again" {
  with_server(() => {
    Team { lead, maha, ali, .. } = team()
    task = lead.post_task(900)
    cover = lead.hand(task, maha.id).text_at("id")
    expect refusal_of(maha.end_offer(cover, "decline")) == "handed_over"
    expect lead.end_offer(cover, "decline").status() == 403
    expect ali.end_offer(cover, "decline").status() == 404
    expect maha.judge(cover, "succeeded").status() == 403
    expect lead.end_offer(cover, "withdraw").text_at("task.status") == "open"
    expect refusal_of(maha.end_offer(cover, "decline")) == "ended"

    failed = lead.judge(lead.hand(task, maha.id).text_at("id"), "failed")
    expect failed.text_at("task.status") == "open" and failed.int_at("task.difficulty") == 900
    expect lead.client.get("/replay").int_at("outcomes") == 0
  })
}

test "a mentor who is made a junior has their covers in their history, but not their progress" {
  with_server(() => {
    Team { lead, maha, .. } = team()
    for verdict in ["succeeded", "failed"] {
      _ = lead.judge(lead.hand(lead.post_task(900), maha.id).text_at("id"), verdict)
    }

    expect lead.set_role(maha.id, "junior").status() == 200
    expect maha.client.get("/people/{maha.id}/offers").int_at("items.size") == 2
    expect maha.client.get("/people/{maha.id}/progress").body
      == `{"topics":[],"succeeded":0,"failed":0,"stretches_succeeded":0}`
    expect refusal_of(maha.ask()) == "nothing_suits"  // They failed the task that's open.
  })
}

test "a handover needs a known task and someone on the team, and then an unfinished task" {
  with_server(() => {
    Team { lead, ali, .. } = team()
    (canceled, _) = (lead.post_task(2000), lead.post_task(900))
    _ = lead.client.post("/tasks/{canceled}/cancel", "")
    expect lead.hand("nothing", ali.id).status() == 404
    for person in ["nobody", lead.enroll("omar", "former").id, signed_in("/join", "zara").id] {
      expect lead.hand(canceled, person).status() == 404
    }

    expect ali.ask().status() == 201 and refusal_of(lead.hand(canceled, ali.id)) == "finished"
  })
}

test "when two leads hand a task over as a junior asks for it, one person ends up with it" {
  with_server(() => {
    Team { lead, ali, bilal, .. } = team()
    (lubna, zara) = (lead.enroll("lubna", "lead"), lead.enroll("zara", "junior"))
    task = lead.post_task(1100)
    replies = simulate(only: [], () => tasks.map_index(3, i => match i {
      0 => lead.hand(task, ali.id)
      1 => lubna.hand(task, bilal.id)
      else => zara.ask()
    }))

    expect replies[0].status() == 201 and replies[1].status() == 201
    active = lead.client.get("/offers")
    expect active.int_at("items.size") == 1 and lead.places_taken() == 1
    expect active.text_at("items.0.junior") != zara.id
  })
}

test "whatever fails, a handover is all or nothing" {
  with_server(() => {
    Team { lead, ali, bilal, .. } = team()
    task = lead.post_task(1100)
    _ = ali.ask()
    reply = simulate(() => lead.hand(task, bilal.id))
    active = lead.client.get("/offers")
    expect active.int_at("items.size") == 1 and lead.places_taken() == 1
    is_handed = active.text_at("items.0.junior") == bilal.id
    if reply.end is :status(201) { expect is_handed }
    expect ali.latest_offer().text_at("items.0.status")
      == if is_handed { "withdrawn" } else { "active" }
  })
}

// ## Risks

test "only leads see the risks, which come by deadline and then by age" {
  with_server(() => {
    Team { lead, maha, ali, .. } = team()
    a = lead.post_task(900, due_in(-1))
    b = lead.post_task(900, due_in(3))
    c = lead.post_task(900, due_in(4))
    _ = lead.post_task(1150, due_in(9))
    e = lead.post_task(1151, due_in(9))
    f = lead.post_task(1001, due_in(9), ["go"])
    for limit in [1, 50] {
      expect lead.risks(limit) == [
        "{a} overdue null",
        "{b} unclaimed null",
        "{e} out_of_reach null",
        "{f} out_of_reach null",
      ]
    }

    expect lead.client.get("/risks").json_at("items.0.offer") == "null"
    for user in [ali, maha] {
      expect user.client.get("/risks").status() == 403
      expect user.client.get("/tasks/{c}/takers").status() == 403
      expect user.hand(c, user.id).status() == 403
    }
  })
}

test "a task is overdue once its day ends in Lahore, whoever holds it, until it's finished" {
  with_server(() => {
    Team { lead, maha, ali, .. } = team()
    tasks_due = List.filled_by(3, _ => lead.post_task(900, due_in(0)))
    (urgent, cover) = (ali.ask().text_at("id"), lead.hand(tasks_due[2], maha.id).text_at("id"))
    wait(9h + 50m)
    expect lead.risks() == ["{tasks_due[1]} unclaimed null"]
    wait(10m)
    expect lead.risks() == [
      "{tasks_due[0]} overdue {urgent}",
      "{tasks_due[1]} overdue null",
      "{tasks_due[2]} overdue {cover}",
    ]

    _ = lead.judge(urgent, "succeeded")
    _ = lead.client.post("/tasks/{tasks_due[1]}/cancel", "")
    expect lead.risks() == ["{tasks_due[2]} overdue {cover}"]
  })
}

test "a busy junior keeps a task in reach, and one who has left doesn't" {
  with_server(() => {
    lead = log_in_admin()
    task = lead.post_task(400, "9999-12-31")
    expect lead.risks() == ["{task} out_of_reach null"]
    ali = lead.enroll("ali", "junior")
    offer = lead.hand(lead.post_task(1000), ali.id).text_at("id")
    expect lead.risks().is_empty()
    _ = lead.judge(offer, "succeeded")
    expect lead.set_role(ali.id, each("former", "mentor")).status() == 200
    expect lead.risks() == ["{task} out_of_reach null"]
  })
}

test "a task is unsupported once its junior or its cover's holder is rated below it" {
  with_server(() => {
    Team { lead, maha, ali, .. } = team()
    _ = lead.rate(ali.id, `{"sql":1400}`)
    task = lead.post_task(1300, due_in(2))
    offer = ali.ask().text_at("id")
    _ = lead.rate(ali.id, `{"sql":1300}`)
    expect lead.risks().is_empty()
    _ = lead.rate(ali.id, `{"sql":1299}`)
    expect lead.risks() == ["{task} unsupported {offer}"]
    expect ali.latest_offer().text_at("items.0.status") == "active"

    cover = lead.hand(task, maha.id).text_at("id")
    expect lead.risks().is_empty()
    _ = lead.appoint(maha, 1, `{"sql":1300}`)
    expect lead.risks().is_empty()
    _ = lead.appoint(maha, 1, `{"sql":1299}`)
    expect lead.risks() == ["{task} unsupported {cover}"]
    wait(72h)
    expect lead.risks() == ["{task} overdue {cover}"]
  })
}

test "a stretch is unsupported once it's over 150 above its junior, or beyond its mentor" {
  with_server(() => {
    Team { lead, maha, ali, .. } = team()
    task = lead.post_task(1100, due_in(9))
    offer = ali.ask().text_at("id")
    _ = lead.rate(ali.id, `{"sql":950}`)
    expect lead.risks().is_empty()
    _ = lead.rate(ali.id, `{"sql":949}`)
    expect lead.risks() == ["{task} unsupported {offer}"]
    _ = lead.rate(ali.id, `{"sql":1000}`)
    _ = lead.set_places(maha, 0)
    expect lead.risks().is_empty()
    _ = lead.appoint(maha, 1, `{"go":1800}`)
    expect lead.risks() == ["{task} unsupported {offer}"]
    omar = lead.enroll_omar()
    expect lead.set_mentor(offer, omar.id).status() == 200 and lead.risks().is_empty()

    _ = lead.appoint(omar, 1, `{"sql":1099}`)
    wait(6 * 24h)
    expect lead.risks() == ["{task} stretch_close {offer}"]
  })
}

test "a moving bias doesn't make a task unsupported" {
  with_server(() => {
    Team { lead, ali, bilal, .. } = team()
    for _ in 0..2 { _ = lead.post_task(1000, due_in(9)) }
    _ = ali.ask()
    _ = bilal.attempt(lead, "failed")
    held = ali.ask()
    expect held.int_at("task.difficulty") == 1008 and held.int_at("difficulty") == 1000
    expect lead.risks().is_empty()
  })
}

test "a task that's handed over between two pages of risks isn't listed again" {
  with_server(() => {
    Team { lead, maha, .. } = team()
    (older, newer) = (lead.post_task(900, "0001-01-01"), lead.post_task(900, "0001-01-01"))
    first = lead.client.get("/risks?limit=1")
    expect first.text_at("items.0.task.id") == older and lead.hand(older, maha.id).status() == 201
    rest = lead.client.get("/risks?from={first.text_at("next")}")
    expect rest.int_at("items.size") == 1 and rest.text_at("items.0.task.id") == newer
  })
}

// ## Leaving

test "making someone former withdraws all that they hold, unless they mentor a stretch" {
  with_server(() => {
    Team { lead, maha, ali, .. } = team()
    task = lead.post_task(1100, due_in(9))
    expect ali.ask().text_at("kind") == "stretch"
    for _ in 0..2 { _ = lead.hand(lead.post_task(900), maha.id) }
    expect refusal_of(lead.set_role(maha.id, "former")) == "busy"
    expect refusal_of(lead.set_role(ali.id, "mentor")) == "busy"
    expect lead.client.get("/offers").int_at("items.size") == 3

    expect lead.set_role(ali.id, "former").status() == 200
    expect lead.statuses_of(ali) == ["withdrawn"] and lead.places_taken() == 0
    expect lead.client.get("/tasks/{task}").text_at("status") == "open"
    expect ali.client.get("/tasks").status() == 403 and ali.ask().status() == 403

    expect lead.statuses_of(maha) == ["active", "active", "withdrawn"]
    expect lead.set_role(maha.id, "former").status() == 200
    expect lead.statuses_of(maha) == ["withdrawn", "withdrawn", "withdrawn"]
    expect lead.client.get("/tasks").int_at("items.size") == 3
    expect lead.client.get("/outcomes").int_at("items.size") == 0
  })
}

test "a junior who comes back has their ratings, and can get their last task again" {
  with_server(() => {
    Team { lead, ali, .. } = team()
    _ = lead.post_task(1000, due_in(9))
    _ = ali.attempt(lead, "succeeded")
    task = lead.post_task(1000, due_in(9))
    held = ali.ask().text_at("id")
    expect lead.set_role(ali.id, "former").status() == 200
    refused = ali.ask()
    expect refused.status() == 403 and refused.text_at("error") == "not_allowed"

    expect lead.set_role(ali.id, "junior").status() == 200
    expect topics_in(ali.progress()) == ["sql 1020 20 null"]
    again = ali.ask()
    expect again.status() == 201 and again.text_at("task.id") == task
    expect again.text_at("id") != held
    expect ali.statuses_of(ali) == ["active", "withdrawn", "succeeded"]
  })
}

test "a junior who keeps asking for work is removed the first time" {
  with_server(() => {
    Team { lead, ali, .. } = team()
    _ = lead.post_task(1100)
    offer = ali.ask().text_at("id")
    replies = simulate(only: [], () => tasks.map_index(4, i => match i {
      0 => lead.set_role(ali.id, "former")
      1 => lead.end_offer(offer, "withdraw")
      else => ali.ask()
    }))

    expect replies[0].status() == 200 and ali.ask().status() == 403
    expect lead.client.get("/offers").int_at("items.size") == 0 and lead.places_taken() == 0
  })
}

test "whatever fails, a removal is all or nothing" {
  with_server(() => {
    Team { lead, maha, .. } = team()
    for _ in 0..2 { _ = lead.hand(lead.post_task(900), maha.id) }
    reply = simulate(() => lead.set_role(maha.id, "former"))
    has_left = maha.client.get("/tasks").status() == 403
    if reply.end is :status(200) { expect has_left }
    status = if has_left { "withdrawn" } else { "active" }
    expect lead.statuses_of(maha) == [status, status]
  })
}

// ## Replacing a stretch's mentor

test "a junior carries on with a new mentor, though their stretch is close or overdue" {
  (days, risk) = each((6, "stretch_close"), (10, "overdue"))
  with_server(() => {
    Team { lead, maha, ali, .. } = team()
    task = lead.post_task(1100, due_in(9))
    offer = ali.ask().text_at("id")
    wait(days * 24h)
    (omar, was) = (lead.enroll_omar(), ali.ask())
    changed = lead.set_mentor(offer, omar.id)
    expect changed.status() == 200
    expect changed.body == was.body.replace(maha.id, omar.id).replace("and maha", "and omar")

    kill()
    start([])
    expect ali.ask().body == changed.body and lead.risks() == ["{task} {risk} {offer}"]
    expect lead.list_all("/mentors", 50, it => "{it.at("id").text()} {it.at("places_taken").int()}")
      == ["{maha.id} 0", "{omar.id} 1"]
    expect omar.latest_offer().text_at("items.0.id") == offer and lead.statuses_of(maha).is_empty()
    expect lead.set_role(maha.id, "former").status() == 200
    _ = lead.judge(offer, "succeeded")
    expect ali.ratings() == "sql 1026"
  })
}

test "a new mentor has to be qualified and free, and a refusal changes nothing" {
  with_server(() => {
    Team { lead, maha, ali, bilal } = team()
    _ = lead.post_task(1101, due_in(9))
    _ = lead.post_task(900)
    (stretch, routine) = (ali.ask().text_at("id"), bilal.ask().text_at("id"))
    cover = lead.hand(lead.post_task(900), maha.id).text_at("id")
    (omar, lubna, was) = (lead.enroll_omar(), lead.enroll("lubna", "lead"), ali.ask())
    for user in [ali, maha] { expect user.set_mentor(stretch, omar.id).status() == 403 }
    expect lead.set_mentor("nothing", omar.id).status() == 404
    for person in ["nobody", lead.enroll("hamza", "former").id, signed_in("/join", "zara").id] {
      for offer in [stretch, routine] { expect lead.set_mentor(offer, person).status() == 404 }
    }

    expect refusal_of(lead.set_mentor(stretch, maha.id)) == "busy"
    for user in [omar, lubna, bilal, ali] {
      expect refusal_of(lead.set_mentor(stretch, user.id)) == "no_mentor"
    }

    _ = lead.appoint(omar, 0)
    expect refusal_of(lead.set_mentor(stretch, omar.id)) == "no_mentor"
    for offer in [routine, cover] {
      expect refusal_of(lead.set_mentor(offer, omar.id)) == "not_a_stretch"
      _ = lead.end_offer(offer, "withdraw")
      expect refusal_of(lead.set_mentor(offer, omar.id)) == "ended"
    }

    expect ali.ask().body == was.body
  })
}

test "a handed stretch keeps its reason through changes of mentor, though they handed it over" {
  with_server(() => {
    lead = log_in_admin()
    (ali, omar) = (lead.enroll("ali", "junior"), lead.enroll("omar", "mentor"))
    _ = lead.appoint(lead, 1, `{"admin":1100}`)
    handed = lead.hand(lead.post_task(1100, topics: ["admin"]), ali.id)
    _ = lead.appoint(omar, 1, `{"admin":1100}`)
    expect lead.set_mentor(handed.text_at("id"), omar.id).text_at("reason")
      == "admin handed you this task. It's rated 1100 and you're rated 1000 in admin, so your predicted chance is 36%. It's a stretch, and omar will mentor you."
    expect lead.set_mentor(handed.text_at("id"), lead.id).body == handed.body
  })
}

test "when a mentor's last place is given, asked for and taken away at once, one of them wins" {
  with_server(() => {
    Team { lead, ali, bilal, .. } = team()
    for _ in 0..2 { _ = lead.post_task(1100) }
    offer = ali.ask().text_at("id")
    omar = lead.enroll_omar()
    replies = simulate(only: [], () => tasks.map_index(3, i => match i {
      0 => lead.set_mentor(offer, omar.id)
      1 => lead.set_role(omar.id, "former")
      else => bilal.ask()
    }))

    went_to_bilal = replies[2].status() == 201 and replies[2].text_at("mentor") == omar.id
    wins = [replies[0].status() == 200, replies[1].status() == 200, went_to_bilal]
    expect wins.count(it => it) == 1
    expect (ali.ask().text_at("mentor") == omar.id) == wins[0]
  })
}

// ## Setting a junior's rating

test "a set rating outlasts a restart, and counts in offers and outcomes as an earned one does" {
  with_server(() => {
    Team { lead, ali, bilal, .. } = team()
    reply = lead.rate(ali.id, `{"sql":1400,"go":900}`)
    expect reply.status() == 200
    expect topics_in(reply) == ["go 900 0 {lead.id}", "sql 1400 0 {lead.id}"]
    expect reply.int_at("succeeded") == 0 and reply.int_at("failed") == 0
    expect ali.progress().body == reply.body
    kill()
    start([])
    expect ali.progress().body == reply.body and topics_in(bilal.progress()).is_empty()

    _ = lead.post_task(1300, due_in(2))
    expect refusal_of(bilal.ask()) == "nothing_suits"
    offer = ali.ask()
    expect offer.text_at("kind") == "urgent"
      and offer.int_at("level") == 1400
      and offer.int_at("chance_percent") == 64
    _ = lead.judge(offer.text_at("id"), "succeeded")
    expect topics_in(ali.progress()) == ["go 900 0 {lead.id}", "sql 1414 14 {lead.id}"]

    replay = lead.client.get("/replay")
    expect replay.json_at("matches") == "true" and replay.int_at("outcomes") == 1
    expect replay.int_at("ratings.{ali.id}.sql") == 1414
    expect lead.client.get("/outcomes").int_at("items.size") == 1
  })
}

test "a set rating counts in risks, takers and handovers" {
  with_server(() => {
    Team { lead, bilal, .. } = team()
    task = lead.post_task(1300, due_in(9))
    expect lead.risks() == ["{task} out_of_reach null"]
    _ = lead.rate(bilal.id, `{"sql":1149}`)
    expect lead.risks() == ["{task} out_of_reach null"]
    expect refusal_of(lead.hand(task, bilal.id)) == "too_hard"
    _ = lead.rate(bilal.id, `{"sql":1150}`)
    expect lead.risks().is_empty() and lead.takers(task) == ["maha cover", "bilal stretch"]
    expect lead.hand(task, bilal.id).int_at("level") == 1150
  })
}

test "an offer outlasts a setting, and its outcome starts from the new rating" {
  with_server(() => {
    Team { lead, ali, .. } = team()
    _ = lead.post_task(1000, due_in(9))
    offer = ali.ask()
    for rating in [0, 1200] {
      expect lead.rate(ali.id, "\{\"sql\":{rating}}").status() == 200
      expect ali.ask().body == offer.body
    }

    expect offer.text_at("status") == "active" and offer.int_at("level") == 1000
    _ = lead.judge(offer.text_at("id"), "failed")
    expect topics_in(ali.progress()) == ["sql 1170 -30 {lead.id}"]
  })
}

test "a setting keeps what was gained, the other topics, the past offers and the biases" {
  with_server(() => {
    Team { lead, bilal, .. } = team()
    lubna = lead.enroll("lubna", "lead")
    _ = lead.post_task(1000)
    _ = bilal.attempt(lead, "succeeded")
    expect topics_in(bilal.progress()) == ["sql 1020 20 null"]
    history = bilal.latest_offer().body

    expect topics_in(lead.rate(bilal.id, `{"go":1000}`))
      == ["go 1000 0 {lead.id}", "sql 1020 20 null"]
    expect topics_in(lead.rate(bilal.id, `{"sql":700}`))[1] == "sql 700 20 {lead.id}"
    again = lubna.rate(bilal.id, `{"sql":700}`)
    expect topics_in(again) == ["go 1000 0 {lead.id}", "sql 700 20 {lubna.id}"]
    expect again.int_at("succeeded") == 1 and bilal.latest_offer().body == history
    expect lead.bias() == -8 and lubna.bias() == 0
    expect lead.client.get("/replay").json_at("matches") == "true"

    expect lead.set_role(lubna.id, "former").status() == 200
    expect bilal.progress().body == again.body
  })
}

test "leads can list every setting, with its place among the outcomes" {
  with_server(() => {
    Team { lead, maha, ali, .. } = team()
    lubna = lead.enroll("lubna", "lead")
    _ = lead.rate(ali.id, `{"sql":1400}`)
    _ = lead.post_task(1300)
    _ = ali.attempt(lead, "succeeded")
    _ = lubna.rate(ali.id, `{"sql":1200,"go":900}`)

    expect lubna.client.get("/settings").status() == 200
    for limit in [1, 50] {
      expect lubna.list_all("/settings", limit, it => it.json()) == [
        "\{\"junior\":\"{ali.id}\",\"lead\":\"{lead.id}\",\"ratings\":\{\"sql\":1400},\"outcomes_before\":0}",
        "\{\"junior\":\"{ali.id}\",\"lead\":\"{lubna.id}\",\"ratings\":\{\"sql\":1200,\"go\":900},\"outcomes_before\":1}",
      ]
    }

    expect lead.client.get("/settings?limit=1").int_at("items.size") == 1
    for user in [ali, maha] { expect user.client.get("/settings").status() == 403 }
  })
}

test "only a lead sets a rating, only a junior's, and a refusal changes nothing" {
  with_server(() => {
    Team { lead, maha, ali, .. } = team()
    good = `{"sql":1400}`
    for user in [ali, maha] { expect user.rate(ali.id, good).status() == 403 }
    for user in [maha, lead] {
      expect refusal_of(lead.rate(user.id, good)) == "not_a_junior"
    }

    for id in ["nobody", lead.enroll("omar", "former").id, signed_in("/join", "zara").id] {
      expect lead.rate(id, good).status() == 404
    }

    for bad in [
      `{"sql":3001}`,
      `{"sql":1000.5}`,
      `{"SQL":1400}`,
      `{}`,
      `{"sql":1400,"go":-1}`,
      `{"sql":null}`,
      `{"sql":1400,"sql":900}`,
    ] {
      expect lead.rate(ali.id, bad).status() == 400
    }

    expect lead.rate(ali.id, many_ratings(101)).status() == 400
    expect topics_in(ali.progress()).is_empty()
    expect lead.client.get("/replay").json_at("ratings") == `{}`

    expect topics_in(lead.rate(ali.id, `{"sql":0,"go":3000}`))
      == ["go 3000 0 {lead.id}", "sql 0 0 {lead.id}"]
    expect lead.rate(ali.id, many_ratings(100)).int_at("topics.size") == 102
  })
}

test "when two leads set a rating as its outcome is recorded, each counts once in some order" {
  with_server(() => {
    Team { lead, ali, .. } = team()
    lubna = lead.enroll("lubna", "lead")
    _ = lead.post_task(1000)
    offer = ali.ask().text_at("id")
    replies = simulate(only: [], () => tasks.map_index(3, i => match i {
      0 => lead.rate(ali.id, `{"sql":1200,"go":900}`)
      1 => lubna.rate(ali.id, `{"sql":800,"css":1100}`)
      else => lead.judge(offer, "failed")
    }))

    expect replies.all(reply => reply.status() == 200)
    [css, go, sql] = topics_in(ali.progress()) else panic("there are three topics")
    expect css == "css 1100 0 {lubna.id}" and go == "go 900 0 {lead.id}"
    endings: List<Text> = match replies[2].int_at("rating_changes.0.before") {
      1000 => ["sql 1200 -20 {lead.id}", "sql 800 -20 {lubna.id}"]
      1200 => ["sql 1170 -30 {lead.id}", "sql 800 -30 {lubna.id}"]
      else => ["sql 1200 -10 {lead.id}", "sql 790 -10 {lubna.id}"]
    }

    expect endings.has(sql) and lead.client.get("/replay").json_at("matches") == "true"
  })
}

test "whatever fails, a setting is all or nothing and the replay agrees" {
  with_server(() => {
    Team { lead, ali, .. } = team()
    reply = simulate(() => lead.rate(ali.id, `{"sql":1400,"go":900}`))
    saved = topics_in(ali.progress())
    if reply.end is :status(200) or not saved.is_empty() {
      expect saved == ["go 900 0 {lead.id}", "sql 1400 0 {lead.id}"]
    }

    expect lead.client.get("/replay").json_at("matches") == "true"
  })
}

// ## What one junior can tell of another
// Each scene is played twice, with a difference that leaves every task's status and difficulty the
// same. The outsiders then call every route, and have to get the same replies both times.

// two_worlds finds no ids for these writes by itself.
fn User.pry_at(self, offer: Reply) {
  for verb in ["decline", "withdraw"] { _ = @end_offer(offer.text_at("id"), verb) }
  _ = @client.post("/tasks/{offer.text_at("task.id")}/cancel", "")
  _ = @rate(offer.text_at("junior"), `{"sql":1400}`)
  _ = @set_mentor(offer.text_at("id"), @id)
}

test "a junior can't tell that another declined a task, or had it withdrawn" {
  set_time_limit(5m)
  verb = each("decline", "withdraw")
  two_worlds.run(with_server, worlds => {
    Team { lead, ali, bilal, .. } = team()
    _ = lead.post_task(1100)
    ender = if verb == "decline" { ali } else { lead }
    ended = worlds.secretly(
      owner: ali.client,
      outsiders: [bilal.client],
      () => ender.end_offer(ali.ask().text_at("id"), verb),
    )
    bilal.pry_at(ended)
  })
}

test "a junior can't tell who had an outcome, or how the others are rated" {
  set_time_limit(5m)
  verdict = each("succeeded", "failed")
  two_worlds.run(with_server, worlds => {
    Team { lead, ali, bilal, .. } = team()
    zara = lead.enroll("zara", "junior")
    _ = lead.post_task(1100)
    _ = worlds.secretly_either(
      owner: ali.client,
      outsiders: [bilal.client],
      () => ali.attempt(lead, "succeeded"),
      () => zara.attempt(lead, "succeeded"),
    )

    // Ali's weakest topic is go both times, so the bias moves alike, but the ratings in sql don't.
    _ = lead.post_task(1000, topics: ["go", "sql"])
    bilal.pry_at(ali.attempt(lead, verdict))
    for guess in [1100, 1100, 2000] { _ = lead.post_task(guess) }
    expect bilal.attempt(lead, verdict).status() == 200
    worlds.also_get(["/tasks?status=done", "/people/{bilal.id}/progress"])
  })
}

test "a junior can't tell that another's rating was set" {
  set_time_limit(5m)
  two_worlds.run(with_server, worlds => {
    Team { lead, ali, bilal, .. } = team()
    _ = lead.post_task(900)
    _ = worlds.secretly(
      owner: ali.client,
      outsiders: [bilal.client],
      () => lead.rate(ali.id, `{"sql":1400}`),
    )
    bilal.pry_at(ali.ask())
    worlds.also_get(["/people/{bilal.id}/progress", "/people/{ali.id}/progress"])
  })
}

test "a junior can't tell whether another's task is a stretch for them" {
  set_time_limit(5m)
  two_worlds.run(with_server, worlds => {
    Team { lead, ali, bilal, .. } = team()
    zara = lead.enroll("zara", "junior")
    _ = lead.post_task(1100)
    _ = worlds.secretly_either(
      owner: ali.client,
      outsiders: [bilal.client],
      () => ali.attempt(lead, "succeeded"),
      () => zara.attempt(lead, "succeeded"),
    )

    _ = lead.post_task(1020)  // It's rated 1010, and Ali is rated 1026 or 1000.
    bilal.pry_at(ali.ask())
    expect bilal.ask().status() == 409
    worlds.also_get(["/tasks?status=assigned"])
  })
}

test "a mentor who is made a junior can no longer tell whom they mentored" {
  set_time_limit(5m)
  two_worlds.run(with_server, worlds => {
    Team { lead, maha, ali, .. } = team()
    _ = lead.post_task(1100)
    declined = worlds.secretly(owner: ali.client, outsiders: [maha.client], () => {
      _ = lead.end_offer(ali.ask().text_at("id"), "withdraw")
      ali.end_offer(ali.ask().text_at("id"), "decline")
    })

    expect lead.set_role(maha.id, "junior").status() == 200
    maha.pry_at(declined)
    worlds.also_get(["/people/{maha.id}/offers?limit=1"])
  })
}

// ## Replay

test "whatever fails, an outcome counts once and the replay agrees" {
  with_server(() => {
    Team { lead, ali, bilal, .. } = team()
    for guess in [1100, 1000] { _ = lead.post_task(guess) }
    offers = [ali.ask().text_at("id"), bilal.ask().text_at("id")]

    // This tries crashes, power cuts, a full disk and failed syncs.
    replies = simulate(() => tasks.map_index(2, i => lead.judge(offers[i], "succeeded")))
    saved = lead.client.get("/outcomes")
    for i, offer in offers {
      if replies[i].end is :status(200) { expect saved.contains(offer) }
      expect lead.judge(offer, "succeeded").status()
        == if saved.contains(offer) { 409 } else { 200 }
    }

    replay = lead.client.get("/replay")
    expect replay.json_at("matches") == "true" and replay.int_at("outcomes") == 2
    for junior in [ali, bilal] {
      progress = junior.client.get("/people/{junior.id}/progress")
      expect progress.int_at("topics.0.rating") == replay.int_at("ratings.{junior.id}.sql")
    }
  })
}

// ## Against a plain model

fn post_in_both(edit board: model.Board, edit rng: random.Rng, leads: [User]) {
  (lead, guess, due) = (rng.below(2), 900 + 50 * rng.below(7), board.today + rng.below(14) - 1)
  choices: List<List<Text>> = [["sql"], ["go"], ["go", "sql"]]
  topics = choices[rng.below(3)]
  id = leads[lead].post_task(guess, due_in(due), topics)
  board.tasks.push(model.Task { id, lead, topics, guess, due })
}

// Either lead may revise the guess, and only the guess changes in the model.
fn revise_in_both(edit board: model.Board, edit rng: random.Rng, leads: [User]) {
  at = board.tasks.find_last_where(task => task.is_open) else return
  board.tasks[at].guess += rng.below(61) - 30
  task = board.tasks[at]
  body = task_body(task.guess, due_in(task.due), task.topics)
  revised = leads[rng.below(2)].client.put("/tasks/{task.id}", body)
  expect revised.int_at("difficulty") == board.difficulty(task)
}

fn ask_in_both(edit board: model.Board, junior: Int, user: User) {
  reply = user.ask()
  (kind, at) = board.next(junior) else {
    expect reply.text_at("error") == "nothing_suits"
    return
  }

  add_to_model(edit board, reply, kind, at, junior)
}

// Checks a junior's new offer against the model, and adds it there.
fn add_to_model(edit board: model.Board, reply: Reply, kind: Str, at: Int, junior: Int) {
  task = board.tasks[at]
  difficulty = board.difficulty(task)
  expect reply.text_at("kind") == kind and reply.text_at("task.id") == task.id
  expect reply.int_at("difficulty") == difficulty
  mentor: Text? = if kind == "stretch" { reply.text_at("mentor") } else { none }
  if mentor is some(id) {
    qualified = board.mentors_for(task)
    most_room = qualified.map(each => board.free_places(each)).max()
    expect qualified.any(each => each.id == id and board.free_places(each) == most_room)
  }

  board.tasks[at].is_open = false
  is_handed = reply.json_at("handed_by") != "null"
  board.offers[junior] = model.Offer {
    id: reply.text_at("id"),
    task: at,
    difficulty,
    mentor,
    is_handed,
  }
}

// Compares the takers of a task, and then hands it to someone or judges its cover.
fn hand_in_both(edit board: model.Board, edit rng: random.Rng, lead: User, juniors: [User]) {
  if board.tasks.is_empty() { return }
  at = board.tasks.size - 1 - rng.below(min(board.tasks.size, 8))
  task = board.tasks[at].id
  people = lead.list_all("/people", 50, it => it.at("id").text())
  answers = people.map(id => match juniors.find_where(junior => junior.id == id) {
    some(junior) => board.hand_to_junior(at, junior)
    none => board.hand_to_senior(at, id)
  })

  kinds: List<Text> = ["urgent", "stretch", "routine", "cover"]
  var takers = List<Text>()
  for i, id in people {
    if kinds.has(answers[i]) { takers.push("{id} {answers[i]}") }
  }

  expect takers
    == lead.list_all("/tasks/{task}/takers", 2, it => "{it.at("id").text()} {it.at("kind").text()}")

  if board.covers.get(at) is some(cover) and rng.below(2) == 0 {
    verdict = ["succeeded", "failed"][rng.below(2)]
    expect lead.judge(cover.id, verdict).status() == 200
    _ = board.covers.swap_remove(at)
    board.tasks[at].is_open = verdict == "failed"
    return
  }

  chosen = rng.below(people.size)
  (person, answer) = (people[chosen], answers[chosen])
  reply = lead.hand(task, person)
  if not kinds.has(answer) {
    expect refusal_of(reply) == answer
    return
  }

  board.withdraw(at)
  if juniors.find_where(junior => junior.id == person) is some(junior) {
    add_to_model(edit board, reply, answer, at, junior)
  } else {
    expect reply.text_at("kind") == "cover"
    board.tasks[at].is_open = false
    difficulty = board.difficulty(board.tasks[at])
    board.covers[at] = model.Cover { id: reply.text_at("id"), difficulty, senior: person }
  }
}

// Most of these ratings are near the tasks', and a few are at the ends of the scale.
fn rate_in_both(edit board: model.Board, edit rng: random.Rng, lead: User, juniors: [User]) {
  junior = rng.below(juniors.size)
  choices: List<List<Text>> = [["sql"], ["go"], ["sql", "go"], ["css"]]
  var given = Map<Text, Int>()
  for topic in choices[rng.below(4)] {
    rating = if rng.below(6) == 0 { 3000 * rng.below(2) } else { 850 + rng.below(400) }
    given[topic] = rating
    board.set(junior, topic, rating, lead.id)
  }

  expect topics_in(lead.rate(juniors[junior].id, json.encode(given))) == board.progress(junior)
}

// A mentor may leave and come back first. Their new ratings are near the tasks', or left out.
fn appoint_in_both(edit board: model.Board, edit rng: random.Rng, lead: User, mentors: [User]) {
  at = rng.below(mentors.size)
  if rng.below(3) == 0 {
    is_removed = board.remove_mentor(mentors[at].id)
    expect lead.set_role(mentors[at].id, "former").status() == if is_removed { 200 } else { 409 }
    expect lead.set_role(mentors[at].id, ["mentor", "lead"][at]).status() == 200
  }

  var ratings = Map<Text, Int>()
  for topic in ["sql", "go"] {
    if rng.below(6) > 0 { ratings[topic] = 1000 + 50 * rng.below(8) }
  }

  places = rng.below(4)
  expect lead.appoint(mentors[at], places, json.encode(ratings)).status() == 200
  board.mentors[at] = model.Mentor { id: mentors[at].id, ratings, places }
}

// Tries someone as the mentor of each junior's offer, and returns how many it changed.
fn set_mentors_in_both(edit board: model.Board, lead: User, person: Str) -> Int {
  var changed = 0
  for junior, offer in copy board.offers {
    (refusal, reply) = (board.set_mentor(junior, person), lead.set_mentor(offer.id, person))
    if refusal == "" {
      expect reply.text_at("mentor") == person
      changed += 1
    } else {
      expect refusal_of(reply) == refusal
    }
  }

  changed
}

// The junior comes back at once, so that the run keeps its four.
fn remove_in_both(edit board: model.Board, admin: User, junior: Int, user: User) {
  for role in ["former", "junior"] { expect admin.set_role(user.id, role).status() == 200 }
  if board.offers.has(junior) { board.end(junior, "withdrawn") }
}

// A long run from a seed reaches full mentors and grown juniors, which a short list of steps
// doesn't.
test "the server agrees with a plain model over weeks of work" {
  set_time_limit(5m)
  var rng = random.new(each(0..8))
  (hands_over, sets_ratings, intervenes) =
    each((false, false, false), (true, false, false), (true, true, false), (true, true, true))
  with_server(() => {
    Team { lead, maha, ali, bilal } = team()
    leads = [lead, lead.enroll("lubna", "lead")]
    juniors = [ali, bilal, lead.enroll("zara", "junior"), lead.enroll("hamza", "junior")]
    mentors = [maha, leads[1]]
    _ = lead.appoint(leads[1], 1, `{"sql":1100,"go":1200}`)
    var board = model.Board {
      mentors: [
        model.Mentor { id: maha.id, ratings: Map.of_pairs([("sql", 1800)]), places: 1 },
        model.Mentor {
          id: leads[1].id,
          ratings: Map.of_pairs([("sql", 1100), ("go", 1200)]),
          places: 1,
        },
      ],
    }

    var offered_on = [0; 4], new_mentors = 0
    for step in 1..=300 {
      if hands_over and step % 3 == 0 {
        hand_in_both(edit board, edit rng, lead, juniors)
        expect lead.risks(10) == board.risks(juniors.size)
      }

      if sets_ratings and rng.below(6) == 0 {
        rate_in_both(edit board, edit rng, leads[step % 2], juniors)
      }

      if intervenes and step % 7 == 0 { revise_in_both(edit board, edit rng, leads) }
      if intervenes and step % 5 == 0 {
        appoint_in_both(edit board, edit rng, lead, mentors)
        for user in [ali, mentors[step % 2], mentors[1 - step % 2]] {
          new_mentors += set_mentors_in_both(edit board, lead, user.id)
        }
      }

      junior = rng.below(4)
      if intervenes and step % 13 == 0 { remove_in_both(edit board, lead, junior, juniors[junior]) }

      if step % 15 == 0 {
        wait(24h)
        board.today += 1
        (mentor, places) = (rng.below(2), rng.below(3))
        expect lead.set_places(mentors[mentor], places).status() == 200
        board.mentors[mentor].places = places
      } else if rng.below(3) == 0 {
        post_in_both(edit board, edit rng, leads)
      } else if board.offers.get(junior) is some(offer) {
        ending =
          ["succeeded", "succeeded", "succeeded", "failed", "withdrawn", "declined"][rng.below(6)]
        reply = match ending {
          "declined" => juniors[junior].end_offer(offer.id, "decline")
          "withdrawn" => lead.end_offer(offer.id, "withdraw")
          else => lead.judge(offer.id, ending)
        }

        is_refused = ending == "declined" and (offer.is_handed or offered_on[junior] < board.today)
        expect reply.status() == if is_refused { 409 } else { 200 }
        if not is_refused { board.end(junior, ending) }
      } else {
        ask_in_both(edit board, junior, juniors[junior])
        offered_on[junior] = board.today
      }
    }

    if intervenes { expect new_mentors > 0 }
    replay = lead.client.get("/replay")
    expect replay.json_at("matches") == "true" and replay.int_at("outcomes") >= 20
    for (junior, topic), rating in board.ratings {
      expect replay.int_at("ratings.{juniors[junior].id}.{topic}") == rating
    }

    for at, junior in juniors { expect topics_in(junior.progress()) == board.progress(at) }
    for at, bias in board.biases { expect replay.int_at("biases.{leads[at].id}") == bias }

    by_hand = model.work_through(
      lead.list_all("/outcomes", 7, it => it.json()).map(it => json.decode<model.Outcome>(it)),
      lead.list_all("/settings", 7, it => it.json()).map(it => json.decode<model.Setting>(it)),
      juniors.map(junior => junior.id),
      leads.map(each => each.id),
    )
    for at, junior in juniors { expect topics_in(junior.progress()) == by_hand.progress(at) }
    expect by_hand.biases == board.biases
  })
}

// ## Every route
// These find each route by themselves.

fn set_up_team(name: Str) -> Customer {
  admin = log_in_admin()
  lead = admin.enroll("{name}-lead", "lead")
  mentor = admin.enroll("{name}-mentor", "mentor")
  junior = admin.enroll("{name}-junior", "junior")
  (former, stranger) = (admin.enroll("{name}-former", "former"), signed_in("/join", "{name}-new"))
  password = "{name}-new password"
  change = json.object().put("old_password", password).put("new_password", password).finish()
  newcomer = stranger.client.with_login(stranger.client.post("/password", change))
  _ = lead.appoint(mentor, 1)
  for guess in [1100, 1100, 1100, 1000] { _ = lead.post_task(guess) }
  _ = junior.end_offer(junior.ask().text_at("id"), "decline")
  stretch = junior.ask().text_at("id")
  _ = lead.appoint(lead, 1)
  _ = lead.set_mentor(stretch, lead.id)
  _ = lead.end_offer(stretch, "withdraw")
  _ = lead.judge(junior.ask().text_at("id"), "failed")
  _ = lead.end_offer(lead.hand(lead.post_task(900), junior.id).text_at("id"), "withdraw")
  _ = lead.hand(lead.post_task(1500, due_in(-1)), mentor.id)
  _ = junior.ask()
  _ = lead.rate(junior.id, `{"go":1200}`)
  reads_for_leads = "GET /offers /outcomes /settings /replay /risks /tasks/:id/takers"
  for_juniors = "POST /offers /offers/:id/decline"
  for_leads = "POST PUT /tasks/* /mentors/:id /people/:id/ratings /offers/:id/withdraw /offers/:id/outcome /offers/:id/mentor"
  Customer {
    people: [lead.client, mentor.client, junior.client, former.client, newcomer],
    refused: [
      (mentor.client, for_leads),
      (mentor.client, for_juniors),
      (lead.client, for_juniors),
      (junior.client, for_leads),
      (mentor.client, reads_for_leads),
      (junior.client, reads_for_leads),
      (former.client, "/* except /join /login /logout /password /healthz"),
      (newcomer, "/* except /join /login /logout /password /healthz"),
    ],
    staff: [admin.client],
    staff_only: ["PUT /people/:id"],
  }
}

test "each route refuses the roles that it isn't for" {
  set_time_limit(5m)
  access_test.run(with_server, set_up_team, [:shared("/*")])  // There's one board for everyone.
}

test "no sequence of requests breaks a rule" (seed: request_search.Seed) {
  set_time_limit(5m)
  request_search.run(with_server, seed, set_up_team)
}
