// Scenes of what an outcome does to ratings and biases, and how progress and the replay show it.
import tasks
import server/scenarios { Reply, kill, start }
import ../main { with_server }
import ./helpers { Team, due_in, refusal_of, task_body, team, topics_in }

with scenarios

// ## Outcomes

test "a success raises the junior, which brings a harder task in reach" {
  with_server(() => {
    Team { lead, ali, .. } = team()
    (_, harder) = (lead.post_task(1100), lead.post_task(1180))
    done = lead.judge(ali.ask().text_at("id"), "succeeded")
    expect done.json_at("rating_changes") == `[{"topic":"sql","before":1000,"after":1026}]`
    expect done.text_at("task.status") == "done"

    kill()
    start([])
    next = ali.ask()
    expect next.text_at("task.id") == harder
      and next.int_at("level") == 1026
      and next.int_at("difficulty") == 1170
  })
}

test "a failure puts the task back for someone else, and moves the bias of the lead who guessed" {
  with_server(() => {
    Team { lead, ali, bilal, .. } = team()
    lubna = lead.enroll("lubna", "lead")
    (task, others) = (lubna.post_task(1100), lead.post_task(2000))
    offer = ali.ask().text_at("id")
    expect lead.judge(offer, "failed").int_at("rating_changes.0.after") == 986
    expect refusal_of(ali.ask()) == "nothing_suits"
    retry = bilal.ask()
    expect retry.text_at("task.id") == task and retry.int_at("difficulty") == 1106
    expect lead.client.get("/tasks/{others}").int_at("difficulty") == 2000
    expect refusal_of(lead.judge(offer, "failed")) == "ended"
  })
}

test "at a chance of 99%, a success earns nothing and a failure costs 40" {
  with_server(() => {
    Team { lead, ali, .. } = team()
    _ = lead.rate(ali.id, `{"sql":1800}`)
    _ = lead.post_task(900, due_in(9))
    expect ali.attempt(lead, "succeeded").int_at("chance_percent") == 99
    expect topics_in(ali.progress()) == ["sql 1800 0 {lead.id}"] and lead.bias() == 0

    _ = lead.post_task(900, due_in(9))
    _ = ali.attempt(lead, "failed")
    expect topics_in(ali.progress()) == ["sql 1760 -40 {lead.id}"] and lead.bias() == 16
  })
}

test "near a deadline, it's the corrected guess that a junior has to match" {
  with_server(() => {
    Team { lead, ali, bilal, .. } = team()
    _ = lead.post_task(1000, due_in(3))
    expect lead.judge(ali.ask().text_at("id"), "failed").int_at("task.difficulty") == 1008
    expect refusal_of(bilal.ask()) == "nothing_suits"
  })
}

test "raising another lead's guess keeps their bias, so the task gets harder" {
  with_server(() => {
    Team { lead, ali, bilal, .. } = team()
    lubna = lead.enroll("lubna", "lead")
    failed = lead.post_task(1000, due_in(9))
    _ = bilal.attempt(lead, "failed")
    expect lead.client.post("/tasks/{failed}/cancel", "").status() == 200
    task = lead.post_task(995, due_in(2))
    expect lead.client.get("/tasks/{task}").int_at("difficulty") == 1003

    revised = lubna.client.put("/tasks/{task}", task_body(1000, due_in(2)))
    expect revised.int_at("difficulty") == 1008
    expect revised.text_at("lead") == lead.id and refusal_of(ali.ask()) == "nothing_suits"

    _ = lead.rate(ali.id, `{"sql":1008}`)
    offer = ali.ask()
    expect offer.text_at("kind") == "urgent"
    expect lubna.judge(offer.text_at("id"), "succeeded").status() == 200
    expect lead.client.get("/outcomes").text_at("items.1.lead") == lead.id
    expect lead.bias() == 0 and lubna.bias() == 0
  })
}

test "when two leads judge an offer as its junior declines it, only one counts" {
  with_server(() => {
    Team { lead, ali, .. } = team()
    lubna = lead.enroll("lubna", "lead")
    _ = lead.post_task(1100)
    offer = ali.ask().text_at("id")
    replies = simulate(only: [], () => tasks.map_index(3, i => match i {
      0 => lead.judge(offer, "succeeded")
      1 => lubna.judge(offer, "failed")
      else => ali.end_offer(offer, "decline")
    }))

    refused = replies.filter(reply => reply.status() != 200)
    expect refused.map(reply => refusal_of(reply)) == ["ended", "ended"]
  })
}

// ## Tasks with several topics

// Ali tries a task of this difficulty, which includes the lead's bias.
fn Team.try_task(self, topics: List<Text>, difficulty: Int, verdict: Str) -> Reply {
  _ = @lead.post_task(difficulty - @lead.bias(), topics: topics)
  judged = @ali.attempt(@lead, verdict)
  expect judged.int_at("difficulty") == difficulty
  judged
}

// Raises Ali from 1000, by the 20 points that a task at their own level earns.
fn Team.train(self, topic: Text, target: Int) {
  for rating in 1000..target by 20 { _ = @try_task([topic], rating, "succeeded") }
}

test "a failure costs a strong topic little, and every new outcome has formula 2" {
  with_server(() => {
    staff = team()
    staff.train("sql", 1400)
    bias = staff.lead.bias()
    expect staff.try_task(["sql", "go"], 1000, "failed").json_at("rating_changes")
      == `[{"topic":"sql","before":1400,"after":1396},{"topic":"go","before":1000,"after":980}]`
    expect topics_in(staff.ali.progress()) == ["go 980 -20 null", "sql 1396 396 null"]
      and staff.lead.bias() == bias + 8

    outcomes = staff.lead.client.get("/outcomes")
    for i in 0..21 { expect outcomes.int_at("items.{i}.formula") == 2 }
  })
}

test "a failed stretch costs each topic by its own chance" {
  with_server(() => {
    staff = team()
    _ = staff.lead.appoint(staff.maha, 1, `{"sql":1800,"css":1800,"go":1800}`)
    staff.train("sql", 1400)
    staff.train("css", 1100)
    bias = staff.lead.bias()
    expect staff.try_task(["sql", "css", "go"], 1100, "failed").text_at("kind") == "stretch"
    expect topics_in(staff.ali.progress())
        == ["css 1089 89 null", "go 986 -14 null", "sql 1397 397 null"]
      and staff.lead.bias() == bias + 6
  })
}

test "topics that tie for the weakest each lose in full" {
  with_server(() => {
    staff = team()
    _ = staff.try_task(["sql", "go"], 900, "failed")
    expect topics_in(staff.ali.progress()) == ["go 974 -26 null", "sql 974 -26 null"]
  })
}

test "a loss of six and a half points is rounded up" {
  with_server(() => {
    staff = team()
    staff.train("sql", 1280)
    _ = staff.try_task(["sql", "go"], 980, "failed")
    expect topics_in(staff.ali.progress()) == ["go 979 -21 null", "sql 1273 273 null"]
  })
}

test "doing as predicted on mixed tasks leaves a strong topic where it was" {
  with_server(() => {
    staff = team()
    staff.train("sql", 1400)
    bias = staff.lead.bias()
    for _ in 0..10 {
      _ = staff.try_task(["sql", "go"], 1000, "failed")
      _ = staff.try_task(["sql", "go"], 980, "succeeded")
    }

    expect topics_in(staff.ali.progress()) == ["go 1000 0 null", "sql 1400 400 null"]
      and staff.lead.bias() == bias
  })
}

// ## Progress

test "a junior sees their ratings, and each offer with its reason" {
  with_server(() => {
    Team { lead, ali, .. } = team()
    _ = lead.post_task(1100)
    _ = lead.post_task(1000, topics: ["go"])
    first = ali.ask()
    _ = lead.judge(first.text_at("id"), "succeeded")
    _ = lead.judge(ali.ask().text_at("id"), "failed")

    progress = ali.progress()
    expect progress.json_at("topics")
      == `[{"topic":"go","rating":980,"gained":-20,"set_by":null},{"topic":"sql","rating":1026,"gained":26,"set_by":null}]`
    expect progress.int_at("succeeded") == 1
      and progress.int_at("failed") == 1
      and progress.int_at("stretches_succeeded") == 1

    history = ali.client.get("/people/{ali.id}/offers")
    expect history.text_at("items.0.status") == "failed"
    expect history.text_at("items.1.reason") == first.text_at("reason")
    expect history.json_at("items.1.rating_changes")
      == `[{"topic":"sql","before":1000,"after":1026}]`
  })
}

test "an offer is only shown to its junior, its mentor and the leads" {
  with_server(() => {
    Team { lead, maha, ali, bilal } = team()
    _ = lead.post_task(1100)
    offer = ali.ask().text_at("id")
    expect lead.client.get("/offers").text_at("items.0.id") == offer
    expect maha.client.get("/people/{maha.id}/offers").text_at("items.0.id") == offer
    for path in ["/people/{ali.id}/progress", "/people/{ali.id}/offers"] {
      expect lead.client.get(path).status() == 200
      expect bilal.client.get(path).status() == 403 and maha.client.get(path).status() == 403
    }

    // A mentor who is made a junior gets no credit for Ali's work, and no longer sees it.
    _ = lead.judge(offer, "succeeded")
    expect lead.client.get("/offers").int_at("items.size") == 0
    expect lead.set_role(maha.id, "junior").status() == 200
    expect maha.client.get("/people/{maha.id}/offers").int_at("items.size") == 0
    expect maha.progress().int_at("succeeded") == 0
  })
}

// ## Replay

test "whatever fails, an outcome counts once and the replay agrees" {
  with_server(() => {
    Team { lead, ali, bilal, .. } = team()
    for guess in [1100, 1000] { _ = lead.post_task(guess) }
    offers = [ali.ask().text_at("id"), bilal.ask().text_at("id")]

    // This tries crashes, power cuts, a full disk and failed syncs.
    replies = simulate(() => tasks.map_index(2, i => lead.judge(offers[i], "succeeded")))
    saved = lead.client.get("/outcomes")
    for i, offer in offers {
      if replies[i].end is :status(200) { expect saved.contains(offer) }
      again = lead.judge(offer, "succeeded")
      if saved.contains(offer) {
        expect refusal_of(again) == "ended"
      } else {
        expect again.status() == 200
      }
    }

    replay = lead.client.get("/replay")
    expect replay.json_at("matches") == "true" and replay.int_at("outcomes") == 2
    for junior in [ali, bilal] {
      rating = replay.int_at("ratings.{junior.id}.sql")
      expect topics_in(junior.progress()) == ["sql {rating} {rating - 1000} null"]
    }
  })
}
