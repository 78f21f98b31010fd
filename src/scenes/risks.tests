// Scenes of the deadlines that leads see are at risk.
import server/scenarios { wait }
import ../main { with_server }
import ./helpers { Team, due_in, log_in_admin, team }

with scenarios

test "only leads see the risks, which come by deadline and then by age" {
  with_server(() => {
    Team { lead, maha, ali, .. } = team()
    a = lead.post_task(900, due_in(-1))
    b = lead.post_task(900, due_in(3))
    c = lead.post_task(900, due_in(4))
    _ = lead.post_task(1150, due_in(9))
    e = lead.post_task(1151, due_in(9))
    f = lead.post_task(1001, due_in(9), ["go"])
    for limit in [1, 50] {
      expect lead.risks(limit) == [
        "{a} overdue null",
        "{b} unclaimed null",
        "{e} out_of_reach null",
        "{f} out_of_reach null",
      ]
    }

    expect lead.client.get("/risks").json_at("items.0.offer") == "null"
    for user in [ali, maha] {
      expect user.client.get("/risks").status() == 403
      expect user.client.get("/tasks/{c}/takers").status() == 403
      expect user.hand(c, user.id).status() == 403
    }
  })
}

test "a task is overdue once its day ends in Lahore, whoever holds it, until it's finished" {
  with_server(() => {
    Team { lead, maha, ali, .. } = team()
    tasks_due = List.filled_by(3, _ => lead.post_task(900, due_in(0)))
    (urgent, cover) = (ali.ask().text_at("id"), lead.hand(tasks_due[2], maha.id).text_at("id"))
    wait(9h + 50m)
    expect lead.risks() == ["{tasks_due[1]} unclaimed null"]
    wait(10m)
    expect lead.risks() == [
      "{tasks_due[0]} overdue {urgent}",
      "{tasks_due[1]} overdue null",
      "{tasks_due[2]} overdue {cover}",
    ]

    _ = lead.judge(urgent, "succeeded")
    _ = lead.client.post("/tasks/{tasks_due[1]}/cancel", "")
    expect lead.risks() == ["{tasks_due[2]} overdue {cover}"]
  })
}

test "a busy junior keeps a task in reach, and one who has left doesn't" {
  with_server(() => {
    lead = log_in_admin()
    task = lead.post_task(400, "9999-12-31")
    expect lead.risks() == ["{task} out_of_reach null"]
    ali = lead.enroll("ali", "junior")
    offer = lead.hand(lead.post_task(1000), ali.id).text_at("id")
    expect lead.risks().is_empty()
    _ = lead.judge(offer, "succeeded")
    expect lead.set_role(ali.id, each("former", "mentor")).status() == 200
    expect lead.risks() == ["{task} out_of_reach null"]
  })
}

test "a task is unsupported once its junior or its cover's holder is rated below it" {
  with_server(() => {
    Team { lead, maha, ali, .. } = team()
    _ = lead.rate(ali.id, `{"sql":1400}`)
    task = lead.post_task(1300, due_in(2))
    offer = ali.ask().text_at("id")
    _ = lead.rate(ali.id, `{"sql":1300}`)
    expect lead.risks().is_empty()
    _ = lead.rate(ali.id, `{"sql":1299}`)
    expect lead.risks() == ["{task} unsupported {offer}"]
    expect ali.latest_offer().text_at("items.0.status") == "active"

    cover = lead.hand(task, maha.id).text_at("id")
    expect lead.risks().is_empty()
    _ = lead.appoint(maha, 1, `{"sql":1300}`)
    expect lead.risks().is_empty()
    _ = lead.appoint(maha, 1, `{"sql":1299}`)
    expect lead.risks() == ["{task} unsupported {cover}"]
    wait(72h)
    expect lead.risks() == ["{task} overdue {cover}"]
  })
}

test "a stretch is unsupported once it's over 150 above its junior, or beyond its mentor" {
  with_server(() => {
    Team { lead, maha, ali, .. } = team()
    task = lead.post_task(1100, due_in(9))
    offer = ali.ask().text_at("id")
    _ = lead.rate(ali.id, `{"sql":950}`)
    expect lead.risks().is_empty()
    _ = lead.rate(ali.id, `{"sql":949}`)
    expect lead.risks() == ["{task} unsupported {offer}"]
    _ = lead.rate(ali.id, `{"sql":1000}`)
    _ = lead.set_places(maha, 0)
    expect lead.risks().is_empty()
    _ = lead.appoint(maha, 1, `{"go":1800}`)
    expect lead.risks() == ["{task} unsupported {offer}"]
    omar = lead.enroll_omar()
    expect lead.set_mentor(offer, omar.id).status() == 200 and lead.risks().is_empty()

    _ = lead.appoint(omar, 1, `{"sql":1099}`)
    wait(6 * 24h)
    expect lead.risks() == ["{task} stretch_close {offer}"]
  })
}

test "a moving bias doesn't make a task unsupported" {
  with_server(() => {
    Team { lead, ali, bilal, .. } = team()
    for _ in 0..2 { _ = lead.post_task(1000, due_in(9)) }
    _ = ali.ask()
    _ = bilal.attempt(lead, "failed")
    held = ali.ask()
    expect held.int_at("task.difficulty") == 1008 and held.int_at("difficulty") == 1000
    expect lead.risks().is_empty()
  })
}

test "a task that's handed over between two pages of risks isn't listed again" {
  with_server(() => {
    Team { lead, maha, .. } = team()
    (older, newer) = (lead.post_task(900, "0001-01-01"), lead.post_task(900, "0001-01-01"))
    first = lead.client.get("/risks?limit=1")
    expect first.text_at("items.0.task.id") == older and lead.hand(older, maha.id).status() == 201
    rest = lead.client.get("/risks?from={first.text_at("next")}")
    expect rest.int_at("items.size") == 1 and rest.text_at("items.0.task.id") == newer
  })
}
