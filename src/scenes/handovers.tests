// Scenes of handing a task over, and of who could take it.
import tasks
import server/scenarios { kill, start, wait }
import ../main { with_server }
import ./helpers { Team, due_in, refusal_of, signed_in, team, topics_in }

with scenarios

test "takers come in the order of the people, a page at a time, without those who have left" {
  with_server(() => {
    Team { lead, ali, .. } = team()
    _ = lead.enroll("omar", "former")
    _ = lead.enroll("zara", "junior")
    task = lead.post_task(900, due_in(3))
    for limit in [1, 50] {
      expect lead.takers(task, limit) == ["maha cover", "ali urgent", "bilal urgent", "zara urgent"]
    }

    expect lead.client.get("/tasks/{task}/takers").text_at("items.1.id") == ali.id
    expect lead.client.get("/tasks/nothing/takers").status() == 404
  })
}

test "a stretch is handed to another junior with its mentor's place, and they can't decline it" {
  with_server(() => {
    Team { lead, maha, ali, bilal } = team()
    lubna = lead.enroll("lubna", "lead")
    task = lead.post_task(1100, due_in(4))
    expect ali.ask().json_at("handed_by") == "null"
    expect lead.risks().is_empty() and lead.takers(task) == ["maha cover", "bilal stretch"]
    expect refusal_of(lubna.hand(task, ali.id)) == "busy"

    handed = lubna.hand(task, bilal.id)
    offer = handed.text_at("id")
    expect handed.status() == 201 and handed.text_at("kind") == "stretch"
    expect handed.text_at("junior") == bilal.id
      and handed.json_at("senior") == "null"
      and handed.text_at("mentor") == maha.id
      and handed.text_at("handed_by") == lubna.id
    expect handed.text_at("reason")
      == "lubna handed you this task. It's rated 1100 and you're rated 1000 in sql, so your predicted chance is 36%. It's a stretch, and maha will mentor you."
    expect ali.latest_offer().text_at("items.0.status") == "withdrawn"
    expect topics_in(ali.progress()).is_empty()  // Ali is still at the starting 1000.
    expect lead.places_taken() == 1

    shown = bilal.ask()
    expect shown.status() == 200 and shown.body == handed.body
    expect bilal.latest_offer().text_at("items.0.id") == offer
    expect lead.client.get("/offers").text_at("items.0.id") == offer
    expect refusal_of(bilal.end_offer(offer, "decline")) == "handed_over"
    expect ali.end_offer(offer, "decline").status() == 404

    // Once it's close to its deadline, it can't go back to Ali.
    wait(24h)
    expect lead.risks() == ["{task} stretch_close {offer}"]
    expect refusal_of(lubna.hand(task, ali.id)) == "too_hard"
    expect bilal.latest_offer().text_at("items.0.status") == "active"
    expect refusal_of(bilal.end_offer(offer, "decline")) == "handed_over"
    expect lubna.hand(task, maha.id).text_at("kind") == "cover"
    expect bilal.latest_offer().text_at("items.0.status") == "withdrawn"
    expect lead.places_taken() == 0 and lead.risks().is_empty()
  })
}

test "a junior can be handed a task that they declined, and its outcome counts" {
  with_server(() => {
    Team { lead, ali, bilal, .. } = team()
    task = lead.post_task(900, due_in(9))
    for junior in [ali, bilal] {
      expect lead.risks().is_empty()
      expect junior.end_offer(junior.ask().text_at("id"), "decline").status() == 200
    }

    expect lead.risks() == ["{task} out_of_reach null"]
    handed = lead.hand(task, ali.id)
    expect handed.text_at("kind") == "routine" and handed.json_at("mentor") == "null"
    _ = lead.judge(handed.text_at("id"), "succeeded")
    expect topics_in(ali.progress()) == ["sql 1014 14 null"] and lead.bias() == -6
    outcomes = lead.client.get("/outcomes")
    expect outcomes.text_at("items.0.offer") == handed.text_at("id")
      and outcomes.int_at("items.0.formula") == 2
    expect lead.client.get("/replay").json_at("matches") == "true"
  })
}

test "a lead's choice overrides the order of tasks and a failure, but not the junior's reach" {
  with_server(() => {
    Team { lead, ali, bilal, .. } = team()
    urgent = lead.post_task(800, due_in(3))
    expect refusal_of(lead.hand(lead.post_task(1151), bilal.id)) == "too_hard"
    expect lead.hand(lead.post_task(1150), bilal.id).text_at("kind") == "stretch"
    expect ali.attempt(lead, "failed").text_at("task.id") == urgent
    expect lead.hand(urgent, ali.id).text_at("kind") == "urgent"
  })
}

test "a handover only frees the place that its own task takes" {
  with_server(() => {
    Team { lead, maha, ali, bilal } = team()
    (older, newer) = (lead.post_task(1100, due_in(9)), lead.post_task(1100, due_in(9)))
    expect ali.ask().text_at("task.id") == older
    expect lead.risks().is_empty()  // Maha's place is only taken for now.
    expect refusal_of(lead.hand(newer, bilal.id)) == "no_mentor"
    expect refusal_of(lead.hand(newer, ali.id)) == "busy"
    _ = lead.set_places(maha, 0)
    expect lead.risks() == ["{newer} out_of_reach null"]
    expect refusal_of(lead.hand(older, bilal.id)) == "no_mentor"
    expect ali.latest_offer().text_at("items.0.status") == "active"

    // Covers need no place, and there's no limit on them.
    for task in [older, newer] { expect lead.hand(task, maha.id).status() == 201 }
    history = maha.client.get("/people/{maha.id}/offers")
    for i in 0..2 {
      expect history.text_at("items.{i}.senior") == maha.id
        and history.text_at("items.{i}.status") == "active"
    }
  })
}

test "a mentor covers a task that a failure put above every junior, and no rating moves" {
  with_server(() => {
    Team { lead, maha, ali, bilal } = team()
    task = lead.post_task(1000, due_in(2))
    offer = ali.ask().text_at("id")
    expect lead.risks().is_empty()
    expect lead.judge(offer, "failed").int_at("task.difficulty") == 1008
    expect lead.risks() == ["{task} unclaimed null"]
    expect topics_in(ali.progress()) == ["sql 980 -20 null"] and lead.takers(task) == ["maha cover"]
    for user in [ali, bilal, lead] { expect refusal_of(lead.hand(task, user.id)) == "too_hard" }

    cover = lead.hand(task, maha.id)
    expect cover.status() == 201 and cover.text_at("kind") == "cover"
    expect cover.int_at("level") == 1800 and cover.int_at("difficulty") == 1008
    expect cover.text_at("senior") == maha.id and cover.text_at("handed_by") == lead.id
    expect cover.json_at("junior") == "null" and cover.json_at("mentor") == "null"
    expect cover.text_at("reason")
      == "admin handed you this task. It's rated 1008 and you're rated 1800 in sql, so your predicted chance is 99%."
    expect lead.client.get("/offers").text_at("items.0.id") == cover.text_at("id")
    expect lead.risks().is_empty()
    expect lead.places_taken() == 0 and refusal_of(lead.hand(task, maha.id)) == "busy"
    expect refusal_of(lead.set_role(maha.id, "junior")) == "busy"

    kill()
    start([])
    done = lead.judge(cover.text_at("id"), "succeeded")
    expect done.text_at("task.status") == "done" and done.json_at("rating_changes") == "[]"
    expect lead.bias() == 8 and lead.client.get("/outcomes").int_at("items.size") == 1
    expect lead.client.get("/replay").json_at("matches") == "true"
    expect lead.takers(task).is_empty() and refusal_of(lead.hand(task, maha.id)) == "finished"
  })
}

test "a cover needs the task's rating in every topic, and its level is the weakest" {
  with_server(() => {
    Team { lead, maha, .. } = team()
    task = lead.post_task(900, topics: ["sql", "go"])
    expect refusal_of(lead.hand(task, maha.id)) == "too_hard"
    _ = lead.appoint(lead, 0, `{"sql":1500,"go":899}`)
    expect refusal_of(lead.hand(task, lead.id)) == "too_hard"
    _ = lead.appoint(lead, 0, `{"sql":1500,"go":900}`)
    expect lead.hand(task, lead.id).int_at("level") == 900
  })
}

test "a cover can't be declined, and one that's withdrawn or failed opens its task again" {
  with_server(() => {
    Team { lead, maha, ali, .. } = team()
    task = lead.post_task(900)
    cover = lead.hand(task, maha.id).text_at("id")
    expect refusal_of(maha.end_offer(cover, "decline")) == "handed_over"
    expect lead.end_offer(cover, "decline").status() == 403
    expect ali.end_offer(cover, "decline").status() == 404
    expect maha.judge(cover, "succeeded").status() == 403
    expect lead.end_offer(cover, "withdraw").text_at("task.status") == "open"
    expect refusal_of(maha.end_offer(cover, "decline")) == "ended"

    failed = lead.judge(lead.hand(task, maha.id).text_at("id"), "failed")
    expect failed.text_at("task.status") == "open" and failed.int_at("task.difficulty") == 900
    expect lead.client.get("/replay").int_at("outcomes") == 0
  })
}

test "a mentor who is made a junior has their covers in their history, but not their progress" {
  with_server(() => {
    Team { lead, maha, .. } = team()
    for verdict in ["succeeded", "failed"] {
      _ = lead.judge(lead.hand(lead.post_task(900), maha.id).text_at("id"), verdict)
    }

    expect lead.set_role(maha.id, "junior").status() == 200
    expect maha.client.get("/people/{maha.id}/offers").int_at("items.size") == 2
    expect maha.progress().body == `{"topics":[],"succeeded":0,"failed":0,"stretches_succeeded":0}`
    expect refusal_of(maha.ask()) == "nothing_suits"  // They failed the task that's open.
  })
}

test "a handover needs a known task and someone on the team, and then an unfinished task" {
  with_server(() => {
    Team { lead, ali, .. } = team()
    (canceled, _) = (lead.post_task(2000), lead.post_task(900))
    _ = lead.client.post("/tasks/{canceled}/cancel", "")
    expect lead.hand("nothing", ali.id).status() == 404
    for person in ["nobody", lead.enroll("omar", "former").id, signed_in("/join", "zara").id] {
      expect lead.hand(canceled, person).status() == 404
    }

    expect ali.ask().status() == 201 and refusal_of(lead.hand(canceled, ali.id)) == "finished"
  })
}

test "when two leads hand a task over as a junior asks for it, one person ends up with it" {
  with_server(() => {
    Team { lead, ali, bilal, .. } = team()
    (lubna, zara) = (lead.enroll("lubna", "lead"), lead.enroll("zara", "junior"))
    task = lead.post_task(1100)
    replies = simulate(only: [], () => tasks.map_index(3, i => match i {
      0 => lead.hand(task, ali.id)
      1 => lubna.hand(task, bilal.id)
      else => zara.ask()
    }))

    expect replies[0].status() == 201 and replies[1].status() == 201
    active = lead.client.get("/offers")
    expect active.int_at("items.size") == 1 and lead.places_taken() == 1
    expect active.text_at("items.0.junior") != zara.id
  })
}

test "whatever fails, a handover is all or nothing" {
  with_server(() => {
    Team { lead, ali, bilal, .. } = team()
    task = lead.post_task(1100)
    _ = ali.ask()
    reply = simulate(() => lead.hand(task, bilal.id))
    active = lead.client.get("/offers")
    expect active.int_at("items.size") == 1 and lead.places_taken() == 1
    is_handed = active.text_at("items.0.junior") == bilal.id
    if reply.end is :status(201) { expect is_handed }
    expect ali.latest_offer().text_at("items.0.status")
      == if is_handed { "withdrawn" } else { "active" }
  })
}
