// Scenes of asking for work, giving it back and replacing a stretch's mentor.
import tasks
import server/scenarios { kill, start, wait }
import ../main { with_server }
import ./helpers { Team, due_in, log_in_admin, refusal_of, signed_in, task_body, team, topics_in }

with scenarios

// ## Offers

test "one junior gets the mentor's place, and the next is told why they didn't" {
  with_server(() => {
    Team { lead, maha, ali, bilal } = team()
    (hard, _, easy) =
      (lead.post_task(1100), lead.post_task(1100), lead.post_task(900, topics: ["sql", "go"]))
    stretch = ali.ask()
    expect stretch.status() == 201
      and stretch.text_at("task.id") == hard
      and stretch.text_at("mentor") == maha.id
    expect stretch.text_at("reason")
      == "This is a stretch. It's rated 1100 and you're rated 1000 in sql, so your predicted chance is 36%. There are 31 days left, and maha has a place to mentor you."
    for user in [lead, maha] {
      expect user.client.get("/mentors").int_at("items.0.places_taken") == 1
    }

    listed = bilal.client.get("/mentors")
    expect listed.int_at("items.0.places") == 1 and not listed.contains("places_taken")

    routine = bilal.ask()
    expect routine.text_at("task.id") == easy and routine.json_at("mentor") == "null"
    expect routine.text_at("reason")
      == "This is within your level. It's rated 900 and you're rated 1000 in sql, your weakest of its topics, so your predicted chance is 64%. No qualified mentor has a free place for the tasks just above your level."
  })
}

test "a junior is told whether the harder tasks are missing or too far above them" {
  with_server(() => {
    Team { lead, ali, .. } = team()
    empty = ali.ask()
    expect refusal_of(empty) == "nothing_suits"
    expect empty.text_at("message")
      == "No open task suits you right now. There's no open task above your level for you."

    _ = lead.post_task(1151, due_in(9))
    too_hard = ali.ask()
    expect refusal_of(too_hard) == "nothing_suits"
    expect too_hard.text_at("message")
      == "No open task suits you right now. The harder tasks are too far above your level."
  })
}

test "asking again shows the same offer, and its task can't be changed meanwhile" {
  with_server(() => {
    Team { lead, ali, .. } = team()
    (task, _) = (lead.post_task(1000, due_in(3)), lead.post_task(1000))
    (first, second) = (ali.ask(), ali.ask())
    expect first.text_at("reason").starts_with("This is due on 2027-03-04 and is within your level")
    expect second.status() == 200 and second.text_at("id") == first.text_at("id")
    expect refusal_of(lead.client.put("/tasks/{task}", task_body(2000, due_in(3)))) == "not_open"
    expect refusal_of(lead.client.post("/tasks/{task}/cancel", "")) == "not_open"
  })
}

test "a task stops being a stretch when the day turns in Lahore" {
  with_server(() => {
    Team { lead, maha, ali, bilal } = team()
    expect lead.set_places(maha, 2).status() == 200
    for _ in 0..2 { _ = lead.post_task(1100, due_in(4)) }
    wait(9h + 50m)
    expect ali.ask().text_at("kind") == "stretch"
    wait(10m)
    refusal = bilal.ask()
    expect refusal_of(refusal) == "nothing_suits"
    expect refusal.text_at("message")
      == "No open task suits you right now. The tasks just above your level are too close to their deadlines."
  })
}

test "juniors who ask at once don't share a task or a mentor's last place" {
  with_server(() => {
    Team { lead, ali, bilal, .. } = team()
    juniors = [ali, bilal, lead.enroll("zara", "junior")]
    for guess in [1100, 1100, 900] { _ = lead.post_task(guess) }
    replies = simulate(only: [], () => tasks.map_index(3, i => juniors[i].ask()))
    answers =
      replies.map(it => if it.status() == 201 { it.text_at("kind") } else { refusal_of(it) })
    expect answers.sorted() == ["nothing_suits", "routine", "stretch"]
  })
}

test "declining frees the task and the mentor, and it isn't offered to that junior again" {
  with_server(() => {
    Team { lead, ali, bilal, .. } = team()
    task = lead.post_task(1100)
    offer = ali.ask().text_at("id")
    expect bilal.end_offer(offer, "decline").status() == 404
    wait(59m)
    expect ali.end_offer(offer, "decline").text_at("task.status") == "open"
    expect refusal_of(ali.ask()) == "nothing_suits" and bilal.ask().text_at("task.id") == task

    // The old offer can't be used to take the task from Bilal.
    expect refusal_of(ali.end_offer(offer, "decline")) == "ended"
    expect refusal_of(lead.end_offer(offer, "withdraw")) == "ended"
  })
}

test "a declined task isn't offered to that junior again, even once it's revised" {
  with_server(() => {
    Team { lead, ali, bilal, .. } = team()
    task = lead.post_task(1000, due_in(9))
    expect ali.end_offer(ali.ask().text_at("id"), "decline").status() == 200
    revision = task_body(900, due_in(2))
    expect lead.client.put("/tasks/{task}", revision).status() == 200
    expect refusal_of(ali.ask()) == "nothing_suits"

    offer = bilal.ask()
    expect offer.text_at("task.id") == task and offer.text_at("kind") == "urgent"
    expect refusal_of(lead.client.put("/tasks/{task}", revision)) == "not_open"
  })
}

test "after an hour, only a lead can take a task back" {
  with_server(() => {
    Team { lead, ali, .. } = team()
    task = lead.post_task(1100)
    offer = ali.ask().text_at("id")
    wait(61m)
    expect refusal_of(ali.end_offer(offer, "decline")) == "too_late"
    expect lead.end_offer(offer, "withdraw").text_at("status") == "withdrawn"
    expect ali.ask().text_at("task.id") == task
  })
}

test "nobody is given a role that can't carry on their stretch" {
  with_server(() => {
    Team { lead, maha, ali, .. } = team()
    _ = lead.post_task(1100)
    offer = ali.ask().text_at("id")
    for (user, role) in [(maha, "former"), (maha, "junior"), (ali, "mentor"), (ali, "lead")] {
      expect refusal_of(lead.set_role(user.id, role)) == "busy"
    }

    expect lead.set_role(maha.id, "lead").status() == 200  // A lead can go on mentoring.
    expect lead.end_offer(offer, "withdraw").status() == 200
    for user in [maha, ali] { expect lead.set_role(user.id, "former").status() == 200 }
  })
}

// ## Replacing a stretch's mentor

test "a junior carries on with a new mentor, though their stretch is close or overdue" {
  (days, risk) = each((6, "stretch_close"), (10, "overdue"))
  with_server(() => {
    Team { lead, maha, ali, .. } = team()
    task = lead.post_task(1100, due_in(9))
    offer = ali.ask().text_at("id")
    wait(days * 24h)
    (omar, was) = (lead.enroll_omar(), ali.ask())
    changed = lead.set_mentor(offer, omar.id)
    expect changed.status() == 200
    expect changed.body == was.body.replace(maha.id, omar.id).replace("and maha", "and omar")

    kill()
    start([])
    expect ali.ask().body == changed.body and lead.risks() == ["{task} {risk} {offer}"]
    expect lead.list_all("/mentors", 50, it => "{it.at("id").text()} {it.at("places_taken").int()}")
      == ["{maha.id} 0", "{omar.id} 1"]
    expect omar.latest_offer().text_at("items.0.id") == offer and lead.statuses_of(maha).is_empty()
    expect lead.set_role(maha.id, "former").status() == 200
    _ = lead.judge(offer, "succeeded")
    expect topics_in(ali.progress()) == ["sql 1026 26 null"]
  })
}

test "a new mentor has to be qualified and free, and a refusal changes nothing" {
  with_server(() => {
    Team { lead, maha, ali, bilal } = team()
    _ = lead.post_task(1101, due_in(9))
    _ = lead.post_task(900)
    (stretch, routine) = (ali.ask().text_at("id"), bilal.ask().text_at("id"))
    cover = lead.hand(lead.post_task(900), maha.id).text_at("id")
    (omar, lubna, was) = (lead.enroll_omar(), lead.enroll("lubna", "lead"), ali.ask())
    for user in [ali, maha] { expect user.set_mentor(stretch, omar.id).status() == 403 }
    expect lead.set_mentor("nothing", omar.id).status() == 404
    for person in ["nobody", lead.enroll("hamza", "former").id, signed_in("/join", "zara").id] {
      for offer in [stretch, routine] { expect lead.set_mentor(offer, person).status() == 404 }
    }

    expect refusal_of(lead.set_mentor(stretch, maha.id)) == "busy"
    for user in [omar, lubna, bilal, ali] {
      expect refusal_of(lead.set_mentor(stretch, user.id)) == "no_mentor"
    }

    _ = lead.appoint(omar, 0)
    expect refusal_of(lead.set_mentor(stretch, omar.id)) == "no_mentor"
    for offer in [routine, cover] {
      expect refusal_of(lead.set_mentor(offer, omar.id)) == "not_a_stretch"
      _ = lead.end_offer(offer, "withdraw")
      expect refusal_of(lead.set_mentor(offer, omar.id)) == "ended"
    }

    expect ali.ask().body == was.body
  })
}

test "a handed stretch keeps its reason through changes of mentor, though they handed it over" {
  with_server(() => {
    lead = log_in_admin()
    (ali, omar) = (lead.enroll("ali", "junior"), lead.enroll("omar", "mentor"))
    _ = lead.appoint(lead, 1, `{"admin":1100}`)
    handed = lead.hand(lead.post_task(1100, topics: ["admin"]), ali.id)
    _ = lead.appoint(omar, 1, `{"admin":1100}`)
    expect lead.set_mentor(handed.text_at("id"), omar.id).text_at("reason")
      == "admin handed you this task. It's rated 1100 and you're rated 1000 in admin, so your predicted chance is 36%. It's a stretch, and omar will mentor you."
    expect lead.set_mentor(handed.text_at("id"), lead.id).body == handed.body
  })
}

test "when a mentor's last place is given, asked for and taken away at once, one of them wins" {
  with_server(() => {
    Team { lead, ali, bilal, .. } = team()
    for _ in 0..2 { _ = lead.post_task(1100) }
    offer = ali.ask().text_at("id")
    omar = lead.enroll_omar()
    replies = simulate(only: [], () => tasks.map_index(3, i => match i {
      0 => lead.set_mentor(offer, omar.id)
      1 => lead.set_role(omar.id, "former")
      else => bilal.ask()
    }))

    went_to_bilal = replies[2].status() == 201 and replies[2].text_at("mentor") == omar.id
    wins = [replies[0].status() == 200, replies[1].status() == 200, went_to_bilal]
    expect wins.count(it => it) == 1
    expect (ali.ask().text_at("mentor") == omar.id) == wins[0]
  })
}
