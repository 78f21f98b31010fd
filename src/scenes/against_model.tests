// Long runs that take each step on both the server and the plain model in model.tests.
import json
import random
import server/scenarios { Reply, wait }
import ../main { with_server }
import ./helpers { Team, User, due_in, refusal_of, task_body, team, topics_in }
import ./model

with scenarios

fn post_in_both(edit board: model.Board, edit rng: random.Rng, leads: [User]) {
  (lead, guess, due) = (rng.below(2), 900 + 50 * rng.below(7), board.today + rng.below(14) - 1)
  choices: List<List<Text>> = [["sql"], ["go"], ["go", "sql"]]
  topics = choices[rng.below(3)]
  id = leads[lead].post_task(guess, due_in(due), topics)
  board.tasks.push(model.Task { id, lead, topics, guess, due })
}

// Either lead may revise the guess, and only the guess changes in the model.
fn revise_in_both(edit board: model.Board, edit rng: random.Rng, leads: [User]) {
  at = board.tasks.find_last_where(task => task.is_open) else return
  board.tasks[at].guess += rng.below(61) - 30
  task = board.tasks[at]
  body = task_body(task.guess, due_in(task.due), task.topics)
  revised = leads[rng.below(2)].client.put("/tasks/{task.id}", body)
  expect revised.int_at("difficulty") == board.difficulty(task)
}

fn ask_in_both(edit board: model.Board, junior: Int, user: User) {
  reply = user.ask()
  (kind, at) = board.next(junior) else {
    expect refusal_of(reply) == "nothing_suits"
    return
  }

  add_to_model(edit board, reply, kind, at, junior)
}

// Checks a junior's new offer against the model, and adds it there.
fn add_to_model(edit board: model.Board, reply: Reply, kind: Str, at: Int, junior: Int) {
  task = board.tasks[at]
  difficulty = board.difficulty(task)
  expect reply.text_at("kind") == kind and reply.text_at("task.id") == task.id
  expect reply.int_at("difficulty") == difficulty
  mentor: Text? = if kind == "stretch" { reply.text_at("mentor") } else { none }
  if mentor is some(id) {
    qualified = board.mentors_for(task)
    most_room = qualified.map(each => board.free_places(each)).max()
    expect qualified.any(each => each.id == id and board.free_places(each) == most_room)
  }

  board.tasks[at].is_open = false
  is_handed = reply.json_at("handed_by") != "null"
  board.offers[junior] = model.Offer {
    id: reply.text_at("id"),
    task: at,
    difficulty,
    mentor,
    is_handed,
  }
}

// Compares the takers of a task, and then hands it to someone or judges its cover.
fn hand_in_both(edit board: model.Board, edit rng: random.Rng, lead: User, juniors: [User]) {
  if board.tasks.is_empty() { return }
  at = board.tasks.size - 1 - rng.below(min(board.tasks.size, 8))
  task = board.tasks[at].id
  people = lead.list_all("/people", 50, it => it.at("id").text())
  answers = people.map(id => match juniors.find_where(junior => junior.id == id) {
    some(junior) => board.hand_to_junior(at, junior)
    none => board.hand_to_senior(at, id)
  })

  kinds: List<Text> = ["urgent", "stretch", "routine", "cover"]
  var takers = List<Text>()
  for i, id in people {
    if kinds.has(answers[i]) { takers.push("{id} {answers[i]}") }
  }

  expect takers
    == lead.list_all("/tasks/{task}/takers", 2, it => "{it.at("id").text()} {it.at("kind").text()}")

  if board.covers.get(at) is some(cover) and rng.below(2) == 0 {
    verdict = ["succeeded", "failed"][rng.below(2)]
    expect lead.judge(cover.id, verdict).status() == 200
    _ = board.covers.swap_remove(at)
    board.tasks[at].is_open = verdict == "failed"
    return
  }

  chosen = rng.below(people.size)
  (person, answer) = (people[chosen], answers[chosen])
  reply = lead.hand(task, person)
  if not kinds.has(answer) {
    expect refusal_of(reply) == answer
    return
  }

  board.withdraw(at)
  if juniors.find_where(junior => junior.id == person) is some(junior) {
    add_to_model(edit board, reply, answer, at, junior)
  } else {
    expect reply.text_at("kind") == "cover"
    board.tasks[at].is_open = false
    difficulty = board.difficulty(board.tasks[at])
    board.covers[at] = model.Cover { id: reply.text_at("id"), difficulty, senior: person }
  }
}

// Most of these ratings are near the tasks', and a few are at the ends of the scale.
fn rate_in_both(edit board: model.Board, edit rng: random.Rng, lead: User, juniors: [User]) {
  junior = rng.below(juniors.size)
  choices: List<List<Text>> = [["sql"], ["go"], ["sql", "go"], ["css"]]
  var given = Map<Text, Int>()
  for topic in choices[rng.below(4)] {
    rating = if rng.below(6) == 0 { 3000 * rng.below(2) } else { 850 + rng.below(400) }
    given[topic] = rating
    board.set(junior, topic, rating, lead.id)
  }

  expect topics_in(lead.rate(juniors[junior].id, json.encode(given))) == board.progress(junior)
}

// A mentor may leave and come back first. Their new ratings are near the tasks', or left out.
fn appoint_in_both(edit board: model.Board, edit rng: random.Rng, lead: User, mentors: [User]) {
  at = rng.below(mentors.size)
  if rng.below(3) == 0 {
    is_removed = board.remove_mentor(mentors[at].id)
    expect lead.set_role(mentors[at].id, "former").status() == if is_removed { 200 } else { 409 }
    expect lead.set_role(mentors[at].id, ["mentor", "lead"][at]).status() == 200
  }

  var ratings = Map<Text, Int>()
  for topic in ["sql", "go"] {
    if rng.below(6) > 0 { ratings[topic] = 1000 + 50 * rng.below(8) }
  }

  places = rng.below(4)
  expect lead.appoint(mentors[at], places, json.encode(ratings)).status() == 200
  board.mentors[at] = model.Mentor { id: mentors[at].id, ratings, places }
}

// Tries someone as the mentor of each junior's offer, and returns how many it changed.
fn set_mentors_in_both(edit board: model.Board, lead: User, person: Str) -> Int {
  var changed = 0
  for junior, offer in copy board.offers {
    (refusal, reply) = (board.set_mentor(junior, person), lead.set_mentor(offer.id, person))
    if refusal == "" {
      expect reply.text_at("mentor") == person
      changed += 1
    } else {
      expect refusal_of(reply) == refusal
    }
  }

  changed
}

// The junior comes back at once, so that the run keeps its four.
fn remove_in_both(edit board: model.Board, admin: User, junior: Int, user: User) {
  for role in ["former", "junior"] { expect admin.set_role(user.id, role).status() == 200 }
  if board.offers.has(junior) { board.end(junior, "withdrawn") }
}

// A long run from a seed reaches full mentors and grown juniors, which a short list of steps
// doesn't.
test "the server agrees with a plain model over weeks of work" {
  set_time_limit(5m)
  var rng = random.new(each(0..8))
  (hands_over, sets_ratings, intervenes) =
    each((false, false, false), (true, false, false), (true, true, false), (true, true, true))
  with_server(() => {
    Team { lead, maha, ali, bilal } = team()
    leads = [lead, lead.enroll("lubna", "lead")]
    juniors = [ali, bilal, lead.enroll("zara", "junior"), lead.enroll("hamza", "junior")]
    mentors = [maha, leads[1]]
    _ = lead.appoint(leads[1], 1, `{"sql":1100,"go":1200}`)
    var board = model.Board {
      mentors: [
        model.Mentor { id: maha.id, ratings: Map.of_pairs([("sql", 1800)]), places: 1 },
        model.Mentor {
          id: leads[1].id,
          ratings: Map.of_pairs([("sql", 1100), ("go", 1200)]),
          places: 1,
        },
      ],
    }

    var offered_on = [0; 4], new_mentors = 0
    for step in 1..=300 {
      if hands_over and step % 3 == 0 {
        hand_in_both(edit board, edit rng, lead, juniors)
        expect lead.risks(10) == board.risks(juniors.size)
      }

      if sets_ratings and rng.below(6) == 0 {
        rate_in_both(edit board, edit rng, leads[step % 2], juniors)
      }

      if intervenes and step % 7 == 0 { revise_in_both(edit board, edit rng, leads) }
      if intervenes and step % 5 == 0 {
        appoint_in_both(edit board, edit rng, lead, mentors)
        for user in [ali, mentors[step % 2], mentors[1 - step % 2]] {
          new_mentors += set_mentors_in_both(edit board, lead, user.id)
        }
      }

      junior = rng.below(4)
      if intervenes and step % 13 == 0 { remove_in_both(edit board, lead, junior, juniors[junior]) }

      if step % 15 == 0 {
        wait(24h)
        board.today += 1
        (mentor, places) = (rng.below(2), rng.below(3))
        expect lead.set_places(mentors[mentor], places).status() == 200
        board.mentors[mentor].places = places
      } else if rng.below(3) == 0 {
        post_in_both(edit board, edit rng, leads)
      } else if board.offers.get(junior) is some(offer) {
        ending =
          ["succeeded", "succeeded", "succeeded", "failed", "withdrawn", "declined"][rng.below(6)]
        reply = match ending {
          "declined" => juniors[junior].end_offer(offer.id, "decline")
          "withdrawn" => lead.end_offer(offer.id, "withdraw")
          else => lead.judge(offer.id, ending)
        }

        is_refused = ending == "declined" and (offer.is_handed or offered_on[junior] < board.today)
        expect reply.status() == if is_refused { 409 } else { 200 }
        if not is_refused { board.end(junior, ending) }
      } else {
        ask_in_both(edit board, junior, juniors[junior])
        offered_on[junior] = board.today
      }
    }

    if intervenes { expect new_mentors > 0 }
    replay = lead.client.get("/replay")
    expect replay.json_at("matches") == "true" and replay.int_at("outcomes") >= 20
    for (junior, topic), rating in board.ratings {
      expect replay.int_at("ratings.{juniors[junior].id}.{topic}") == rating
    }

    for at, junior in juniors { expect topics_in(junior.progress()) == board.progress(at) }
    for at, bias in board.biases { expect replay.int_at("biases.{leads[at].id}") == bias }

    by_hand = model.work_through(
      lead.list_all("/outcomes", 7, it => it.json()).map(it => json.decode<model.Outcome>(it)),
      lead.list_all("/settings", 7, it => it.json()).map(it => json.decode<model.Setting>(it)),
      juniors.map(junior => junior.id),
      leads.map(each => each.id),
    )
    for at, junior in juniors { expect topics_in(junior.progress()) == by_hand.progress(at) }
    expect by_hand.biases == board.biases
  })
}
