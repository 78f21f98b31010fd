// Long runs that take each step on both the server and the plain model in model.tests. A long run
// from a seed reaches full mentors and grown juniors, which a short list of steps doesn't.
import json
import random
import server/scenarios { Reply, wait }
import ../main { with_server }
import ./helpers { Team, User, due_in, refusal_of, task_body, team, topics_in }
import ./model

with scenarios

// What a lead may do before a turn of everyday work. Each happens before one turn in `one_in`.
table Intervention | one_in: Int {
  hand_over        | 3
  set_ratings      | 6
  revise_a_guess   | 7
  appoint_a_mentor | 5
  replace_mentors  | 2
  remove_a_junior  | 13
}

// Interventions keep work from piling up and ratings from drifting, so some runs have fewer.
test "the server agrees with a plain model over weeks of everyday work" {
  set_time_limit(5m)
  agree_with_model([])
}

test "the server agrees with a plain model as tasks are handed over" {
  set_time_limit(5m)
  agree_with_model([:hand_over])
}

test "the server agrees with a plain model as tasks are handed over and ratings are set" {
  set_time_limit(5m)
  agree_with_model([:hand_over, :set_ratings])
}

test "the server agrees with a plain model as leads intervene in every way" {
  set_time_limit(5m)
  agree_with_model(Intervention.all)
}

const days = 20
const turns_a_day = 15

fn agree_with_model(interventions: [Intervention]) {
  seed = each(0..8)
  with_server(() => {
    var run = Run(seed)
    for _ in 0..days {
      for _ in 0..turns_a_day {
        for intervention in interventions {
          if run.rng.below(intervention.one_in) == 0 { run.intervene(intervention) }
        }

        run.work()
      }

      run.start_next_day()
    }

    if interventions.has(:replace_mentors) { expect run.mentors_replaced > 0 }
    run.compare_standings()
    run.work_standings_out_by_hand()
  })
}

// The model knows each person by their position in one of these lists.
type Run {
  rng: random.Rng,
  board: model.Board,
  admin: User,
  leads: List<User>,
  mentors: List<User>,
  juniors: List<User>,
  mentors_replaced: Int = 0,
}

fn Run.new(seed: Int) -> Run {
  Team { lead, maha, ali, bilal } = team()
  lubna = lead.enroll("lubna", "lead")
  _ = lead.appoint(lubna, 1, `{"sql":1100,"go":1200}`)
  board = model.Board {
    mentors: [
      model.Mentor { id: maha.id, ratings: Map.of_pairs([("sql", 1800)]), places: 1 },
      model.Mentor {
        id: lubna.id,
        ratings: Map.of_pairs([("sql", 1100), ("go", 1200)]),
        places: 1,
      },
    ],
  }

  Run {
    rng: random.new(seed),
    board,
    admin: lead,
    leads: [lead, lubna],
    mentors: [maha, lubna],
    juniors: [ali, bilal, lead.enroll("zara", "junior"), lead.enroll("hamza", "junior")],
  }
}

fn Run.any_lead(edit self) -> User { @leads[@rng.below(@leads.size)] }

// ## Everyday work

// A lead posts a task, or else a junior finishes with theirs or asks for one.
fn Run.work(edit self) {
  if @rng.below(3) == 0 { return @post_task() }
  junior = @rng.below(@juniors.size)
  if @board.offers.has(junior) { @end_offer(junior) } else { @ask(junior) }
}

fn Run.post_task(edit self) {
  (lead, guess, due) = (@rng.below(2), 900 + 50 * @rng.below(7), @board.today + @rng.below(14) - 1)
  choices: List<List<Text>> = [["sql"], ["go"], ["go", "sql"]]
  topics = choices[@rng.below(3)]
  id = @leads[lead].post_task(guess, due_in(due), topics)
  @board.tasks.push(model.Task { id, lead, topics, guess, due })
}

fn Run.ask(edit self, junior: Int) {
  reply = @juniors[junior].ask()
  if @board.next(junior) is some((kind, at)) {
    @add_offer(reply, kind, at, junior)
  } else {
    expect refusal_of(reply) == "nothing_suits"
  }
}

// Checks a junior's new offer against the model, and adds it there.
fn Run.add_offer(edit self, reply: Reply, kind: Str, at: Int, junior: Int) {
  task = @board.tasks[at]
  difficulty = @board.difficulty(task)
  expect reply.text_at("kind") == kind and reply.text_at("task.id") == task.id
  expect reply.int_at("difficulty") == difficulty
  mentor: Text? = if kind == "stretch" { reply.text_at("mentor") } else { none }
  if mentor is some(id) {
    qualified = @board.mentors_for(task)
    most_room = qualified.map(each => @board.free_places(each)).max()
    expect qualified.any(each => each.id == id and @board.free_places(each) == most_room)
  }

  @board.tasks[at].is_open = false
  @board.offers[junior] = model.Offer {
    id: reply.text_at("id"),
    task: at,
    difficulty,
    mentor,
    made_on: @board.today,
    is_handed: reply.json_at("handed_by") != "null",
  }
}

fn Run.end_offer(edit self, junior: Int) {
  offer = @board.offers.get(junior) else panic("they have an offer")
  ending = ["succeeded", "succeeded", "succeeded", "failed", "withdrawn", "declined"][@rng.below(6)]
  reply = match ending {
    "declined" => @juniors[junior].end_offer(offer.id, "decline")
    "withdrawn" => @admin.end_offer(offer.id, "withdraw")
    else => @admin.judge(offer.id, ending)
  }

  if ending == "declined" and @board.refusal_to_decline(offer) is some(refusal) {
    expect refusal_of(reply) == refusal
  } else {
    expect reply.status() == 200
    @board.end(junior, ending)
  }
}

// One mentor has a new number of places each day.
fn Run.start_next_day(edit self) {
  wait(24h)
  @board.today += 1
  (mentor, places) = (@rng.below(@mentors.size), @rng.below(3))
  expect @admin.set_places(@mentors[mentor], places).status() == 200
  @board.mentors[mentor].places = places
}

// ## Interventions

fn Run.intervene(edit self, intervention: Intervention) {
  match intervention {
    :hand_over => {
      @hand_over_a_recent_task()
      expect @admin.risks(10) == @board.risks(@juniors.size)
    }
    :set_ratings => @set_ratings()
    :revise_a_guess => @revise_a_guess()
    :appoint_a_mentor => @appoint_a_mentor()
    :replace_mentors => @replace_mentors()
    :remove_a_junior => @remove_a_junior()
  }
}

// Compares the task's takers, and then hands it to anyone at all, or judges its cover.
fn Run.hand_over_a_recent_task(edit self) {
  if @board.tasks.is_empty() { return }
  at = @board.tasks.size - 1 - @rng.below(min(@board.tasks.size, 8))
  people = @admin.list_all("/people", 50, it => it.at("id").text())
  @compare_takers(at, people)
  if @board.covers.has(at) and @rng.below(2) == 0 { return @judge_cover(at) }
  person = people[@rng.below(people.size)]
  @hand_over(at, person)
}

const kinds: List<Text> = ["urgent", "stretch", "routine", "cover"]

fn Run.junior_with(self, id: Str) -> Int? { @juniors.find_where(junior => junior.id == id) }

// One of `kinds`, or the code of a refusal.
fn Run.expected_handover(self, at: Int, person: Str) -> Text {
  junior = @junior_with(person) else return @board.hand_to_senior(at, person)
  @board.hand_to_junior(at, junior)
}

fn Run.compare_takers(self, at: Int, people: [Text]) {
  var takers = List<Text>()
  for id in people {
    expected = @expected_handover(at, id)
    if kinds.has(expected) { takers.push("{id} {expected}") }
  }

  path = "/tasks/{@board.tasks[at].id}/takers"
  expect @admin.list_all(path, 2, it => "{it.at("id").text()} {it.at("kind").text()}") == takers
}

fn Run.hand_over(edit self, at: Int, person: Str) {
  (expected, reply) = (@expected_handover(at, person), @admin.hand(@board.tasks[at].id, person))
  if not kinds.has(expected) {
    expect refusal_of(reply) == expected
    return
  }

  @board.withdraw(at)
  if @junior_with(person) is some(junior) { return @add_offer(reply, expected, at, junior) }
  expect reply.text_at("kind") == "cover"
  @board.tasks[at].is_open = false
  difficulty = @board.difficulty(@board.tasks[at])
  @board.covers[at] = model.Cover { id: reply.text_at("id"), difficulty, senior: person }
}

fn Run.judge_cover(edit self, at: Int) {
  cover = @board.covers.swap_remove(at) else panic("the task has a cover")
  verdict = ["succeeded", "failed"][@rng.below(2)]
  expect @admin.judge(cover.id, verdict).status() == 200
  @board.tasks[at].is_open = verdict == "failed"
}

// Most of these ratings are near the tasks', and a few are at the ends of the scale.
fn Run.set_ratings(edit self) {
  (lead, junior) = (@any_lead(), @rng.below(@juniors.size))
  choices: List<List<Text>> = [["sql"], ["go"], ["sql", "go"], ["css"]]
  var given = Map<Text, Int>()
  for topic in choices[@rng.below(4)] {
    rating = if @rng.below(6) == 0 { 3000 * @rng.below(2) } else { 850 + @rng.below(400) }
    given[topic] = rating
    @board.set(junior, topic, rating, lead.id)
  }

  expect topics_in(lead.rate(@juniors[junior].id, json.encode(given))) == @board.progress(junior)
}

// Either lead may revise the guess, and only the guess changes in the model.
fn Run.revise_a_guess(edit self) {
  at = @board.tasks.find_last_where(task => task.is_open) else return
  @board.tasks[at].guess += @rng.below(61) - 30
  (lead, task) = (@any_lead(), @board.tasks[at])
  revised =
    lead.client.put("/tasks/{task.id}", task_body(task.guess, due_in(task.due), task.topics))
  expect revised.int_at("difficulty") == @board.difficulty(task)
}

// They may leave and come back first. Their new ratings are near the tasks', or left out.
fn Run.appoint_a_mentor(edit self) {
  at = @rng.below(@mentors.size)
  mentor = @mentors[at]
  if @rng.below(3) == 0 { @remove_a_mentor(mentor) }

  var ratings = Map<Text, Int>()
  for topic in ["sql", "go"] {
    if @rng.below(6) > 0 { ratings[topic] = 1000 + 50 * @rng.below(8) }
  }

  places = @rng.below(4)
  expect @admin.appoint(mentor, places, json.encode(ratings)).status() == 200
  @board.mentors[at] = model.Mentor { id: mentor.id, ratings, places }
}

// They get their role back at once, as a junior does below, so that the run keeps its team.
fn Run.remove_a_mentor(edit self, mentor: User) {
  reply = @admin.set_role(mentor.id, "former")
  if @board.remove_mentor(mentor.id) {
    expect reply.status() == 200
  } else {
    expect refusal_of(reply) == "busy"
  }

  role = if @leads.any(lead => lead.id == mentor.id) { "lead" } else { "mentor" }
  expect @admin.set_role(mentor.id, role).status() == 200
}

fn Run.remove_a_junior(edit self) {
  junior = @rng.below(@juniors.size)
  for role in ["former", "junior"] {
    expect @admin.set_role(@juniors[junior].id, role).status() == 200
  }

  if @board.offers.has(junior) { @board.end(junior, "withdrawn") }
}

// Tries a junior, and then both mentors in either order, as the mentor of every junior's offer.
fn Run.replace_mentors(edit self) {
  first = @rng.below(2)
  for person in [@juniors[0].id, @mentors[first].id, @mentors[1 - first].id] {
    for junior, offer in copy @board.offers {
      (refusal, reply) = (@board.set_mentor(junior, person), @admin.set_mentor(offer.id, person))
      if refusal == "" {
        expect reply.text_at("mentor") == person
        @mentors_replaced += 1
      } else {
        expect refusal_of(reply) == refusal
      }
    }
  }
}

// ## At the end of a run

fn Run.compare_standings(self) {
  replay = @admin.client.get("/replay")
  expect replay.json_at("matches") == "true" and replay.int_at("outcomes") >= 20
  for (junior, topic), rating in @board.ratings {
    expect replay.int_at("ratings.{@juniors[junior].id}.{topic}") == rating
  }

  for at, junior in @juniors { expect topics_in(junior.progress()) == @board.progress(at) }
  for at, bias in @board.biases { expect replay.int_at("biases.{@leads[at].id}") == bias }
}

// The two lists that a lead can read are enough to give every rating and bias.
fn Run.work_standings_out_by_hand(self) {
  by_hand = model.work_through(
    @admin.list_all("/outcomes", 7, it => it.json()).map(it => json.decode<model.Outcome>(it)),
    @admin.list_all("/settings", 7, it => it.json()).map(it => json.decode<model.Setting>(it)),
    @juniors.map(junior => junior.id),
    @leads.map(lead => lead.id),
  )
  for at, junior in @juniors { expect topics_in(junior.progress()) == by_hand.progress(at) }
  expect by_hand.biases == @board.biases
}
