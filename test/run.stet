// Runs the built server on the fullest board that it allows, for what a simulation can't show: real
// sockets and files, and speed.
import exec
import json { Json }
import tasks
import ./harness { User, sign_in, start }

const max_open_tasks = 10_000
const max_mentors = 200
const max_mentor_topics = 100
const max_set_topics = 100
const weak_juniors = 99
const topics = List.filled_by(10, i => "{"t".repeat(39)}{i}")

data Offer is Json { id: Text, kind: Text }
data Replay is Json { matches: Bool, outcomes: Int }
data Named is Json { id: Text }
data Page<T> { items: List<T> }
Page<T: Json> is Json

fn hand(lead: User, task: Named, person: User) -> Offer {
  body = json.object().put("person", person.id).finish()
  lead.api.post_json<Offer>("/tasks/{task.id}/handover", body)
}

fn judge(lead: User, offer: Offer, verdict: Str) {
  body = json.object().put("verdict", verdict).finish()
  _ = lead.api.post_json<Offer>("/offers/{offer.id}/outcome", body)
}

fn post_easy_task(lead: User, task_topics: List<Text>) -> Named {
  task = json.object().put("title", "Warm up").put("topics", task_topics).put("guess", 400)
  lead.api.post_json<Named>("/tasks", task.put("due", "9999-12-31").finish())
}

// These topics are the junior's alone, so the board has as many different ones as it can.
fn set_ratings(lead: User, junior: User, name: Str) {
  ratings = Map.of_pairs(List.filled_by(max_set_topics, i => ("{name}-{i}".pad_end(40, 't'), 3000)))
  lead.put("/people/{junior.id}/ratings", json.object().put("ratings", ratings).finish())
}

// They're rated in every topic, and are too weak for a stretch in the last one alone. These tasks
// have a lead of their own, so that the others' difficulty doesn't move.
fn add_weak_juniors(admin: User) {
  lead = admin.enroll("lubna", "lead")
  _ = tasks.map_index(weak_juniors, 4, i => {
    junior = admin.enroll("junior{i}", "junior")
    set_ratings(lead, junior, "junior{i}")
    judge(lead, hand(lead, post_easy_task(lead, topics[..9]), junior), "succeeded")
    task = post_easy_task(lead, topics[9..])
    for _ in 0..3 { judge(lead, hand(lead, task, junior), "failed") }
    _ = lead.api.post_json<Named>("/tasks/{task.id}/cancel", json.object().finish())
  })
}

fn timed<T: Owned, E>(what: Str, call: fn() -> T fails E) -> T fails E {
  began = Clock.monotonic()
  answer = call()
  Console.print("{what} took {Clock.monotonic() - began}")
  answer
}

fn count_risks(lead: User) -> Int {
  lead.api.get_json<Page<json.RawJson>>("/risks?limit=200").items.size
}

// One more mentor makes every task a stretch for the last junior alone. So finding no risks means
// trying each task against every mentor and junior.
fn oversee(lead: User, last_junior: User) {
  if timed("a page of risks", () => count_risks(lead)) == 0 { panic("the tasks are out of reach") }
  mentor = lead.api.get_json<Page<Named>>("/mentors?limit=1").items[0]
  ratings = Map.of(topics, topic => (topic, 2000))
  lead.put("/mentors/{mentor.id}", json.object().put("places", 1).put("ratings", ratings).finish())
  if timed("finding no risks", () => count_risks(lead)) != 0 { panic("every task is in reach") }

  task = lead.api.get_json<Page<Named>>("/tasks?limit=1").items[0]
  takers = timed("the takers", () => lead.api.get_json<Page<Named>>("/tasks/{task.id}/takers"))
  if takers.items.map(taker => taker.id) != [last_junior.id, mentor.id] {
    panic("the takers are wrong")
  }

  if timed("a handover", () => hand(lead, task, last_junior)).kind != "stretch" {
    panic("the task is a stretch")
  }
}

// Every task but one is a stretch that every mentor misses by its last topic, which is the most
// work that a request can be.
fn fill_board(lead: User) {
  _ = tasks.map_index(max_mentors, 4, i => {
    var ratings = Map.of(topics, topic => (topic, if topic == topics[9] { 1000 } else { 2000 }))
    for other in topics.size..max_mentor_topics { ratings["{i}-{other}".pad_end(40, 't')] = 2000 }
    mentor = lead.enroll("mentor{i}", "mentor")
    lead.put(
      "/mentors/{mentor.id}",
      json.object().put("places", 1).put("ratings", ratings).finish(),
    )
  })

  _ = tasks.map_index(max_open_tasks, 32, i => {
    task = json.object()
      .put("title", "é".repeat(200))
      .put("details", "é".repeat(4000))
      .put("topics", topics)
      .put("guess", if i == 0 { 900 } else { 1100 })
      .put("due", "9999-12-31")
    _ = lead.api.post_json<json.RawJson>("/tasks", task.finish())
  })
}

fn main() {
  var server = start()
  lead = sign_in("/login", "admin")
  add_weak_juniors(lead)
  junior = lead.enroll("ali", "junior")
  fill_board(lead)

  timed("setting ratings", () => set_ratings(lead, junior, "ali"))
  offer = timed("an offer", () => junior.api.post_json<Offer>("/offers", json.object().finish()))
  if offer.kind != "routine" { panic("no mentor is qualified for a stretch") }
  _ = lead.api.get("/tasks?limit=200")
  judge(lead, offer, "succeeded")
  oversee(lead, junior)

  _ = exec.stop(server, :kill, 0s)
  server = start()
  if timed("a replay", () => lead.api.get_json<Replay>("/replay"))
      != Replay { matches: true, outcomes: 4 * weak_juniors + 1 } {
    panic("the outcome is lost")
  }

  if exec.stop(server, :term, 10s) is not :exited(0) { panic("the server didn't stop cleanly") }
}
