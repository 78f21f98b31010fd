// Runs the built server on the fullest board that it allows, for what a simulation can't show: real
// sockets and files, and speed.
import json { Json }
import tasks
import ./api { Offer, Page, Task, User, sign_in }
import ./harness

const max_open_tasks = 10_000
const max_mentors = 200
const max_mentor_topics = 100
const max_set_topics = 100
const weak_juniors = 99
const covers = 1_000  // They have no limit, but README.md says how many a removal can withdraw.
const topics = List.filled_by(10, i => "{"t".repeat(39)}{i}")

data Named is Json { id: Text }
data Risk is Json { risk: Text }

fn post_easy_task(lead: User, task_topics: List<Text>) -> Task {
  task = json.object().put("title", "Warm up").put("topics", task_topics).put("guess", 400)
  lead.api.post_json<Task>("/tasks", task.put("due", "9999-12-31").finish())
}

// These topics are the junior's alone, so the board has as many different ones as it can.
fn set_ratings(lead: User, junior: User, name: Str) {
  ratings = Map.of_pairs(List.filled_by(max_set_topics, i => ("{name}-{i}".pad_end(40, 't'), 3000)))
  lead.put("/people/{junior.id}/ratings", json.object().put("ratings", ratings).finish())
}

// They're rated in every topic, and are too weak for a stretch in the last one alone. These tasks
// have a lead of their own, so that the others' difficulty doesn't move.
fn add_weak_juniors(admin: User) {
  lead = admin.enroll("lubna", "lead")
  _ = tasks.map_index(weak_juniors, 4, i => {
    junior = admin.enroll("junior{i}", "junior")
    set_ratings(lead, junior, "junior{i}")
    lead.judge(lead.hand(post_easy_task(lead, topics[..9]), junior.id), "succeeded")
    task = post_easy_task(lead, topics[9..])
    for _ in 0..3 { lead.judge(lead.hand(task, junior.id), "failed") }
    _ = lead.api.post_json<Task>("/tasks/{task.id}/cancel", json.object().finish())
  })
}

fn timed<T: Owned, E>(what: Str, call: fn() -> T fails E) -> T fails E {
  began = Clock.monotonic()
  answer = call()
  Console.print("{what} took {Clock.monotonic() - began}")
  answer
}

fn count_risks(lead: User) -> Int { lead.list<json.RawJson>("/risks?limit=200").size }

// A page of large items ends before its limit.
fn count_settings(lead: User) -> Int {
  var count = 0, from = ""
  loop {
    page = lead.api.get_json<Page<json.RawJson>>("/settings?limit=200&from={from}")
    count += page.items.size
    from = page.next else return count
  }
}

fn rate_mentor(lead: User, mentor: Named, rating: Int) {
  ratings = Map.of(topics, topic => (topic, rating))
  lead.put("/mentors/{mentor.id}", json.object().put("places", 1).put("ratings", ratings).finish())
}

// One more mentor makes every task a stretch for the last junior alone. So finding no risks means
// trying each task against every mentor and junior.
fn oversee(lead: User, last_junior: User) {
  if timed("a page of risks", () => count_risks(lead)) == 0 { panic("the tasks are out of reach") }
  mentor = lead.list<Named>("/mentors?limit=1")[0]
  rate_mentor(lead, mentor, 2000)
  if timed("finding no risks", () => count_risks(lead)) != 0 { panic("every task is in reach") }

  task = lead.list<Task>("/tasks?limit=1")[0]
  takers = timed("the takers", () => lead.list<Named>("/tasks/{task.id}/takers"))
  if takers.map(taker => taker.id) != [last_junior.id, mentor.id] { panic("the takers are wrong") }

  stretch = timed("a handover", () => lead.hand(task, last_junior.id))
  if stretch.kind != "stretch" { panic("the task is a stretch") }
  see_off(lead, mentor, stretch)
}

// The mentor leaves in the middle of a stretch, and with many of the longest tasks to cover.
fn see_off(lead: User, mentor: Named, stretch: Offer) {
  for _ in 0..covers / 50 {
    open = lead.list<Task>("/tasks?limit=50")
    if open.size != 50 { panic("a page has room for 50 of these") }
    _ = tasks.map_index(open.size, 32, i => lead.hand(open[i], mentor.id))
  }

  successor = lead.list<Named>("/mentors?limit=2")[1]
  rate_mentor(lead, successor, 2000)
  rate_mentor(lead, mentor, 1000)
  risks = timed("unsupported tasks", () => lead.list<Risk>("/risks?limit=50"))
  if risks != List.filled(50, Risk { risk: "unsupported" }) { panic("the covers are unsupported") }

  timed("replacing a mentor", () => lead.set_mentor(stretch, successor.id))
  timed("a removal", () => lead.put("/people/{mentor.id}", `{"role":"former"}`))
  active = lead.list<Offer>("/offers").map(offer => (offer.id, offer.kind))
  if active != [(stretch.id, stretch.kind)] or count_risks(lead) != 0 {
    panic("only the stretch is left, and it's supported")
  }
}

// Every task but one is a stretch that every mentor misses by its last topic, which is the most
// work that a request can be.
fn fill_board(lead: User) {
  _ = tasks.map_index(max_mentors, 4, i => {
    var ratings = Map.of(topics, topic => (topic, if topic == topics[9] { 1000 } else { 2000 }))
    for other in topics.size..max_mentor_topics { ratings["{i}-{other}".pad_end(40, 't')] = 2000 }
    mentor = lead.enroll("mentor{i}", "mentor")
    lead.put(
      "/mentors/{mentor.id}",
      json.object().put("places", 1).put("ratings", ratings).finish(),
    )
  })

  _ = tasks.map_index(max_open_tasks, 32, i => {
    task = json.object()
      .put("title", "é".repeat(200))
      .put("details", "é".repeat(4000))
      .put("topics", topics)
      .put("guess", if i == 0 { 900 } else { 1100 })
      .put("due", "9999-12-31")
    _ = lead.api.post_json<json.RawJson>("/tasks", task.finish())
  })
}

fn main() {
  var server = harness.start()
  lead = sign_in("/login", "admin")
  add_weak_juniors(lead)
  junior = lead.enroll("ali", "junior")
  fill_board(lead)

  timed("setting ratings", () => set_ratings(lead, junior, "ali"))
  offer = timed("an offer", () => junior.ask())
  if offer.kind != "routine" { panic("no mentor is qualified for a stretch") }
  _ = lead.api.get("/tasks?limit=200")
  lead.judge(offer, "succeeded")
  oversee(lead, junior)

  server = harness.kill_and_restart(server)
  replay = timed("a replay", () => lead.replay())
  if not replay.matches or replay.outcomes != 4 * weak_juniors + 1 { panic("the outcome is lost") }

  if timed("the settings", () => count_settings(lead)) != weak_juniors + 1 {
    panic("a setting is lost")
  }

  harness.stop(server)
}
