// Runs the built server on the fullest board that it allows, for what a simulation can't show: real
// sockets and files, and speed.
import exec
import json { Json }
import tasks
import ./harness { User, sign_in, start }

const max_open_tasks = 10_000
const max_mentors = 200
const max_mentor_topics = 100

data Offer is Json { id: Text, kind: Text }
data Replay is Json { matches: Bool, outcomes: Int }

// Every task but one is a stretch that every mentor misses by its last topic, which is the most
// work that a request can be.
fn fill_board(lead: User) {
  topics = List.filled_by(10, i => "{"t".repeat(39)}{i}")
  _ = tasks.map_index(max_mentors, 4, i => {
    var ratings = Map.of(topics, topic => (topic, if topic == topics[9] { 1000 } else { 2000 }))
    for other in topics.size..max_mentor_topics { ratings["{i}-{other}".pad_end(40, 't')] = 2000 }
    mentor = lead.enroll("mentor{i}", "mentor")
    lead.put(
      "/mentors/{mentor.id}",
      json.object().put("places", 1).put("ratings", ratings).finish(),
    )
  })

  _ = tasks.map_index(max_open_tasks, 32, i => {
    task = json.object()
      .put("title", "é".repeat(200))
      .put("details", "é".repeat(4000))
      .put("topics", topics)
      .put("guess", if i == 0 { 900 } else { 1100 })
      .put("due", "9999-12-31")
    _ = lead.api.post_json<json.RawJson>("/tasks", task.finish())
  })
}

fn main() {
  var server = start()
  lead = sign_in("/login", "admin")
  junior = lead.enroll("ali", "junior")
  fill_board(lead)

  began = Clock.monotonic()
  offer = junior.api.post_json<Offer>("/offers", json.object().finish())
  Console.print("an offer from the fullest board took {Clock.monotonic() - began}")
  if offer.kind != "routine" { panic("no mentor is qualified for a stretch") }
  _ = lead.api.get("/tasks?limit=200")
  _ = lead.api.post_json<Offer>(
    "/offers/{offer.id}/outcome",
    json.object().put("verdict", "succeeded").finish(),
  )

  _ = exec.stop(server, :kill, 0s)
  server = start()
  if lead.api.get_json<Replay>("/replay") != Replay { matches: true, outcomes: 1 } {
    panic("the outcome is lost")
  }

  if exec.stop(server, :term, 10s) is not :exited(0) { panic("the server didn't stop cleanly") }
}
