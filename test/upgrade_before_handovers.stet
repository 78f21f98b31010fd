// Runs the built server on a board from before there were handovers.
//
// The program at commit c5eb34e wrote the board, so don't write it again with a later one. Ali
// succeeded at one task, and holds a stretch that they asked for, with Maha as its mentor.
import exec
import io
import json { Json }
import ./harness { sign_in, start }

const old_board = embed "boards/before_handovers/"

data Task is Json { id: Text, status: Text }

data Offer is Json {
  id: Text,
  status: Text,
  kind: Text,
  reason: Text,
  junior: Text?,
  senior: Text?,
  mentor: Text?,
  handed_by: Text?,
  level: Int,
  difficulty: Int,
  made_at: Text,
  task: Task,
}

data History is Json { items: List<Offer> }
data Replay is Json { matches: Bool, outcomes: Int }

fn main() {
  io.make_folders("data")
  for (name, contents) in old_board { io.save("data/{name}", contents) }
  server = start()
  lead = sign_in("/login", "admin")
  (ali, maha) = (sign_in("/login", "ali"), sign_in("/login", "maha"))

  // This is what the old program replied.
  stretch = Offer {
    id: "066476b9c968d89be5c946306873be4f",
    status: "active",
    kind: "stretch",
    reason: "This is a stretch. It's rated 1090 and you're rated 1026 in sql, so your predicted chance is 42%. There are 2912071 days left, and maha has a place to mentor you.",
    junior: ali.id,
    senior: none,
    mentor: maha.id,
    handed_by: none,
    level: 1026,
    difficulty: 1090,
    made_at: "2027-01-07T08:35:46.167Z",
    task: Task { id: "066476b9c229601e0d1877f70b7dc61b", status: "assigned" },
  }

  if ali.api.post_json<Offer>("/offers", json.object().finish()) != stretch {
    panic("the offer has changed")
  }

  // Its reason can name another mentor, and then Maha again.
  lead.put("/mentors/{lead.id}", `{"places":1,"ratings":{"sql":1800}}`)
  for id in [lead.id, maha.id] {
    lead.put("/offers/{stretch.id}/mentor", json.object().put("person", id).finish())
  }

  cover = lead.api.post_json<Offer>(
    "/tasks/{stretch.task.id}/handover",
    json.object().put("person", maha.id).finish(),
  )
  if cover.senior != maha.id { panic("Maha doesn't cover the task") }
  latest = ali.api.get_json<History>("/people/{ali.id}/offers").items[0]
  if latest != Offer { ..stretch, status: "withdrawn" } { panic("the stretch wasn't withdrawn") }

  if lead.api.get_json<Replay>("/replay") != Replay { matches: true, outcomes: 1 } {
    panic("the replay is wrong")
  }

  if exec.stop(server, :term, 10s) is not :exited(0) { panic("the server didn't stop cleanly") }
}
