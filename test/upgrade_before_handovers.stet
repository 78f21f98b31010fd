// Runs the built server on a board from before there were handovers.
//
// The program at commit c5eb34e wrote the board, so don't write it again with a later one. Ali
// succeeded at one task, and holds a stretch that they asked for, with Maha as its mentor.
import ./api { Offer, Task, sign_in }
import ./harness

const old_board = embed "boards/before_handovers/"

fn main() {
  server = harness.start_on(old_board)
  lead = sign_in("/login", "admin")
  (ali, maha) = (sign_in("/login", "ali"), sign_in("/login", "maha"))

  // This is what the old program replied.
  stretch = Offer {
    id: "066476b9c968d89be5c946306873be4f",
    status: "active",
    kind: "stretch",
    reason: "This is a stretch. It's rated 1090 and you're rated 1026 in sql, so your predicted chance is 42%. There are 2912071 days left, and maha has a place to mentor you.",
    junior: ali.id,
    senior: none,
    mentor: maha.id,
    handed_by: none,
    level: 1026,
    difficulty: 1090,
    made_at: "2027-01-07T08:35:46.167Z",
    rating_changes: [],
    task: Task {
      id: "066476b9c229601e0d1877f70b7dc61b",
      status: "assigned",
      lead: lead.id,
      difficulty: 1090,
    },
  }

  if ali.ask() != stretch { panic("the offer has changed") }

  // Its reason can name another mentor, and then Maha again.
  lead.put("/mentors/{lead.id}", `{"places":1,"ratings":{"sql":1800}}`)
  for id in [lead.id, maha.id] { lead.set_mentor(stretch, id) }

  cover = lead.hand(stretch.task, maha.id)
  if cover.senior != maha.id { panic("Maha doesn't cover the task") }
  latest = ali.history()[0]
  if latest != Offer { ..stretch, status: "withdrawn" } { panic("the stretch wasn't withdrawn") }

  replay = lead.replay()
  if not replay.matches or replay.outcomes != 1 { panic("the replay is wrong") }

  harness.stop(server)
}
