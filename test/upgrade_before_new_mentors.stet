// Runs the built server on a board from before settings were listed and mentors could be replaced.
//
// The program at commit a37bb0a wrote the board, so don't write it again with a later one. The
// admin set Ali's ratings before their one success, and Lubna set them after it. Lubna then became
// the lead of the admin's next task by revising its guess, and handed it to Ali as a stretch.
import json { Json }
import ./api { Offer, Task, sign_in }
import ./harness

const old_board = embed "boards/before_new_mentors/"

data Setting is Json { junior: Text, lead: Text, ratings: Map<Text, Int>, outcomes_before: Int }

fn main() {
  server = harness.start_on(old_board)
  (lubna, ali, maha) =
    (sign_in("/login", "lubna"), sign_in("/login", "ali"), sign_in("/login", "maha"))

  // This is what the old program replied.
  stretch = Offer {
    id: "0664789ad5d108567721aaf636b6276e",
    status: "active",
    kind: "stretch",
    reason: "lubna handed you this task. It's rated 1300 and you're rated 1200 in sql, so your predicted chance is 36%. It's a stretch, and maha will mentor you.",
    junior: ali.id,
    senior: none,
    mentor: maha.id,
    handed_by: lubna.id,
    level: 1200,
    difficulty: 1300,
    made_at: "2027-01-07T10:50:16.821Z",
    rating_changes: [],
    task: Task {
      id: "0664789ad5c93879bb2a7c094423385d",
      status: "assigned",
      lead: lubna.id,
      difficulty: 1300,
    },
  }

  if ali.ask() != stretch { panic("the offer has changed") }

  first = Setting {
    junior: ali.id,
    lead: sign_in("/login", "admin").id,
    ratings: Map.of_pairs([("sql", 1400)]),
    outcomes_before: 0,
  }

  ratings: Map<Text, Int> = Map.of_pairs([("sql", 1200), ("go", 900)])
  second = Setting { junior: ali.id, lead: lubna.id, ratings, outcomes_before: 1 }
  if lubna.list<Setting>("/settings") != [first, second] { panic("the old settings aren't listed") }

  lubna.put("/mentors/{lubna.id}", `{"places":1,"ratings":{"sql":1300}}`)
  lubna.set_mentor(stretch, lubna.id)
  moved = Offer { ..stretch, mentor: lubna.id, reason: stretch.reason.replace("maha", "lubna") }
  if ali.ask() != moved { panic("the mentor wasn't replaced") }

  harness.stop(server)
}
