// Runs the built server on a board from before there was a formula 2.
//
// The program at commit 6fe20d3 wrote the board, so don't write it again with a later one. Ali
// reached 1400 in sql by 20 successes, and then failed a task of difficulty 1000 in sql and go.
// They hold an offer for another in both, of difficulty 980.
import json { Json }
import ./api { Offer, RatingChange, Replay, Task, User, sign_in }
import ./harness

const old_board = embed "boards/before_formula_2/"

data Outcome is Json { formula: Int }
data Topic is Json { topic: Text, rating: Int, gained: Int, set_by: Text? = none }
data Progress is Json { topics: List<Topic> }

fn earned(topic: Str, rating: Int) -> Topic { Topic { topic, rating, gained: rating - 1000 } }

// Checks what's saved, and that a replay gives the same.
fn check_standings(lead: User, ali: User, sql: Int, go: Int, bias: Int, formulas: [Int]) {
  topics = ali.api.get_json<Progress>("/people/{ali.id}/progress").topics
  if topics != [earned("go", go), earned("sql", sql)] { panic("Ali's ratings are wrong") }

  outcomes = lead.list<Outcome>("/outcomes")
  if outcomes.map(outcome => outcome.formula) != formulas { panic("the formulas are wrong") }

  replay = Replay {
    matches: true,
    outcomes: formulas.size,
    biases: Map.of_pairs([(lead.id, bias)]),
  }

  if lead.replay() != replay { panic("the replay is wrong") }
}

fn main() {
  var server = harness.start_on(old_board)
  (lead, ali) = (sign_in("/login", "admin"), sign_in("/login", "ali"))

  // Opening it changes no rating, bias or history.
  old_formulas = List.filled(21, 1)
  check_standings(lead, ali, sql: 1380, go: 980, bias: -152, formulas: old_formulas)
  [held, failure, ..] = ali.history() else panic("the history is lost")
  if held.status != "active" or held.difficulty != 980 { panic("the active offer is lost") }
  old_changes = [
    RatingChange { topic: "sql", before: 1400, after: 1380 },
    RatingChange { topic: "go", before: 1000, after: 980 },
  ]
  if failure.rating_changes != old_changes { panic("the old failure has changed") }

  // An offer from before the change is judged by the new formula.
  lead.judge(held, "failed")
  check_standings(lead, ali, sql: 1376, go: 960, bias: -144, formulas: old_formulas + [2])

  server = harness.kill_and_restart(server)
  check_standings(lead, ali, sql: 1376, go: 960, bias: -144, formulas: old_formulas + [2])

  // An offer shows its task as it is now, and the bias has risen by 8.
  task = Task { ..failure.task, difficulty: failure.task.difficulty + 8 }
  if ali.history()[1] != Offer { ..failure, task } { panic("the old failure has changed") }

  harness.stop(server)
}
