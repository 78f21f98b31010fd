// Runs the built server on a board from before there was a formula 2.
//
// The program at commit 6fe20d3 wrote the board, so don't write it again with a later one. Ali
// reached 1400 in sql by 20 successes, and then failed a task of difficulty 1000 in sql and go.
// They hold an offer for another in both, of difficulty 980.
import exec
import io
import json { Json }
import ./harness { User, sign_in, start }

const old_board = embed "boards/before_formula_2/"

data Page<T> { items: List<T> }
Page<T: Json> is Json

data Change is Json { topic: Text, before: Int, after: Int }
data Offer is Json { id: Text, status: Text, difficulty: Int, rating_changes: List<Change> }
data Outcome is Json { formula: Int }
data Topic is Json { topic: Text, rating: Int, gained: Int, set_by: Text? = none }
data Progress is Json { topics: List<Topic> }
data Replay is Json { matches: Bool, outcomes: Int, biases: Map<Text, Int> }

fn earned(topic: Str, rating: Int) -> Topic { Topic { topic, rating, gained: rating - 1000 } }

// Checks what's saved, and that a replay gives the same.
fn check_standings(lead: User, ali: User, sql: Int, go: Int, bias: Int, formulas: [Int]) {
  topics = ali.api.get_json<Progress>("/people/{ali.id}/progress").topics
  if topics != [earned("go", go), earned("sql", sql)] { panic("Ali's ratings are wrong") }

  outcomes = lead.api.get_json<Page<Outcome>>("/outcomes").items
  if outcomes.map(outcome => outcome.formula) != formulas { panic("the formulas are wrong") }

  replay = Replay {
    matches: true,
    outcomes: formulas.size,
    biases: Map.of_pairs([(lead.id, bias)]),
  }

  if lead.api.get_json<Replay>("/replay") != replay { panic("the replay is wrong") }
}

fn history_of(junior: User) -> List<Offer> {
  junior.api.get_json<Page<Offer>>("/people/{junior.id}/offers").items
}

fn main() {
  io.make_folders("data")
  for (name, contents) in old_board { io.save("data/{name}", contents) }
  var server = start()
  (lead, ali) = (sign_in("/login", "admin"), sign_in("/login", "ali"))

  // Opening it changes no rating, bias or history.
  old_formulas = List.filled(21, 1)
  check_standings(lead, ali, sql: 1380, go: 980, bias: -152, formulas: old_formulas)
  [held, failure, ..] = history_of(ali) else panic("the history is lost")
  if held.status != "active" or held.difficulty != 980 { panic("the active offer is lost") }
  old_changes = [
    Change { topic: "sql", before: 1400, after: 1380 },
    Change { topic: "go", before: 1000, after: 980 },
  ]
  if failure.rating_changes != old_changes { panic("the old failure has changed") }

  // An offer from before the change is judged by the new formula.
  _ = lead.api.post_json<Offer>(
    "/offers/{held.id}/outcome",
    json.object().put("verdict", "failed").finish(),
  )
  check_standings(lead, ali, sql: 1376, go: 960, bias: -144, formulas: old_formulas + [2])

  _ = exec.stop(server, :kill, 0s)
  server = start()
  check_standings(lead, ali, sql: 1376, go: 960, bias: -144, formulas: old_formulas + [2])
  if history_of(ali)[1] != failure { panic("the old failure has changed") }

  if exec.stop(server, :term, 10s) is not :exited(0) { panic("the server didn't stop cleanly") }
}
