// These tests break each rule in `State.rules` on purpose. The routes never do, so nothing else
// would notice if a rule were weakened or removed.

const now = Moment.from_seconds(1_803_891_600)  // 2027-03-01, 14:00 in Lahore

fn team() -> State {
  var state = State {}
  for (id, role) in [
    ("lubna", Role.lead),
    ("maha", :mentor),
    ("ali", :junior),
    ("bilal", :junior),
  ] {
    state.people.put(id, Person { name: id, role })
  }

  state
}

// Returns the name of the rule that `user_id` would break by this edit, or "" if it's allowed.
fn broken_rule(before: State, user_id: Str, make_edit: fn(edit State)) -> Text {
  var after = copy before
  var tx = saved_state.fake_tx(user_id, now, role: if user_id == "admin" { admin_role } else { 0 })
  make_edit(edit after)
  saved_state.run_rules(before, after, edit tx)
  if tx.broken_rule is some(rule) { "{rule.text()}" } else { "" }
}

test "only the admin gives out roles" {
  promoted = Person { name: "ali", role: :lead }
  expect broken_rule(team(), "admin", state => state.people.put("ali", promoted)) == ""
  expect broken_rule(team(), "lubna", state => state.people.put("ali", promoted))
    == "only the admin gives out roles"
}

fn task(guess: Guess, days_left: Int = 30) -> Task {
  due = time.date(now).plus_days(days_left) else panic("that's a date")
  Task { title: "Fix it", details: "", topics: ["sql"], lead: "lubna", guess, due, status: :open }
}

test "only a lead posts or changes a task" {
  expect broken_rule(team(), "lubna", state => state.tasks.put("t", task(1000))) == ""
  expect broken_rule(team(), each("ali", "maha", ""), state => state.tasks.put("t", task(1000)))
    == "only a lead posts or changes a task"
}

test "the board has room for 10,000 open tasks" {
  var board = team()
  for i in 1..10_000 { board.tasks.put("{i}", task(1000)) }
  expect broken_rule(board, "lubna", state => state.tasks.put("last", task(1000))) == ""
  board.tasks.put("last", task(1000))
  expect broken_rule(board, "lubna", state => state.tasks.put("extra", task(1000))) != ""
}

fn mentor(rating: Rating, places: Places) -> Mentor {
  Mentor { levels: Map.of_pairs([("sql", rating)]), places }
}

test "only a lead rates a mentor" {
  var board = team()
  board.mentors.put("maha", mentor(1500, 1))
  expect broken_rule(board, "lubna", state => state.mentors.put("maha", mentor(1800, 1))) == ""
  expect broken_rule(board, "maha", state => state.mentors.put("maha", mentor(1500, 2))) == ""
  expect broken_rule(board, "maha", state => state.mentors.put("maha", mentor(1800, 1)))
    == "only a lead rates a mentor"
}

test "there's room for 200 mentors" {
  count = each(200, 201)
  rule = broken_rule(
    team(),
    "lubna",
    state => for i in 0..count { state.mentors.put("{i}", mentor(1500, 1)) },
  )
  expect rule.is_empty() == (count == 200)
}
