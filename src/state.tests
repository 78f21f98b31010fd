// These tests break each rule in `State.rules` on purpose. The routes never do, so nothing else
// would notice if a rule were weakened or removed.

const now = Moment.from_seconds(1_803_891_600)  // 2027-03-01, 14:00 in Lahore

fn team() -> State {
  var state = State {}
  for (id, role) in [
    ("admin", Role.lead),
    ("lubna", :lead),
    ("maha", :mentor),
    ("ali", :junior),
    ("bilal", :junior),
  ] {
    state.people.put(id, Person { name: id, role })
  }

  state
}

// Returns the name of the rule that `user_id` would break by this edit, or "" if it's allowed.
fn broken_rule(before: State, user_id: Str, make_edit: fn(edit State)) -> Text {
  var after = copy before
  var tx = saved_state.fake_tx(user_id, now, role: if user_id == "admin" { admin_role } else { 0 })
  make_edit(edit after)
  saved_state.run_rules(before, after, edit tx)
  if tx.broken_rule is some(rule) { "{rule.text()}" } else { "" }
}

test "only the admin gives out roles" {
  promoted = Person { name: "ali", role: :lead }
  expect broken_rule(team(), "admin", state => state.people.put("ali", promoted)) == ""
  expect broken_rule(team(), "lubna", state => state.people.put("ali", promoted))
    == "only an admin gives out roles"
}

fn broken_by_role(board: State, id: Str, role: Role) -> Text {
  broken_rule(board, "admin", state => state.people.put(id, Person { name: id, role }))
}

test "only a lead changes a role, though a new admin adds their own" {
  var board = team()
  board.people.put("admin", Person { name: "admin", role: each(:former, :junior, :mentor) })
  for id in ["admin", "ali", "stranger"] {
    expect broken_by_role(board, id, :lead)
      == "only a lead changes a role, though a newcomer may add their own"
  }

  board.people.remove("admin")
  expect broken_by_role(board, "admin", :lead) == ""
  expect broken_by_role(board, "ali", :lead)
    == "only a lead changes a role, though a newcomer may add their own"
}

test "whoever changes a role stays a lead" {
  expect broken_by_role(team(), "admin", each(:former, :junior, :mentor))
    == "whoever changes a role stays a lead"
}

fn task(guess: Guess, days_left: Int = 30) -> Task {
  due = time.date(now).plus_days(days_left) else panic("that's a date")
  Task { title: "Fix it", details: "", topics: ["sql"], lead: "lubna", guess, due, status: :open }
}

test "only a lead posts or changes a task, beyond taking it or giving it back" {
  expect broken_rule(team(), "lubna", state => state.tasks.put("t", task(1000))) == ""
  expect broken_rule(team(), each("ali", "maha", ""), state => state.tasks.put("t", task(1000)))
    == "only a lead posts or changes a task, beyond taking it or giving it back"
}

test "the board has room for 10,000 open tasks" {
  var board = team()
  for i in 1..10_000 { board.tasks.put("{i}", task(1000)) }
  expect broken_rule(board, "lubna", state => state.tasks.put("last", task(1000))) == ""
  board.tasks.put("last", task(1000))
  expect broken_rule(board, "lubna", state => state.tasks.put("extra", task(1000))) != ""
}

fn mentor(rating: Rating, places: Places) -> Mentor {
  Mentor { levels: Map.of_pairs([("sql", rating)]), places }
}

test "only a lead rates a mentor" {
  var board = team()
  board.mentors.put("maha", mentor(1500, 1))
  expect broken_rule(board, "lubna", state => state.mentors.put("maha", mentor(1800, 1))) == ""
  expect broken_rule(board, "maha", state => state.mentors.put("maha", mentor(1500, 2))) == ""
  expect broken_rule(board, "maha", state => state.mentors.put("maha", mentor(1800, 1)))
    == "only a lead rates a mentor"
}

test "only a lead changes another mentor's places" {
  rule = "only a lead changes another mentor's places"
  var board = team()
  board.mentors.put("lubna", mentor(1500, 1))
  expect broken_rule(board, "admin", state => state.mentors.put("lubna", mentor(1500, 2))) == ""
  caller = each("maha", "ali", "")
  expect broken_rule(board, caller, state => state.mentors.put("lubna", mentor(1500, 2))) == rule
  expect broken_rule(board, caller, state => state.mentors.remove("lubna")) == rule
}

test "there's room for 200 mentors" {
  count = each(200, 201)
  var board = team()
  for i in 0..count {
    board.people.put("{i}", Person { name: "{i}", role: :mentor })
  }

  rule = broken_rule(
    board,
    "lubna",
    state => for i in 0..count { state.mentors.put("{i}", mentor(1500, 1)) },
  )
  expect rule.is_empty() == (count == 200)
}

// This is true of a new junior, and a task that's rated 1100 if there's a mentor, or else 1000.
fn offer(task_id: Str, junior: Str, mentor_id: Text? = none) -> Offer {
  Offer {
    task: task_id,
    holder: junior,
    mentor: mentor_id,
    kind: if mentor_id is none { :routine } else { :stretch },
    level: 1000,
    difficulty: if mentor_id is none { 1000 } else { 1100 },
    reason: "",
    made_at: now,
    status: :active,
  }
}

// Maha has one place, and is rated 1100.
fn board_with(take posted: Task) -> State {
  var board = team()
  board.mentors.put("maha", mentor(1100, 1))
  board.tasks.put("t", posted)
  board
}

fn assign(edit state: State, id: Str, made: Offer) {
  state.offers.put(id, made)
  state.set_task_status(made.task, :assigned)
}

fn broken_by(board: State, made: Offer) -> Text {
  broken_rule(board, made.holder, state => assign(edit state, "o", made))
}

fn broken_by_offer(board: State, mentor_id: Text?) -> Text {
  made = offer("t", "ali", mentor_id)
  broken_by(board, Offer { ..made, difficulty: board.task_of(made).guess })
}

test "work above its holder's rating has a qualified mentor with a free place" {
  rule = "work above its holder's rating has a qualified mentor with a free place"
  expect broken_by_offer(board_with(task(1000)), none) == ""
  expect broken_by_offer(board_with(task(1100)), "maha") == ""
  expect broken_by_offer(board_with(task(1001)), none) == rule
  expect broken_by_offer(board_with(task(1001)), "lubna") == rule
  expect broken_by_offer(board_with(task(1101)), "maha") == rule

  var full = board_with(task(1100))
  full.offers.put("other", offer("u", "bilal", "maha"))
  expect broken_by_offer(full, "maha") == rule
}

test "one change can't give a mentor's last place to two juniors" {
  var board = board_with(task(1100))
  board.tasks.put("u", task(1100))
  rule = broken_rule(board, "ali", state => {
    state.offers.put("o", offer("t", "ali", "maha"))
    state.offers.put("p", offer("u", "bilal", "maha"))
  })

  expect rule == "work above its holder's rating has a qualified mentor with a free place"
}

test "only a mentor's own active offers take their places" {
  var board = team()
  for status in OfferStatus.all {
    board.offers.put(status.name, Offer { ..offer("t", "ali", "maha"), status })
  }

  board.offers.put("other", offer("u", "bilal", "lubna"))
  board.offers.put("alone", offer("v", "zara"))
  expect board.places_taken("maha") == 1 and board.places_taken("ali") == 0
}

test "a task close to its deadline goes to someone rated for it" {
  expect broken_by(board_with(task(1000, 3)), Offer { ..offer("t", "ali"), kind: :urgent }) == ""
  expect broken_by_offer(board_with(task(1001, 4)), "maha") == ""
  expect broken_by_offer(board_with(task(1001, each(3, -1))), "maha")
    == "a task close to its deadline goes to someone rated for it"
}

test "an offer goes to the junior who asked" {
  rule = "an offer goes to the junior who asked, unless it's handed over"
  board = board_with(task(1000))
  caller = each("bilal", "lubna", "")
  expect broken_rule(board, caller, state => assign(edit state, "o", offer("t", "ali"))) == rule
  expect broken_by(board, offer("t", each("maha", "lubna", "stranger"))) == rule
}

test "a new offer's terms are true" {
  rule = "a new offer's terms are true"
  (routine, stretch) = (offer("t", "ali"), offer("t", "ali", "maha"))
  for wrong in [
    Offer { ..routine, kind: :urgent },
    Offer { ..routine, kind: :stretch, mentor: "maha" },
    Offer { ..routine, mentor: "maha" },
    Offer { ..routine, level: 999 },
    Offer { ..routine, level: 1001 },
    Offer { ..routine, difficulty: 999 },
    Offer { ..routine, made_at: now + 1h },
    Offer { ..routine, changes: [RatingChange { topic: "sql", before: 1000, after: 1020 }] },
  ] {
    expect broken_by(board_with(task(1000)), wrong) == rule
  }

  expect broken_by(board_with(task(1000, 3)), routine) == rule
  expect broken_by(board_with(task(1100)), Offer { ..stretch, kind: :routine }) == rule
  declined = Offer { ..routine, status: :declined }
  expect broken_rule(board_with(task(1000)), "ali", state => state.offers.put("o", declined))
    == rule
}

// This leaves Ali rated 986 in sql, and Lubna with a bias of 6.
fn record_failure(edit state: State) {
  state.ledger.record(Outcome {
    offer: "",
    junior: "ali",
    lead: "lubna",
    topics: ["sql"],
    guess: 1100,
    verdict: :failed,
  })
}

test "an offer records the weakest topic's rating, and the guess with its lead's bias" {
  var board = board_with(Task { ..task(900), topics: ["go", "sql"] })
  record_failure(edit board)
  (level, difficulty) = (each(986, 1000), each(906, 900))
  expect broken_by(board, Offer { ..offer("t", "ali"), level, difficulty })
    == if (level, difficulty) == (986, 906) { "" } else { "a new offer's terms are true" }
}

// Gives Ali's offer this status, and its task the one that goes with it.
fn set_offer(edit state: State, status: OfferStatus) {
  state.offers.put("o", Offer { ..offer("t", "ali", "maha"), status })
  state.set_task_status("t", match status {
    :active => :assigned
    :succeeded => :done
    else => :open
  })
}

fn board_with_offer(status: OfferStatus = :active) -> State {
  var board = board_with(task(1100))
  set_offer(edit board, status)
  board
}

test "an offer only changes by ending, or by getting another mentor" {
  rule = "an offer only changes by ending, or by getting another mentor"
  expect broken_rule(board_with_offer(), "lubna", state => state.offers.put("o", offer("t", "ali")))
    == rule
  expect broken_rule(board_with_offer(), "lubna", state => state.offers.remove("o")) == rule
  expect broken_by_offer(board_with_offer(:declined), "maha") == rule
}

// Lubna has one place, and is rated for Ali's stretch.
fn board_with_second_mentor(status: OfferStatus = :active) -> State {
  var board = board_with_offer(status)
  board.mentors.put("lubna", mentor(1100, 1))
  board
}

fn broken_by_changing(board: State, changed: Offer, caller: Str = "admin") -> Text {
  broken_rule(board, caller, state => state.offers.put("o", changed))
}

test "only an active stretch gets another mentor, and only its reason changes too" {
  rule = "an offer only changes by ending, or by getting another mentor"
  (board, moved) =
    (board_with_second_mentor(), Offer { ..offer("t", "ali", "lubna"), reason: "new" })
  expect broken_by_changing(board, moved) == ""
  for wrong in [
    Offer { ..moved, mentor: "maha" },
    Offer { ..moved, difficulty: 1000 },
    Offer { ..moved, holder: "bilal" },
    Offer { ..moved, status: :withdrawn },
  ] {
    expect broken_by_changing(board, wrong) == rule
  }

  ended = board_with_second_mentor(:withdrawn)
  expect broken_by_changing(ended, Offer { ..moved, status: :withdrawn }) == rule
  var routine = copy board
  routine.offers.put("o", offer("t", "ali"))
  expect broken_by_changing(routine, Offer { ..offer("t", "ali"), mentor: "lubna" }) == rule
}

test "only a lead replaces a mentor, by one who is qualified and free" {
  rule = "only a lead replaces a mentor, by one who is qualified and free"
  var board = board_with_second_mentor()
  moved = offer("t", "ali", "lubna")
  for caller in ["ali", "maha", ""] { expect broken_by_changing(board, moved, caller) == rule }
  expect broken_by_changing(board, Offer { ..moved, mentor: none }) == rule
  expect broken_by_changing(board, Offer { ..moved, mentor: "admin" }) == rule

  board.offers.put("p", offer("u", "bilal", "maha"))
  board.tasks.put("u", Task { ..task(1100), status: :assigned })
  expect broken_rule(board, "admin", state => {
    state.offers.put("o", moved)
    state.offers.put("p", offer("u", "bilal", "lubna"))
  }) == rule

  board.mentors.put("lubna", each(mentor(1099, 1), mentor(1100, 0)))
  expect broken_by_changing(board, moved) == rule
}

test "a task has one junior at a time, and a junior one task" {
  offers = board_with_offer().offers
  expect offers.has_conflict("new", offer("t", "bilal"))
    and offers.has_conflict("new", offer("u", "ali"))
  expect not offers.has_conflict("new", offer("u", "bilal"))
}

test "a junior who has a task can't be given a second" {
  status = each(OfferStatus.all)
  var board = board_with_offer(status)
  board.tasks.put("u", task(1000))
  expect broken_rule(board, "ali", state => assign(edit state, "p", offer("u", "ali")))
    == if status is :active { "a junior has one task at a time" } else { "" }
}

test "only an open task is revised" {
  status = each(TaskStatus.all)
  revised = each(task(1200), task(1100, 1), Task { ..task(1100), topics: ["go"] })
  board = board_with(Task { ..task(1100), status })
  expect broken_rule(board, "lubna", state => state.tasks.put("t", Task { ..revised, status }))
    == if status is :open { "" } else { "only an open task is revised or canceled" }
}

test "a task's lead never changes" {
  status = each(TaskStatus.all)
  board = board_with(Task { ..task(1100), status })
  revised = Task { ..task(each(1000, 1100, 1200)), lead: "admin", status }
  expect broken_rule(board, "admin", state => state.tasks.put("t", revised))
    == if status is :open {
      "a task's lead never changes"
    } else {
      "only an open task is revised or canceled"
    }
}

test "raising a guess makes a task harder" {
  var board = board_with(task(1000))
  record_failure(edit board)
  expect broken_rule(board, "admin", state => state.tasks.put("t", task(1001))) == ""
  raised = Task { ..task(each(1001, 1006)), lead: "admin" }
  expect broken_rule(board, "admin", state => state.tasks.put("t", raised))
    == "raising a guess makes a task harder"
}

test "a task isn't removed, reopened, canceled while it's held, or revised as it's given out" {
  rule = "only an open task is revised or canceled"
  expect broken_rule(board_with(task(1000)), "lubna", state => state.tasks.remove("t")) == rule
  ended = board_with(Task { ..task(1000), status: each(:done, :canceled) })
  expect broken_rule(ended, "lubna", state => state.set_task_status("t", :open)) == rule
  expect broken_rule(board_with_offer(), "lubna", state => state.set_task_status("t", :canceled))
    == rule
  expect broken_rule(board_with(task(1000)), "lubna", state => {
    state.tasks.put("t", task(2000))
    assign(edit state, "o", offer("t", "ali"))
  }) == rule
}

test "only an open task is offered" {
  board = board_with(Task { ..task(1000), status: each(:assigned, :done, :canceled) })
  expect broken_rule(board, "ali", state => state.offers.put("o", offer("t", "ali")))
    == "only an open task is offered, or one that's handed on"
}

test "a task's status follows its offers" {
  rule = "a task's status follows its offers"
  (open, held) = (board_with(task(1000)), board_with_offer())
  expect broken_rule(open, "ali", state => state.set_task_status("t", :assigned)) == rule
  expect broken_rule(open, "ali", state => state.offers.put("o", offer("t", "ali"))) == rule
  for status in [TaskStatus.assigned, :done] {
    expect broken_rule(open, "lubna", state => state.tasks.put("u", Task { ..task(1000), status }))
      == rule
  }

  expect broken_rule(held, "lubna", state => set_offer(edit state, :withdrawn)) == ""
  expect broken_rule(held, "lubna", state => state.set_task_status("t", each(:open, :done))) == rule
  expect broken_rule(held, "lubna", state => {
    set_offer(edit state, :withdrawn)
    state.set_task_status("t", each(:assigned, :done))
  }) == rule
}

test "only mentors and leads are rated to mentor" {
  rule = "only mentors and leads are rated to mentor"
  expect broken_rule(team(), "lubna", state => state.mentors.put("lubna", mentor(1500, 1))) == ""
  expect broken_rule(
    team(),
    "lubna",
    state => state.mentors.put(each("ali", "stranger"), mentor(1500, 1)),
  ) == rule
  expect broken_by_role(board_with(task(1000)), "maha", each(:junior, :former)) == rule
}

test "a new role has to suit that person's active offers" {
  rule = "a new role has to suit that person's active offers"
  expect broken_by_role(board_with_offer(), "maha", :lead) == ""
  expect broken_by_role(board_with_offer(:withdrawn), "ali", :former) == ""
  expect broken_by_role(board_with_offer(), "ali", each(:mentor, :lead, :former)) == rule
  expect broken_rule(board_with_offer(), "admin", state => {
    state.people.put("maha", Person { name: "maha", role: :former })
    state.mentors.remove("maha")
  }) == rule
}

test "only a lead changes an offer, unless its holder declines it" {
  rule = "only a lead changes an offer, unless its holder declines it"
  board = board_with_offer()
  expect broken_rule(board, "ali", state => set_offer(edit state, :declined)) == ""
  expect broken_rule(board, "ali", state => set_offer(edit state, :withdrawn)) == rule
  expect broken_rule(board, each("bilal", "maha"), state => set_offer(edit state, :declined))
    == rule
}

fn handed(junior: Str) -> Offer { Offer { ..offer("t", junior, "maha"), handed_by: "lubna" } }

test "only a lead hands a task over, in their own name" {
  rule = "only a lead hands a task over, in their own name"
  board = board_with(task(1100))
  expect broken_rule(board, "lubna", state => assign(edit state, "o", handed("ali"))) == ""
  caller = each("admin", "maha", "ali", "")
  expect broken_rule(board, caller, state => assign(edit state, "o", handed("ali"))) == rule
  expect broken_by(board, Offer { ..handed("ali"), handed_by: "ali" }) == rule
}

test "only a junior is handed a junior's offer" {
  made = handed(each("maha", "lubna", "stranger"))
  expect broken_rule(board_with(task(1100)), "lubna", state => assign(edit state, "o", made))
    == "an offer suits its holder's role"
}

// Gives Ali's stretch this status, and makes another offer of its task.
fn broken_by_replacing(board: State, status: OfferStatus, made: Offer) -> Text {
  broken_rule(board, "lubna", state => {
    set_offer(edit state, status)
    assign(edit state, "p", made)
  })
}

test "a held task is only handed on to somebody else, as its offer is withdrawn" {
  rule = "only an open task is offered, or one that's handed on"
  var board = board_with_offer()
  expect broken_by_replacing(board, :withdrawn, handed("bilal")) == ""
  expect broken_by_replacing(board, :withdrawn, handed("ali")) == rule
  expect broken_by_replacing(board, :withdrawn, offer("t", "bilal", "maha")) == rule
  board.mentors.put("maha", mentor(1100, 2))
  expect broken_by_replacing(board, each(:active, :declined), handed("bilal")) == rule
}

test "a handover frees one place, which may not be enough" {
  var board = board_with_offer()
  board.offers.put("other", offer("u", "zara", "maha"))
  expect broken_by_replacing(board, :withdrawn, handed("bilal"))
    == "work above its holder's rating has a qualified mentor with a free place"
}

test "a handed offer is never declined" {
  var board = board_with(task(1100))
  assign(edit board, "o", handed("ali"))
  expect broken_rule(board, "ali", state => {
    state.offers.put("o", Offer { ..handed("ali"), status: :declined })
    state.set_task_status("t", :open)
  }) == "a handed offer is never declined"
}

fn judge(edit state: State, status: OfferStatus, outcome_count: Int, formula: ratings.Formula = 2) {
  set_offer(edit state, status)
  for _ in 0..outcome_count {
    state.ledger.record(Outcome {
      offer: "o",
      junior: "ali",
      lead: "lubna",
      topics: ["sql"],
      guess: 1100,
      verdict: :succeeded,
      formula,
    })
  }
}

test "each judged offer but a cover has exactly one outcome" {
  rule = "each judged offer but a cover has exactly one outcome"
  expect broken_rule(board_with_offer(), "lubna", state => judge(edit state, :succeeded, 1)) == ""
  expect broken_rule(
    board_with_offer(),
    "lubna",
    state => judge(edit state, :succeeded, each(0, 2)),
  ) == rule
  expect broken_rule(
    board_with_offer(),
    "lubna",
    state => judge(edit state, each(:failed, :active), 1),
  ) == rule
  expect broken_rule(
    board_with_offer(:succeeded),
    "lubna",
    state => judge(edit state, :succeeded, 1),
  ) == rule
}

test "a new outcome can't use the old formula" {
  expect broken_rule(
    board_with_offer(),
    "lubna",
    state => judge(edit state, :succeeded, 1, formula: 1),
  ) == "each judged offer but a cover has exactly one outcome"
}

// This is true of Maha, and a task that's rated 1100.
fn cover(task_id: Str = "t", senior: Str = "maha") -> Offer {
  Offer {
    ..offer(task_id, senior),
    kind: :cover,
    level: 1100,
    difficulty: 1100,
    handed_by: "lubna",
  }
}

fn broken_by_handing(board: State, made: Offer) -> Text {
  broken_rule(board, "lubna", state => assign(edit state, "o", made))
}

fn board_with_cover() -> State {
  var board = board_with(task(1100))
  assign(edit board, "o", cover())
  board
}

test "a cover is handed to a mentor or a lead who is rated for it" {
  rule = "work above its holder's rating has a qualified mentor with a free place"
  var board = board_with(task(1100, each(30, 3, -1)))
  expect broken_by_handing(board, cover()) == ""
  expect broken_by_handing(board, cover("t", each("lubna", "ali"))) == rule
  expect broken_by_handing(board_with(task(1101)), cover()) == rule
  expect broken_by_handing(board_with(Task { ..task(400), topics: ["sql", "go"] }), cover()) == rule
  expect broken_by_handing(board, Offer { ..cover(), level: 1000 })
    == "a new offer's terms are true"
  expect broken_by(board, Offer { ..cover(), handed_by: none })
    == "an offer goes to the junior who asked, unless it's handed over"

  board.people.put("maha", Person { name: "maha", role: each(:junior, :former) })
  expect broken_by_handing(board, cover()) == "an offer suits its holder's role"
}

test "someone may hold several covers, but can't leave with one" {
  var board = board_with_cover()
  board.tasks.put("u", task(1100))
  expect not board.offers.has_conflict("p", cover("u")) and board.offers.has_conflict("p", cover())
  expect broken_rule(board, "lubna", state => assign(edit state, "p", cover("u"))) == ""
  expect broken_by_role(board, "maha", :lead) == ""
  expect broken_rule(board, "admin", state => {
    state.people.put("maha", Person { name: "maha", role: each(:junior, :former) })
    state.mentors.remove("maha")
  }) == "a new role has to suit that person's active offers"
}

fn finish_cover(edit state: State, changes: List<RatingChange> = []) {
  state.offers.put("o", Offer { ..cover(), status: :succeeded, changes })
  state.set_task_status("t", :done)
}

test "a cover never moves a rating or a bias" {
  rule = "a cover never moves a rating or a bias"
  expect broken_rule(board_with_cover(), "lubna", state => finish_cover(edit state)) == ""
  change = RatingChange { topic: "sql", before: 1000, after: 1026 }
  expect broken_rule(board_with_cover(), "lubna", state => finish_cover(edit state, [change]))
    == rule
  expect broken_rule(board_with_cover(), "lubna", state => {
    finish_cover(edit state)
    state.ledger.record(Outcome {
      offer: "o",
      junior: "maha",
      lead: "lubna",
      topics: ["sql"],
      guess: 1100,
      verdict: :succeeded,
      formula: 2,
    })
  }) == rule

  expect broken_rule(board_with_cover(), "lubna", state => {
    finish_cover(edit state)
    set_sql(edit state, "ali", "lubna")
  }) == rule
}

test "only a lead adds an outcome, and none is ever changed" {
  rule = "only a lead adds an outcome, and none is ever changed"
  expect broken_rule(board_with_offer(), "ali", state => judge(edit state, :active, 1)) == rule

  var judged = board_with_offer()
  judge(edit judged, :succeeded, 1)
  expect broken_rule(judged, "lubna", state => { state.ledger = Ledger.new() }) == rule
}

fn set_sql(edit state: State, junior: Str, lead: Str) {
  state.ledger.set(junior, Map.of_pairs([("sql", 1400)]), lead)
}

test "only a lead adds a setting, as themself, and it never changes" {
  rule = "only a lead adds a setting, as themself, and it never changes"
  expect broken_rule(team(), "lubna", state => set_sql(edit state, "ali", "lubna")) == ""
  expect broken_rule(team(), "admin", state => set_sql(edit state, "ali", "lubna")) == rule
  caller = each("ali", "maha", "")
  expect broken_rule(team(), caller, state => set_sql(edit state, "ali", caller)) == rule

  var rated = team()
  set_sql(edit rated, "ali", "lubna")
  expect broken_rule(rated, "lubna", state => { state.ledger = Ledger.new() }) == rule
  expect broken_rule(rated, "lubna", state => {
    state.ledger = Ledger.new()
    set_sql(edit state, "bilal", "lubna")
  }) == rule
}

test "only a junior's rating is set" {
  person = each("maha", "lubna", "stranger")
  expect broken_rule(team(), "lubna", state => set_sql(edit state, person, "lubna"))
    == "only a junior's rating is set"
}
