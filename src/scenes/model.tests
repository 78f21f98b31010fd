// A plain model of the board, which against_model.tests compares the server with. It's written from
// the rules in README.md, and calls none of the server's code. Days count from the scene's start.
import json { Json }

pub data Task {
  id: Text,
  lead: Int,
  topics: List<Text>,
  guess: Int,
  due: Int,
  is_open: Bool = true,
  given_up_by: List<Int> = [],
}

pub data Mentor { id: Text, ratings: Map<Text, Int>, places: Int }

pub data Offer {
  id: Text,
  task: Int,
  difficulty: Int,
  mentor: Text?,
  made_on: Int,
  is_handed: Bool,
}

pub data Cover { id: Text, difficulty: Int, senior: Text }

// Juniors and leads are known by number.
pub data Board {
  today: Int = 0,
  tasks: List<Task> = [],
  mentors: List<Mentor> = [],
  offers: Map<Int, Offer> = Map(),  // by junior
  covers: Map<Int, Cover> = Map(),  // by task
  ratings: Map<(Int, Text), Int> = Map(),
  gains: Map<(Int, Text), Int> = Map(),
  setters: Map<(Int, Text), Text> = Map(),
  biases: Map<Int, Int> = Map(),
}

pub fn Board.rating(self, junior: Int, topic: Str) -> Int {
  @ratings.get((junior, topic)) else 1000
}

pub fn Board.difficulty(self, task: Task) -> Int { task.guess + (@biases.get(task.lead) else 0) }

fn Board.level(self, junior: Int, task: Task) -> Int {
  task.topics.map(topic => @rating(junior, topic)).min() else panic("a task has a topic")
}

pub fn Board.free_places(self, mentor: Mentor) -> Int {
  mentor.places - @offers.count((_, offer) => offer.mentor == mentor.id)
}

pub fn Board.mentors_for(self, task: Task) -> List<Mentor> {
  @mentors.filter(mentor => {
    @free_places(mentor) > 0
      and task.topics.all(topic => (mentor.ratings.get(topic) else -1) >= @difficulty(task))
  })
}

fn Board.kind(self, junior: Int, task: Task) -> Text {
  gap = @difficulty(task) - @level(junior, task)
  is_close = task.due - @today <= 3
  if not task.is_open or task.given_up_by.has(junior) { return "" }
  if gap <= 0 {
    return if is_close { "urgent" } else { "routine" }
  }

  if gap <= 150 and not is_close and not @mentors_for(task).is_empty() { "stretch" } else { "" }
}

// Returns the kind of the junior's next offer, and the position of its task.
pub fn Board.next(self, junior: Int) -> (Text, Int)? {
  for kind in ["urgent", "stretch", "routine"] {
    var found = List<(Int, Int, Int)>()
    for at, task in @tasks {
      if @kind(junior, task) == kind { found.push((task.due, -@difficulty(task), at)) }
    }

    if found.sorted().first() is some((_, _, at)) { return some((kind, at)) }
  }

  none
}

fn elo_percent(margin: Int) -> Int {
  (100.0 / (1.0 + F64(10).pow(F64(-margin) / 400.0))).round().to_int() else panic("it's finite")
}

fn chance(margin: Int) -> Int {
  if margin < 0 { return 100 - chance(-margin) }
  if margin >= 750 { return 99 }
  (low, high) = (elo_percent(margin - margin % 50), elo_percent(margin - margin % 50 + 50))
  low + (high - low) * (margin % 50) / 50
}

// In a run, less than an hour passes between one day's first turn and its last.
pub fn Board.refusal_to_decline(self, offer: Offer) -> Text? {
  if offer.is_handed { "handed_over" } else if offer.made_on < @today { "too_late" } else { none }
}

// `ending` is an offer's status.
pub fn Board.end(edit self, junior: Int, ending: Str) {
  at = (@offers.swap_remove(junior) else panic("they have an offer")).task
  @tasks[at].is_open = ending != "succeeded"
  if ending == "declined" or ending == "failed" { @tasks[at].given_up_by.push(junior) }
  if ending == "succeeded" or ending == "failed" { @judge(junior, @tasks[at], ending) }
}

fn Board.judge(edit self, junior: Int, task: Task, verdict: Str) {
  difficulty = @difficulty(task)
  predicted = chance(@level(junior, task) - difficulty)
  for topic in task.topics {
    rating = @rating(junior, topic)
    moved = if verdict == "succeeded" {
      rating + (40 * (100 - chance(rating - difficulty)) + 50) / 100
    } else {
      loss =
        F64(40 * predicted * (100 - chance(rating - difficulty))) / F64(100 * (100 - predicted))
      rating - (loss.round().to_int() else panic("it's finite"))
    }

    @ratings[(junior, topic)] = moved.clamp(0, 3000)
    @gains.get_or_insert((junior, topic), 0) += moved.clamp(0, 3000) - rating
  }

  @biases.get_or_insert(task.lead, 0) += if verdict == "succeeded" {
    -((16 * (100 - predicted) + 50) / 100)
  } else {
    (16 * predicted + 50) / 100
  }
}

// ## Set ratings and progress

pub fn Board.set(edit self, junior: Int, topic: Str, rating: Int, lead_id: Str) {
  @ratings[(junior, topic)] = rating
  @setters[(junior, topic)] = lead_id
}

// Each topic's name, rating, gain and setter, in order.
pub fn Board.progress(self, junior: Int) -> List<Text> {
  @ratings.keys().filter(key => key.0 == junior).sorted().map(key => {
    "{key.1} {@rating(junior, key.1)} {@gains.get(key) else 0} {@setters.get(key) else "null"}"
  })
}

// ## Checking the ratings by hand

pub data Outcome is Json { junior: Text, lead: Text, topics: List<Text>, guess: Int, verdict: Text }

pub data Setting is Json { junior: Text, lead: Text, ratings: Map<Text, Int>, outcomes_before: Int }

// The ratings and biases that a lead would work out from the two lists alone. `juniors` and `leads`
// are their ids, by number.
pub fn work_through(
  outcomes: [Outcome],
  settings: [Setting],
  juniors: [Text],
  leads: [Text],
) -> Board {
  var board = Board {}
  for done in 0..=outcomes.size {
    for setting in settings.filter(it => it.outcomes_before == done) {
      junior = juniors.find(setting.junior) else panic("they're a junior")
      for topic, rating in setting.ratings { board.set(junior, topic, rating, setting.lead) }
    }

    outcome = outcomes.get(done) else break
    junior = juniors.find(outcome.junior) else panic("they're a junior")
    lead = leads.find(outcome.lead) else panic("they're a lead")
    task = Task { id: "", lead, topics: outcome.topics, guess: outcome.guess, due: 0 }
    board.judge(junior, task, outcome.verdict)
  }

  board
}

// ## Handovers and risks

fn Board.junior_on(self, at: Int) -> Int? {
  @offers.keys().first_where(junior => @offers.get(junior)?.task == at)
}

pub fn Board.is_finished(self, at: Int) -> Bool {
  not @tasks[at].is_open and @junior_on(at) is none and not @covers.has(at)
}

// Takes the task back from whoever holds it.
pub fn Board.withdraw(edit self, at: Int) {
  if @junior_on(at) is some(junior) { @end(junior, "withdrawn") }
  if @covers.swap_remove(at) is not none { @tasks[at].is_open = true }
}

// Takes back their covers, or returns false if they mentor a stretch.
pub fn Board.remove_mentor(edit self, id: Str) -> Bool {
  if @offers.any((_, offer) => offer.mentor == id) { return false }
  for at in @covers.filter((_, cover) => cover.senior == id).keys() { @withdraw(at) }
  true
}

// Gives the junior's offer this mentor and returns "", or else returns the code of the refusal.
pub fn Board.set_mentor(edit self, junior: Int, id: Str) -> Text {
  offer = @offers.get(junior) else panic("they have an offer")
  if offer.mentor is none { return "not_a_stretch" }
  if offer.mentor == id { return "busy" }
  is_free = @mentors.any(mentor => mentor.id == id and @free_places(mentor) > 0)
  if not is_free or not @is_rated(id, @tasks[offer.task], offer.difficulty) { return "no_mentor" }
  @offers[junior] = Offer { ..offer, mentor: id }
  ""
}

// These two return the kind of offer that a handover would make, or the code of its refusal.
pub fn Board.hand_to_junior(self, at: Int, junior: Int) -> Text {
  if @is_finished(at) { return "finished" }
  if @offers.has(junior) { return "busy" }
  task = Task { ..@tasks[at], is_open: true, given_up_by: [] }
  freed = Board { ..self, offers: @offers.filter((_, offer) => offer.task != at) }
  kind = freed.kind(junior, task)
  if kind != "" { return kind }
  is_too_hard = task.due - @today <= 3 or @difficulty(task) - @level(junior, task) > 150
  if is_too_hard { "too_hard" } else { "no_mentor" }
}

pub fn Board.hand_to_senior(self, at: Int, senior: Str) -> Text {
  if @is_finished(at) { return "finished" }
  if @covers.get(at)?.senior == senior { return "busy" }
  if @is_rated(senior, @tasks[at], @difficulty(@tasks[at])) { "cover" } else { "too_hard" }
}

fn Board.is_rated(self, senior: Str, task: Task, difficulty: Int) -> Bool {
  mentor = @mentors.first_where(each => each.id == senior) else return false
  task.topics.all(topic => (mentor.ratings.get(topic) else -1) >= difficulty)
}

fn Board.is_unsupported(self, at: Int) -> Bool {
  task = @tasks[at]
  if @covers.get(at) is some(cover) { return not @is_rated(cover.senior, task, cover.difficulty) }
  junior = @junior_on(at) else return false
  offer = @offers.get(junior) else panic("they have an offer")
  gap = offer.difficulty - @level(junior, task)
  mentor = offer.mentor else return gap > 0
  gap > 150 or not @is_rated(mentor, task, offer.difficulty)
}

// Each item's task, risk and offer, in order.
pub fn Board.risks(self, junior_count: Int) -> List<Text> {
  idle = Board { ..self, offers: Map() }
  var found = List<(Int, Text)>()
  for at, task in @tasks {
    if @is_finished(at) { continue }
    held: Offer? = if @junior_on(at) is some(junior) { @offers.get(junior) } else { none }
    is_close = task.due - @today <= 3
    risk = if task.due < @today {
      "overdue"
    } else if is_close and held?.mentor is not none {
      "stretch_close"
    } else if is_close and task.is_open {
      "unclaimed"
    } else if task.is_open
        and List.filled_by(junior_count, i => idle.kind(i, task)).all(it => it == "") {
      "out_of_reach"
    } else if @is_unsupported(at) {
      "unsupported"
    } else {
      continue
    }

    found.push((task.due, "{task.id} {risk} {held?.id else @covers.get(at)?.id else "null"}"))
  }

  found.sorted_by(item => item.0).map(item => item.1)
}
