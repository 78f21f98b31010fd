// What `State.rules` asks of offers and outcomes. These go by the saved rows and their own numbers,
// and call nothing that chooses a task, so that a slip there can't excuse itself.
part of state

inline fn all_new_offers(before: State, after: State, rule: fn(Offer) -> Bool) -> Bool {
  after.offers.all_changes(before.offers, (_, old_offer, new_offer) => {
    if old_offer is none and new_offer is some(offer) { rule(offer) } else { true }
  })
}

fn Task.has_time(self, now: Moment) -> Bool {
  @due.day_number() > time.date(now + 5h).day_number() + 3
}

// A cover goes by its holder's ratings as a mentor.
fn State.holders_levels(self, offer: Offer) -> Levels {
  if offer.kind is not :cover { return @ledger.levels_of(offer.holder) }
  @mentors.get(offer.holder)?.levels else Map()
}

// The offer's holder is rated at or above the task, in each of its topics.
fn State.is_rated_for(self, offer: Offer, task: Task) -> Bool {
  levels = @holders_levels(offer)
  unrated = if offer.kind is :cover { -1 } else { 1000 }
  task.topics.all(
    topic => (levels.get(topic) else unrated) >= task.guess + @ledger.bias_of(task.lead)
  )
}

// In these three, `self` is the state from before the offer was made.
fn State.has_mentor_if_needed(self, offer: Offer) -> Bool {
  task = @tasks.get(offer.task) else return false
  if @is_rated_for(offer, task) { return true }
  id = offer.mentor else return false
  mentor = @mentors.get(id) else return false
  freed = Int(@mentor_on(offer.task) == id)  // by the offer that a handover withdraws
  @places_taken(id) - freed < mentor.places
    and task.topics.all(
      topic => (mentor.levels.get(topic) else -1) >= task.guess + @ledger.bias_of(task.lead)
    )
}

fn State.respects_deadline(self, offer: Offer, now: Moment) -> Bool {
  task = @tasks.get(offer.task) else return false
  @is_rated_for(offer, task) or task.has_time(now)
}

// What the offer records is true at the moment that it's made.
pub fn State.bears_out(self, offer: Offer, now: Moment) -> Bool {
  task = @tasks.get(offer.task) else return false
  levels = @holders_levels(offer)
  kind: Kind = if not @is_rated_for(offer, task) {
    :stretch
  } else if offer.kind is :cover {
    :cover
  } else if task.has_time(now) {
    :routine
  } else {
    :urgent
  }

  offer.kind == kind
    and (offer.mentor is not none) == (kind is :stretch)
    and offer.difficulty == task.guess + @ledger.bias_of(task.lead)
    and task.topics.all(topic => offer.level <= (levels.get(topic) else 1000))
    and task.topics.any(topic => offer.level == (levels.get(topic) else 1000))
    and offer.made_at == now
    and offer.status is :active
    and offer.changes.is_empty()
}

// The new offer is a handover, and the same change withdraws the task from somebody else.
fn takes_over(before: State, after: State, offer: Offer) -> Bool {
  (id, held) = before.offer_on(offer.task) else return false
  offer.handed_by is not none
    and held.holder != offer.holder
    and after.offers.get(id)?.status == :withdrawn
}

// Here `self` is the state after the change, so that two offers can't both take the last place.
fn State.overbooks_mentor(self, offer: Offer) -> Bool {
  offer.mentor is some(id) and @places_taken(id) > (@mentors.get(id)?.places else 0)
}

fn State.may_keep_mentor_row(self, id: Str) -> Bool {
  not @mentors.has(id) or @role_of(id) is some(:mentor | :lead)
}

// Their role suits each active offer that they work on or mentor.
fn State.can_carry_on(self, id: Str) -> Bool {
  (@role_of(id) == :junior or @tasks_held(id) == 0)
    and (@role_of(id) is some(:mentor | :lead)
      or (@places_taken(id) == 0 and @covers_held(id) == 0))
}

// An offer can end, once, or get another mentor, and nothing else about it changes. So it can't
// dodge the rules on new ones.
fn only_ends(was: Offer, new_offer: Offer?) -> Bool {
  offer = new_offer else return false
  offer == was
    or (was.status is :active
      and offer == Offer { ..was, status: offer.status, changes: offer.changes })
}

fn only_changes_mentor(was: Offer, new_offer: Offer?) -> Bool {
  offer = new_offer else return false
  was.status is :active
    and was.kind is :stretch
    and offer.mentor != was.mentor
    and offer == Offer { ..was, mentor: offer.mentor, reason: offer.reason }
}

// `self` is the state from before they became its mentor.
fn State.suits_new_mentor(self, offer: Offer) -> Bool {
  task = @tasks.get(offer.task) else return false
  id = offer.mentor else return false
  mentor = @mentors.get(id) else return false
  @places_taken(id) < mentor.places
    and task.topics.all(topic => (mentor.levels.get(topic) else -1) >= offer.difficulty)
}

// A task's terms only change while it stays open, so it can't be made harder or sooner once it has
// passed the rules on offers. Done and canceled are final.
fn is_revised_or_moved_on(was: Task, new_task: Task?) -> Bool {
  task = new_task else return false
  match (was.status, task.status) {
    (:open, :open) => true
    (:open, :assigned | :canceled) | (:assigned, :open | :done) => task
      == Task { ..was, status: task.status }
    else => task == was
  }
}

// A task gains or loses an offer that has `offer_status` just when it gains or loses `task_status`.
inline fn counts_match(
  before: State,
  after: State,
  offer_status: OfferStatus,
  task_status: TaskStatus,
) -> Bool {
  after.offers.totals_match(
    before.offers,
    key: offer => offer.task,
    amount: offer => Int(offer.status == offer_status),
    totals: after.tasks,
    totals_before: before.tasks,
    total: task => Int(task.status == task_status),
  )
}

fn Offer.verdict(self) -> Verdict? {
  match @status {
    :succeeded => :succeeded
    :failed => :failed
    :active | :declined | :withdrawn => none
  }
}

// This change judged the offer, and added the one outcome that says so, under today's formula.
fn is_recorded(before: State, after: State, id: Str) -> Bool {
  count = before.ledger.outcomes.size()
  outcome = after.ledger.outcomes.get(count + 1) else return false
  offer = after.offers.get(id) else return false
  task = before.tasks.get(offer.task) else return false
  verdict = offer.verdict() else return false
  before.offers.get(id)?.status == :active
    and after.ledger.outcomes.size() == count + 1
    and outcome == Outcome {
      offer: id,
      junior: offer.holder,
      lead: task.lead,
      topics: task.topics,
      guess: task.guess,
      verdict,
      formula: 2,
    }
}

fn leaves_ledger_alone(before: State, after: State) -> Bool {
  after.ledger.outcomes.all_changes(before.ledger.outcomes, (_, _, _) => false)
    and after.ledger.levels.all_changes(before.ledger.levels, (_, _, _) => false)
    and after.ledger.biases.all_changes(before.ledger.biases, (_, _, _) => false)
}
