// The rules on making, changing and ending offers. What a verdict has to record is in
// rules/ledger.stet.
part of state

// ## New offers

fn check_new_offers(before: State, after: State, is_lead: Bool, edit tx: Tx) {
  // A cover has no mentor, so this is also what refuses one whose holder isn't rated for it.
  mentored = all_new_offers(
    before,
    after,
    offer => before.has_mentor_if_needed(offer) and not after.overbooks_mentor(offer),
  )

  kept_mentored = tx.keeps_rule(
    "work above its holder's rating has a qualified mentor with a free place",
    mentored,
  )
  proved require kept_mentored

  in_time = all_new_offers(before, after, offer => before.respects_deadline(offer, tx.now))
  kept_in_time = tx.keeps_rule("a task close to its deadline goes to someone rated for it", in_time)
  proved require kept_in_time

  was_open = all_new_offers(
    before,
    after,
    offer => before.tasks.get(offer.task)?.status == :open or takes_over(before, after, offer),
  )
  kept_was_open = tx.keeps_rule("only an open task is offered, or one that's handed on", was_open)
  proved require kept_was_open

  one_task_each = all_new_offers(
    before,
    after,
    offer => offer.kind is :cover or after.tasks_held(offer.holder) <= 1,
  )

  kept_one_task_each = tx.keeps_rule("a junior has one task at a time", one_task_each)
  proved require kept_one_task_each

  asked_for = all_new_offers(before, after, offer => {
    offer.handed_by is not none
      or (offer.holder == tx.user_id and before.role_of(tx.user_id) == :junior)
  })

  kept_asked_for =
    tx.keeps_rule("an offer goes to the junior who asked, unless it's handed over", asked_for)
  proved require kept_asked_for

  handed_by_leads = all_new_offers(before, after, offer => {
    offer.handed_by is none or (is_lead and offer.handed_by == tx.user_id)
  })

  kept_handed_by_leads =
    tx.keeps_rule("only a lead hands a task over, in their own name", handed_by_leads)
  proved require kept_handed_by_leads

  suits_role = all_new_offers(before, after, offer => match before.role_of(offer.holder) {
    some(:junior) => offer.kind is not :cover
    some(:mentor | :lead) => offer.kind is :cover
    some(:former) | none => false
  })

  kept_suits_role = tx.keeps_rule("an offer suits its holder's role", suits_role)
  proved require kept_suits_role

  truthful = all_new_offers(before, after, offer => before.bears_out(offer, tx.now))
  kept_truthful = tx.keeps_rule("a new offer's terms are true", truthful)
  proved require kept_truthful
}

inline fn all_new_offers(before: State, after: State, rule: fn(Offer) -> Bool) -> Bool {
  after.offers.all_changes(before.offers, (_, old_offer, new_offer) => {
    if old_offer is none and new_offer is some(offer) { rule(offer) } else { true }
  })
}

fn Task.has_time(self, now: Moment) -> Bool {
  @due.day_number() > time.date(now + 5h).day_number() + 3
}

// A cover goes by its holder's ratings as a mentor.
fn State.holders_levels(self, offer: Offer) -> Levels {
  if offer.kind is not :cover { return @ledger.levels_of(offer.holder) }
  @mentors.get(offer.holder)?.levels else Map()
}

// The offer's holder is rated at or above the task, in each of its topics.
fn State.is_rated_for(self, offer: Offer, task: Task) -> Bool {
  levels = @holders_levels(offer)
  unrated = if offer.kind is :cover { -1 } else { 1000 }
  task.topics.all(
    topic => (levels.get(topic) else unrated) >= task.guess + @ledger.bias_of(task.lead)
  )
}

// In these three, `self` is the state from before the offer was made.
fn State.has_mentor_if_needed(self, offer: Offer) -> Bool {
  task = @tasks.get(offer.task) else return false
  if @is_rated_for(offer, task) { return true }
  id = offer.mentor else return false
  mentor = @mentors.get(id) else return false
  freed = Int(@mentor_on(offer.task) == id)  // by the offer that a handover withdraws
  @places_taken(id) - freed < mentor.places
    and task.topics.all(
      topic => (mentor.levels.get(topic) else -1) >= task.guess + @ledger.bias_of(task.lead)
    )
}

fn State.respects_deadline(self, offer: Offer, now: Moment) -> Bool {
  task = @tasks.get(offer.task) else return false
  @is_rated_for(offer, task) or task.has_time(now)
}

// What the offer records is true at the moment that it's made.
pub fn State.bears_out(self, offer: Offer, now: Moment) -> Bool {
  task = @tasks.get(offer.task) else return false
  levels = @holders_levels(offer)
  kind: Kind = if not @is_rated_for(offer, task) {
    :stretch
  } else if offer.kind is :cover {
    :cover
  } else if task.has_time(now) {
    :routine
  } else {
    :urgent
  }

  offer.kind == kind
    and (offer.mentor is not none) == (kind is :stretch)
    and offer.difficulty == task.guess + @ledger.bias_of(task.lead)
    and task.topics.all(topic => offer.level <= (levels.get(topic) else 1000))
    and task.topics.any(topic => offer.level == (levels.get(topic) else 1000))
    and offer.made_at == now
    and offer.status is :active
    and offer.changes.is_empty()
}

// The new offer is a handover, and the same change withdraws the task from somebody else.
fn takes_over(before: State, after: State, offer: Offer) -> Bool {
  (id, held) = before.offer_on(offer.task) else return false
  offer.handed_by is not none
    and held.holder != offer.holder
    and after.offers.get(id)?.status == :withdrawn
}

// Here `self` is the state after the change, so that two offers can't both take the last place.
fn State.overbooks_mentor(self, offer: Offer) -> Bool {
  offer.mentor is some(id) and @places_taken(id) > (@mentors.get(id)?.places else 0)
}

// ## Changes to an offer

fn check_changed_offers(before: State, after: State, is_lead: Bool, edit tx: Tx) {
  // Otherwise an offer could dodge the rules on new ones.
  in_allowed_ways = after.offers.all_changes(before.offers, (_, old_offer, new_offer) => {
    if old_offer is some(was) {
      only_ends(was, new_offer) or only_changes_mentor(was, new_offer)
    } else {
      true
    }
  })

  kept_in_allowed_ways =
    tx.keeps_rule("an offer only changes by ending, or by getting another mentor", in_allowed_ways)
  proved require kept_in_allowed_ways

  still_mentored = after.offers.all_changes(before.offers, (_, old_offer, new_offer) => {
    if old_offer is some(was) and new_offer is some(offer) and offer.mentor != was.mentor {
      is_lead and before.suits_new_mentor(offer) and not after.overbooks_mentor(offer)
    } else {
      true
    }
  })

  kept_still_mentored =
    tx.keeps_rule("only a lead replaces a mentor, by one who is qualified and free", still_mentored)
  proved require kept_still_mentored

  ended_by_right = after.offers.all_changes(before.offers, (_, old_offer, new_offer) => {
    old_offer is none
      or is_lead
      or (old_offer?.holder == tx.user_id and new_offer?.status == :declined)
  })

  kept_ended_by_right =
    tx.keeps_rule("only a lead changes an offer, unless its holder declines it", ended_by_right)
  proved require kept_ended_by_right

  binding = after.offers.all_changes(before.offers, (_, _, new_offer) => {
    new_offer?.handed_by is none or new_offer?.status != :declined
  })

  kept_binding = tx.keeps_rule("a handed offer is never declined", binding)
  proved require kept_binding
}

// An active offer may take another status, along with what that did to the ratings.
fn only_ends(was: Offer, new_offer: Offer?) -> Bool {
  offer = new_offer else return false
  offer == was
    or (was.status is :active
      and offer == Offer { ..was, status: offer.status, changes: offer.changes })
}

// An active stretch may take another mentor, along with a reason that names them.
fn only_changes_mentor(was: Offer, new_offer: Offer?) -> Bool {
  offer = new_offer else return false
  was.status is :active
    and was.kind is :stretch
    and offer.mentor != was.mentor
    and offer == Offer { ..was, mentor: offer.mentor, reason: offer.reason }
}

// `self` is the state from before they became its mentor.
fn State.suits_new_mentor(self, offer: Offer) -> Bool {
  task = @tasks.get(offer.task) else return false
  id = offer.mentor else return false
  mentor = @mentors.get(id) else return false
  @places_taken(id) < mentor.places
    and task.topics.all(topic => (mentor.levels.get(topic) else -1) >= offer.difficulty)
}

// ## Offers and their tasks

// An assigned task has one active offer, a done task has one that succeeded, and no other task has
// either.
fn check_task_statuses(before: State, after: State, edit tx: Tx) {
  in_step = counts_match(before, after, :active, :assigned)
    and counts_match(before, after, :succeeded, :done)
  kept_in_step = tx.keeps_rule("a task's status follows its offers", in_step)
  proved require kept_in_step
}

// A task gains or loses an offer that has `offer_status` just when it gains or loses `task_status`.
inline fn counts_match(
  before: State,
  after: State,
  offer_status: OfferStatus,
  task_status: TaskStatus,
) -> Bool {
  after.offers.totals_match(
    before.offers,
    key: offer => offer.task,
    amount: offer => Int(offer.status == offer_status),
    totals: after.tasks,
    totals_before: before.tasks,
    total: task => Int(task.status == task_status),
  )
}
