// The route that shows leads the deadlines at risk.
import json { Json }
import time { Date }
import server/http { Request, SignedIn }
import server/verbs { Verbs }
import ./access
import ./board { TaskView }
import ./candidates { are_the_juniors, are_the_mentors }
import ./cohort { Cohort }
import ./deadlines
import ./eligibility { is_rated_as_junior, is_rated_as_mentor, suits_a_junior }
import ./matching
import ./paging { Page, Wanted }
import ./ratings { Topics }
import ./roster { Roster }
import ./state { database, Offer, State, Task }

pub fn add_routes(edit router: http.Router<Text>) { router.read("GET /risks", list) }

pub type Risk = overdue | stretch_close | unclaimed | out_of_reach | unsupported

pub data RiskView { task: TaskView, offer: Text?, risk: Risk }
RiskView is Json { writes_null = true }

// For an open task that isn't close to its deadline.
fn is_in_reach(state: State, id: Str, task: Task, cohort: Cohort, roster: Roster) -> Bool {
  claim if are_the_juniors(cohort.juniors, state)
      and are_the_mentors(roster.mentors, state, :idle) {
    result == suits_a_junior(state, id, task)
  }

  difficulty = state.difficulty_of(task)
  has_mentor = roster.find_mentor(task.topics, difficulty) is not none
  needed = if has_mentor { difficulty - matching.max_stretch } else { difficulty }
  rated = cohort.rated_at(task.topics, needed)
  rated.any(at => not candidates.gave_up(state, cohort.juniors[at].id, id))
}

// This goes by the offer's own difficulty, so that a moving bias raises no alarm.
fn is_unsupported(state: State, offer: Offer, topics: Topics) -> Bool {
  needed = offer.difficulty
  if offer.mentor is some(id) and not state.is_qualified(id, topics, needed) { return true }
  if offer.kind is :cover { return not state.is_qualified(offer.holder, topics, needed) }
  gap = needed - ratings.level_for(state.ledger.levels_of(offer.holder), topics)
  (offer.mentor is none and gap > 0) or (offer.kind is :stretch and gap > matching.max_stretch)
}

fn risk_of(
  state: State,
  id: Str,
  task: Task,
  cohort: Cohort,
  roster: Roster,
  today: Date,
) -> Risk? {
  claim if are_the_juniors(cohort.juniors, state)
      and are_the_mentors(roster.mentors, state, :idle) {
    result == agreed_risk(state, id, task, today)
  }

  // Leads are told of any task that nobody who works on it or mentors it is rated for.
  claim if task.status is :assigned and result is none and state.offer_on(id) is some((_, offer)) {
    has_someone_rated(state, offer, task)
  }

  if task.status is :done | :canceled { return none }
  if task.due < today { return :overdue }
  is_close = deadlines.is_close(task.due, today)
  if task.status is :assigned {
    (_, offer) = try state.offer_on(id)
    if is_close and offer.kind is :stretch { return :stretch_close }
    return if is_unsupported(state, offer, task.topics) { :unsupported } else { none }
  }

  if is_close { return :unclaimed }
  if is_in_reach(state, id, task, cohort, roster) { none } else { :out_of_reach }
}

fn list(caller: SignedIn<Text>, request: Request, wanted: Wanted) -> Page<RiskView> {
  now = Clock.now()
  database.read(request, state => page(state, caller.id, wanted, now))
}

// The earliest deadline comes first, and then the oldest task.
pub fn page(state: State, viewer: Str, wanted: Wanted, now: Moment) -> Page<RiskView> {
  access.permit(state, viewer, :oversee)
  (cohort, roster) =
    (Cohort(candidates.juniors_in(state)), Roster(candidates.mentors_in(state, :idle)))
  today = deadlines.today(now)
  rows = state.tasks.all_by(it => it.unfinished_by_due)
  paging.reply(rows.page(wanted.from, wanted.limit, (id, task) => {
    risk = try risk_of(state, id, task, cohort, roster, today)
    offer = state.offer_on(id).map(((offer_id, _)) => offer_id)
    some(RiskView { task: board.view_of(state, id, task, now), offer, risk })
  }))
}

// ## The claims' terms

spec fn agreed_risk(state: State, id: Str, task: Task, today: Date) -> Risk? {
  days_left = task.due.day_number() - today.day_number()
  is_stretch = any offer_id: Text {
    state.offers.row(offer_id) is some(offer)
      and offer.task == id
      and offer.status is :active
      and offer.kind is :stretch
  }

  is_exposed = state.offer_on(id) is some((_, held)) and lacks_support(state, held, task)

  match task.status {
    :open | :assigned if days_left < 0 => :overdue
    :assigned if days_left <= 3 and is_stretch => :stretch_close
    :open if days_left <= 3 => :unclaimed
    :open if not suits_a_junior(state, id, task) => :out_of_reach
    :assigned if is_exposed => :unsupported
    else => none
  }
}

spec fn lacks_support(state: State, offer: Offer, task: Task) -> Bool {
  (holder, needed) = (offer.holder, offer.difficulty)
  is_alone = offer.kind is not :cover and offer.mentor is none
  (is_alone and not is_rated_as_junior(state, holder, task, needed))
    or (offer.kind is :stretch and not is_rated_as_junior(state, holder, task, needed - 150))
    or (offer.mentor is some(mentor) and not is_rated_as_mentor(state, mentor, task, needed))
    or (offer.kind is :cover and not is_rated_as_mentor(state, holder, task, needed))
}

spec fn has_someone_rated(state: State, offer: Offer, task: Task) -> Bool {
  is_rated_as_junior(state, offer.holder, task, offer.difficulty)
    or is_rated_as_mentor(state, offer.holder, task, offer.difficulty)
    or (offer.mentor is some(id) and is_rated_as_mentor(state, id, task, offer.difficulty))
}
