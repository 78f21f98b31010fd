// Proves that a junior's reads don't depend on another junior's ratings or offers. Nothing calls
// this code. Both proofs keep the tasks and the leads' biases as they are, since everyone sees a
// task's status and difficulty.
import error
import ./audit { Replay, SettingView }
import ./board { Search, TaskView }
import ./handover { Taker }
import ./ledger { Ledger, Outcome }
import ./mentors { MentorView }
import ./offers { OfferView }
import ./paging { Page, Wanted }
import ./people { PersonView }
import ./progress { Progress }
import ./risks { RiskView }
import ./state { Offer, State }

// Each GET route that reads the store. A new one needs a case here.
pub type Read =
  | people(Wanted)
  | mentors(Wanted)
  | tasks(Search)
  | task(id: Text)
  | takers(id: Text, wanted: Wanted)
  | risks(Wanted)
  | active_offers(Wanted)
  | history(id: Text, wanted: Wanted)
  | progress(id: Text)
  | outcomes(Wanted)
  | settings(Wanted)
  | replay

type Answer =
  | people(Page<PersonView>)
  | mentors(Page<MentorView>)
  | tasks(Page<TaskView>)
  | task(TaskView)
  | takers(Page<Taker>)
  | risks(Page<RiskView>)
  | offers(Page<OfferView>)
  | progress(Progress)
  | outcomes(Page<Outcome>)
  | settings(Page<SettingView>)
  | replay(Replay)
  | refused(error.Error)

fn reply_to(state: State, viewer: Str, asked: Read, now: Moment) -> Answer {
  match asked {
    :people(wanted) => :people(people.page(state, viewer, wanted))
    :mentors(wanted) => :mentors(mentors.page(state, viewer, wanted))
    :tasks(search) => :tasks(board.page(state, viewer, search, now))
    :task(id) => :task(board.one_task(state, viewer, id, now))
    :takers(id, wanted) => :takers(handover.takers_page(state, viewer, id, wanted, now))
    :risks(wanted) => :risks(risks.page(state, viewer, wanted, now))
    :active_offers(wanted) => :offers(offers.active_page(state, viewer, wanted, now))
    :history(id, wanted) => :offers(offers.history_page(state, viewer, id, wanted, now))
    :progress(id) => :progress(progress.report(state, viewer, id))
    :outcomes(wanted) => :outcomes(audit.outcomes_page(state, viewer, wanted))
    :settings(wanted) => :settings(audit.settings_page(state, viewer, wanted))
    :replay => :replay(audit.replay_report(state, viewer))
  }
}

fn answer(state: State, viewer: Str, asked: Read, now: Moment) -> Answer {
  reply_to(state, viewer, asked, now) catch refusal { :refused(refusal) }
}

// `other` may have any outcomes and settings, and any ratings for everyone but the viewer.
pub fn others_ratings_change_no_reply(
  edit state: State,
  viewer: Str,
  asked: Read,
  now: Moment,
  take other: Ledger,
) -> ProofOnly<Bool> fails nothing {
  claim result

  if state.people.get(viewer)?.role != :junior { return proof_only(true) }
  spec is_alike = identical(other.biases, state.ledger.biases)
    and identical(other.levels.row(viewer), state.ledger.levels.row(viewer))
    and identical(other.adjustments.row(viewer), state.ledger.adjustments.row(viewer))
  before = answer(state, viewer, asked, now)
  state.ledger = other
  after = answer(state, viewer, asked, now)
  proof_only(if is_alike { identical(before, after) })
}

// This adds someone else's offer, or replaces one. It leaves out the viewer's own history and
// progress, since a proof can't tell that an index finds the same rows in a table that has changed.
pub fn others_offers_change_no_reply(
  edit state: State,
  viewer: Str,
  asked: Read,
  now: Moment,
  offer_id: Str,
  other: Offer,
) -> ProofOnly<Bool> fails nothing {
  claim result

  if state.people.get(viewer)?.role != :junior { return proof_only(true) }
  if other.holder == viewer or state.offers.get(offer_id)?.holder == viewer {
    return proof_only(true)
  }

  if asked is :history(id, _) | :progress(id) and id == viewer { return proof_only(true) }
  before = answer(state, viewer, asked, now)
  state.offers.put(offer_id, other)
  after = answer(state, viewer, asked, now)
  proof_only(identical(before, after))
}
