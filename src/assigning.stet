// Making and ending an offer, which keeps its task's status in step. An active offer holds its
// task, and its mentor's place.
import error
import ./matching { Candidate, Choice, Work }
import ./ratings { Levels }
import ./state { Kind, Offer, OfferStatus, State }

// What someone is about to be offered.
pub data Terms { task: Candidate, kind: Kind, mentor: Text? }

table kind_of(work: Work) -> Kind {
  :urgent  => :urgent
  :stretch => :stretch
  :routine => :routine
}

pub fn Terms.for_junior(choice: Choice) -> Terms {
  Terms { task: choice.task, kind: kind_of(choice.kind), mentor: choice.mentor }
}

pub fn Terms.for_cover(task: Candidate) -> Terms { Terms { task, kind: :cover, mentor: none } }

// Saves a new offer. `levels` are its holder's.
pub inline fn assign(
  edit state: State,
  offer_id: Str,
  terms: Terms,
  holder: Str,
  levels: Levels,
  reason: Str,
  now: Moment,
  handed_by: Text? = none,
) -> Offer {
  offer = Offer {
    task: terms.task.id,
    holder,
    mentor: terms.mentor,
    kind: terms.kind,
    level: ratings.level_for(levels, terms.task.topics),
    difficulty: terms.task.difficulty,
    reason,
    made_at: now,
    status: :active,
    handed_by,
  }

  state.offers.insert(offer_id, offer)
  state.set_task_status(offer.task, :assigned)
  offer
}

pub fn active_offer(state: State, id: Str) -> Offer {
  offer = error.found(state.offers.get(id))
  if offer.status is not :active {
    fail error.conflict("that offer has already ended", code: "ended")
  }

  offer
}

// Unless the junior succeeded, the client still needs the task, so it goes back on the board.
pub fn end_offer(edit state: State, id: Str, status: OfferStatus) -> Offer {
  require status is not :active

  var offer = active_offer(state, id)
  if state.task_of(offer).status is not :assigned { panic("an active offer holds its task") }
  offer.status = status
  state.offers.put(id, offer)
  state.set_task_status(offer.task, if status is :succeeded { :done } else { :open })
  offer
}
