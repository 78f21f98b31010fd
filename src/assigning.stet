// Making, changing and ending offers. An active offer holds its task, and its mentor's place.
import error
import ./candidates { candidates_for, mentors_in }
import ./deadlines
import ./eligibility {
  can_become_mentor, has_a_stretch, has_given_up, has_urgent_work, has_work_in_reach, is_open_to,
}
import ./ledger { Outcome }
import ./matching { Candidate, Choice }
import ./ratings { Levels, Topic, Verdict }
import ./reasons
import ./roster { Mentor, Roster }
import ./state { Offer, OfferStatus, RatingChange, State, Task }

// Fails with 409 and the reason, if nothing suits the junior.
pub fn offer_next(edit state: State, junior: Str, offer_id: Str, now: Moment) -> Offer {
  claim succeeds == (has_work_in_reach(old state, junior) or has_a_stretch(old state, junior, now))
  claim if succeeds {
    (result.kind is :urgent) == has_urgent_work(old state, junior, now)
  }

  claim if succeeds and result.kind is not :urgent {
    (result.kind is :stretch) == has_a_stretch(old state, junior, now)
  }

  claim if succeeds {
    is_open_to(old state, junior, result.task) and result.difficulty <= result.level + 150
  }

  claim if succeeds { (old state).bears_out(result, now) }
  claim if succeeds { state.offers.row(offer_id) == result }

  (levels, today) = (state.ledger.levels_of(junior), deadlines.today(now))
  (tasks, roster) = (candidates_for(state, junior), Roster(mentors_in(state, :now(freed: none))))
  choice = matching.choose(tasks, levels, roster, today) else {
    obstacle = matching.nearest_obstacle(tasks, levels, roster, today)
    fail error.conflict(
      "No open task suits you right now. {reasons.no_stretch(obstacle)}",
      code: "nothing_suits",
    )
  }

  prove (choice.kind is :urgent) == has_urgent_work(state, junior, now)
  prove if choice.kind is not :urgent {
    (choice.kind is :stretch) == has_a_stretch(state, junior, now)
  }

  reason = match choice.kind {
    :urgent => reasons.for_urgent(choice, levels)
    :stretch => {
      mentor = choice.mentor else panic("a stretch has a mentor")
      reasons.for_stretch(choice, levels, state.name_of(mentor), today)
    }
    :routine =>
      reasons.for_routine(choice, levels, matching.nearest_obstacle(tasks, levels, roster, today))
    :cover => panic("a junior never gets a cover")
  }

  assign(edit state, offer_id, choice, junior, levels, reason, now)
}

// Saves a new offer. `levels` are its holder's.
pub inline fn assign(
  edit state: State,
  offer_id: Str,
  choice: Choice,
  holder: Str,
  levels: Levels,
  reason: Str,
  now: Moment,
  handed_by: Text? = none,
) -> Offer {
  offer = Offer {
    task: choice.task.id,
    holder,
    mentor: choice.mentor,
    kind: choice.kind,
    level: ratings.level_for(levels, choice.task.topics),
    difficulty: choice.task.difficulty,
    reason,
    made_at: now,
    status: :active,
    handed_by,
  }

  state.offers.insert(offer_id, offer)
  state.set_task_status(offer.task, :assigned)
  offer
}

fn active_offer(state: State, id: Str) -> Offer {
  offer = error.found(state.offers.get(id))
  if offer.status is not :active {
    fail error.conflict("that offer has already ended", code: "ended")
  }

  offer
}

// The deadline doesn't matter here, since the junior has the task already.
pub fn replace_mentor(edit state: State, id: Str, person: Str) -> Offer {
  claim succeeds == can_become_mentor(old state, person, id)
  claim if fails { identical(state, old state) }
  claim if succeeds {
    (old state).offers.row(id) is some(was)
      and result == Offer { ..was, mentor: person, reason: result.reason }
      and state.offers.row(id) == result
  }

  claim state.offers.differs_only_at(old state.offers, id)
  claim identical(state, State { ..old state, offers: state.offers })

  _ = error.found(state.role_on_team(person))
  var offer = active_offer(state, id)
  if offer.kind is not :stretch {
    fail error.conflict("only a stretch has a mentor", code: "not_a_stretch")
  }

  current = offer.mentor else panic("a stretch has a mentor")
  if current == person { fail error.conflict("they mentor it already", code: "busy") }
  has_place = state.places_taken(person) < (state.mentors.get(person)?.places else 0)
  if not has_place
      or not state.is_qualified(person, state.task_of(offer).topics, offer.difficulty) {
    fail error.conflict("they have no free place, or aren't rated for it", code: "no_mentor")
  }

  offer.reason = reasons.with_mentor(offer.reason, state.name_of(current), state.name_of(person))
  offer.mentor = person
  state.offers.put(id, offer)
  offer
}

// Unless the junior succeeded, the client still needs the task, so it goes back on the board.
pub fn end_offer(edit state: State, id: Str, status: OfferStatus) -> Offer {
  require status is not :active

  var offer = active_offer(state, id)
  if state.task_of(offer).status is not :assigned { panic("an active offer holds its task") }
  offer.status = status
  state.offers.put(id, offer)
  state.set_task_status(offer.task, if status is :succeeded { :done } else { :open })
  offer
}

// Withdraws every active offer that this person holds.
pub fn withdraw_all(edit state: State, holder: Str) {
  tasks = state.offers.all_with_key(it => it.active_junior, holder).keys()
  covers = state.offers.all_with_key(it => it.active_senior, holder).keys()
  held = tasks + covers

  // Each of their active offers comes just once, so none has ended when the loop reaches it.
  prove every id: Text {
    held.has(id) == (state.offers.row(id) is some(offer) and offer.is_held_by(holder))
  }

  prove every i in 0..held.size {
    every j in 0..i { held[i] != held[j] }
  }

  for done, id in held {
    invariant every other: Text {
      spec was = (old state).offers.row(other)
      if held[..done].has(other) and was is some(offer) {
        state.offers.row(other) == Offer { ..offer, status: :withdrawn }
      } else {
        state.offers.row(other) == was
      }
    }

    _ = end_offer(edit state, id, :withdrawn)
  }
}

pub fn record_outcome(edit state: State, id: Str, verdict: Verdict) -> Offer {
  // Succeeding never lowers a saved rating, failing never raises one, and nobody else's moves.
  claim if succeeds {
    every junior: Text {
      every topic: Topic {
        spec change = saved_rating(state, junior, topic) - saved_rating(old state, junior, topic)
        if junior != result.holder {
          change == 0
        } else if verdict is :succeeded {
          change >= 0
        } else {
          change <= 0
        }
      }
    }
  }

  // The offer is saved with this verdict.
  claim if succeeds {
    state.offers.row(id) == result
      and result.status == (if verdict is :succeeded { OfferStatus.succeeded } else { :failed })
  }

  claim if succeeds and result.kind is :cover { identical(state.ledger, old state.ledger) }

  // Unless it's a cover, it has a change for each of its task's topics.
  claim if succeeds and result.kind is not :cover {
    state.tasks.row(result.task) is some(task)
      and result.changes.size == task.topics.size
      and every i in 0..task.topics.size { result.changes[i].topic == task.topics[i] }
  }

  // The changes that the junior is shown are the ones that were saved.
  claim if succeeds and result.kind is not :cover {
    every shown in result.changes {
      shown.before == saved_rating(old state, result.holder, shown.topic)
        and shown.after == saved_rating(state, result.holder, shown.topic)
    }
  }

  var offer = end_offer(edit state, id, if verdict is :succeeded { :succeeded } else { :failed })
  if offer.kind is :cover { return offer }

  Task { lead, topics, guess, .. } = state.task_of(offer)
  before = state.ledger.levels_of(offer.holder)
  state.ledger.record(Outcome {
    offer: id,
    junior: offer.holder,
    lead,
    topics,
    guess,
    verdict,
    formula: ratings.current_formula,
  })

  after = state.ledger.levels_of(offer.holder)
  offer.changes = topics.map(topic => {
    RatingChange {
      topic,
      before: ratings.rating_in(before, topic),
      after: ratings.rating_in(after, topic),
    }
  })

  state.offers.put(id, offer)
  offer
}

spec fn saved_rating(state: State, junior: Str, topic: Str) -> Int {
  state.ledger.levels.row(junior)?.get(topic) else 1000
}
