// The route by which a lead records how an offer turned out.
import json { Json }
import server/http { Request, Response, SignedIn }
import server/verbs { Verbs }
import ./access
import ./assigning
import ./ledger { Outcome }
import ./offers
import ./ratings { Topic, Verdict }
import ./state { database, Offer, OfferStatus, RatingChange, State, Task }

pub fn add_routes(edit router: http.Router<Text>) {
  router.write("POST /offers/:id/outcome", judge)
}

data Judgment is Json { verdict: Verdict }

// This names the offer and not the task, so a repeat can't land on whoever took the task next.
fn judge(caller: SignedIn<Text>, request: Request, id: Str, judgment: Judgment) -> Response {
  database.write(request, caller, (state, tx) => {
    access.permit(state, tx.user_id, :manage_tasks)
    ended = record_outcome(edit state, id, judgment.verdict)
    http.json_of(200, offers.view_of(state, id, ended, tx.now))
  })
}

pub fn record_outcome(edit state: State, id: Str, verdict: Verdict) -> Offer {
  // Succeeding never lowers a saved rating, failing never raises one, and nobody else's moves.
  claim if succeeds {
    every junior: Text {
      every topic: Topic {
        spec change = state.ledger.rating(junior, topic) - (old state).ledger.rating(junior, topic)
        if junior != result.holder {
          change == 0
        } else if verdict is :succeeded {
          change >= 0
        } else {
          change <= 0
        }
      }
    }
  }

  // The offer is saved with this verdict.
  claim if succeeds {
    state.offers.row(id) == result
      and result.status == (if verdict is :succeeded { OfferStatus.succeeded } else { :failed })
  }

  claim if succeeds and result.kind is :cover { identical(state.ledger, old state.ledger) }

  // Unless it's a cover, it has a change for each of its task's topics.
  claim if succeeds and result.kind is not :cover {
    state.tasks.row(result.task) is some(task)
      and result.changes.size == task.topics.size
      and every i in 0..task.topics.size { result.changes[i].topic == task.topics[i] }
  }

  // The changes that the junior is shown are the ones that were saved.
  claim if succeeds and result.kind is not :cover {
    every shown in result.changes {
      shown.before == (old state).ledger.rating(result.holder, shown.topic)
        and shown.after == state.ledger.rating(result.holder, shown.topic)
    }
  }

  var offer =
    assigning.end_offer(edit state, id, if verdict is :succeeded { :succeeded } else { :failed })
  if offer.kind is :cover { return offer }

  Task { lead, topics, guess, .. } = state.task_of(offer)
  before = state.ledger.levels_of(offer.holder)
  state.ledger.record(Outcome {
    offer: id,
    junior: offer.holder,
    lead,
    topics,
    guess,
    verdict,
    formula: ratings.current_formula,
  })

  after = state.ledger.levels_of(offer.holder)
  offer.changes = topics.map(topic => {
    RatingChange {
      topic,
      before: ratings.rating_in(before, topic),
      after: ratings.rating_in(after, topic),
    }
  })

  state.offers.put(id, offer)
  offer
}
