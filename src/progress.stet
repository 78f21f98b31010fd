// The routes that show how a junior is doing, and let a lead set their ratings.
import error
import json { Json }
import server/http { Request, Response, SignedIn }
import server/store
import server/verbs { Verbs }
import ./access
import ./ledger { Adjustments }
import ./ratings { Levels }
import ./state { Offer, OfferIndexes, State, database }

pub fn add_routes(edit router: http.Router<Text>) {
  router.read("GET /people/:id/progress", show)
  router.write("PUT /people/:id/ratings", rate)
}

pub data TopicProgress { topic: Text, rating: Int, gained: Int, set_by: Text? }
TopicProgress is Json { writes_null = true }

pub data Progress is Json {
  topics: List<TopicProgress>,
  succeeded: Int,
  failed: Int,
  stretches_succeeded: Int,
}

fn show(caller: SignedIn<Text>, request: Request, id: Str) -> Progress {
  database.read(request, state => report(state, caller.id, id))
}

pub fn report(state: State, viewer: Str, id: Str) -> Progress {
  claim if succeeds {
    every shown in result.topics {
      shown.rating == state.ledger.rating(id, shown.topic)
        and shown.gained == state.ledger.gain(id, shown.topic)
        and shown.set_by == state.ledger.setter(id, shown.topic)
    }
  }

  access.permit_self_or_lead(state, viewer, id)
  _ = error.found(state.people.get(id))
  progress_of(id, state.ledger.levels_of(id), state.ledger.adjustments_of(id), state.offers)
}

// This isn't given the whole state, which has everyone's ratings. If it were, privacy.stet couldn't
// prove that a junior's progress doesn't depend on the others'.
fn progress_of(
  id: Str,
  levels: Levels,
  adjustments: Adjustments,
  offers: store.Table<Text, Offer, store.InMemory, OfferIndexes>,
) -> Progress {
  topics = levels.map((topic, rating) => {
    gained = ledger.gain_in(levels, adjustments, topic)
    TopicProgress { topic, rating, gained, set_by: adjustments.get(topic)?.last_lead }
  })

  var progress = Progress {
    topics: topics.sorted_by(it => it.topic[..]),
    succeeded: 0,
    failed: 0,
    stretches_succeeded: 0,
  }

  for row in offers.all_with_key(it => it.person, id) {
    offer = row.value()
    if offer.holder != id { continue }  // They only mentored this one.
    if offer.kind is :cover { continue }
    if offer.status is :failed { progress.failed += 1 }
    if offer.status is :succeeded {
      progress.succeeded += 1
      if offer.kind is :stretch { progress.stretches_succeeded += 1 }
    }
  }

  progress
}

type GivenLevels = Levels where 1 <= it.size <= 100, "must have 1 to 100 topics"
data NewRatings is Json { ratings: GivenLevels }

fn rate(caller: SignedIn<Text>, request: Request, id: Str, new: NewRatings) -> Response {
  database.write(request, caller, (state, tx) => {
    set_ratings(edit state, tx.user_id, id, new.ratings)
    http.json_of(200, report(state, tx.user_id, id))
  })
}

fn set_ratings(edit state: State, lead: Str, junior: Str, given: Levels) {
  claim succeeds
    == ((old state).people.row(lead)?.role == :lead
      and (old state).people.row(junior)?.role == :junior)
  claim if fails { identical(state, old state) }
  claim if succeeds {
    state.ledger.follows_setting(old state.ledger, junior, given, lead)
  }

  claim identical(state, State { ..old state, ledger: state.ledger })

  access.permit(state, lead, :rate_juniors)
  if error.found(state.role_on_team(junior)) is not :junior {
    fail error.conflict("their role has to be junior", code: "not_a_junior")
  }

  state.ledger.set(junior, given, lead)
}
