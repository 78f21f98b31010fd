// The route by which a lead replaces a stretch's mentor.
import error
import json { Json }
import server/http { Request, Response, SignedIn }
import server/verbs { Verbs }
import ./access
import ./assigning
import ./eligibility { can_become_mentor }
import ./offers
import ./reasons
import ./state { database, Offer, State }

pub fn add_routes(edit router: http.Router<Text>) {
  router.write("PUT /offers/:id/mentor", set_mentor)
}

data NewMentor is Json { person: Text }

fn set_mentor(caller: SignedIn<Text>, request: Request, id: Str, new: NewMentor) -> Response {
  database.write(request, caller, (state, tx) => {
    access.permit(state, tx.user_id, :manage_tasks)
    changed = replace_mentor(edit state, id, new.person)
    http.json_of(200, offers.view_of(state, id, changed, tx.now))
  })
}

// The deadline doesn't matter here, since the junior has the task already.
fn replace_mentor(edit state: State, id: Str, person: Str) -> Offer {
  claim succeeds == can_become_mentor(old state, person, id)
  claim if fails { identical(state, old state) }
  claim if succeeds {
    (old state).offers.row(id) is some(was)
      and result == Offer { ..was, mentor: person, reason: result.reason }
      and state.offers.row(id) == result
  }

  claim state.offers.differs_only_at(old state.offers, id)
  claim identical(state, State { ..old state, offers: state.offers })

  _ = error.found(state.role_on_team(person))
  var offer = assigning.active_offer(state, id)
  if offer.kind is not :stretch {
    fail error.conflict("only a stretch has a mentor", code: "not_a_stretch")
  }

  current = offer.mentor else panic("a stretch has a mentor")
  if current == person { fail error.conflict("they mentor it already", code: "busy") }
  has_place = state.places_taken(person) < (state.mentors.get(person)?.places else 0)
  if not has_place
      or not state.is_qualified(person, state.task_of(offer).topics, offer.difficulty) {
    fail error.conflict("they have no free place, or aren't rated for it", code: "no_mentor")
  }

  offer.reason = reasons.with_mentor(offer.reason, state.name_of(current), state.name_of(person))
  offer.mentor = person
  state.offers.put(id, offer)
  offer
}
