// The routes for who is on the board, and in what role.
import error
import json { Json }
import server/http { Request, Response, SignedIn, Staff }
import server/members
import server/verbs { Verbs }
import ./access
import ./assigning
import ./paging { Page, Wanted }
import ./state { admin_role, database, Offer, Person, Role, State }

pub fn add_routes(edit router: http.Router<Text>) {
  router.read("GET /people", list)
  router.write("PUT /people/:id", set_role)
}

// The admin's account comes from the settings. If the role went to whoever joined first, a stranger
// could take over a new server. They start out as a lead.
pub fn add_admin() {
  members.add_admin_from_env_with(
    "ADMIN_NAME",
    "ADMIN_PASSWORD",
    database,
    admin_role,
    (draft, admin) => {
      draft.state.people.insert(admin.id, Person { name: admin.name, role: :lead })
    },
  )
}

pub data PersonView is Json { id: Text, name: Text, role: Role }

fn list(caller: SignedIn<Text>, request: Request, wanted: Wanted) -> Page<PersonView> {
  database.read(request, state => page(state, caller.id, wanted))
}

pub fn page(state: State, viewer: Str, wanted: Wanted) -> Page<PersonView> {
  access.permit(state, viewer, :see_board)
  paging.reply(state.people.all().page(wanted.from, wanted.limit, (id, person) => {
    PersonView { id, name: person.name, role: person.role }
  }))
}

data NewRole is Json { role: Role }

// What someone holds is withdrawn as they leave, but a junior mustn't lose a stretch that way.
fn is_too_busy_for(state: State, id: Str, role: Role) -> Bool {
  if role is :former { return state.places_taken(id) > 0 }
  (role is not :junior and state.tasks_held(id) > 0)
    or (not role.can_mentor() and (state.places_taken(id) > 0 or state.covers_held(id) > 0))
}

// Withdraws every active offer that this person holds.
fn withdraw_all(edit state: State, holder: Str) {
  tasks = state.offers.all_with_key(it => it.active_junior, holder).keys()
  covers = state.offers.all_with_key(it => it.active_senior, holder).keys()
  held = tasks + covers

  // Each of their active offers comes just once, so none has ended when the loop reaches it.
  prove every id: Text {
    held.has(id) == (state.offers.row(id) is some(offer) and offer.is_held_by(holder))
  }

  prove every i in 0..held.size {
    every j in 0..i { held[i] != held[j] }
  }

  for done, id in held {
    invariant every other: Text {
      spec was = (old state).offers.row(other)
      if held[..done].has(other) and was is some(offer) {
        state.offers.row(other) == Offer { ..offer, status: :withdrawn }
      } else {
        state.offers.row(other) == was
      }
    }

    _ = assigning.end_offer(edit state, id, :withdrawn)
  }
}

fn change_role(edit state: State, id: Str, name: Str, role: Role) {
  // Only a stretch that they mentor can keep someone from being removed.
  claim if role is :former { succeeds == ((old state).places_taken(id) == 0) }
  claim if succeeds { state.people.row(id)?.role == role }
  claim if fails { identical(state, old state) }
  claim identical(state.ledger, old state.ledger)

  // Whoever is removed has their active offers withdrawn, and no other offer changes.
  claim if succeeds {
    every offer_id: Text {
      spec was = (old state).offers.row(offer_id)
      if role is :former and was is some(offer) and offer.is_held_by(id) {
        state.offers.row(offer_id) == Offer { ..offer, status: :withdrawn }
      } else {
        state.offers.row(offer_id) == was
      }
    }
  }

  if is_too_busy_for(state, id, role) {
    fail error.conflict("end the offers that they work on or mentor first", code: "busy")
  }

  if role is :former { withdraw_all(edit state, id) }
  state.people.put(id, Person { name, role })
  if not role.can_mentor() { state.mentors.remove(id) }
}

fn set_role(admin: Staff<Text>, request: Request, id: Str, new: NewRole) -> Response {
  database.write(request, admin, (state, tx) => {
    access.permit_giving_role(state, tx.user_id, id, new.role)
    name = error.found(tx.members.get(id)).name
    change_role(edit state, id, name, new.role)
    tx.withhold_stored_responses(id)  // Their old role may have let them see more.
    http.json_of(200, PersonView { id, name, role: new.role })
  })
}
