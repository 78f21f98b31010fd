// Who may do what. Handlers don't test the caller's role or identity themselves.
import error
import ./state { Offer, Role, State }

pub type Action =
  | see_board
  | see_places_taken
  | ask_for_work
  | manage_tasks
  | rate_mentors
  | rate_juniors
  | oversee
  | give_roles  // The route also needs an admin's account.

table may(role: Role, action: Action) -> Bool {
  :former          | _                 => false
  _                | :see_board        => true
  :junior          | :ask_for_work     => true
  :mentor or :lead | :see_places_taken => true
  :lead            | :manage_tasks or :rate_mentors or :rate_juniors or :oversee or :give_roles => true
  _                | _                 => false
}

// Call this inside the read or the change, so that it goes by the role that the user has then.
pub fn permit(state: State, user_id: Str, action: Action) {
  role = state.role_of(user_id)
    else fail error.forbidden("ask the admin to give you a role", code: "no_role")
  if not may(role, action) {
    fail error.forbidden("your role doesn't allow that", code: "not_allowed")
  }
}

// For what belongs to one person, such as a junior's progress or a mentor's places.
pub fn permit_self_or_lead(state: State, user_id: Str, person_id: Str) {
  claim if succeeds { user_id == person_id or state.role_of(user_id) == :lead }

  permit(state, user_id, if user_id == person_id { :see_board } else { :oversee })
}

// An admin who stepped down couldn't undo it, and might leave nobody who can give out roles.
pub fn permit_giving_role(state: State, admin_id: Str, person_id: Str, role: Role) {
  claim if succeeds {
    state.role_of(admin_id) == :lead and (admin_id != person_id or role is :lead)
  }

  permit(state, admin_id, :give_roles)
  if admin_id == person_id and role is not :lead {
    fail error.conflict("only another admin can change your role", code: "own_role")
  }
}

// A junior gets 404 for someone else's offer, as if it didn't exist. Other roles only get as far as
// their own covers.
pub fn own_offer(state: State, user_id: Str, id: Str) -> Offer {
  claim if succeeds { result.holder == user_id }

  found = state.offers.get(id)
  is_own_cover = found?.holder == user_id and found?.kind == :cover
  permit(state, user_id, if is_own_cover { :see_board } else { :ask_for_work })
  offer = error.found(found)
  if offer.holder != user_id { fail error.not_found() }
  offer
}

// An offer shows its holder's rating, so it's only for them, its mentor and the leads.
pub fn may_see_offer(state: State, user_id: Str, offer: Offer) -> Bool {
  claim if result and state.role_of(user_id) == :junior { offer.holder == user_id }

  role = state.role_of(user_id) else return false
  offer.holder == user_id or may(role, :oversee) or (role.can_mentor() and offer.mentor == user_id)
}

// The count would show a junior whether the task that another just took is a stretch for them.
pub fn may_see_places_taken(state: State, user_id: Str) -> Bool {
  claim if state.role_of(user_id) == :junior { not result }

  state.role_of(user_id) is some(role) and may(role, :see_places_taken)
}
