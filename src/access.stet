// Who may do what. Handlers don't test the caller's role or identity themselves.
import error
import ./state { Role, State }

pub type Action = see_board | manage_tasks

table may(role: Role, action: Action) -> Bool {
  :former | _             => false
  _       | :see_board    => true
  :lead   | :manage_tasks => true
  _       | _             => false
}

// Call this inside the read or the change, so that it goes by the role that the user has then.
pub fn permit(state: State, user_id: Str, action: Action) {
  role = state.role_of(user_id)
    else fail error.forbidden("ask the admin to give you a role", code: "no_role")
  if not may(role, action) {
    fail error.forbidden("your role doesn't allow that", code: "not_allowed")
  }
}
