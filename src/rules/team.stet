// The rules on who has which role, and on who is rated to mentor.
part of state

fn check_people(before: State, after: State, is_lead: Bool, edit tx: Tx) {
  by_admin = after.people.all_changes(before.people, (_, _, _) => tx.role >= admin_role)
  tx.guard_rule("only an admin gives out roles", by_admin)

  // An account stays an admin's for good, so it's their role on the board that ends their say. A
  // new admin's own row is added as the server starts.
  roles_by_leads = after.people.all_changes(
    before.people,
    (id, was, _) => is_lead or (id == tx.user_id and was is none),
  )
  kept_roles_by_leads =
    tx.keeps_rule("only a lead changes a role, though a newcomer may add their own", roles_by_leads)
  proved require kept_roles_by_leads

  // So there's always an admin who can give out roles.
  stays_lead =
    after.people.all_changes(before.people, (_, _, _) => after.role_of(tx.user_id) == :lead)
  kept_stays_lead = tx.keeps_rule("whoever changes a role stays a lead", stays_lead)
  proved require kept_stays_lead

  carries_on =
    after.people.all_changes(before.people, (id, was, _) => was is none or after.can_carry_on(id))
  kept_carries_on = tx.keeps_rule("a new role has to suit that person's active offers", carries_on)
  proved require kept_carries_on
}

// Their role suits each active offer that they work on or mentor.
fn State.can_carry_on(self, id: Str) -> Bool {
  (@role_of(id) == :junior or @tasks_held(id) == 0)
    and (@role_of(id) is some(:mentor | :lead)
      or (@places_taken(id) == 0 and @covers_held(id) == 0))
}

fn check_mentors(before: State, after: State, is_lead: Bool, edit tx: Tx) {
  rated_by_leads =
    after.mentors.all_new_values(before.mentors, mentor => mentor.levels, _ => is_lead)
  kept_rated_by_leads = tx.keeps_rule("only a lead rates a mentor", rated_by_leads)
  proved require kept_rated_by_leads

  own_places = after.mentors.all_changes(before.mentors, (id, _, _) => is_lead or id == tx.user_id)
  kept_own_places = tx.keeps_rule("only a lead changes another mentor's places", own_places)
  proved require kept_own_places

  // Otherwise a stretch could go to a mentor who has left, or who is now a junior.
  on_team = after.mentors.all_changes(
    before.mentors,
    (id, was, _) => was is not none or after.may_keep_mentor_row(id),
  ) and after.people.all_changes(before.people, (id, _, _) => after.may_keep_mentor_row(id))
  kept_on_team = tx.keeps_rule("only mentors and leads are rated to mentor", on_team)
  proved require kept_on_team

  // Each request for work looks through the mentors, while other writers wait.
  tx.guard_rule(
    "the mentors fit",
    after.mentors.size() <= 200 or after.mentors.size() <= before.mentors.size(),
    message: "There are 200 mentors already.",
  )
}

fn State.may_keep_mentor_row(self, id: Str) -> Bool {
  not @mentors.has(id) or @role_of(id) is some(:mentor | :lead)
}
