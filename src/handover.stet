// The routes by which a lead hands a task to someone of their choice, and sees who could take it.
import error
import json { Json }
import server/http { Request, Response, SignedIn }
import server/verbs { Verbs }
import ./access
import ./assigning { Terms }
import ./candidates { are_the_mentors }
import ./deadlines
import ./eligibility { can_take }
import ./matching
import ./offers
import ./paging { Page, Wanted }
import ./ratings { Levels }
import ./reasons
import ./roster { Roster }
import ./state { database, Kind, Offer, Role, State, Task }

pub fn add_routes(edit router: http.Router<Text>) {
  router.write("POST /tasks/:id/handover", post)
  router.read("GET /tasks/:id/takers", list_takers)
}

type Refusal = finished | busy | too_hard | no_mentor

table conflict(refusal: Refusal) -> error.Error {
  :finished  => error.conflict("that task is done or canceled", code: "finished")
  :busy      => error.conflict("they hold this task already, or another", code: "busy")
  :too_hard  => error.conflict("they aren't rated high enough for that task", code: "too_hard")
  :no_mentor => error.conflict("no qualified mentor has a free place", code: "no_mentor")
}

type Decision = allowed(Terms) | refused(Refusal)

// A handover withdraws the task's offer, so the place that it takes counts as free.
fn roster_for(state: State, task_id: Str) -> Roster {
  claim are_the_mentors(result.mentors, state, :now(freed: state.mentor_on(task_id)))

  Roster(candidates.mentors_in(state, :now(freed: state.mentor_on(task_id))))
}

// What handing the task to this person would do now. Both routes go by this, so they can't differ.
fn decide(
  state: State,
  task_id: Str,
  task: Task,
  person: Str,
  role: Role,
  roster: Roster,
  now: Moment,
) -> Decision {
  spec is_current = state.tasks.row(task_id) == task
    and state.people.row(person)?.role == role
    and are_the_mentors(roster.mentors, state, :now(freed: state.mentor_on(task_id)))
  claim if is_current and role is not :former {
    (result is :allowed(_)) == can_take(state, person, task_id, now)
  }

  if task.status is :done | :canceled { return :refused(:finished) }
  holds_it = state.offer_on(task_id) is some((_, held)) and held.holder == person
  if holds_it or (role is :junior and state.tasks_held(person) > 0) { return :refused(:busy) }

  candidate = candidates.candidate_of(state, task_id, task)
  if role is not :junior {
    if not state.is_qualified(person, task.topics, candidate.difficulty) {
      return :refused(:too_hard)
    }

    return :allowed(Terms.for_cover(candidate))
  }

  // It's as if the junior had asked, and this were the only task.
  (only, levels, today) = ([candidate], state.ledger.levels_of(person), deadlines.today(now))
  if matching.choose(only, levels, roster, today) is some(choice) {
    return :allowed(Terms.for_junior(choice))
  }

  obstacle = matching.nearest_obstacle(only, levels, roster, today)
  :refused(if obstacle == :no_mentor { :no_mentor } else { :too_hard })
}

fn levels_of(state: State, person: Str, role: Role) -> Levels {
  if role is :junior { return state.ledger.levels_of(person) }
  state.mentors.get(person)?.levels else Map()
}

fn hand_over(
  edit state: State,
  task_id: Str,
  person: Str,
  lead: Str,
  offer_id: Str,
  now: Moment,
) -> Offer {
  claim succeeds == can_take(old state, person, task_id, now)
  claim if fails { identical(state, old state) }
  claim if succeeds {
    state.offers.row(offer_id) == result and result.task == task_id and result.holder == person
  }

  task = error.found(state.tasks.get(task_id))
  role = error.found(state.role_on_team(person))
  terms = match decide(state, task_id, task, person, role, roster_for(state, task_id), now) {
    :allowed(allowed) => allowed
    :refused(refusal) => fail conflict(refusal)
  }

  if state.offer_on(task_id) is some((held_id, _)) {
    _ = assigning.end_offer(edit state, held_id, :withdrawn)
  } else if task.status is not :open {
    panic("an assigned task has an active offer")
  }

  levels = levels_of(state, person, role)
  mentor_name = terms.mentor.map(id => state.name_of(id))
  reason = reasons.for_handover(terms.task, levels, state.name_of(lead), mentor_name)
  assigning.assign(edit state, offer_id, terms, person, levels, reason, now, handed_by: lead)
}

data Recipient is Json { person: Text }

fn post(caller: SignedIn<Text>, request: Request, id: Str, recipient: Recipient) -> Response {
  database.write(request, caller, (state, tx) => {
    access.permit(state, tx.user_id, :manage_tasks)
    offer_id = tx.new_id()
    offer = hand_over(edit state, id, recipient.person, tx.user_id, offer_id, tx.now)
    http.json_of(201, offers.view_of(state, offer_id, offer, tx.now))
  })
}

pub data Taker is Json { id: Text, name: Text, kind: Kind }

fn list_takers(caller: SignedIn<Text>, request: Request, id: Str, wanted: Wanted) -> Page<Taker> {
  now = Clock.now()
  database.read(request, state => takers_page(state, caller.id, id, wanted, now))
}

pub fn takers_page(
  state: State,
  viewer: Str,
  task_id: Str,
  wanted: Wanted,
  now: Moment,
) -> Page<Taker> {
  access.permit(state, viewer, :oversee)
  task = error.found(state.tasks.get(task_id))
  roster = roster_for(state, task_id)
  paging.reply(state.people.all().page(wanted.from, wanted.limit, (id, person) => {
    if person.role is :former { return none }
    :allowed(terms) = decide(state, task_id, task, id, person.role, roster, now) else return none
    some(Taker { id, name: person.name, kind: terms.kind })
  }))
}
