// What work someone could be given, for the claims that none is withheld. These go by the saved
// rows, and use no index and nothing that chooses a task, apart from State's proved lookups.
import time
import ./state { Mentor, State, Task }

// They're a junior, and have no active offer.
pub spec fn is_waiting(state: State, junior: Str) -> Bool {
  state.people.row(junior)?.role == :junior and every id: Text {
    if state.offers.row(id) is some(offer) and offer.holder == junior {
      offer.status is not :active
    }
  }
}

pub spec fn has_given_up(state: State, junior: Str, task_id: Str) -> Bool {
  any id: Text {
    state.offers.row(id) is some(offer)
      and offer.holder == junior
      and offer.task == task_id
      and offer.status is :declined | :failed
  }
}

pub spec fn is_open_to(state: State, junior: Str, task_id: Str) -> Bool {
  state.tasks.row(task_id)?.status == :open and not has_given_up(state, junior, task_id)
}

pub spec fn has_work_in_reach(state: State, junior: Str) -> Bool {
  any id: Text {
    state.tasks.row(id) is some(task)
      and is_open_to(state, junior, id)
      and is_within(state, junior, task, 0)
  }
}

pub spec fn has_urgent_work(state: State, junior: Str, now: Moment) -> Bool {
  any id: Text {
    state.tasks.row(id) is some(task)
      and is_open_to(state, junior, id)
      and is_within(state, junior, task, 0)
      and not has_time(task, now)
  }
}

pub spec fn has_a_stretch(state: State, junior: Str, now: Moment) -> Bool {
  any id: Text {
    state.tasks.row(id) is some(task)
      and is_open_to(state, junior, id)
      and not is_within(state, junior, task, 0)
      and is_within(state, junior, task, 150)
      and has_time(task, now)
      and has_a_mentor(state, task, none)
  }
}

// A handover of the task to this person should succeed.
pub spec fn can_take(state: State, person: Str, task_id: Str, now: Moment) -> Bool {
  task = state.tasks.row(task_id) else return false
  if state.offer_on(task_id) is some((_, held)) and held.holder == person { return false }
  task.status is :open | :assigned and match state.people.row(person)?.role {
    some(:junior) => state.tasks_held(person) == 0
      and (is_within(state, person, task, 0)
        or (is_within(state, person, task, 150)
          and has_time(task, now)
          and has_a_mentor(state, task, state.mentor_on(task_id))))
    some(:mentor | :lead) =>
      state.mentors.row(person) is some(mentor) and is_qualified(state, mentor, task)
    some(:former) | none => false
  }
}

// Making this person the offer's mentor should succeed.
pub spec fn can_become_mentor(state: State, person: Str, offer_id: Str) -> Bool {
  offer = state.offers.row(offer_id) else return false
  task = state.tasks.row(offer.task) else return false
  mentor = state.mentors.row(person) else return false
  state.people.row(person)?.role is some(role)
    and role is not :former
    and offer.status is :active
    and offer.kind is :stretch
    and offer.mentor != person
    and state.places_taken(person) < mentor.places
    and is_rated_as_mentor(state, person, task, offer.difficulty)
}

// Some junior could get the task by asking, if time allowed, nobody were busy and no place taken.
pub spec fn suits_a_junior(state: State, task_id: Str, task: Task) -> Bool {
  has_idle_mentor = any id: Text {
    state.mentors.row(id) is some(mentor)
      and mentor.places > 0
      and is_qualified(state, mentor, task)
  }

  any junior: Text {
    state.people.row(junior)?.role == :junior
      and not has_given_up(state, junior, task_id)
      and is_within(state, junior, task, if has_idle_mentor { 150 } else { 0 })
  }
}

// These two say that someone is rated at least `needed` in each of the task's topics.
pub spec fn is_rated_as_junior(state: State, person: Str, task: Task, needed: Int) -> Bool {
  every topic in task.topics {
    (state.ledger.levels.row(person)?.get(topic) else 1000) >= needed
  }
}

pub spec fn is_rated_as_mentor(state: State, person: Str, task: Task, needed: Int) -> Bool {
  state.mentors.row(person) is some(mentor)
    and every topic in task.topics { (mentor.levels.get(topic) else -1) >= needed }
}

// The task is at most `margin` above the junior's rating, in each of its topics.
spec fn is_within(state: State, junior: Str, task: Task, margin: Int) -> Bool {
  every topic in task.topics {
    difficulty(state, task) <= (state.ledger.levels.row(junior)?.get(topic) else 1000) + margin
  }
}

spec fn has_time(task: Task, now: Moment) -> Bool {
  task.due.day_number() > time.date(now + 5h).day_number() + 3
}

// `freed` is a mentor who is about to get a place back.
spec fn has_a_mentor(state: State, task: Task, freed: Text?) -> Bool {
  any id: Text {
    state.mentors.row(id) is some(mentor)
      and state.places_taken(id) - Int(freed == id) < mentor.places
      and is_qualified(state, mentor, task)
  }
}

spec fn is_qualified(state: State, mentor: Mentor, task: Task) -> Bool {
  every topic in task.topics {
    (mentor.levels.get(topic) else -1) >= difficulty(state, task)
  }
}

spec fn difficulty(state: State, task: Task) -> Int {
  task.guess + (state.ledger.biases.row(task.lead) else 0)
}
