// Gathers the open tasks, the mentors and the juniors from the saved rows, as the plain values that
// matching.stet, roster.stet and cohort.stet work on.
import ./cohort { Junior }
import ./eligibility { has_given_up, is_open_to }
import ./matching { Candidate }
import ./roster { Mentor }
import ./state { State, Task }

pub fn gave_up(state: State, junior: Str, task_id: Str) -> Bool {
  claim result == has_given_up(state, junior, task_id)

  state.offers.count_by(it => it.given_up, (junior, task_id)) > 0
}

pub fn candidate_of(state: State, id: Str, task: Task) -> Candidate {
  Candidate { id, topics: task.topics, difficulty: state.difficulty_of(task), due: task.due }
}

// The open tasks, oldest first, apart from those that this junior has declined or failed.
pub fn candidates_for(state: State, junior: Str) -> List<Candidate> {
  claim every candidate in result {
    state.tasks.row(candidate.id) is some(task)
      and is_open_to(state, junior, candidate.id)
      and candidate.topics == task.topics
      and candidate.due == task.due
      and candidate.difficulty == state.difficulty_of(task)
  }

  claim every id: Text {
    if is_open_to(state, junior, id) {
      any candidate in result { candidate.id == id }
    }
  }

  state.tasks.all_with_key(it => it.status, "open").filter_map(row => {
    (id, task) = (row.key(), row.value())
    if gave_up(state, junior, id) { return none }
    some(candidate_of(state, id, task))
  })
}

// Which of the mentors' places count as taken. `freed` is a mentor who is about to get one back.
pub type Load = now(freed: Text?) | idle

pub fn mentors_in(state: State, load: Load) -> List<Mentor> {
  claim are_the_mentors(result, state, load)

  state.mentors.all().to_list().map(((id, saved)) => {
    taken = if load is :now(freed) { state.places_taken(id) - Int(freed == id) } else { 0 }
    Mentor { id, levels: saved.levels, free_places: saved.places - taken }
  })
}

pub fn juniors_in(state: State) -> List<Junior> {
  claim are_the_juniors(result, state)

  state.people.all().to_list().filter_map(((id, person)) => {
    if person.role is :junior { Junior { id, levels: state.ledger.levels_of(id) } } else { none }
  })
}

// ## The claims' terms

pub spec fn are_the_mentors(mentors: [Mentor], state: State, load: Load) -> Bool {
  are_true = every mentor in mentors {
    state.mentors.row(mentor.id) is some(saved)
      and identical(mentor.levels, saved.levels)
      and mentor.free_places == match load {
        :now(freed) => saved.places - state.places_taken(mentor.id) + Int(freed == mentor.id)
        :idle => saved.places
      }
  }

  are_true and every id: Text {
    if state.mentors.row(id) is not none {
      any mentor in mentors { mentor.id == id }
    }
  }
}

pub spec fn are_the_juniors(juniors: [Junior], state: State) -> Bool {
  are_true = every junior in juniors {
    state.people.row(junior.id)?.role == :junior
      and identical(junior.levels, state.ledger.levels_of(junior.id))
  }

  are_true and every id: Text {
    if state.people.row(id)?.role == :junior {
      any junior in juniors { junior.id == id }
    }
  }
}
