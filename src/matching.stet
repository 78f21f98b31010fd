// Which task a junior gets next, and with which mentor.
import time { Date }
import ./deadlines
import ./ratings { Levels, Rating, Topics }
import ./roster { could_mentor, Roster }

// How far above a junior's level a stretch may be. That leaves them a 30% chance on their own.
pub const max_stretch = 150

// An open task that the junior may be considered for.
pub data Candidate { id: Text, topics: Topics, difficulty: Rating, due: Date }

// Urgent work comes first, so that nobody's growth puts a client's deadline at risk.
pub table Work | priority: Int {
  urgent       | 1
  stretch      | 2
  routine      | 3
}

// Why a task that's above a junior's level isn't a stretch for them now.
pub type Obstacle = no_mentor | no_time | too_hard

type Fit = suits(Work) | blocked(Obstacle)

pub data Choice { task: Candidate, kind: Work, mentor: Text? }

fn fit_of(task: Candidate, levels: Levels, roster: Roster, today: Date) -> Fit {
  claim (result is :suits(:urgent)) == (is_within(task, levels, 0) and not has_time(task, today))
  claim (result is :suits(:routine)) == (is_within(task, levels, 0) and has_time(task, today))
  claim (result is :suits(:stretch)) == could_stretch(task, levels, roster, today)

  gap = task.difficulty - ratings.level_for(levels, task.topics)
  is_close = deadlines.is_close(task.due, today)
  if gap <= 0 {
    return :suits(if is_close { :urgent } else { :routine })
  }

  if gap > max_stretch { return :blocked(:too_hard) }
  if is_close { return :blocked(:no_time) }
  if roster.find_mentor(task.topics, task.difficulty) is none { return :blocked(:no_mentor) }
  :suits(:stretch)
}

// Within a kind, the earliest deadline wins, then the hardest task, and then the first in `tasks`.
// A stretch goes to the qualified mentor with the most free places.
pub fn choose(tasks: [Candidate], levels: Levels, roster: Roster, today: Date) -> Choice? {
  claim if result is some(choice) { tasks.has(choice.task) }

  // Nobody is sent out of their depth alone, or with little time.
  claim if result is some(choice) and not is_within(choice.task, levels, 0) {
    is_within(choice.task, levels, 150)
      and has_time(choice.task, today)
      and any mentor in roster.mentors {
        choice.mentor == mentor.id
          and could_mentor(mentor, choice.task.topics, choice.task.difficulty)
      }
  }

  // Only a stretch takes up a mentor's place.
  claim if result is some(choice) {
    (choice.kind is :stretch) == not is_within(choice.task, levels, 0)
      and (choice.kind is :stretch) == (choice.mentor is not none)
  }

  // Work is only called urgent if it's close to its deadline, and routine if it isn't.
  claim if result is some(choice) { (choice.kind is :urgent) == not has_time(choice.task, today) }

  // Nobody is left idle, or held back, while there's something that they could have.
  claim (result is not none) == any task in tasks {
    is_within(task, levels, 0) or could_stretch(task, levels, roster, today)
  }

  claim (result?.kind == :urgent)
    == any task in tasks { is_within(task, levels, 0) and not has_time(task, today) }
  claim if any task in tasks { could_stretch(task, levels, roster, today) } {
    result?.kind == :stretch or result?.kind == :urgent
  }

  suitable = tasks.filter_map(task => {
    if fit_of(task, levels, roster, today) is :suits(kind) { some((kind, task)) } else { none }
  })

  (kind, task) = try suitable.min_by(((kind, task)) => (kind.priority, task.due, -task.difficulty))
  if kind is not :stretch { return Choice { task, kind, mentor: none } }
  at = roster.find_mentor(task.topics, task.difficulty) else panic("a stretch has a mentor")
  Choice { task, kind, mentor: roster.mentors[at].id }
}

// Returns what stands between the junior and their nearest stretch, or none if no task is blocked.
pub fn nearest_obstacle(
  tasks: [Candidate],
  levels: Levels,
  roster: Roster,
  today: Date,
) -> Obstacle? {
  fits = tasks.map(task => fit_of(task, levels, roster, today))
  Obstacle.all.first_where(obstacle => fits.has(:blocked(obstacle)))
}

// ## The claims' terms

// The task is at most `margin` above the junior's rating, in each of its topics.
spec fn is_within(task: Candidate, levels: Levels, margin: Int) -> Bool {
  every topic in task.topics { task.difficulty <= (levels.get(topic) else 1000) + margin }
}

spec fn has_time(task: Candidate, today: Date) -> Bool {
  task.due.day_number() > today.day_number() + 3
}

spec fn could_stretch(task: Candidate, levels: Levels, roster: Roster, today: Date) -> Bool {
  not is_within(task, levels, 0)
    and is_within(task, levels, 150)
    and has_time(task, today)
    and any mentor in roster.mentors { could_mentor(mentor, task.topics, task.difficulty) }
}
