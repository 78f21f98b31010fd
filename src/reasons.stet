// The words that tell someone why they got an offer, or why there was none.
import time { Date }
import ./matching { Candidate, Choice, Obstacle }
import ./ratings { Levels }

// A stretch's reason ends with its mentor's name and one of these. Saved offers have them too, so
// `with_mentor` has to go on knowing any that's reworded.
const has_a_place = "has a place to mentor you."
const will_mentor = "will mentor you."

pub table no_stretch(obstacle: Obstacle?) -> Literal {
  some(:no_mentor) => "No qualified mentor has a free place for the tasks just above your level."
  some(:no_time)   => "The tasks just above your level are too close to their deadlines."
  some(:too_hard)  => "The harder tasks are too far above your level."
  none             => "There's no open task above your level for you."
}

// Compares the task with the holder's weakest of its topics.
fn comparison(task: Candidate, levels: Levels) -> Text {
  topic =
    task.topics.min_by(each => ratings.rating_in(levels, each)) else panic("a task has a topic")
  level = ratings.rating_in(levels, topic)
  weakest = if task.topics.size > 1 { ", your weakest of its topics" } else { "" }
  chance = ratings.chance_of_success(level, task.difficulty)
  "It's rated {task.difficulty} and you're rated {level} in {topic}{weakest}, so your predicted chance is {chance}%."
}

pub fn for_urgent(choice: Choice, levels: Levels) -> Text {
  "This is due on {choice.task.due} and is within your level, so it comes before any stretch. {comparison(choice.task, levels)}"
}

pub fn for_stretch(choice: Choice, levels: Levels, mentor_name: Str, today: Date) -> Text {
  days_left = time.days_between(today, choice.task.due)
  "This is a stretch. {comparison(choice.task, levels)} There are {days_left} days left, and {mentor_name} {has_a_place}"
}

pub fn for_routine(choice: Choice, levels: Levels, obstacle: Obstacle?) -> Text {
  "This is within your level. {comparison(choice.task, levels)} {no_stretch(obstacle)}"
}

pub fn for_handover(task: Candidate, levels: Levels, lead_name: Str, mentor_name: Text?) -> Text {
  help = if mentor_name is some(name) { " It's a stretch, and {name} {will_mentor}" } else { "" }
  "{lead_name} handed you this task. {comparison(task, levels)}{help}"
}

// A stretch's reason, with another mentor. Only its end changes, since the old mentor's name may
// also be a topic's, or that of the lead who handed it over.
pub fn with_mentor(reason: Str, old_name: Str, new_name: Str) -> Text {
  for ending in [has_a_place, will_mentor] {
    if reason.strip_suffix("{old_name} {ending}") is some(start) {
      return "{start}{new_name} {ending}"
    }
  }

  panic("a stretch's reason ends by naming its mentor")
}
