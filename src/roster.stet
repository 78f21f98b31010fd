// Finds the mentors who could take a task. A request asks that of every open task while other
// writers wait, so ratings are laid out by topic, and each of a task's topics is looked up just
// once.
import ./ratings { Levels, Rating, Topic, Topics }

// A mentor, with the places that they have left.
pub data Mentor { id: Text, levels: Levels, free_places: Int }

pub spec fn could_mentor(mentor: Mentor, topics: Topics, difficulty: Rating) -> Bool {
  mentor.free_places >= 1
    and every topic in topics { (mentor.levels.get(topic) else -1) >= difficulty }
}

// The hardest task that they can take on now, which is below the scale if there's none.
fn Mentor.reach(self, topic: Str) -> Int {
  if @free_places > 0 and @levels.get(topic) is some(rating) { rating } else { -1 }
}

// A topic's column has each mentor's reach, by position.
pub type Roster { pub readonly mentors: List<Mentor>, columns: Map<Topic, List<Int>> }
  claim every topic, column in @columns { is_column(column, @mentors, topic) }
  claim every mentor in @mentors {
    every topic, _ in mentor.levels { @columns.has(topic) }
  }

spec fn is_column(column: [Int], mentors: [Mentor], topic: Topic) -> Bool {
  column.size == mentors.size
    and every at in 0..mentors.size { column[at] == mentors[at].reach(topic) }
}

pub fn Roster.new(take mentors: List<Mentor>) -> Roster {
  claim identical(result.mentors, mentors)

  var columns = Map<Topic, List<Int>>()
  for mentor in mentors {
    for topic, _ in mentor.levels {
      if not columns.has(topic) { columns[topic] = List.filled(mentors.size, -1) }
    }
  }

  for at, mentor in mentors {
    invariant every each in mentors {
      every topic, _ in each.levels { columns.has(topic) }
    }

    invariant every topic, column in columns {
      column.size == mentors.size and every i in 0..mentors.size {
        column[i] == if i < at { mentors[i].reach(topic) } else { -1 }
      }
    }

    for topic, _ in mentor.levels {
      invariant every each in mentors {
        every other, _ in each.levels { columns.has(other) }
      }

      invariant every other, column in columns {
        column.size == mentors.size and every i in 0..mentors.size {
          column[i]
            == if i < at or (i == at and not _rest.has(other)) {
              mentors[i].reach(other)
            } else {
              -1
            }
        }
      }

      edit column = columns.get(topic) else panic("every topic has a column")
      column[at] = mentor.reach(topic)
    }
  }

  Roster { mentors, columns }
}

// Returns the position of the qualified mentor who has the most free places, if any has one.
pub fn Roster.find_mentor(self, topics: Topics, difficulty: Rating) -> Int? {
  claim if result is some(at) {
    0 <= at < @mentors.size and could_mentor(@mentors[at], topics, difficulty)
  }

  claim if result is none {
    every mentor in @mentors { not could_mentor(mentor, topics, difficulty) }
  }

  var qualified = List.filled_by(@mentors.size, at => at)
  for done, topic in topics {
    invariant every at in 0..@mentors.size {
      qualified.has(at) == every i in 0..done { @mentors[at].reach(topics[i]) >= difficulty }
    }

    column = try @columns.get(topic)
    qualified.retain(at => column[at] >= difficulty)
  }

  qualified.max_by(at => @mentors[at].free_places)
}
