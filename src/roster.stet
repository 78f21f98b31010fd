// Finds the mentors who could take a task. A request asks that of every open task while other
// writers wait, so ratings are laid out by topic, and each of a task's topics is looked up just
// once.
import ./ratings { Levels, Rating, Topic, Topics }

// A mentor, with the places that they have left.
pub data Helper { id: Text, levels: Levels, free_places: Int }

pub spec fn could_mentor(helper: Helper, topics: Topics, difficulty: Rating) -> Bool {
  helper.free_places >= 1
    and every topic in topics { (helper.levels.get(topic) else -1) >= difficulty }
}

// The hardest task that they can take on now, which is below the scale if there's none.
fn Helper.reach(self, topic: Str) -> Int {
  if @free_places > 0 and @levels.get(topic) is some(rating) { rating } else { -1 }
}

// A topic's column has each helper's reach, by position.
pub type Roster { pub readonly helpers: List<Helper>, columns: Map<Topic, List<Int>> }
  claim every topic, column in @columns { is_column(column, @helpers, topic) }
  claim every helper in @helpers {
    every topic, _ in helper.levels { @columns.has(topic) }
  }

spec fn is_column(column: [Int], helpers: [Helper], topic: Topic) -> Bool {
  column.size == helpers.size
    and every at in 0..helpers.size { column[at] == helpers[at].reach(topic) }
}

pub fn Roster.new(take helpers: List<Helper>) -> Roster {
  claim identical(result.helpers, helpers)

  var columns = Map<Topic, List<Int>>()
  for helper in helpers {
    for topic, _ in helper.levels {
      if not columns.has(topic) { columns[topic] = List.filled(helpers.size, -1) }
    }
  }

  for at, helper in helpers {
    invariant every each in helpers {
      every topic, _ in each.levels { columns.has(topic) }
    }

    invariant every topic, column in columns {
      column.size == helpers.size and every i in 0..helpers.size {
        column[i] == if i < at { helpers[i].reach(topic) } else { -1 }
      }
    }

    for topic, _ in helper.levels {
      invariant every each in helpers {
        every other, _ in each.levels { columns.has(other) }
      }

      invariant every other, column in columns {
        column.size == helpers.size and every i in 0..helpers.size {
          column[i]
            == if i < at or (i == at and not _rest.has(other)) {
              helpers[i].reach(other)
            } else {
              -1
            }
        }
      }

      edit column = columns.get(topic) else panic("every topic has a column")
      column[at] = helper.reach(topic)
    }
  }

  Roster { helpers, columns }
}

// Returns the position of the qualified mentor who has the most free places, if any has one.
pub fn Roster.find_mentor(self, topics: Topics, difficulty: Rating) -> Int? {
  claim if result is some(at) {
    0 <= at < @helpers.size and could_mentor(@helpers[at], topics, difficulty)
  }

  claim if result is none {
    every helper in @helpers { not could_mentor(helper, topics, difficulty) }
  }

  var qualified = List.filled_by(@helpers.size, at => at)
  for done, topic in topics {
    invariant every at in 0..@helpers.size {
      qualified.has(at) == every i in 0..done { @helpers[at].reach(topics[i]) >= difficulty }
    }

    column = try @columns.get(topic)
    qualified.retain(at => column[at] >= difficulty)
  }

  qualified.max_by(at => @helpers[at].free_places)
}
