// Finds the juniors who are rated for a task. The list of risks asks that of every open task, so
// ratings are laid out by topic, as the mentors' are in roster.stet.
import ./ratings { Levels, Topic, Topics, rating_in, starting_rating }

pub data Junior { id: Text, levels: Levels }

// A topic's column has each junior's rating, by position. One that nobody has tried has no column.
pub type Cohort { pub readonly juniors: List<Junior>, columns: Map<Topic, List<Int>> }
  claim every topic, column in @columns { is_column(column, @juniors, topic) }
  claim every junior in @juniors {
    every topic, _ in junior.levels { @columns.has(topic) }
  }

spec fn is_column(column: [Int], juniors: [Junior], topic: Topic) -> Bool {
  column.size == juniors.size
    and every at in 0..juniors.size { column[at] == rating_in(juniors[at].levels, topic) }
}

pub fn Cohort.new(take juniors: List<Junior>) -> Cohort {
  claim identical(result.juniors, juniors)

  var columns = Map<Topic, List<Int>>()
  for junior in juniors {
    for topic, _ in junior.levels {
      if not columns.has(topic) {
        columns[topic] = juniors.map(each => Int(rating_in(each.levels, topic)))
      }
    }
  }

  Cohort { juniors, columns }
}

// Returns the positions of those who are rated at least `needed` in each of these topics.
pub fn Cohort.rated_at(self, topics: Topics, needed: Int) -> List<Int> {
  claim every at in result { 0 <= at < @juniors.size }
  claim every at in 0..@juniors.size {
    result.has(at) == every topic in topics { rating_in(@juniors[at].levels, topic) >= needed }
  }

  var rated = List.filled_by(@juniors.size, at => at)
  for done, topic in topics {
    invariant every at in 0..@juniors.size {
      rated.has(at) == every i in 0..done { rating_in(@juniors[at].levels, topics[i]) >= needed }
    }

    if @columns.get(topic) is some(column) {
      rated.retain(at => column[at] >= needed)
    } else if starting_rating < needed {
      return []
    }
  }

  rated
}
