// People's ratings, laid out by topic. A request may compare every open task with every mentor or
// junior, and this way each of a task's topics is looked up once, and not once for each of them.
import ./ratings { Levels, Topic, Topics }

// People are known by position. A topic that none of them is rated in has no column.
pub type Grid { pub readonly size: Size, unrated: Int, columns: Map<Topic, List<Int>> }
  claim every _, column in @columns { column.size == @size }

pub spec fn Grid.rating(self, at: Int, topic: Topic) -> Int {
  @columns.get(topic)?.get(at) else @unrated
}

// Everyone starts at `unrated` in every topic.
pub fn Grid.new(size: Size, unrated: Int) -> Grid {
  claim result.size == size
  claim every at in 0..size {
    every topic: Topic { result.rating(at, topic) == unrated }
  }

  Grid { size, unrated, columns: Map() }
}

// Gives one person these ratings, and leaves their other topics as they are.
pub fn Grid.set(edit self, person: Int, levels: Levels) {
  require 0 <= person < @size
  claim @size == old @size
  claim every at in 0..@size {
    every topic: Topic {
      @rating(at, topic)
        == if at == person and levels.get(topic) is some(rating) {
          rating
        } else {
          (old self).rating(at, topic)
        }
    }
  }

  for topic, rating in levels {
    invariant every at in 0..@size {
      every other: Topic {
        @rating(at, other)
          == if at == person and not _rest.has(other) and levels.get(other) is some(given) {
            given
          } else {
            (old self).rating(at, other)
          }
      }
    }

    if not @columns.has(topic) { @columns[topic] = List.filled(@size, @unrated) }
    edit column = @columns.get(topic) else panic("the topic has a column")
    column[person] = rating
  }
}

// Returns the positions of those who are rated at least `needed` in each of these topics, in order.
pub fn Grid.rated_at(self, topics: Topics, needed: Int) -> List<Int> {
  claim every at in result { 0 <= at < @size }
  claim every at in 0..@size {
    result.has(at) == every topic in topics { @rating(at, topic) >= needed }
  }

  var rated = List.filled_by(@size, at => at)
  for done, topic in topics {
    invariant every at in 0..@size {
      rated.has(at) == every i in 0..done { @rating(at, topics[i]) >= needed }
    }

    if @columns.get(topic) is some(column) {
      rated.retain(at => column[at] >= needed)
    } else if @unrated < needed {
      return []
    }
  }

  rated
}
