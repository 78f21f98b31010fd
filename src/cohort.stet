// Finds the juniors who are rated for a task.
import ./grid { Grid }
import ./ratings { Levels, Topic, Topics, rating_in, starting_rating }

pub data Junior { id: Text, levels: Levels }

pub type Cohort { pub readonly juniors: List<Junior>, grid: Grid }
  claim @grid.size == @juniors.size
  claim every at in 0..@juniors.size {
    every topic: Topic {
      @grid.rating(at, topic) == rating_in(@juniors[at].levels, topic)
    }
  }

pub fn Cohort.new(take juniors: List<Junior>) -> Cohort {
  claim identical(result.juniors, juniors)

  var grid = Grid(juniors.size, unrated: starting_rating)
  for done, junior in juniors {
    invariant every at in 0..juniors.size {
      every topic: Topic {
        grid.rating(at, topic)
          == if at < done { rating_in(juniors[at].levels, topic) } else { starting_rating }
      }
    }

    grid.set(done, junior.levels)
  }

  Cohort { juniors, grid }
}

// Returns the positions of those who are rated at least `needed` in each of these topics.
pub fn Cohort.rated_at(self, topics: Topics, needed: Int) -> List<Int> {
  claim every at in result { 0 <= at < @juniors.size }
  claim every at in 0..@juniors.size {
    result.has(at) == every topic in topics { rating_in(@juniors[at].levels, topic) >= needed }
  }

  @grid.rated_at(topics, needed)
}
