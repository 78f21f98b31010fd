// Finds the mentors who could take a task.
import ./grid { Grid }
import ./ratings { Levels, Rating, Topic, Topics }

pub data Mentor { id: Text, levels: Levels, free_places: Int }

pub spec fn could_mentor(mentor: Mentor, topics: Topics, difficulty: Rating) -> Bool {
  mentor.free_places >= 1
    and every topic in topics { (mentor.levels.get(topic) else -1) >= difficulty }
}

// The hardest task that they can take on now, which is below the scale if there's none.
spec fn Mentor.reach(self, topic: Str) -> Int {
  if @free_places > 0 and @levels.get(topic) is some(rating) { rating } else { -1 }
}

pub type Roster { pub readonly mentors: List<Mentor>, grid: Grid }
  claim @grid.size == @mentors.size
  claim every at in 0..@mentors.size {
    every topic: Topic { @grid.rating(at, topic) == @mentors[at].reach(topic) }
  }

pub fn Roster.new(take mentors: List<Mentor>) -> Roster {
  claim identical(result.mentors, mentors)

  var grid = Grid(mentors.size, unrated: -1)
  for done, mentor in mentors {
    invariant every at in 0..mentors.size {
      every topic: Topic {
        grid.rating(at, topic) == if at < done { mentors[at].reach(topic) } else { -1 }
      }
    }

    if mentor.free_places > 0 { grid.set(done, mentor.levels) }
  }

  Roster { mentors, grid }
}

// Returns the position of the qualified mentor who has the most free places, if any has one.
pub fn Roster.find_mentor(self, topics: Topics, difficulty: Rating) -> Int? {
  claim if result is some(at) {
    0 <= at < @mentors.size and could_mentor(@mentors[at], topics, difficulty)
  }

  claim if result is none {
    every mentor in @mentors { not could_mentor(mentor, topics, difficulty) }
  }

  @grid.rated_at(topics, difficulty).max_by(at => @mentors[at].free_places)
}
