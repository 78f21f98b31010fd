import ./roster { Mentor }

const today = Date { year: 2027, month: 3, day: 1 }

fn task(id: Str, difficulty: Rating, days_left: Int = 30, topics: Topics = ["sql"]) -> Candidate {
  Candidate { id, topics, difficulty, due: today.plus_days(days_left) else panic("that's a date") }
}

fn mentor(id: Str, sql: Rating, free_places: Int = 1) -> Mentor {
  Mentor { id, levels: Map.of_pairs([("sql", sql)]), free_places }
}

// What a new junior gets, who is rated 1000 in everything.
fn chosen(tasks: [Candidate], mentors: [Mentor] = []) -> Text {
  choice = choose(tasks, Map(), Roster(mentors), today) else {
    obstacle = nearest_obstacle(tasks, Map(), Roster(mentors), today) else return "nothing"
    return "nothing: {obstacle.name}"
  }

  "{choice.kind.name} {choice.task.id}{if choice.mentor is some(id) { " with {id}" } else { "" }}"
}

test "a stretch is 1 to 150 points above the junior" {
  maha = [mentor("maha", 2000)]
  expect chosen([task("a", 1000)], maha) == "routine a"
  expect chosen([task("a", each(1001, 1150))], maha) == "stretch a with maha"
  expect chosen([task("a", 1151)], maha) == "nothing: too_hard"
  expect chosen([], maha) == "nothing"
}

test "a mentor needs a free place, and the task's rating in all of its topics" {
  expect chosen([task("a", 1100)], [mentor("maha", 1100)]) == "stretch a with maha"
  expect chosen([task("a", 1100)], [mentor("maha", 1099)]) == "nothing: no_mentor"
  expect chosen([task("a", 1100)], [mentor("maha", 2000, each(0, -1))]) == "nothing: no_mentor"
  expect chosen([task("a", 1100, 30, ["sql", "go"])], [mentor("maha", 2000)])
    == "nothing: no_mentor"
}

test "the qualified mentor with the most room is chosen" {
  mentors = [mentor("maha", 2000, 1), mentor("omar", 1100, 2), mentor("sara", 900, 9)]
  expect chosen([task("a", 1100)], mentors) == "stretch a with omar"
}

test "a task that's close to its deadline, or past it, is never a stretch" {
  maha = [mentor("maha", 2000)]
  expect chosen([task("a", 1001, each(3, 0, -400))], maha) == "nothing: no_time"
  expect chosen([task("a", 1000, each(3, 0, -400))], maha) == "urgent a"
  expect chosen([task("a", 1001, 4)], maha) == "stretch a with maha"
}

test "urgent work comes first, then a stretch, then routine work" {
  (routine, stretch, urgent) = (task("r", 1000, 5), task("s", 1100, 60), task("u", 500, 2))
  maha = [mentor("maha", 2000)]
  expect chosen([routine, stretch, urgent], maha) == "urgent u"
  expect chosen([routine, stretch], maha) == "stretch s with maha"
  expect chosen([stretch, routine]) == "routine r"
}

test "within a kind it's the earliest deadline, then the hardest, then the first" {
  expect chosen([task("a", 1000, 9), task("b", 500, 8)]) == "routine b"
  expect chosen([task("a", 500), task("b", 900), task("c", 900)]) == "routine b"
}

test "the obstacle that's named is that of the task that came nearest" {
  expect chosen([task("a", 2000), task("b", 1100, 1)]) == "nothing: no_time"
  expect chosen([task("a", 2000), task("b", 1100, 1), task("c", 1100)]) == "nothing: no_mentor"
}
