// Ratings, the chance of success that they predict, and how an outcome moves them. This is Elo's
// system, played between a junior and a task. It's all in whole numbers, so that a replay is exact.
//
// Saved ratings were worked out by this module, and a replay has to give the same. So to change how
// an outcome counts, add a Formula and leave the old ones as they are. formulas.stet pins them.

pub const max_rating = 3000
pub const starting_rating = 1000
const max_bias = 400

// The most that one outcome can move a rating, and a bias. A bias moves more slowly, since all of a
// lead's tasks feed it.
const rating_step = 40
const bias_step = 16

pub type Rating = Int where 0 <= it <= max_rating

// How much harder a lead's tasks turn out to be than they guess.
pub type Bias = Int where -max_bias <= it <= max_bias

// A guess leaves room for any bias at both ends of the scale.
pub type Guess = Int where max_bias <= it <= max_rating - max_bias

pub type Percent = Int where 0 <= it <= 100

const topic_characters = ascii_set("abcdefghijklmnopqrstuvwxyz0123456789+#.-_")

// Capitals and spaces are refused, so that "SQL" and "sql " can't become topics beside "sql".
pub type Topic = Text
  where 1 <= it.size <= 40 and it.bytes.all(byte => topic_characters.has(byte)),
    "must be 1 to 40 lower-case letters, digits or any of +#.-_"

pub type Topics = List<Topic>
  where 1 <= it.size <= 10 and every i in 0..it.size {
    every j in 0..i { it[i] != it[j] }
  }, "must be 1 to 10 different topics"

// One person's rating in each topic.
pub type Levels = Map<Topic, Rating>

pub type Verdict = succeeded | failed

// Which formula rates an outcome. They only differ in what a failure costs.
pub type Formula = Int where 1 <= it <= 2
pub const current_formula = 2

pub fn difficulty_of(guess: Guess, bias: Bias) -> Rating {
  claim result == guess + bias

  guess + bias
}

// A junior's rating in a topic, which they may not have tried yet.
pub fn rating_in(levels: Levels, topic: Str) -> Rating { levels.get(topic) else starting_rating }

// A junior's level for a task is their rating in the weakest of its topics.
pub fn level_for(levels: Levels, topics: Topics) -> Rating {
  claim every topic in topics { result <= rating_in(levels, topic) }
  claim any topic in topics { result == rating_in(levels, topic) }

  var level = rating_in(levels, topics[0])
  for topic in topics { level = min(level, rating_in(levels, topic)) }
  level
}

// Elo's curve, 100 / (1 + 10^(-lead / 400)), for a lead of 0, 50, 100 and so on.
const curve = [50, 57, 64, 70, 76, 81, 85, 88, 91, 93, 95, 96, 97, 98, 98, 99]
const curve_step = 50

fn chance_when_ahead(margin: Rating) -> Percent {
  at = margin / curve_step
  if at >= curve.size - 1 { return curve[curve.size - 1] }
  curve[at] + (curve[at + 1] - curve[at]) * (margin % curve_step) / curve_step
}

pub fn chance_of_success(level: Rating, difficulty: Rating) -> Percent {
  claim 1 <= result <= 99
  claim if level >= difficulty { result >= 50 } else { result <= 50 }

  if level >= difficulty {
    chance_when_ahead(level - difficulty)
  } else {
    100 - chance_when_ahead(difficulty - level)
  }
}

pub proof fn a_higher_level_is_never_less_likely(low: Rating, high: Rating, difficulty: Rating) {
  require low <= high

  claim chance_of_success(low, difficulty) <= chance_of_success(high, difficulty)
}

// Divides to the nearest whole number, with halves going up.
fn rounded(dividend: Size, divisor: Size) -> Int { (dividend + divisor / 2) / divisor }

fn share_of(step: Percent, share: Percent) -> Int { rounded(step * share, 100) }

// What a failure costs one topic. By formula 1, that's what the weakest topic predicted. By formula
// 2, it's what a success would earn this topic times the odds of one, so that the two balance.
fn loss(rating: Rating, level: Rating, difficulty: Rating, formula: Formula) -> Int {
  chance = chance_of_success(level, difficulty)
  if formula == 1 { return share_of(rating_step, chance) }
  own_chance = chance_of_success(rating, difficulty)
  rounded(rating_step * chance * (100 - own_chance), 100 * (100 - chance))
}

// `level` is the junior's level for the whole task. A success earns what that topic's own rating
// didn't predict, so easy work earns little. Ratings stop at the ends of the scale.
pub fn rating_after(
  rating: Rating,
  level: Rating,
  difficulty: Rating,
  verdict: Verdict,
  formula: Formula,
) -> Rating {
  match verdict {
    :succeeded => {
      gain = share_of(rating_step, 100 - chance_of_success(rating, difficulty))
      min(rating + gain, max_rating)
    }
    :failed => max(rating - loss(rating, level, difficulty, formula), 0)
  }
}

pub fn levels_after(
  levels: Levels,
  topics: Topics,
  difficulty: Rating,
  verdict: Verdict,
  formula: Formula,
) -> Levels {
  claim every topic in topics {
    rating_in(result, topic) == rating_after(
      rating_in(levels, topic),
      level_for(levels, topics),
      difficulty,
      verdict,
      formula,
    )
  }

  claim every topic: Topic {
    spec change = rating_in(result, topic) - rating_in(levels, topic)
    if not topics.has(topic) {
      change == 0
    } else if verdict is :succeeded {
      0 <= change <= 40
    } else {
      -40 <= change <= 0
    }
  }

  level = level_for(levels, topics)
  var after = copy levels
  for topic in topics {
    after[topic] = rating_after(rating_in(levels, topic), level, difficulty, verdict, formula)
  }

  after
}

// The ratings in `given` replace those in the same topics.
pub fn set_levels(edit levels: Levels, given: Levels) {
  claim every topic: Topic {
    levels.get(topic) == (given.get(topic) else (old levels).get(topic))
  }

  for topic, rating in given { levels[topic] = rating }
}

// A failure suggests that the task was harder than its lead guessed, and a success that it was
// easier. The less it was expected, the more it counts.
pub fn bias_after(bias: Bias, chance: Percent, verdict: Verdict) -> Bias {
  claim if verdict is :succeeded {
    bias - 16 <= result <= bias
  } else {
    bias <= result <= bias + 16
  }

  match verdict {
    :succeeded => max(bias - share_of(bias_step, 100 - chance), -max_bias)
    :failed => min(bias + share_of(bias_step, chance), max_bias)
  }
}
