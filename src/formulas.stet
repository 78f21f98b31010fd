// The formulas that every saved outcome was rated by, as README.md gives them. The proof of the
// replay goes by these, which share no code and no constant with ratings.stet. So a change there
// fails the proof if it would replay any outcome differently. Add a formula for a new rule, and
// never change an old one.
part of ledger

// Elo's curve in whole percents, at a margin of 50 × `steps`.
spec fn agreed_point(steps: Int) -> Int {
  match steps {
    0 => 50
    1 => 57
    2 => 64
    3 => 70
    4 => 76
    5 => 81
    6 => 85
    7 => 88
    8 => 91
    9 => 93
    10 => 95
    11 => 96
    12 => 97
    13 | 14 => 98
    else => 99
  }
}

spec fn agreed_chance(level: Rating, difficulty: Rating) -> Int {
  opaque

  claim result == ratings.chance_of_success(level, difficulty)

  margin = max(level - difficulty, difficulty - level)
  (low, high) = (agreed_point(margin / 50), agreed_point(margin / 50 + 1))
  ahead = low + (high - low) * (margin % 50) / 50
  if level >= difficulty { ahead } else { 100 - ahead }
}

spec fn agreed_rating(
  rating: Rating,
  level: Rating,
  difficulty: Rating,
  verdict: Verdict,
  formula: Formula,
) -> Rating {
  opaque

  claim result == ratings.rating_after(rating, level, difficulty, verdict, formula)

  (c, t) = (agreed_chance(level, difficulty), agreed_chance(rating, difficulty))
  match verdict {
    :succeeded => min(rating + (40 * (100 - t) + 50) / 100, 3000)
    :failed if formula == 1 => max(rating - (40 * c + 50) / 100, 0)
    :failed => max(rating - (40 * c * (100 - t) + 50 * (100 - c)) / (100 * (100 - c)), 0)
  }
}

spec fn agreed_bias(bias: Bias, level: Rating, difficulty: Rating, verdict: Verdict) -> Bias {
  opaque

  claim result == ratings.bias_after(bias, ratings.chance_of_success(level, difficulty), verdict)

  match verdict {
    :succeeded => max(bias - (16 * (100 - agreed_chance(level, difficulty)) + 50) / 100, -400)
    :failed => min(bias + (16 * agreed_chance(level, difficulty) + 50) / 100, 400)
  }
}
