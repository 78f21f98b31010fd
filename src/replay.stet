// Replaying the outcomes, and the proof that it gives the saved ratings and biases.
part of ledger

// Everyone's ratings and biases. Those who have no outcome yet are left out.
pub data Standings { levels: Map<Text, Levels> = Map(), biases: Map<Text, Bias> = Map() }

pub fn Ledger.standings(self) -> Standings {
  Standings { levels: @levels.all().to_map(), biases: @biases.all().to_map() }
}

// Works out the standings afresh, from the outcomes alone.
pub fn replay(outcomes: Outcomes) -> Standings {
  claim result.follow_from(outcomes, outcomes.size())

  var standings = Standings {}
  for done in 0..outcomes.size() {
    invariant standings.follow_from(outcomes, done)

    outcome = outcomes.get(done + 1) else panic("outcomes are numbered without gaps")
    (levels, bias) = outcome.settle(
      standings.levels.get(outcome.junior) else Map(),
      standings.biases.get(outcome.lead) else 0,
    )
    standings.levels[outcome.junior] = levels
    standings.biases[outcome.lead] = bias
  }

  standings
}

// ## The proof
// The ledger and the replay are each shown to give what the outcomes alone determine.

spec fn Standings.follow_from(self, outcomes: Outcomes, count: Int) -> Bool {
  biases_match = every lead: Text {
    (@biases.get(lead) else 0) == replayed_bias(outcomes, count, lead)
  }

  ratings_match = every junior: Text {
    every topic: Topic {
      (@levels.get(junior)?.get(topic) else 1000) == replayed_rating(outcomes, count, junior, topic)
    }
  }

  biases_match and ratings_match
}

// Every saved rating and bias is the one that a replay of all the outcomes gives.
pub spec fn Ledger.matches_replay(self) -> Bool {
  count = @outcomes.size()
  biases_match = every lead: Text {
    (@biases.row(lead) else 0) == replayed_bias(@outcomes, count, lead)
  }

  ratings_match = every junior: Text {
    every topic: Topic {
      (@levels.row(junior)?.get(topic) else 1000)
        == replayed_rating(@outcomes, count, junior, topic)
    }
  }

  biases_match and ratings_match
}

pub proof fn a_new_ledger_matches_replay() { claim Ledger.new().matches_replay() }

// A junior's rating in a topic, once the first `count` outcomes have been replayed.
spec fn replayed_rating(outcomes: Outcomes, count: Int, junior: Text, topic: Topic) -> Rating {
  decreases (count, 0)

  if count <= 0 { return 1000 }
  rating = replayed_rating(outcomes, count - 1, junior, topic)
  last = outcomes.row(count) else return rating
  if last.junior != junior or not last.topics.has(topic) { return rating }
  level = replayed_level(outcomes, count - 1, junior, last.topics, last.topics.size)
  difficulty = last.guess + replayed_bias(outcomes, count - 1, last.lead)
  agreed_rating(rating, level, difficulty, last.verdict, last.formula)
}

// The lowest of those ratings, in the first `size` topics.
spec fn replayed_level(
  outcomes: Outcomes,
  count: Int,
  junior: Text,
  topics: Topics,
  size: Int,
) -> Rating {
  decreases (count, size)
  claim if 1 <= size <= topics.size {
    every i in 0..size {
      result <= replayed_rating(outcomes, count, junior, topics[i])
    }
  }

  claim if 1 <= size <= topics.size {
    any i in 0..size {
      result == replayed_rating(outcomes, count, junior, topics[i])
    }
  }

  if size <= 0 or size > topics.size { return 3000 }
  others = replayed_level(outcomes, count, junior, topics, size - 1)
  min(others, replayed_rating(outcomes, count, junior, topics[size - 1]))
}

// A lead's bias, once the first `count` outcomes have been replayed.
spec fn replayed_bias(outcomes: Outcomes, count: Int, lead: Text) -> Bias {
  decreases (count, 0)

  if count <= 0 { return 0 }
  bias = replayed_bias(outcomes, count - 1, lead)
  last = outcomes.row(count) else return bias
  if last.lead != lead { return bias }
  level = replayed_level(outcomes, count - 1, last.junior, last.topics, last.topics.size)
  agreed_bias(bias, level, last.guess + bias, last.verdict)
}

proof fn later_outcomes_are_ignored(a: Outcomes, b: Outcomes, count: Int) {
  require every number in 1..count + 1 { identical(a.row(number), b.row(number)) }
  claim every lead: Text {
    replayed_bias(a, count, lead) == replayed_bias(b, count, lead)
  }

  claim every junior: Text {
    every topic: Topic {
      replayed_rating(a, count, junior, topic) == replayed_rating(b, count, junior, topic)
    }
  }

  if count > 0 { later_outcomes_are_ignored(a, b, count - 1) }
}
