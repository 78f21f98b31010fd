// Replaying the outcomes and settings, and the proof that it gives the saved ratings and biases.
part of ledger

// Everyone's ratings and biases. Those of whom nothing is recorded yet are left out.
pub data Standings { levels: Map<Text, Levels> = Map(), biases: Map<Text, Bias> = Map() }

pub fn Ledger.standings(self) -> Standings {
  Standings { levels: @levels.all().to_map(), biases: @biases.all().to_map() }
}

// Works out the standings afresh, from the outcomes and the settings alone.
pub fn replay(outcomes: Outcomes, settings: Settings) -> Standings {
  claim result.follow_from(outcomes, settings, outcomes.size(), settings.size())

  var standings = Standings {}, done = 0, sets = 0
  while done < outcomes.size() or sets < settings.size() {
    invariant 0 <= done <= outcomes.size() and 0 <= sets <= settings.size()
    invariant sets == 0 or (settings.row(sets)?.outcomes_before else 0) <= done
    invariant standings.follow_from(outcomes, settings, done, sets)

    if sets < settings.size()
        and settings.get(sets + 1) is some(setting)
        and setting.outcomes_before == done {
      edit levels = standings.levels.get_or_insert(setting.junior, Map())
      ratings.set_levels(edit levels, setting.levels)
      sets += 1
      continue
    }

    if done == outcomes.size() { panic("settings are in order, and numbered without gaps") }
    outcome = outcomes.get(done + 1) else panic("outcomes are numbered without gaps")
    (levels, bias) = outcome.settle(
      standings.levels.get(outcome.junior) else Map(),
      standings.biases.get(outcome.lead) else 0,
    )
    standings.levels[outcome.junior] = levels
    standings.biases[outcome.lead] = bias
    done += 1
  }

  standings
}

// ## The proof
// The ledger and the replay are each shown to give what the outcomes and settings alone determine.
// A point in the history is the first `count` outcomes together with the first `sets` settings.

spec fn Standings.follow_from(
  self,
  outcomes: Outcomes,
  settings: Settings,
  count: Int,
  sets: Int,
) -> Bool {
  biases_match = every lead: Text {
    (@biases.get(lead) else 0) == replayed_bias(outcomes, settings, count, sets, lead)
  }

  ratings_match = every junior: Text {
    every topic: Topic {
      (@levels.get(junior)?.get(topic) else 1000)
        == replayed_rating(outcomes, settings, count, sets, junior, topic)
    }
  }

  biases_match and ratings_match
}

// Every saved rating and bias is the one that a replay of the whole history gives.
pub spec fn Ledger.matches_replay(self) -> Bool {
  (count, sets) = (@outcomes.size(), @settings.size())
  biases_match = every lead: Text {
    (@biases.row(lead) else 0) == replayed_bias(@outcomes, @settings, count, sets, lead)
  }

  ratings_match = every junior: Text {
    every topic: Topic {
      (@levels.row(junior)?.get(topic) else 1000)
        == replayed_rating(@outcomes, @settings, count, sets, junior, topic)
    }
  }

  is_in_order = sets == 0 or (@settings.row(sets)?.outcomes_before else 0) <= count
  biases_match and ratings_match and is_in_order
}

pub proof fn a_new_ledger_matches_replay() { claim Ledger.new().matches_replay() }

// The last thing that happened up to that point, if it was a setting.
spec fn last_setting(settings: Settings, count: Int, sets: Int) -> Setting? {
  if sets > 0 and settings.row(sets)?.outcomes_before == count { settings.row(sets) } else { none }
}

// A junior's rating in a topic at that point.
spec fn replayed_rating(
  outcomes: Outcomes,
  settings: Settings,
  count: Int,
  sets: Int,
  junior: Text,
  topic: Topic,
) -> Rating {
  decreases (count, sets, 0)

  if last_setting(settings, count, sets) is some(setting) {
    if setting.junior == junior and setting.levels.get(topic) is some(given) { return given }
    return replayed_rating(outcomes, settings, count, sets - 1, junior, topic)
  }

  if count <= 0 { return 1000 }
  rating = replayed_rating(outcomes, settings, count - 1, sets, junior, topic)
  last = outcomes.row(count) else return rating
  if last.junior != junior or not last.topics.has(topic) { return rating }
  level = replayed_level(outcomes, settings, count - 1, sets, junior, last.topics, last.topics.size)
  difficulty = last.guess + replayed_bias(outcomes, settings, count - 1, sets, last.lead)
  agreed_rating(rating, level, difficulty, last.verdict, last.formula)
}

// The lowest of those ratings, in the first `size` topics.
spec fn replayed_level(
  outcomes: Outcomes,
  settings: Settings,
  count: Int,
  sets: Int,
  junior: Text,
  topics: Topics,
  size: Int,
) -> Rating {
  decreases (count, sets, size)
  claim if 1 <= size <= topics.size {
    every i in 0..size {
      result <= replayed_rating(outcomes, settings, count, sets, junior, topics[i])
    }
  }

  claim if 1 <= size <= topics.size {
    any i in 0..size {
      result == replayed_rating(outcomes, settings, count, sets, junior, topics[i])
    }
  }

  if size <= 0 or size > topics.size { return 3000 }
  others = replayed_level(outcomes, settings, count, sets, junior, topics, size - 1)
  min(others, replayed_rating(outcomes, settings, count, sets, junior, topics[size - 1]))
}

// A lead's bias at that point.
spec fn replayed_bias(
  outcomes: Outcomes,
  settings: Settings,
  count: Int,
  sets: Int,
  lead: Text,
) -> Bias {
  decreases (count, sets, 0)

  if last_setting(settings, count, sets) is not none {
    return replayed_bias(outcomes, settings, count, sets - 1, lead)
  }

  if count <= 0 { return 0 }
  bias = replayed_bias(outcomes, settings, count - 1, sets, lead)
  last = outcomes.row(count) else return bias
  if last.lead != lead { return bias }
  level =
    replayed_level(outcomes, settings, count - 1, sets, last.junior, last.topics, last.topics.size)
  agreed_bias(bias, level, last.guess + bias, last.verdict)
}

proof fn later_rows_are_ignored(
  a: Outcomes,
  b: Outcomes,
  a_settings: Settings,
  b_settings: Settings,
  count: Int,
  sets: Int,
) {
  require every number in 1..count + 1 { identical(a.row(number), b.row(number)) }
  require every number in 1..sets + 1 { identical(a_settings.row(number), b_settings.row(number)) }
  decreases (count, sets)
  claim every lead: Text {
    replayed_bias(a, a_settings, count, sets, lead)
      == replayed_bias(b, b_settings, count, sets, lead)
  }

  claim every junior: Text {
    every topic: Topic {
      replayed_rating(a, a_settings, count, sets, junior, topic)
        == replayed_rating(b, b_settings, count, sets, junior, topic)
    }
  }

  if last_setting(a_settings, count, sets) is not none {
    later_rows_are_ignored(a, b, a_settings, b_settings, count, sets - 1)
  } else if count > 0 {
    later_rows_are_ignored(a, b, a_settings, b_settings, count - 1, sets)
  }
}
