fn outcome(junior: Str, lead: Str, verdict: Verdict) -> Outcome {
  Outcome { offer: "", junior, lead, topics: ["sql"], guess: 1100, verdict, formula: 2 }
}

test "an outcome moves its junior's ratings and its lead's bias, and nobody else's" {
  var ledger = Ledger {}
  ledger.record(outcome("ali", "lubna", :succeeded))
  expect ledger.levels_of("ali") == Map.of_pairs([("sql", 1026)]) and ledger.bias_of("lubna") == -10
  expect ledger.levels_of("bilal").is_empty() and ledger.bias_of("omar") == 0
  expect ledger.outcomes.all().keys() == [1]
}

test "a lead's bias changes what their next task is worth" {
  var ledger = Ledger {}
  ledger.record(outcome("ali", "lubna", :succeeded))
  ledger.record(outcome("bilal", "lubna", :succeeded))
  expect ledger.levels_of("bilal").get("sql") == 1025
}

test "a lead who always guesses too low ends up with a bias near their error" {
  // Each task goes to a new junior, who fails three in four. On Elo's curve, that's 190 points.
  var ledger = Ledger {}
  for i in 0..400 {
    verdict: Verdict = if i % 4 == 0 { :succeeded } else { :failed }
    ledger.record(Outcome { ..outcome("{i}", "lubna", verdict), guess: 1000 })
  }

  expect 170 <= ledger.bias_of("lubna") <= 220
}

fn sql(rating: Rating) -> Levels { Map.of_pairs([("sql", rating)]) }

test "a setting replaces the topics that it names, and the next outcome starts from there" {
  var ledger = Ledger {}
  ledger.record(Outcome { ..outcome("ali", "lubna", :succeeded), topics: ["sql", "go"] })
  ledger.set("ali", sql(1090), "omar")
  expect ledger.levels_of("ali") == Map.of_pairs([("sql", 1090), ("go", 1026)])
  expect ledger.levels_of("bilal").is_empty() and ledger.biases.all().to_list() == [("lubna", -10)]
  ledger.record(outcome("ali", "lubna", :succeeded))
  expect ledger.levels_of("ali").get("sql") == 1110 and ledger.bias_of("lubna") == -18
}

type Name = a | b | c

data Try {
  junior: Name,
  lead: Name,
  topic: Name,
  has_sql: Bool,
  guess: Guess,
  verdict: Verdict,
  formula: Formula,
}

type Step = outcome(Try) | setting(junior: Name, topic: Name, rating: Rating, sql_rating: Rating?)

fn Ledger.take_step(edit self, step: Step) {
  match step {
    :outcome(each) => {
      topics: Topics = if each.has_sql { [each.topic.name, "sql"] } else { [each.topic.name] }
      @record(Outcome {
        ..outcome(each.junior.name, each.lead.name, each.verdict),
        topics,
        guess: each.guess,
        formula: each.formula,
      })
    }
    :setting(junior, topic, rating, sql_rating) => {
      var levels: Levels = if sql_rating is some(given) { sql(given) } else { Map() }
      levels[topic.name] = rating
      @set(junior.name, levels, "lubna")
    }
  }
}

test "a replay gives the saved standings, whatever happened" (steps: List<Step>) {
  var ledger = Ledger {}
  for step in steps { ledger.take_step(step) }

  expect replay(ledger.outcomes, ledger.settings) == ledger.standings()
}

fn Ledger.gain_in_sql(self, junior: Str) -> Int {
  gain_in(@levels_of(junior), @adjustments_of(junior), "sql")
}

test "a gain is the total of what outcomes moved, whatever was set" (steps: List<Step>) {
  var ledger = Ledger {}, earned = 0
  for step in steps {
    before = ratings.rating_in(ledger.levels_of("a"), "sql")
    ledger.take_step(step)
    if step is :outcome(_) {
      earned += ratings.rating_in(ledger.levels_of("a"), "sql") - before
    }

    expect ledger.gain_in_sql("a") == earned
  }
}

test "an outcome that stops at an end of the scale only counts what it moved" {
  var ledger = Ledger {}
  ledger.set("ali", sql(5), "lubna")
  ledger.set("bilal", sql(2999), "lubna")
  ledger.record(Outcome { ..outcome("bilal", "omar", :succeeded), guess: 2600 })
  ledger.record(Outcome { ..outcome("ali", "lubna", :failed), guess: 400 })
  expect ledger.gain_in_sql("ali") == -4 and ledger.gain_in_sql("bilal") == 1
  ledger.record(Outcome { ..outcome("ali", "lubna", :failed), guess: 400 })
  expect ledger.gain_in_sql("ali") == -5 and ledger.levels_of("ali").get("sql") == 0
}

test "a replay doesn't repeat a saved rating or bias that's wrong" {
  var ledger = Ledger {}
  ledger.record(outcome("ali", "lubna", :succeeded))
  if each(true, false) {
    ledger.levels.put("ali", Map.of_pairs([("sql", 1027)]))
  } else {
    ledger.biases.put("lubna", 0)
  }

  expect replay(ledger.outcomes, ledger.settings) != ledger.standings()
}
