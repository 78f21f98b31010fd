fn outcome(junior: Str, lead: Str, verdict: Verdict) -> Outcome {
  Outcome { offer: "", junior, lead, topics: ["sql"], guess: 1100, verdict }
}

test "an outcome moves its junior's ratings and its lead's bias, and nobody else's" {
  var ledger = Ledger {}
  ledger.record(outcome("ali", "lubna", :succeeded))
  expect ledger.levels_of("ali") == Map.of_pairs([("sql", 1026)]) and ledger.bias_of("lubna") == -10
  expect ledger.levels_of("bilal").is_empty() and ledger.bias_of("omar") == 0
  expect ledger.outcomes.all().keys() == [1]
}

test "a lead's bias changes what their next task is worth" {
  var ledger = Ledger {}
  ledger.record(outcome("ali", "lubna", :succeeded))
  ledger.record(outcome("bilal", "lubna", :succeeded))
  expect ledger.levels_of("bilal").get("sql") == 1025
}

test "a lead who always guesses too low ends up with a bias near their error" {
  // Each task goes to a new junior, who fails three in four. On Elo's curve, that's 190 points.
  var ledger = Ledger {}
  for i in 0..400 {
    verdict: Verdict = if i % 4 == 0 { :succeeded } else { :failed }
    ledger.record(Outcome { ..outcome("{i}", "lubna", verdict), guess: 1000 })
  }

  expect 170 <= ledger.bias_of("lubna") <= 220
}
