fn levels(sql: Rating, css: Rating) -> Levels { Map.of_pairs([("sql", sql), ("css", css)]) }

test "the chance of success follows Elo's curve, over the whole scale" {
  for margin in 0..=max_rating {
    exact = 100.0 / (1.0 + F64(10).pow(F64(-margin) / 400.0))
    expect (F64(chance_of_success(margin, 0)) - exact).abs() < 1.5
    expect chance_of_success(0, margin) == 100 - chance_of_success(margin, 0)
  }
}

fn elo_percent(margin: Int) -> Int {
  (100.0 / (1.0 + F64(10).pow(F64(-margin) / 400.0))).round().to_int_clamped(1, 99)
}

test "the chance is exactly Elo's every 50 points, and is rounded toward 50% in between" {
  for margin in 0..=max_rating {
    past = margin % 50
    weighted = elo_percent(margin - past) * (50 - past) + elo_percent(margin - past + 50) * past
    expect chance_of_success(margin, 0) == weighted / 50
  }
}

test "a junior's level is their weakest topic, and a new topic starts at 1000" {
  expect level_for(levels(1400, 1100), ["sql"]) == 1400
  expect level_for(levels(1400, 1100), ["sql", "css"]) == 1100
  expect level_for(levels(1400, 1100), ["sql", "go"]) == 1000
}

test "a stretch earns more than it risks, and very easy work earns nothing" {
  formula = each(1, 2)
  expect levels_after(levels(1000, 900), ["sql"], 1100, :succeeded, formula) == levels(1026, 900)
  expect levels_after(levels(1000, 900), ["sql"], 1100, :failed, formula) == levels(986, 900)
  expect levels_after(levels(2000, 900), ["sql"], 1000, :succeeded, formula) == levels(2000, 900)
}

test "a strong topic neither earns much from a task nor takes the blame for it" {
  expect levels_after(levels(1500, 1000), ["sql", "css"], 1100, :succeeded, each(1, 2))
    == levels(1504, 1026)
  expect levels_after(levels(1500, 1000), ["sql", "css"], 1100, :failed, 2) == levels(1498, 986)
}

test "by formula 1, a failure costs every topic what it costs the weakest" {
  expect levels_after(levels(1500, 1000), ["sql", "css"], 1100, :failed, 1) == levels(1486, 986)
}

test "the weakest topic loses the same by both formulas, over the whole scale" {
  for level in 0..=max_rating {
    expect loss(level, level, 1500, 2) == loss(level, level, 1500, 1)
  }
}

test "a surprise moves the lead's bias most" {
  expect bias_after(0, 36, :succeeded) == -10 and bias_after(0, 36, :failed) == 6
  expect bias_after(0, 91, :succeeded) == -1 and bias_after(0, 91, :failed) == 15
}

test "ratings and biases stop at the ends of their scales" {
  formula = each(1, 2)
  expect levels_after(levels(2990, 5), ["sql"], 3000, :succeeded, formula) == levels(3000, 5)
  expect levels_after(levels(2990, 5), ["css"], 0, :failed, formula) == levels(2990, 0)
  expect bias_after(395, 90, :failed) == 400 and bias_after(-395, 10, :succeeded) == -400
}

test "each topic has one spelling, and a task lists it once" {
  expect Topic.of("c++") is not none
  expect Topic.of(each("", "SQL", "sql ", "a".repeat(41))) is none
  expect Topics.of(["sql", "css", "sql"]) is none and Topics.of([]) is none
}
