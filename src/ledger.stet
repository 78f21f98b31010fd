// The recorded outcomes and settings, and the ratings and biases that follow from them. Other
// modules can only change these by recording one or the other.
part formulas, replay

import json { Json }
import server/store
import ./ratings { Bias, Formula, Guess, Levels, Rating, Topic, Topics, Verdict }

// All that a replay needs to know about one try at a task. `lead` is the one who made the guess.
pub data Outcome is Json {
  offer: Text,
  junior: Text,
  lead: Text,
  topics: Topics,
  guess: Guess,
  verdict: Verdict,
  formula: Formula = 1,  // The default is for rows that were saved before there was a second.
}

// The junior's ratings and the lead's bias after an outcome, given what they were before it.
fn Outcome.settle(self, levels: Levels, bias: Bias) -> (Levels, Bias) {
  difficulty = ratings.difficulty_of(@guess, bias)
  chance = ratings.chance_of_success(ratings.level_for(levels, @topics), difficulty)
  (
    ratings.levels_after(levels, @topics, difficulty, @verdict, @formula),
    ratings.bias_after(bias, chance, @verdict),
  )
}

// A lead's word for a junior's ratings in some topics. `outcomes_before` is its place in a replay.
pub data Setting { junior: Text, lead: Text, levels: Levels, outcomes_before: Int }

// Each is numbered from 1, in the order that they were recorded.
pub type Outcomes = store.Table<Int, Outcome>
pub type Settings = store.Table<Int, Setting>

// What leads have done to one rating. `points` is the total by which their settings have moved it.
pub data Adjustment { last_lead: Text, points: Int }
pub type Adjustments = Map<Topic, Adjustment>

// The part of a rating's move from its start that no setting made.
pub fn gain_in(levels: Levels, adjustments: Adjustments, topic: Str) -> Int {
  ratings.rating_in(levels, topic)
    - ratings.starting_rating
    - (adjustments.get(topic)?.points else 0)
}

pub type Ledger {
  pub readonly outcomes: Outcomes = store.Table(),
  pub readonly settings: Settings = store.Table(),
  pub readonly levels: store.Table<Text, Levels> = store.Table(),            // by junior
  pub readonly biases: store.Table<Text, Bias> = store.Table(),              // by lead
  pub readonly adjustments: store.Table<Text, Adjustments> = store.Table(),  // by junior
}

pub Ledger is store.Tables

pub fn Ledger.new() -> Ledger { Ledger {} }

pub fn Ledger.levels_of(self, junior: Str) -> Levels { @levels.get(junior) else Map() }
pub fn Ledger.bias_of(self, lead: Str) -> Bias { @biases.get(lead) else 0 }

pub fn Ledger.adjustments_of(self, junior: Str) -> Adjustments {
  @adjustments.get(junior) else Map()
}

pub fn Ledger.record(edit self, outcome: Outcome) {
  claim if (old self).matches_replay() { @matches_replay() }

  spec earlier = @outcomes
  (levels, bias) = outcome.settle(@levels_of(outcome.junior), @bias_of(outcome.lead))
  @outcomes.insert(@outcomes.size() + 1, outcome)
  @levels.put(outcome.junior, levels)
  @biases.put(outcome.lead, bias)
  proof later_rows_are_ignored(
    earlier,
    @outcomes,
    @settings,
    @settings,
    earlier.size(),
    @settings.size(),
  )
}

pub fn Ledger.set(edit self, junior: Str, given: Levels, lead: Str) {
  claim if (old self).matches_replay() { @matches_replay() }

  spec earlier = @settings
  var levels = @levels_of(junior), adjustments = @adjustments_of(junior)
  for topic, rating in given {
    points = (adjustments.get(topic)?.points else 0) + rating - ratings.rating_in(levels, topic)
    adjustments[topic] = Adjustment { last_lead: lead, points }
  }

  ratings.set_levels(edit levels, given)
  setting = Setting { junior, lead, levels: given, outcomes_before: @outcomes.size() }
  @settings.insert(@settings.size() + 1, setting)
  @levels.put(junior, levels)
  @adjustments.put(junior, adjustments)
  proof later_rows_are_ignored(
    @outcomes,
    @outcomes,
    earlier,
    @settings,
    @outcomes.size(),
    earlier.size(),
  )
}
