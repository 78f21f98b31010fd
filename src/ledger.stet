// The recorded outcomes and settings, and the ratings and biases that follow from them. Other
// modules can only change these by recording one or the other.
part formulas, replay

import json { Json }
import server/store
import ./ratings { Bias, Formula, Guess, Levels, Rating, Topic, Topics, Verdict }

// All that a replay needs to know about one try at a task. `lead` is the task's.
pub data Outcome is Json {
  offer: Text,
  junior: Text,
  lead: Text,
  topics: Topics,
  guess: Guess,
  verdict: Verdict,
  formula: Formula = 1,  // The default is for rows that were saved before there was a second.
}

// The junior's ratings and the lead's bias after an outcome, given what they were before it.
fn Outcome.settle(self, levels: Levels, bias: Bias) -> (Levels, Bias) {
  difficulty = ratings.difficulty_of(@guess, bias)
  chance = ratings.chance_of_success(ratings.level_for(levels, @topics), difficulty)
  (
    ratings.levels_after(levels, @topics, difficulty, @verdict, @formula),
    ratings.bias_after(bias, chance, @verdict),
  )
}

// A lead's word for a junior's ratings in some topics. `outcomes_before` is its place in a replay.
pub data Setting { junior: Text, lead: Text, levels: Levels, outcomes_before: Int }

// Each is numbered from 1, in the order that they were recorded.
pub type Outcomes = store.Table<Int, Outcome>
pub type Settings = store.Table<Int, Setting>

// What leads have done to one rating. `points` is the total by which their settings have moved it.
pub data Adjustment { last_lead: Text, points: Int }
pub type Adjustments = Map<Topic, Adjustment>

// The part of a rating's move from its start that no setting made.
pub fn gain_in(levels: Levels, adjustments: Adjustments, topic: Str) -> Int {
  ratings.rating_in(levels, topic)
    - ratings.starting_rating
    - (adjustments.get(topic)?.points else 0)
}

// `levels` are the junior's before the lead sets those in `given`.
fn adjustments_after(before: Adjustments, levels: Levels, given: Levels, lead: Str) -> Adjustments {
  claim every topic: Topic {
    if given.get(topic) is some(rating) {
      result.get(topic) is some(made)
        and made.last_lead == lead
        and rating - made.points
          == (levels.get(topic) else 1000) - (before.get(topic)?.points else 0)
    } else {
      result.get(topic) == before.get(topic)
    }
  }

  var after = copy before
  for topic, rating in given {
    points = (before.get(topic)?.points else 0) + rating - ratings.rating_in(levels, topic)
    after[topic] = Adjustment { last_lead: lead, points }
  }

  after
}

pub type Ledger {
  pub readonly outcomes: Outcomes = store.Table(),
  pub readonly settings: Settings = store.Table(),
  pub readonly levels: store.Table<Text, Levels> = store.Table(),            // by junior
  pub readonly biases: store.Table<Text, Bias> = store.Table(),              // by lead
  pub readonly adjustments: store.Table<Text, Adjustments> = store.Table(),  // by junior
}

pub Ledger is store.Tables

pub fn Ledger.new() -> Ledger { Ledger {} }

pub fn Ledger.levels_of(self, junior: Str) -> Levels { @levels.get(junior) else Map() }
pub fn Ledger.bias_of(self, lead: Str) -> Bias { @biases.get(lead) else 0 }

pub fn Ledger.adjustments_of(self, junior: Str) -> Adjustments {
  @adjustments.get(junior) else Map()
}

pub spec fn Ledger.rating(self, junior: Str, topic: Str) -> Int {
  @levels.row(junior)?.get(topic) else 1000
}

pub spec fn Ledger.setter(self, junior: Str, topic: Str) -> Text? {
  @adjustments.row(junior)?.get(topic)?.last_lead
}

// The claims below show that this is the total of what outcomes have moved the rating.
pub spec fn Ledger.gain(self, junior: Str, topic: Str) -> Int {
  @rating(junior, topic) - 1000 - (@adjustments.row(junior)?.get(topic)?.points else 0)
}

pub proof fn every_gain_starts_at_zero(junior: Text, topic: Topic) {
  claim Ledger.new().gain(junior, topic) == 0 and Ledger.new().setter(junior, topic) is none
}

pub fn Ledger.record(edit self, outcome: Outcome) {
  claim if (old self).matches_replay() { @matches_replay() }
  claim every junior: Text {
    every topic: Topic {
      spec moved = @rating(junior, topic) - (old self).rating(junior, topic)
      @gain(junior, topic) == (old self).gain(junior, topic) + moved
        and @setter(junior, topic) == (old self).setter(junior, topic)
    }
  }

  spec earlier = @outcomes
  (levels, bias) = outcome.settle(@levels_of(outcome.junior), @bias_of(outcome.lead))
  @outcomes.insert(@outcomes.size() + 1, outcome)
  @levels.put(outcome.junior, levels)
  @biases.put(outcome.lead, bias)
  proof later_rows_are_ignored(
    earlier,
    @outcomes,
    @settings,
    @settings,
    earlier.size(),
    @settings.size(),
  )
}

// The named ratings are set in the lead's name, and no other rating, gain, bias or outcome changes.
pub spec fn Ledger.follows_setting(
  self,
  was: Ledger,
  junior: Str,
  given: Levels,
  lead: Str,
) -> Bool {
  identical(@biases, was.biases) and identical(@outcomes, was.outcomes) and every person: Text {
    every topic: Topic {
      @gain(person, topic) == was.gain(person, topic)
        and if person == junior and given.get(topic) is some(rating) {
          @rating(person, topic) == rating and @setter(person, topic) == lead
        } else {
          @rating(person, topic) == was.rating(person, topic)
            and @setter(person, topic) == was.setter(person, topic)
        }
    }
  }
}

pub fn Ledger.set(edit self, junior: Str, given: Levels, lead: Str) {
  claim if (old self).matches_replay() { @matches_replay() }
  claim @follows_setting(old self, junior, given, lead)

  spec earlier = @settings
  var levels = @levels_of(junior)
  adjustments = adjustments_after(@adjustments_of(junior), levels, given, lead)
  ratings.set_levels(edit levels, given)
  setting = Setting { junior, lead, levels: given, outcomes_before: @outcomes.size() }
  @settings.insert(@settings.size() + 1, setting)
  @levels.put(junior, levels)
  @adjustments.put(junior, adjustments)
  proof later_rows_are_ignored(
    @outcomes,
    @outcomes,
    earlier,
    @settings,
    @outcomes.size(),
    earlier.size(),
  )
}
