// Proves that recording an outcome is fair to each of its task's topics. Nothing calls this code.
// The two public claims go by the saved ratings before and after, and know no formula.
import ./ratings { Rating, Topic, Verdict, current_formula, max_rating }
import ./state { State }
import ./verdicts

// The junior's saved rating in a topic, if a lead were to judge the offer now.
fn rating_if(state: State, id: Str, verdict: Verdict, topic: Topic) -> Rating {
  claim if succeeds and state.offers.get(id) is some(judged) {
    spec task = state.task_of(judged)
    spec levels = state.ledger.levels_of(judged.holder)
    spec rating = ratings.rating_in(levels, topic)
    spec level = ratings.level_for(levels, task.topics)
    if task.topics.has(topic) and judged.kind is not :cover {
      result
        == ratings.rating_after(rating, level, state.difficulty_of(task), verdict, current_formula)
    } else {
      result == rating
    }
  }

  var after = copy state

  // allow(lost-edit): This is a dry run.
  offer = verdicts.record_outcome(edit after, id, verdict)
  ratings.rating_in(after.ledger.levels_of(offer.holder), topic)
}

// The gain from a success and the loss from a failure, each weighted by its predicted chance,
// differ by at most half a point, unless one of them reaches an end of the scale.
pub fn doing_as_predicted_keeps_a_rating(state: State, id: Str, topic: Topic) -> Bool {
  claim if succeeds { result }

  offer = state.offers.get(id) else return true
  (task, levels) = (state.task_of(offer), state.ledger.levels_of(offer.holder))
  level = ratings.level_for(levels, task.topics)
  chance = ratings.chance_of_success(level, state.difficulty_of(task))
  now = ratings.rating_in(levels, topic)
  (up, down) = (rating_if(state, id, :succeeded, topic), rating_if(state, id, :failed, topic))
  proof a_loss_balances_its_gain(now, level, state.difficulty_of(task))
  hundredths = chance * (up - now) - (100 - chance) * (now - down)
  up == max_rating or down == 0 or hundredths.abs() <= 50
}

// Of two of a task's topics, a failure costs the stronger no more, unless the weaker stops at 0.
pub fn a_stronger_topic_loses_no_more(state: State, id: Str, weak: Topic, strong: Topic) -> Bool {
  claim if succeeds { result }

  offer = state.offers.get(id) else return true
  (task, levels) = (state.task_of(offer), state.ledger.levels_of(offer.holder))
  (low, high) = (ratings.rating_in(levels, weak), ratings.rating_in(levels, strong))
  if not task.topics.has(weak) or not task.topics.has(strong) or low > high { return true }
  proof losses_shrink(low, high, ratings.level_for(levels, task.topics), state.difficulty_of(task))
  low_after = rating_if(state, id, :failed, weak)
  low_after == 0 or high - rating_if(state, id, :failed, strong) <= low - low_after
}

proof fn a_loss_balances_its_gain(rating: Rating, level: Rating, difficulty: Rating) {
  spec chance = ratings.chance_of_success(level, difficulty)
  spec up = ratings.rating_after(rating, level, difficulty, :succeeded, current_formula)
  spec down = ratings.rating_after(rating, level, difficulty, :failed, current_formula)
  claim up == max_rating
    or down == 0
    or -50 <= chance * (up - rating) - (100 - chance) * (rating - down) <= 50
}

proof fn losses_shrink(low: Rating, high: Rating, level: Rating, difficulty: Rating) {
  require low <= high

  spec low_after = ratings.rating_after(low, level, difficulty, :failed, current_formula)
  spec high_after = ratings.rating_after(high, level, difficulty, :failed, current_formula)
  claim low_after == 0 or high - high_after <= low - low_after

  ratings.a_higher_level_is_never_less_likely(low, high, difficulty)
}
