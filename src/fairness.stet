// Proves that recording an outcome is fair to each of its task's topics. Nothing calls this code.
// It goes by the saved ratings before and after, and knows no formula.
import ./assigning
import ./ratings { Rating, Topic, Verdict, max_rating }
import ./state { State }

// The junior's saved rating in a topic, if a lead were to judge the offer now.
fn rating_if(state: State, id: Str, verdict: Verdict, topic: Topic) -> Rating {
  var after = copy state

  // allow(lost-edit): This is a dry run.
  offer = assigning.record_outcome(edit after, id, verdict)
  ratings.rating_in(after.ledger.levels_of(offer.junior), topic)
}

// The gain from a success and the loss from a failure, each weighted by its predicted chance,
// differ by at most half a point, unless one of them reaches an end of the scale.
pub fn doing_as_predicted_keeps_a_rating(state: State, id: Str, topic: Topic) -> Bool {
  claim if succeeds { result }

  offer = state.offers.get(id) else return true
  (task, levels) = (state.task_of(offer), state.ledger.levels_of(offer.junior))
  level = ratings.level_for(levels, task.topics)
  chance = ratings.chance_of_success(level, state.difficulty_of(task))
  now = ratings.rating_in(levels, topic)
  (up, down) = (rating_if(state, id, :succeeded, topic), rating_if(state, id, :failed, topic))
  hundredths = chance * (up - now) - (100 - chance) * (now - down)
  up == max_rating or down == 0 or hundredths.abs() <= 50
}

// Of two of a task's topics, a failure costs the stronger no more, unless the weaker stops at 0.
pub fn a_stronger_topic_loses_no_more(state: State, id: Str, weak: Topic, strong: Topic) -> Bool {
  claim if succeeds { result }

  offer = state.offers.get(id) else return true
  (task, levels) = (state.task_of(offer), state.ledger.levels_of(offer.junior))
  (low, high) = (ratings.rating_in(levels, weak), ratings.rating_in(levels, strong))
  if not task.topics.has(weak) or not task.topics.has(strong) or low > high { return true }
  low_after = rating_if(state, id, :failed, weak)
  low_after == 0 or high - rating_if(state, id, :failed, strong) <= low - low_after
}
