// The rules on outcomes and settings. That the ratings and biases follow from those is proved at
// the end of `State.rules`.
part of state

fn check_ledger(before: State, after: State, is_lead: Bool, edit tx: Tx) {
  outcomes = after.ledger.outcomes
  only_added = outcomes.all_changes(
    before.ledger.outcomes,
    (_, old_outcome, _) => old_outcome is none and is_lead,
  )
  kept_only_added =
    tx.keeps_rule("only a lead adds an outcome, and none is ever changed", only_added)
  proved require kept_only_added

  none_lost = after.offers.all_changes(before.offers, (id, old_offer, new_offer) => {
    new_offer?.verdict() == old_offer?.verdict()
      or new_offer?.kind == :cover
      or is_recorded(before, after, id)
  })

  none_extra = outcomes.all_new_values(
    before.ledger.outcomes,
    outcome => outcome.offer,
    id => is_recorded(before, after, id),
  )
  kept_one_each =
    tx.keeps_rule("each judged offer but a cover has exactly one outcome", none_lost and none_extra)
  proved require kept_one_each

  set_by_leads = after.ledger.settings.all_changes(before.ledger.settings, (_, was, setting) => {
    was is none and is_lead and setting?.lead == tx.user_id
  })

  kept_set_by_leads =
    tx.keeps_rule("only a lead adds a setting, as themself, and it never changes", set_by_leads)
  proved require kept_set_by_leads

  only_juniors = after.ledger.settings.all_new_values(
    before.ledger.settings,
    setting => setting.junior,
    id => before.role_of(id) == :junior,
  )
  kept_only_juniors = tx.keeps_rule("only a junior's rating is set", only_juniors)
  proved require kept_only_juniors

  covers_unrated = after.offers.all_changes(before.offers, (_, old_offer, new_offer) => {
    if new_offer is some(offer) and offer.kind is :cover {
      offer.changes == (old_offer?.changes else []) and leaves_ledger_alone(before, after)
    } else {
      true
    }
  })

  kept_covers_unrated = tx.keeps_rule("a cover never moves a rating or a bias", covers_unrated)
  proved require kept_covers_unrated
}

fn Offer.verdict(self) -> Verdict? {
  match @status {
    :succeeded => :succeeded
    :failed => :failed
    :active | :declined | :withdrawn => none
  }
}

// This change judged the offer, and added the one outcome that says so, under today's formula.
fn is_recorded(before: State, after: State, id: Str) -> Bool {
  count = before.ledger.outcomes.size()
  outcome = after.ledger.outcomes.get(count + 1) else return false
  offer = after.offers.get(id) else return false
  task = before.tasks.get(offer.task) else return false
  verdict = offer.verdict() else return false
  before.offers.get(id)?.status == :active
    and after.ledger.outcomes.size() == count + 1
    and outcome == Outcome {
      offer: id,
      junior: offer.holder,
      lead: task.lead,
      topics: task.topics,
      guess: task.guess,
      verdict,
      formula: 2,
    }
}

fn leaves_ledger_alone(before: State, after: State) -> Bool {
  after.ledger.outcomes.all_changes(before.ledger.outcomes, (_, _, _) => false)
    and after.ledger.levels.all_changes(before.ledger.levels, (_, _, _) => false)
    and after.ledger.biases.all_changes(before.ledger.biases, (_, _, _) => false)
}
