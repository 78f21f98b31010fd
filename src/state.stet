// The stored data, and the rules that every change to it has to follow.
part safeguards

import json { Json }
import time { Date }
import server/saved_state { Tx }
import server/store
import ./ledger { Ledger, Outcome }
import ./matching { Kind }
import ./ratings { Guess, Levels, Rating, Topics, Verdict }

// The accounts library's role for an admin, who gives out the board's roles while they're a lead.
pub const admin_role = 1

// Someone who has left is `former`. Their row stays, since the board's history names them.
pub type Role = junior | mentor | lead | former

pub fn Role.can_mentor(self) -> Bool { self is :mentor | :lead }

pub data Person { name: Text, role: Role }

pub type Places = Int where 0 <= it <= 100

// `levels` are a lead's word for what the mentor knows. A topic that's left out, they can't mentor.
pub data Mentor { levels: Levels, places: Places }

pub type Title = Text
  where not it.is_blank() and it.char_count() <= 200, "must be 1 to 200 characters"

pub type Details = Text where it.char_count() <= 4_000, "must be at most 4,000 characters"
pub type TaskStatus = open | assigned | done | canceled

// `lead` is the one whose bias applies to the guess, whoever revises it.
pub data Task {
  title: Title,
  details: Details,
  topics: Topics,
  lead: Text,
  guess: Guess,
  due: Date,
  status: TaskStatus,
}

pub data TaskIndexes {
  status_and_due: store.Index<(Text, Date)>,
  status: store.Index<Text>,
  unfinished_by_due: store.Index<Date>,  // A task keeps its place as it's taken or given back.
}

pub TaskIndexes is store.Indexes<Text, Task> {
  fn add_keys(edit self, _id: Text, task: Task) {
    @status_and_due.add((task.status.name, task.due))
    @status.add(task.status.name)
    if task.status is :open | :assigned { @unfinished_by_due.add(task.due) }
  }
}

pub type OfferStatus = active | declined | withdrawn | succeeded | failed

pub data RatingChange is Json { topic: Text, before: Rating, after: Rating }

// A cover's holder is a mentor or a lead, and any other's is a junior. `level` and `difficulty` are
// the holder's and the task's when the offer was made.
pub data Offer {
  task: Text,
  holder: Text,
  mentor: Text?,
  kind: Kind,
  level: Rating,
  difficulty: Rating,
  reason: Text,
  made_at: Moment,
  status: OfferStatus,
  changes: List<RatingChange> = [],  // what its outcome did to the junior's ratings
  handed_by: Text? = none,           // the lead who chose its holder, if they didn't ask for it
}

pub Offer is store.Row { holder as "junior" }

pub spec fn Offer.is_held_by(self, person: Str) -> Bool { @status is :active and @holder == person }

pub data OfferIndexes {
  person: store.Index<Text>,  // its holder and its mentor
  active_task: store.Index<Text>,
  active_junior: store.Index<Text>,
  active_senior: store.Index<Text>,
  active_mentor: store.Index<Text>,
  given_up: store.Index<(Text, Text)>,  // by holder and task
}

pub OfferIndexes is store.Indexes<Text, Offer> {
  fn add_keys(edit self, _id: Text, offer: Offer) {
    @person.add(offer.holder)
    if offer.mentor is some(mentor) { @person.add(mentor) }
    if offer.status is :declined | :failed { @given_up.add((offer.holder, offer.task)) }
    if offer.status is :active {
      // The store refuses a change that gives a task two holders, or a junior two tasks.
      @active_task.add_unique(offer.task)
      if offer.kind is :cover {
        @active_senior.add(offer.holder)
      } else {
        @active_junior.add_unique(offer.holder)
      }

      if offer.mentor is some(mentor) { @active_mentor.add(mentor) }
    }
  }
}

pub type State {
  pub people: store.Table<Text, Person> = store.Table(),   // by account id
  pub mentors: store.Table<Text, Mentor> = store.Table(),  // by account id
  pub tasks: store.Table<Text, Task, store.InMemory, TaskIndexes> = store.Table(),
  pub offers: store.Table<Text, Offer, store.InMemory, OfferIndexes> = store.Table(),
  pub ledger: Ledger = Ledger.new(),
}

pub State is store.Tables

pub const database = saved_state.Database<State>.new()

pub fn State.role_of(self, id: Str) -> Role? { @people.get(id)?.role }

pub fn State.name_of(self, id: Str) -> Text {
  @people.get(id)?.name else panic("people are never removed")
}

pub fn State.difficulty_of(self, task: Task) -> Rating {
  ratings.difficulty_of(task.guess, @ledger.bias_of(task.lead))
}

// They're rated as a mentor at or above `difficulty`, in each of these topics.
pub fn State.is_qualified(self, id: Str, topics: Topics, difficulty: Rating) -> Bool {
  @mentors.read(id, mentor => topics.all(topic => (mentor.levels.get(topic) else -1) >= difficulty))
    == true
}

// Each active offer takes one of its mentor's places, and nothing else does.
pub fn State.places_taken(self, mentor: Str) -> Int {
  spec counted = @offers.rows_with(it => it.active_mentor, mentor)
  claim result == min(counted.size(), 1 << 50)  // The store counts no higher.
  claim every id: Text {
    counted.has(id)
      == (@offers.row(id) is some(offer) and offer.status is :active and offer.mentor == mentor)
  }

  @offers.count_by(it => it.active_mentor, mentor)
}

pub fn State.tasks_held(self, junior: Str) -> Int {
  spec counted = @offers.rows_with(it => it.active_junior, junior)
  claim result == min(counted.size(), 1 << 50)
  claim every id: Text {
    counted.has(id)
      == (@offers.row(id) is some(offer) and offer.is_held_by(junior) and offer.kind is not :cover)
  }

  @offers.count_by(it => it.active_junior, junior)
}

pub fn State.covers_held(self, senior: Str) -> Int {
  spec counted = @offers.rows_with(it => it.active_senior, senior)
  claim result == min(counted.size(), 1 << 50)
  claim every id: Text {
    counted.has(id)
      == (@offers.row(id) is some(offer) and offer.is_held_by(senior) and offer.kind is :cover)
  }

  @offers.count_by(it => it.active_senior, senior)
}

// A task's active offer, with its id.
pub fn State.offer_on(self, task_id: Str) -> (Text, Offer)? {
  claim if result is some((id, offer)) {
    @offers.row(id) == offer and offer.status is :active and offer.task == task_id
  }

  claim every id: Text {
    if @offers.row(id) is some(offer) and offer.status is :active and offer.task == task_id {
      result is some((found, _)) and found == id
    }
  }

  @offers.find(it => it.active_task, task_id)
}

pub fn State.mentor_on(self, task_id: Str) -> Text? {
  (_, offer) = try @offer_on(task_id)
  offer.mentor
}

pub fn State.task_of(self, offer: Offer) -> Task {
  @tasks.get(offer.task) else panic("tasks are never removed")
}

pub fn State.set_task_status(edit self, id: Str, status: TaskStatus) {
  if not @tasks.update(id, task => { task.status = status }) { panic("tasks are never removed") }
}

pub State is saved_state.Stored {
  keeps_members = true

  // This runs after every change, whichever route made it. If a rule is broken, nothing is saved.
  fn rules(before: State, after: State, edit tx: Tx) {
    // A new table won't compile until it's listed here.
    State { people, mentors, tasks, offers, ledger: _ } = after
    is_lead = before.role_of(tx.user_id) == :lead

    mentored = all_new_offers(
      before,
      after,
      offer => before.has_mentor_if_needed(offer) and not after.overbooks_mentor(offer),
    )

    kept_mentored = tx.keeps_rule("a stretch has a qualified mentor with a free place", mentored)
    proved require kept_mentored

    in_time = all_new_offers(before, after, offer => before.respects_deadline(offer, tx.now))

    kept_in_time =
      tx.keeps_rule("a task close to its deadline goes to someone rated for it", in_time)
    proved require kept_in_time

    terms_fixed = offers.all_changes(before.offers, (_, old_offer, new_offer) => {
      if old_offer is some(was) {
        only_ends(was, new_offer) or only_changes_mentor(was, new_offer)
      } else {
        true
      }
    })

    kept_terms_fixed = tx.keeps_rule("an offer's terms never change", terms_fixed)
    proved require kept_terms_fixed

    still_mentored = offers.all_changes(before.offers, (_, old_offer, new_offer) => {
      if old_offer is some(was) and new_offer is some(offer) and offer.mentor != was.mentor {
        is_lead and before.suits_new_mentor(offer) and not after.overbooks_mentor(offer)
      } else {
        true
      }
    })

    kept_still_mentored = tx.keeps_rule(
      "only a lead replaces a mentor, by one who is qualified and free",
      still_mentored,
    )
    proved require kept_still_mentored

    outcomes = after.ledger.outcomes
    only_added = outcomes.all_changes(
      before.ledger.outcomes,
      (_, old_outcome, _) => old_outcome is none and is_lead,
    )
    kept_only_added =
      tx.keeps_rule("only a lead adds an outcome, and none is ever changed", only_added)
    proved require kept_only_added

    none_lost = offers.all_changes(before.offers, (id, old_offer, new_offer) => {
      new_offer?.verdict() == old_offer?.verdict()
        or new_offer?.kind == :cover
        or is_recorded(before, after, id)
    })

    none_extra = outcomes.all_new_values(
      before.ledger.outcomes,
      outcome => outcome.offer,
      id => is_recorded(before, after, id),
    )
    kept_one_each =
      tx.keeps_rule("each judged offer has exactly one outcome", none_lost and none_extra)
    proved require kept_one_each

    set_by_leads = after.ledger.settings.all_changes(before.ledger.settings, (_, was, setting) => {
      was is none and is_lead and setting?.lead == tx.user_id
    })

    kept_set_by_leads =
      tx.keeps_rule("only a lead adds a setting, as themself, and it never changes", set_by_leads)
    proved require kept_set_by_leads

    only_juniors = after.ledger.settings.all_new_values(
      before.ledger.settings,
      setting => setting.junior,
      id => before.role_of(id) == :junior,
    )
    kept_only_juniors = tx.keeps_rule("only a junior's rating is set", only_juniors)
    proved require kept_only_juniors

    covers_unrated = offers.all_changes(before.offers, (_, old_offer, new_offer) => {
      if new_offer is some(offer) and offer.kind is :cover {
        offer.changes == (old_offer?.changes else []) and leaves_ledger_alone(before, after)
      } else {
        true
      }
    })

    kept_covers_unrated = tx.keeps_rule("a cover never moves a rating or a bias", covers_unrated)
    proved require kept_covers_unrated

    if not tx.skips_proof {
      proved require if before.ledger.matches_replay() { after.ledger.matches_replay() }
    }

    by_admin = people.all_changes(before.people, (_, _, _) => tx.role >= admin_role)
    tx.guard_rule("only the admin gives out roles", by_admin)

    // An account stays an admin's for good, so it's their role on the board that ends their say. A
    // new admin's own row is added as the server starts.
    roles_by_leads = people.all_changes(
      before.people,
      (id, was, _) => is_lead or (id == tx.user_id and was is none),
    )
    kept_roles_by_leads = tx.keeps_rule("only a lead changes a role", roles_by_leads)
    proved require kept_roles_by_leads

    // So there's always an admin who can give out roles.
    stays_lead = people.all_changes(before.people, (_, _, _) => after.role_of(tx.user_id) == :lead)
    kept_stays_lead = tx.keeps_rule("whoever changes a role stays a lead", stays_lead)
    proved require kept_stays_lead

    rated_by_leads = mentors.all_new_values(before.mentors, mentor => mentor.levels, _ => is_lead)
    kept_rated_by_leads = tx.keeps_rule("only a lead rates a mentor", rated_by_leads)
    proved require kept_rated_by_leads

    own_places = mentors.all_changes(before.mentors, (id, _, _) => is_lead or id == tx.user_id)
    kept_own_places = tx.keeps_rule("only a lead changes another mentor's places", own_places)
    proved require kept_own_places

    tasks_by_leads = tasks.all_changes(before.tasks, (_, old_task, new_task) => {
      is_lead or is_taken_or_given_back(old_task, new_task)
    })

    kept_tasks_by_leads = tx.keeps_rule("only a lead posts or changes a task", tasks_by_leads)
    proved require kept_tasks_by_leads

    frozen = tasks.all_changes(before.tasks, (_, old_task, new_task) => {
      if old_task is some(was) { is_revised_or_moved_on(was, new_task) } else { true }
    })

    kept_frozen = tx.keeps_rule("only an open task is revised or canceled", frozen)
    proved require kept_frozen

    no_easier = tasks.all_changes(before.tasks, (_, old_task, new_task) => {
      if old_task is some(was) and new_task is some(task) and task.guess > was.guess {
        task.guess + after.ledger.bias_of(task.lead) > was.guess + before.ledger.bias_of(was.lead)
      } else {
        true
      }
    })

    kept_no_easier = tx.keeps_rule("raising a guess makes a task harder", no_easier)
    proved require kept_no_easier

    same_lead = tasks.all_changes(
      before.tasks,
      (_, old_task, new_task) => old_task is none or new_task?.lead == old_task?.lead,
    )
    kept_same_lead = tx.keeps_rule("a task's lead never changes", same_lead)
    proved require kept_same_lead

    was_open = all_new_offers(
      before,
      after,
      offer => before.tasks.get(offer.task)?.status == :open or takes_over(before, after, offer),
    )
    kept_was_open = tx.keeps_rule("only an open task is offered, or one that's handed on", was_open)
    proved require kept_was_open

    // An assigned task has one active offer, a done task has one that succeeded, and no other task
    // has either.
    in_step = counts_match(before, after, :active, :assigned)
      and counts_match(before, after, :succeeded, :done)
    kept_in_step = tx.keeps_rule("a task's status follows its offers", in_step)
    proved require kept_in_step

    one_task_each = all_new_offers(
      before,
      after,
      offer => offer.kind is :cover or after.tasks_held(offer.holder) <= 1,
    )

    kept_one_task_each = tx.keeps_rule("a junior has one task at a time", one_task_each)
    proved require kept_one_task_each

    asked_for = all_new_offers(before, after, offer => {
      offer.handed_by is not none
        or (offer.holder == tx.user_id and before.role_of(tx.user_id) == :junior)
    })

    kept_asked_for =
      tx.keeps_rule("an offer goes to the junior who asked, unless it's handed over", asked_for)
    proved require kept_asked_for

    handed_by_leads = all_new_offers(before, after, offer => {
      offer.handed_by is none or (is_lead and offer.handed_by == tx.user_id)
    })

    kept_handed_by_leads =
      tx.keeps_rule("only a lead hands a task over, in their own name", handed_by_leads)
    proved require kept_handed_by_leads

    suits_role = all_new_offers(before, after, offer => match before.role_of(offer.holder) {
      some(:junior) => offer.kind is not :cover
      some(:mentor | :lead) => offer.kind is :cover
      some(:former) | none => false
    })

    kept_suits_role = tx.keeps_rule("an offer suits its holder's role", suits_role)
    proved require kept_suits_role

    truthful = all_new_offers(before, after, offer => before.bears_out(offer, tx.now))
    kept_truthful = tx.keeps_rule("a new offer's terms are true", truthful)
    proved require kept_truthful

    // Otherwise a stretch could go to a mentor who has left, or who is now a junior.
    on_team = mentors.all_changes(
      before.mentors,
      (id, was, _) => was is not none or after.may_keep_mentor_row(id),
    ) and people.all_changes(before.people, (id, _, _) => after.may_keep_mentor_row(id))
    kept_on_team = tx.keeps_rule("only mentors and leads are rated to mentor", on_team)
    proved require kept_on_team

    carries_on =
      people.all_changes(before.people, (id, was, _) => was is none or after.can_carry_on(id))
    kept_carries_on = tx.keeps_rule("nobody leaves in the middle of an offer", carries_on)
    proved require kept_carries_on

    ended_by_right = offers.all_changes(before.offers, (_, old_offer, new_offer) => {
      old_offer is none
        or is_lead
        or (old_offer?.holder == tx.user_id and new_offer?.status == :declined)
    })

    kept_ended_by_right =
      tx.keeps_rule("only a lead ends an offer, unless its junior declines it", ended_by_right)
    proved require kept_ended_by_right

    binding = offers.all_changes(before.offers, (_, _, new_offer) => {
      new_offer?.handed_by is none or new_offer?.status != :declined
    })

    kept_binding = tx.keeps_rule("a handed offer is never declined", binding)
    proved require kept_binding

    // Each request for work looks through the mentors and the open tasks, while other writers wait.
    tx.guard_rule(
      "the mentors fit",
      mentors.size() <= 200 or mentors.size() <= before.mentors.size(),
      message: "There are 200 mentors already.",
    )

    open_count = tasks.count_by(it => it.status, "open")
    within_limit = open_count <= 10_000 or tasks.size() <= before.tasks.size()
    tx.guard_rule(
      "the board has room",
      within_limit,
      message: "There are 10,000 open tasks already.",
    )
  }
}

// A junior's request can move a task between open and assigned, but changes nothing else of it.
fn is_taken_or_given_back(old_task: Task?, new_task: Task?) -> Bool {
  old_task is some(was)
    and new_task is some(task)
    and was.status is :open | :assigned
    and task.status is :open | :assigned
    and task == Task { ..was, status: task.status }
}
