// The stored data. The rules that every change to it has to follow are in rules/, by subject.
part rules/team, rules/tasks, rules/offers, rules/ledger

import json { Json }
import time { Date }
import server/saved_state { Tx }
import server/store
import ./ledger { Ledger, Outcome }
import ./ratings { Guess, Levels, Rating, Topics, Verdict }

// The accounts library's role for an admin, who gives out the board's roles while they're a lead.
pub const admin_role = 1

// Someone who has left is `former`. Their row stays, since the board's history names them.
pub type Role = junior | mentor | lead | former

pub fn Role.can_mentor(self) -> Bool { self is :mentor | :lead }

pub data Person { name: Text, role: Role }

pub type Places = Int where 0 <= it <= 100

// `levels` are a lead's word for what the mentor knows. A topic that's left out, they can't mentor.
pub data Mentor { levels: Levels, places: Places }

pub type Title = Text
  where not it.is_blank() and it.char_count() <= 200, "must be 1 to 200 characters"

pub type Details = Text where it.char_count() <= 4_000, "must be at most 4,000 characters"
pub type TaskStatus = open | assigned | done | canceled

// `lead` is the one whose bias applies to the guess, whoever revises it.
pub data Task {
  title: Title,
  details: Details,
  topics: Topics,
  lead: Text,
  guess: Guess,
  due: Date,
  status: TaskStatus,
}

pub data TaskIndexes {
  status_and_due: store.Index<(Text, Date)>,
  status: store.Index<Text>,
  unfinished_by_due: store.Index<Date>,  // A task keeps its place as it's taken or given back.
}

pub TaskIndexes is store.Indexes<Text, Task> {
  fn add_keys(edit self, _id: Text, task: Task) {
    @status_and_due.add((task.status.name, task.due))
    @status.add(task.status.name)
    if task.status is :open | :assigned { @unfinished_by_due.add(task.due) }
  }
}

pub type Kind = urgent | stretch | routine | cover
pub type OfferStatus = active | declined | withdrawn | succeeded | failed

pub data RatingChange is Json { topic: Text, before: Rating, after: Rating }

// A cover's holder is a mentor or a lead, and any other's is a junior. `level` and `difficulty` are
// the holder's and the task's when the offer was made.
pub data Offer {
  task: Text,
  holder: Text,
  mentor: Text?,
  kind: Kind,
  level: Rating,
  difficulty: Rating,
  reason: Text,
  made_at: Moment,
  status: OfferStatus,
  changes: List<RatingChange> = [],  // what its outcome did to the junior's ratings
  handed_by: Text? = none,           // the lead who chose its holder, if they didn't ask for it
}

// The field was `junior` until there were covers, and existing boards have it under that name.
pub Offer is store.Row { holder as "junior" }

pub spec fn Offer.is_held_by(self, person: Str) -> Bool { @status is :active and @holder == person }

pub data OfferIndexes {
  person: store.Index<Text>,  // its holder and its mentor
  active_task: store.Index<Text>,
  active_junior: store.Index<Text>,
  active_senior: store.Index<Text>,
  active_mentor: store.Index<Text>,
  given_up: store.Index<(Text, Text)>,  // by holder and task
}

pub OfferIndexes is store.Indexes<Text, Offer> {
  fn add_keys(edit self, _id: Text, offer: Offer) {
    @person.add(offer.holder)
    if offer.mentor is some(mentor) { @person.add(mentor) }
    if offer.status is :declined | :failed { @given_up.add((offer.holder, offer.task)) }
    if offer.status is :active {
      // The store refuses a change that gives a task two holders, or a junior two tasks.
      @active_task.add_unique(offer.task)
      if offer.kind is :cover {
        @active_senior.add(offer.holder)
      } else {
        @active_junior.add_unique(offer.holder)
      }

      if offer.mentor is some(mentor) { @active_mentor.add(mentor) }
    }
  }
}

pub type State {
  pub people: store.Table<Text, Person> = store.Table(),   // by account id
  pub mentors: store.Table<Text, Mentor> = store.Table(),  // by account id
  pub tasks: store.Table<Text, Task, store.InMemory, TaskIndexes> = store.Table(),
  pub offers: store.Table<Text, Offer, store.InMemory, OfferIndexes> = store.Table(),
  pub ledger: Ledger = Ledger.new(),
}

pub State is store.Tables

pub const database = saved_state.Database<State>.new()

pub fn State.role_of(self, id: Str) -> Role? { @people.get(id)?.role }

// This is none for someone who has left, as it is for a stranger.
pub fn State.role_on_team(self, id: Str) -> Role? {
  role = try @role_of(id)
  if role is :former { none } else { role }
}

pub fn State.name_of(self, id: Str) -> Text {
  @people.get(id)?.name else panic("people are never removed")
}

pub fn State.difficulty_of(self, task: Task) -> Rating {
  ratings.difficulty_of(task.guess, @ledger.bias_of(task.lead))
}

// They're rated as a mentor at or above `difficulty`, in each of these topics.
pub fn State.is_qualified(self, id: Str, topics: Topics, difficulty: Rating) -> Bool {
  @mentors.read(id, mentor => topics.all(topic => (mentor.levels.get(topic) else -1) >= difficulty))
    == true
}

// Each active offer takes one of its mentor's places, and nothing else does.
pub fn State.places_taken(self, mentor: Str) -> Int {
  spec counted = @offers.rows_with(it => it.active_mentor, mentor)
  claim result == min(counted.size(), 1 << 50)  // The store counts no higher.
  claim every id: Text {
    counted.has(id)
      == (@offers.row(id) is some(offer) and offer.status is :active and offer.mentor == mentor)
  }

  @offers.count_by(it => it.active_mentor, mentor)
}

pub fn State.tasks_held(self, junior: Str) -> Int {
  spec counted = @offers.rows_with(it => it.active_junior, junior)
  claim result == min(counted.size(), 1 << 50)
  claim every id: Text {
    counted.has(id)
      == (@offers.row(id) is some(offer) and offer.is_held_by(junior) and offer.kind is not :cover)
  }

  @offers.count_by(it => it.active_junior, junior)
}

pub fn State.covers_held(self, senior: Str) -> Int {
  spec counted = @offers.rows_with(it => it.active_senior, senior)
  claim result == min(counted.size(), 1 << 50)
  claim every id: Text {
    counted.has(id)
      == (@offers.row(id) is some(offer) and offer.is_held_by(senior) and offer.kind is :cover)
  }

  @offers.count_by(it => it.active_senior, senior)
}

// A task's active offer, with its id.
pub fn State.offer_on(self, task_id: Str) -> (Text, Offer)? {
  claim if result is some((id, offer)) {
    @offers.row(id) == offer and offer.status is :active and offer.task == task_id
  }

  claim every id: Text {
    if @offers.row(id) is some(offer) and offer.status is :active and offer.task == task_id {
      result is some((found, _)) and found == id
    }
  }

  @offers.find(it => it.active_task, task_id)
}

pub fn State.mentor_on(self, task_id: Str) -> Text? {
  (_, offer) = try @offer_on(task_id)
  offer.mentor
}

pub fn State.task_of(self, offer: Offer) -> Task {
  @tasks.get(offer.task) else panic("tasks are never removed")
}

pub fn State.set_task_status(edit self, id: Str, status: TaskStatus) {
  if not @tasks.update(id, task => { task.status = status }) { panic("tasks are never removed") }
}

pub State is saved_state.Stored {
  keeps_members = true

  // This runs after every change, whichever route made it. If a rule is broken, nothing is saved.
  // The rules go by the saved rows and their own numbers, and call nothing that chooses a task, so
  // that a slip there can't excuse itself.
  fn rules(before: State, after: State, edit tx: Tx) {
    // A new table won't compile until it's listed here. Give it rules too.
    State { people: _, mentors: _, tasks: _, offers: _, ledger: _ } = after
    is_lead = before.role_of(tx.user_id) == :lead

    // The proof for a removal is sensitive to this order, and fails if the ledger comes first.
    check_people(before, after, is_lead, edit tx)
    check_mentors(before, after, is_lead, edit tx)
    check_tasks(before, after, is_lead, edit tx)
    check_new_offers(before, after, is_lead, edit tx)
    check_changed_offers(before, after, is_lead, edit tx)
    check_task_statuses(before, after, edit tx)
    check_ledger(before, after, is_lead, edit tx)

    // This one has to stay here. A function only leaves its helpers' `proved require` lines for the
    // routes to prove if it has such a line itself.
    if not tx.skips_proof {
      proved require if before.ledger.matches_replay() { after.ledger.matches_replay() }
    }
  }
}
