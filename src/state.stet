// The stored data, and the rules that every change to it has to follow.
import server/saved_state { Tx }
import server/store

// The accounts library's role for the admin, who decides everyone's role on the board.
pub const admin_role = 1

// Someone who has left is `former`. Their row stays, since the board's history names them.
pub type Role = junior | mentor | lead | former

pub data Person { name: Text, role: Role }

pub type State {
  pub people: store.Table<Text, Person> = store.Table(),  // by account id
}

pub State is store.Tables

pub const database = saved_state.Database<State>.new()

pub State is saved_state.Stored {
  keeps_members = true

  // This runs after every change, whichever route made it. If a rule is broken, nothing is saved.
  fn rules(before: State, after: State, edit tx: Tx) {
    // A new table won't compile until it's listed here.
    State { people } = after

    by_admin = people.all_changes(before.people, (_, _, _) => tx.role >= admin_role)
    tx.guard_rule("only the admin gives out roles", by_admin)
  }
}
