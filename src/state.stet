// The stored data, and the rules that every change to it has to pass.
import server/saved_state { Tx }
import server/store
import ./care { Helper, Person }

// An account with a lower role sees only what a coordinator has linked it to.
pub const coordinator_role = 1

// The admin is a coordinator who can also appoint and dismiss the others.
pub const admin_role = 2

pub const max_helpers = 1_000
pub const max_people = 1_000

pub type State {
  pub helpers: store.Table<Text, Helper> = store.Table(),
  pub people: store.Table<Text, Person> = store.Table(),
}

pub State is store.Tables

pub const database = saved_state.Database<State>.new()

pub State is saved_state.Stored {
  keeps_members = true

  fn rules(before: State, after: State, edit tx: Tx) {
    // A new table won't compile until it's listed here.
    State { helpers, people } = after

    is_unchanged = helpers.all_changes(before.helpers, (_, _, _) => false)
      and people.all_changes(before.people, (_, _, _) => false)
    tx.guard_rule(
      "only coordinators change the records",
      tx.role >= coordinator_role or is_unchanged,
    )

    tx.guard_rule(
      "the number of helpers is limited",
      helpers.size() <= max_helpers,
      message: "There are too many helpers.",
    )

    tx.guard_rule(
      "the number of people is limited",
      people.size() <= max_people,
      message: "There are too many people.",
    )
  }
}
