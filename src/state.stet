// The stored data, and the rules that every change to it follows.
import server/saved_state { Tx }
import server/store
import ./department { Department, max_departments }

// The role that signing in gives a clerk. Everyone else has 0.
pub const clerk_role = 1

pub type State {
  pub departments: store.Table<Text, Department> = store.Table(),  // by name
}

pub State is store.Tables

pub const database = saved_state.Database<State>.new()

pub State is saved_state.Stored {
  // This runs after every change, whichever route made it. If a rule is broken, nothing is saved.
  fn rules(before: State, after: State, edit tx: Tx) {
    State { departments } = after  // A new table won't compile until it's listed here.
    is_clerk = tx.role == clerk_role

    set_by_clerk = is_clerk or departments.all_changes(before.departments, (_, _, _) => false)
    tx.guard_rule("only a clerk sets up departments", set_by_clerk)

    tx.guard_rule(
      "the number of departments is limited",
      departments.size() <= max_departments,
      message: "There are too many departments.",
    )
  }
}
