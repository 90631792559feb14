// The stored data, and the rules that every change to it follows.
import error
import server/saved_state { Tx }
import server/store
import ./department { Department, max_departments }
import ./user { User }

// The role that signing in gives a clerk. Everyone else has 0.
pub const clerk_role = 1

pub data UserIndexes { token_hash: store.Index<Text> }

pub UserIndexes is store.Indexes<Text, User> {
  fn add_keys(edit self, _id: Text, user: User) {
    if user.token_hash is some(hash) { @token_hash.add_unique(hash) }
  }
}

pub type State {
  pub departments: store.Table<Text, Department> = store.Table(),  // by name
  pub users: store.Table<Text, User, store.InMemory, UserIndexes> = store.Table(),
}

pub State is store.Tables

pub const database = saved_state.Database<State>.new()

pub State is saved_state.Stored {
  // A token may be revoked while a request that used it is still running.
  fn check_caller(self, caller: saved_state.AppUser, _now: Moment) {
    hash = caller.key_hash else return
    if @users.get(caller.id)?.token_hash != hash { fail error.new(401, code: "token_revoked") }
  }

  // This runs after every change, whichever route made it. If a rule is broken, nothing is saved.
  fn rules(before: State, after: State, edit tx: Tx) {
    State { departments, users } = after  // A new table won't compile until it's listed here.
    is_clerk = tx.role == clerk_role

    set_by_clerk = is_clerk or departments.all_changes(before.departments, (_, _, _) => false)
    tx.guard_rule("only a clerk sets up departments", set_by_clerk)

    registered_by_clerk = is_clerk or users.all_changes(before.users, (_, _, _) => false)
    tx.guard_rule("only a clerk registers users and hands out tokens", registered_by_clerk)

    tx.guard_rule(
      "the number of departments is limited",
      departments.size() <= max_departments,
      message: "There are too many departments.",
    )
  }
}
