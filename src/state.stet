// The stored data, and the rules that every change to it follows. The applications and their
// histories are private to this module, so a handler can only reach one by saying who is asking.
// Keep handlers out of it and its parts.
part state/ended_requests, state/indexes, state/limits, state/privacy_proof, state/reading
part state/roles, state/rules, state/saving

import error
import settings
import system
import time
import server/http
import server/saved_state { Tx }
import server/store
import ./action { Action, Event, Submission }
import ./application { Application }
import ./corrections { End, Ended, EndedRequests }
import ./corrections_list { Listed }
import ./department { Department, DepartmentName, max_departments }
import ./paging { Paging }
import ./save_checks { Author }
import ./record_of_requests { ends_none, holds_ended }
import ./refusal { Refusal }
import ./review { Review }
import ./sheet { Drawings }
import ./signature { Signature }
import ./user { User }
import ./words { Label, Remark }

// The role that signing in gives a clerk. Everyone else has 0.
pub const clerk_role = 1

pub type State {
  pub departments: store.Table<Text, Department> = store.Table(),  // by name
  pub users: store.Table<Text, User, store.InMemory, UserIndexes> = store.Table(),
  applications: store.Table<Text, Application, store.InMemory, ApplicationIndexes> = store.Table(),
  // by application, and then in order
  history: store.Table<(Text, Text), Event, store.InMemory, EventIndexes> = store.Table(),
  // The requests for corrections that have ended, by application, department and number. Nothing
  // limits how many there are, so they aren't in the application, which each step saves again.
  ended_requests: EndedRequests = store.Table(),
}

pub State is store.Tables

pub const database = saved_state.Database<State>.new()
