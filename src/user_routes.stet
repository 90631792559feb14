// A clerk registers applicants and reviewers, and hands out their tokens.
import codec
import error
import json { Json }
import server/auth
import server/http { Request, Response, Staff }
import server/verbs { Verbs }
import ./department { DepartmentName }
import ./paging { Paging }
import ./refusal { Refusal }
import ./state { database }
import ./user { Role, User }
import ./words { Label }

pub fn add_routes(edit router: http.Router<Text>) {
  router.read("GET /users", list)
  router.write("POST /users", register)
  router.write("POST /users/:id/token", replace_token)
  router.write("DELETE /users/:id/token", revoke_token)
}

type RoleName = applicant | reviewer

data UserView is Json { id: Text, name: Text, role: RoleName, department: Text?, has_token: Bool }

fn view(id: Str, user: User) -> UserView {
  department: Text? = if user.role is :reviewer(name) { name } else { none }
  role: RoleName = if user.role is :reviewer(_) { :reviewer } else { :applicant }
  UserView { id, name: user.name, role, department, has_token: user.token_hash is not none }
}

data UserList is Json { users: List<UserView>, next: Text? }

fn list(_: Staff<Text>, request: Request, paging: Paging) -> UserList {
  database.read(request, state => {
    page = state.users.all().page(paging.from, paging.limit, (id, user) => view(id, user))
    UserList { users: page.items, next: page.next }
  })
}

data UserBody is Json { name: Label, role: RoleName, department: DepartmentName? }

fn register(clerk: Staff<Text>, request: Request, new: UserBody) -> Response {
  role: Role = match (new.role, new.department) {
    (:applicant, none) => :applicant
    (:reviewer, some(department)) => :reviewer(department)
    else => fail Refusal.odd_role.to_error()
  }

  token = auth.new_token()
  database.write(request, clerk, (state, tx) => {
    if role is :reviewer(department) and not state.departments.has(department) {
      fail Refusal.unknown_department.to_error()
    }

    id = tx.new_id()
    user = User { name: new.name, role, token_hash: codec.hex(token.hash) }
    state.users.insert(id, user)
    http.json_of(201, view(id, user)).with_token("token", token)
  })
}

// The old token stops working, and the user keeps their applications.
fn replace_token(clerk: Staff<Text>, request: Request, id: Str) -> Response {
  token = auth.new_token()
  database.write(request, clerk, (state, tx) => {
    user = User { ..error.found(state.users.get(id)), token_hash: codec.hex(token.hash) }
    state.users.put(id, user)
    tx.log_after_commit("{tx.user_id} replaced the token of user {id}")
    http.json_of(201, view(id, user)).with_token("token", token)
  })
}

fn revoke_token(clerk: Staff<Text>, request: Request, id: Str) -> Response {
  database.write(request, clerk, (state, tx) => {
    tx.allow_when_full()
    state.users.put(id, User { ..error.found(state.users.get(id)), token_hash: none })
    tx.log_after_commit("{tx.user_id} revoked the token of user {id}")
    http.empty(204)
  })
}
