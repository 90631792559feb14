// Who may see and do what with an application. That table is private to this module, so a handler
// can only reach a row by saying who is asking.
part of state

// Who is asking. Only `State.viewer` makes one.
pub check Viewer { id: Text, standing: Standing }

type Standing = clerk | applicant | reviewer(DepartmentName)

pub fn State.viewer(self, caller: http.SignedIn<Text>) -> Viewer {
  if caller.role == clerk_role { return Viewer { id: caller.id, standing: :clerk } }

  user = @users.get(caller.id) else panic("users are never removed")
  match user.role {
    :applicant => Viewer { id: caller.id, standing: :applicant }
    :reviewer(department) => Viewer { id: caller.id, standing: :reviewer(department) }
  }
}

fn Viewer.may_see(self, application: Application) -> Bool {
  match @standing {
    :clerk => true
    :applicant => application.applicant == @id
    :reviewer(department) => application.concerns(department)
  }
}

fn Viewer.may_take(self, action: Action) -> Bool {
  match action {
    :assign(_) | :charge(_) | :pay(_) | :waive(_) | :issue_permit => @standing is :clerk
    :approve(sign_off) => @standing == :reviewer(sign_off.department)
    :request_corrections(objection) => @standing == :reviewer(objection.department)
    :revise(_) => @standing is :applicant
  }
}

// An application that the viewer may not see gets 404, as if it didn't exist.
pub fn State.application(self, viewer: Viewer, id: Str) -> Application {
  claim if succeeds and viewer.standing is :applicant { result.applicant == viewer.id }

  application = error.found(@applications.get(id))
  if not viewer.may_see(application) { fail error.not_found() }
  application
}

// One page of the applications that the viewer may see, oldest first.
pub fn State.visible_applications<Item: Owned>(
  self,
  viewer: Viewer,
  paging: Paging,
  to_item: fn(Text, Application) -> Item,
) -> store.Page<Item> {
  Paging { from, limit } = paging
  match viewer.standing {
    :clerk => @applications.all().page(from, limit, (id, row) => to_item(id, row))
    :applicant => @applications
      .all_with_key(it => it.applicant, viewer.id)
      .page(from, limit, (id, row) => to_item(id, row))
    :reviewer(department) => @applications
      .all_with_key(it => it.department, department)
      .page(from, limit, (id, row) => to_item(id, row))
  }
}

// Whether this department's reviews belong in the viewer's queue.
pub fn Viewer.follows(self, department: DepartmentName) -> Bool {
  @standing is :clerk or @standing == :reviewer(department)
}

// One page of the applications that are waiting on a department that the viewer follows, oldest
// first. It leaves out those for which `to_item` returns none.
pub fn State.open_applications<Item: Owned>(
  self,
  viewer: Viewer,
  paging: Paging,
  to_item: fn(Text, Application) -> Item?,
) -> store.Page<Item> {
  key: Text = match viewer.standing {
    :clerk => any_department
    :reviewer(department) => department
    :applicant => fail not_allowed()
  }

  @applications.all_with_key(it => it.waiting_on, key).page(paging.from, paging.limit, to_item)
}

// Saves a new application, and returns its id.
pub fn State.submit(edit self, edit tx: Tx, viewer: Viewer, application: Application) -> Text {
  if viewer.standing is not :applicant { fail not_allowed() }
  if @applications.count_by(it => it.applicant, viewer.id) >= max_applications_each {
    fail error.conflict("You have too many applications.", code: "too_many_applications")
  }

  id = tx.new_id()
  @applications.insert(id, application)
  id
}

// Takes the action as the viewer, and returns the application as it then is.
pub fn State.act(edit self, edit tx: Tx, viewer: Viewer, id: Str, action: Action) -> Application {
  var application = @application(viewer, id)
  if not viewer.may_take(action) { fail not_allowed() }
  if action is :assign(assignment) and not @departments.has(assignment.department) {
    fail Refusal.unknown_department.to_error()
  }

  application.apply(action, Signature { by: tx.user_id, at: tx.now }) catch refusal {
    fail refusal.to_error()
  }

  @applications.put(id, application)
  application
}

fn not_allowed() -> error.Error {
  error.forbidden("Your role may not do that.", code: "not_allowed")
}
