// Who may see and do what with an application. Applications and their histories are private to this
// module, so a handler can only reach one by saying who is asking.
part of state

// Who is asking. Only `State.look_up` makes one.
pub check Viewer { id: Text, standing: Standing }

type Standing = clerk | applicant | reviewer(DepartmentName)

pub fn State.viewer(self, caller: http.SignedIn<Text>) -> Viewer {
  @look_up(caller.id, caller.role)
}

// Whoever a change is made for. It comes from the change itself, as it does in `State.rules`.
fn State.writer(self, tx: Tx) -> Viewer { @look_up(tx.user_id, tx.role) }

fn State.look_up(self, id: Str, role: Int) -> Viewer {
  claim result.id == id
  claim (result.standing is :clerk) == (role == clerk_role)
  claim match result.standing {
    :clerk => true
    :applicant => @users.row(id)?.role == :applicant
    :reviewer(department) => @users.row(id)?.role == :reviewer(department)
  }

  if role == clerk_role { return Viewer { id, standing: :clerk } }

  user = @users.get(id) else panic("users are never removed")
  match user.role {
    :applicant => Viewer { id, standing: :applicant }
    :reviewer(department) => Viewer { id, standing: :reviewer(department) }
  }
}

fn Viewer.may_see(self, application: Application) -> Bool {
  match @standing {
    :clerk => true
    :applicant => application.applicant == @id
    :reviewer(department) => application.concerns(department)
  }
}

fn Viewer.may_take(self, action: Action) -> Bool {
  match action {
    :assign(_) | :charge(_) | :pay(_) | :waive(_) | :issue_permit => @standing is :clerk
    :approve(sent) => @standing == :reviewer(sent.department)
    :request_corrections(sent) => @standing == :reviewer(sent.department)
    :accept_answer(acceptance) => @standing == :reviewer(acceptance.department)
    :reject_answer(sent) => @standing == :reviewer(sent.department)
    :answer(_) | :submit_sheets(_) | :withdraw_sheet(_) => @standing is :applicant
  }
}

// An application that the viewer may not see gets 404, as if it didn't exist.
pub fn State.application(self, viewer: Viewer, id: Str) -> Application {
  claim succeeds == (@visible_row(viewer, id) is not none)
  claim if succeeds { identical(@applications.row(id), some(result)) }

  application = error.found(@applications.get(id))
  if not viewer.may_see(application) { fail error.not_found() }
  application
}

// One page of the applications that the viewer may see, oldest first.
pub fn State.visible_applications<Item: Owned>(
  self,
  viewer: Viewer,
  paging: Paging,
  to_item: fn(Text, Application) -> Item,
) -> store.Page<Item> {
  claim every item in result.items {
    any id: Text {
      @visible_row(viewer, id) is some(row) and identical(to_item(id, row), item)
    }
  }

  match viewer.standing {
    :clerk => @page_of_visible(viewer, @applications.all(), paging, to_item)
    :applicant => {
      own = @applications.all_with_key(it => it.applicant, viewer.id)
      @page_of_visible(viewer, own, paging, to_item)
    }
    :reviewer(department) => {
      assigned = @applications.all_with_key(it => it.department, department)
      @page_of_visible(viewer, assigned, paging, to_item)
    }
  }
}

// A page and its `next` are cut from a walk that has every visible application and no other, so a
// hidden one isn't even skipped.
fn State.page_of_visible<O: store.Order<Text, Application, store.InMemory>, Item: Owned>(
  self,
  viewer: Viewer,
  take rows: store.Iter<Text, Application, store.InMemory, O>,
  paging: Paging,
  to_item: fn(Text, Application) -> Item,
) -> store.Page<Item> {
  require not rows.has_started
  proved require rows.plan.is_exact and not rows.plan.is_limited
  proved require every id: Text { identical(rows.plan.rows.get(id), @visible_row(viewer, id)) }

  rows.page(paging.from, paging.limit, (id, row) => to_item(id, row))
}

// Whether this department's reviews belong in the viewer's queue.
pub fn Viewer.follows(self, department: DepartmentName) -> Bool {
  claim match @standing {
    :clerk => result
    :reviewer(own) => result == (department == own)
    :applicant => not result
  }

  @standing is :clerk or @standing == :reviewer(department)
}

// One page of the applications that are waiting on a department that the viewer follows, oldest
// first. It leaves out those for which `to_item` returns none.
pub fn State.open_applications<Item: Owned>(
  self,
  viewer: Viewer,
  paging: Paging,
  to_item: fn(Text, Application) -> Item?,
) -> store.Page<Item> {
  @open_rows(viewer).page(paging.from, paging.limit, to_item)
}

fn State.open_rows(
  self,
  viewer: Viewer,
) -> store.Iter<Text, Application, store.InMemory, store.ByIndex<Text>> {
  claim fails == (viewer.standing is :applicant)
  claim if succeeds {
    not result.has_started and result.plan.is_exact and not result.plan.is_limited
  }

  // The walk has every application with a running review that the viewer follows, and no other.
  claim if succeeds {
    every id: Text {
      if @visible_row(viewer, id) is some(row) and any department, review in row.reviews {
        review.stage is :in_review and viewer.follows(department)
      } {
        identical(result.plan.rows.get(id), some(row))
      } else {
        not result.plan.rows.has(id)
      }
    }
  }

  key: Text = match viewer.standing {
    :clerk => any_department
    :reviewer(department) => department
    :applicant => fail not_allowed()
  }

  @applications.all_with_key(it => it.waiting_on, key)
}

// One page of the applications that have a sheet for a clerk to assign, oldest first.
pub fn State.unassigned_applications<Item: Owned>(
  self,
  viewer: Viewer,
  paging: Paging,
  to_item: fn(Text, Application) -> Item,
) -> store.Page<Item> {
  // A full page of the longest lists of sheets is only a few MB, so it isn't cut short.
  @unassigned_rows(viewer)
    .page(paging.from, paging.limit, (id, row) => to_item(id, row), max_bytes: system.no_limit)
}

fn State.unassigned_rows(
  self,
  viewer: Viewer,
) -> store.Iter<Text, Application, store.InMemory, store.ByIndex<Text>> {
  claim succeeds == (viewer.standing is :clerk)
  claim if succeeds {
    not result.has_started and result.plan.is_exact and not result.plan.is_limited
  }

  // The walk has every application with a sheet that no department has, and no other.
  claim if succeeds {
    every id: Text {
      if @applications.row(id) is some(row) and row.has_unassigned_sheet() {
        identical(result.plan.rows.get(id), some(row))
      } else {
        not result.plan.rows.has(id)
      }
    }
  }

  if viewer.standing is not :clerk { fail not_allowed() }
  @applications.all_with_key(it => it.needs_assigning, true)
}

// One page of what has happened to an application, oldest first.
pub fn State.events(self, viewer: Viewer, id: Str, paging: Paging) -> store.Page<Event> {
  claim succeeds == (@visible_row(viewer, id) is not none)
  claim if succeeds {
    every event in result.items {
      any key: (Text, Text) { key.0 == id and identical(@history.row(key), some(event)) }
    }
  }

  _ = @application(viewer, id)
  @history.all().under(id).page(paging.from, paging.limit, (_, event) => event)
}

// One page of an application's requests for corrections, open or ended.
pub fn State.corrections(self, viewer: Viewer, id: Str, paging: Paging) -> store.Page<Listed> {
  claim succeeds == (@visible_row(viewer, id) is not none)

  application = @application(viewer, id)
  after = corrections_list.page_follows(id, paging)
  rows = @ended_requests.all().under(id).after(after.map(last => ("{id}", last.0, last.1)))

  // One more than fits shows whether there's another page.
  ended = rows.limit(paging.limit + 1).to_list().map(((key, row)) => {
    Listed { place: (key.1, key.2), request: row.request, end: row.end }
  })

  corrections_list.page(id, ended + corrections_list.open_after(application, after), paging)
}

// Saves a new application of the caller's, and returns it with its id.
pub fn State.submit(
  edit self,
  edit tx: Tx,
  address: Label,
  description: Remark,
  sheets: Drawings,
) -> (Text, Application) {
  if @writer(tx).standing is not :applicant { fail not_allowed() }

  id = tx.new_id()
  application = Application(tx.user_id, address, description, sheets, tx.now) catch refusal {
    fail refusal.to_error()
  }

  submission: Action = :submit_sheets(Submission { sheets })
  @check_limits(id, submission, signature_of(tx))
  @applications.insert(id, application)
  @record(edit tx, id, submission)
  (id, application)
}

// Takes the action as the caller, and returns the application as it then is.
pub fn State.act(edit self, edit tx: Tx, id: Str, action: Action) -> Application {
  // What's saved is the step's outcome, and no other application is touched.
  claim if succeeds {
    identical(
      result,
      (old self).attempt((old self).writer(old tx), id, action, signature_of(old tx)),
    )
      and identical(@applications.row(id), some(result))
      and @applications.differs_only_at(old @applications, id)
  }

  application = @attempt(@writer(tx), id, action, signature_of(tx))
  @check_limits(id, action, signature_of(tx))
  @save(edit tx, id, application, action)
  application
}

// Returns the application as the action would leave it, or fails with the refusal.
fn State.attempt(
  self,
  viewer: Viewer,
  id: Str,
  action: Action,
  signature: Signature,
) -> Application {
  // A fair step is accepted from the right caller, and from nobody else.
  claim succeeds
    == (@visible_row(viewer, id) is some(was) and was.allows(action) and match action {
      :assign(assignment) =>
        viewer.standing is :clerk and @departments.row(assignment.department) is not none
      :approve(_) | :request_corrections(_) | :accept_answer(_) | :reject_answer(_) =>
        viewer.standing is :reviewer(own) and action.decided_by() == own
      :answer(_) | :submit_sheets(_) | :withdraw_sheet(_) =>
        viewer.standing is :applicant and viewer.id == was.applicant
      :charge(_) | :pay(_) | :waive(_) | :issue_permit => viewer.standing is :clerk
    })

  var application = @application(viewer, id)
  if not viewer.may_take(action) { fail not_allowed() }
  if action is :assign(assignment) and not @departments.has(assignment.department) {
    fail Refusal.unknown_department.to_error()
  }

  application.apply(action, signature) catch refusal { fail refusal.to_error() }
  application
}

fn State.save(edit self, edit tx: Tx, id: Str, application: Application, action: Action) {
  claim if (old @applications).row(id) is some(was)
      and (action.ending() is not none or ends_none(was.reviews, application.reviews)) {
    holds_ended(@ended_requests, id, was.reviews, application.reviews)
  }

  if action.ending() is some(ending) and @applications.get(id) is some(was) {
    keep_ended(edit @ended_requests, id, was, application, End {
      ending,
      signature: signature_of(tx),
    })
  }

  @applications.put(id, application)
  @record(edit tx, id, action)
}

// Keeps the requests for corrections that were open in `was`, and aren't `now`.
fn keep_ended(edit ended: EndedRequests, id: Str, was: Application, now: Application, end: End) {
  claim only_adds(old ended, ended)
  claim every department, review in was.reviews {
    has_ended(ended, id, department, review, now, end)
  }

  for department, review in was.reviews {
    invariant every name, done in was.reviews {
      _rest.has(name) or has_ended(ended, id, name, done, now, end)
    }

    keep_ended_of(edit ended, id, department, review, now, end)
  }
}

fn keep_ended_of(
  edit ended: EndedRequests,
  id: Str,
  department: DepartmentName,
  was: Review,
  now: Application,
  end: End,
) {
  claim only_adds(old ended, ended)
  claim has_ended(ended, id, department, was, now, end)

  for number, request in was.requests {
    invariant every done, asked in was.requests {
      _rest.has(done)
        or now.request(department, done) is not none
        or identical(ended.row((id, department, done)), some(Ended { request: asked, end }))
    }

    if now.request(department, number) is none {
      ended.insert((id, department, number), Ended { request, end })
    }
  }
}

spec fn only_adds(was: EndedRequests, now: EndedRequests) -> Bool {
  every key: (Text, Text, Int) {
    was.row(key) is none or identical(now.row(key), was.row(key))
  }
}

spec fn has_ended(
  ended: EndedRequests,
  id: Str,
  department: DepartmentName,
  was: Review,
  now: Application,
  end: End,
) -> Bool {
  every number, request in was.requests {
    now.request(department, number) is not none
      or identical(ended.row((id, department, number)), some(Ended { request, end }))
  }
}

fn State.record(edit self, edit tx: Tx, id: Str, action: Action) {
  @history.insert((id, tx.new_id()), Event { signature: signature_of(tx), action })
}

fn signature_of(tx: Tx) -> Signature { Signature { by: tx.user_id, at: tx.now } }

fn not_allowed() -> error.Error {
  error.forbidden("Your role may not do that.", code: "not_allowed")
}
