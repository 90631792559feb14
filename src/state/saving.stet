// Saving a submission or a step. These are the only ways in which an application changes.
part of state

// Saves a new application of the caller's, and returns it with its id.
pub fn State.submit(
  edit self,
  edit tx: Tx,
  address: Label,
  description: Remark,
  sheets: Drawings,
) -> (Text, Application) {
  if @writer(tx).standing is not :applicant { fail Refusal.not_allowed.to_error() }

  id = tx.new_id()
  application = Application(tx.user_id, address, description, sheets, tx.now) catch refusal {
    fail refusal.to_error()
  }

  @check_submission_limits(sheets, signature_of(tx))
  @applications.insert(id, application)
  @record(edit tx, id, :submit_sheets(Submission { sheets }))
  (id, application)
}

// Takes the action as the caller, and returns the application as it then is.
pub fn State.act(edit self, edit tx: Tx, id: Str, action: Action) -> Application {
  // What's saved is the step's outcome, and no other application is touched.
  claim if succeeds {
    identical(
      result,
      (old self).attempt((old self).writer(old tx), id, action, signature_of(old tx)),
    )
      and identical(@applications.row(id), some(result))
      and @applications.differs_only_at(old @applications, id)
  }

  application = @attempt(@writer(tx), id, action, signature_of(tx))
  @check_step_limits(id, action, signature_of(tx))
  @save(edit tx, id, application, action)
  application
}

// Returns the application as the action would leave it, or fails with the refusal.
fn State.attempt(
  self,
  viewer: Viewer,
  id: Str,
  action: Action,
  signature: Signature,
) -> Application {
  // A fair step is accepted from the right caller, and from nobody else.
  claim succeeds
    == (@visible_row(viewer, id) is some(was) and was.allows(action) and match action {
      :assign(assignment) =>
        viewer.standing is :clerk and @departments.row(assignment.department) is not none
      :approve(_) | :request_corrections(_) | :accept_answer(_) | :reject_answer(_) =>
        viewer.standing is :reviewer(own) and action.decided_by() == own
      :answer(_) | :submit_sheets(_) | :withdraw_sheet(_) =>
        viewer.standing is :applicant and viewer.id == was.applicant
      :charge(_) | :pay(_) | :waive(_) | :issue_permit => viewer.standing is :clerk
    })

  var application = @application(viewer, id)
  if not viewer.may_take(action) { fail Refusal.not_allowed.to_error() }
  if action is :assign(assignment) and not @departments.has(assignment.department) {
    fail Refusal.unknown_department.to_error()
  }

  application.apply(action, signature) catch refusal { fail refusal.to_error() }
  application
}

fn State.save(edit self, edit tx: Tx, id: Str, application: Application, action: Action) {
  claim if (old @applications).row(id) is some(was)
      and (action.ending() is not none or ends_none(was.reviews, application.reviews)) {
    holds_ended(@ended_requests, id, was.reviews, application.reviews)
  }

  if action.ending() is some(ending) and @applications.get(id) is some(was) {
    keep_ended(edit @ended_requests, id, was, application, End {
      ending,
      signature: signature_of(tx),
    })
  }

  @applications.put(id, application)
  @record(edit tx, id, action)
}

fn State.record(edit self, edit tx: Tx, id: Str, action: Action) {
  @history.insert((id, tx.new_id()), Event { signature: signature_of(tx), action })
}

fn signature_of(tx: Tx) -> Signature { Signature { by: tx.user_id, at: tx.now } }
