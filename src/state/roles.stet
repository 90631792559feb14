// Who is asking, which applications they may see, and which steps they may take.
part of state

// Who is asking. Only `State.look_up` makes one.
pub check Viewer { id: Text, standing: Standing }

type Standing = clerk | applicant | reviewer(DepartmentName)

pub fn State.viewer(self, caller: http.SignedIn<Text>) -> Viewer {
  @look_up(caller.id, caller.role)
}

// Whoever a change is made for. It comes from the change itself, as it does in `State.rules`.
fn State.writer(self, tx: Tx) -> Viewer { @look_up(tx.user_id, tx.role) }

fn State.look_up(self, id: Str, role: Int) -> Viewer {
  claim result.id == id
  claim (result.standing is :clerk) == (role == clerk_role)
  claim match result.standing {
    :clerk => true
    :applicant => @users.row(id)?.role == :applicant
    :reviewer(department) => @users.row(id)?.role == :reviewer(department)
  }

  if role == clerk_role { return Viewer { id, standing: :clerk } }

  user = @users.get(id) else panic("users are never removed")
  match user.role {
    :applicant => Viewer { id, standing: :applicant }
    :reviewer(department) => Viewer { id, standing: :reviewer(department) }
  }
}

fn Viewer.may_see(self, application: Application) -> Bool {
  match @standing {
    :clerk => true
    :applicant => application.applicant == @id
    :reviewer(department) => application.concerns(department)
  }
}

// Whether this department's reviews belong in the viewer's queue.
pub fn Viewer.follows(self, department: DepartmentName) -> Bool {
  claim match @standing {
    :clerk => result
    :reviewer(own) => result == (department == own)
    :applicant => not result
  }

  @standing is :clerk or @standing == :reviewer(department)
}

fn Viewer.may_take(self, action: Action) -> Bool {
  match action {
    :assign(_) | :charge(_) | :pay(_) | :waive(_) | :issue_permit => @standing is :clerk
    :approve(sent) => @standing == :reviewer(sent.department)
    :request_corrections(sent) => @standing == :reviewer(sent.department)
    :accept_answer(acceptance) => @standing == :reviewer(acceptance.department)
    :reject_answer(sent) => @standing == :reviewer(sent.department)
    :answer(_) | :submit_sheets(_) | :withdraw_sheet(_) => @standing is :applicant
  }
}
