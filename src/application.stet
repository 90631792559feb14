// An application for a permit, and every step that it can take. Nothing here asks who the caller
// is or reads the clock.
import server/store
import ./action { Action }
import ./department { DepartmentName }
import ./refusal { Refusal }
import ./review { Review }
import ./sheet { Drawings, Sheet, SheetNumber }
import ./words { Label, Remark }

pub type Application {
  pub readonly applicant: Text,  // a user's id
  pub readonly address: Label,
  pub readonly description: Remark,
  pub readonly submitted_at: Moment,
  pub readonly sheets: Map<SheetNumber, Sheet>,
  pub readonly reviews: Map<DepartmentName, Review> = Map(),
}
  claim every _, review in @reviews {
    every number in review.sheets { @sheets.has(number) }
  }

pub Application is store.Row

pub fn Application.new(
  applicant: Str,
  address: Label,
  description: Remark,
  drawings: Drawings,
  now: Moment,
) -> Application {
  var sheets = Map<SheetNumber, Sheet>()
  for number, drawing in drawings { sheets[number] = Sheet { revision: 1, drawing } }

  Application { applicant, address, description, submitted_at: now, sheets }
}

// Whether the department has any sheets to approve.
pub fn Application.concerns(self, department: DepartmentName) -> Bool {
  @reviews.get(department) is some(review) and review.stage is not :not_required
}

pub fn Application.apply(edit self, action: Action, now: Moment) {
  match action {
    :assign(assignment) => @assign(assignment.department, assignment.sheets, now)
  }
}

fn Application.assign(
  edit self,
  department: DepartmentName,
  sheets: Set<SheetNumber>,
  now: Moment,
) {
  if not sheets.all(number => @sheets.has(number)) { fail Refusal.unknown_sheet }
  @reviews.get_or_insert(department, Review()).assign(sheets, now)
}
