// An application for a permit, and every step that it can take. Nothing here asks who the caller
// is or reads the clock.
import server/store
import ./action { Action, Objection, SignOff }
import ./department { DepartmentName }
import ./refusal { Refusal }
import ./review { Approval, Corrections, Review }
import ./sheet { Drawings, Revisions, Sheet, SheetNumber }
import ./signature { Signature }
import ./words { Label, Remark }

pub type Application {
  pub readonly applicant: Text,  // a user's id
  pub readonly address: Label,
  pub readonly description: Remark,
  pub readonly submitted_at: Moment,
  pub readonly sheets: Map<SheetNumber, Sheet>,
  pub readonly reviews: Map<DepartmentName, Review> = Map(),
}
  claim every _, review in @reviews {
    every number in review.sheets { @sheets.has(number) }
  }
  // An approval was signed for the current revision of every sheet that its department has.
  claim every _, review in @reviews {
    if review.stage is :approved(approval) {
      every number in review.sheets {
        approval.revisions.get(number) == @sheets.get(number)?.revision
      }
    }
  }

pub Application is store.Row

pub fn Application.new(
  applicant: Str,
  address: Label,
  description: Remark,
  drawings: Drawings,
  now: Moment,
) -> Application {
  var sheets = Map<SheetNumber, Sheet>()
  for number, drawing in drawings { sheets[number] = Sheet { revision: 1, drawing } }

  Application { applicant, address, description, submitted_at: now, sheets }
}

// Whether the department has any sheets to approve.
pub fn Application.concerns(self, department: DepartmentName) -> Bool {
  @reviews.get(department) is some(review) and review.stage is not :not_required
}

pub fn Application.apply(edit self, action: Action, signature: Signature) {
  match action {
    :assign(assignment) => @assign(assignment.department, assignment.sheets, signature.at)
    :approve(sign_off) => @approve(sign_off, signature)
    :request_corrections(objection) => @request_corrections(objection, signature)
  }
}

fn Application.assign(
  edit self,
  department: DepartmentName,
  sheets: Set<SheetNumber>,
  now: Moment,
) {
  if not sheets.all(number => @sheets.has(number)) { fail Refusal.unknown_sheet }
  @reviews.get_or_insert(department, Review()).assign(sheets, now)
}

// Refuses a decision about a sheet that isn't the department's, or that has been revised since the
// reviewer looked at it.
fn Application.check_seen(self, department: DepartmentName, seen: Revisions) {
  review = @reviews.get(department) else fail Refusal.not_assigned
  if not seen.all((number, _) => review.sheets.has(number)) { fail Refusal.not_assigned }
  if not seen.all((number, revision) => @sheets[number].revision == revision) {
    fail Refusal.out_of_date
  }
}

fn Application.approve(edit self, sign_off: SignOff, signature: Signature) {
  SignOff { department, revisions } = sign_off
  @check_seen(department, revisions)

  edit review = @reviews[department]
  if not review.sheets.all(number => revisions.has(number)) { fail Refusal.out_of_date }
  if review.stage is :approved(_) { fail Refusal.already_approved }
  review.approve(Approval { revisions, signature })
}

fn Application.request_corrections(edit self, objection: Objection, signature: Signature) {
  Objection { department, revisions, comment } = objection
  @check_seen(department, revisions)

  outstanding = Set.of(revisions.keys())
  @reviews[department].request_corrections(Corrections { outstanding, comment, signature })
}
