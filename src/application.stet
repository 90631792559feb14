// An application for a permit, and `apply`, which takes any step on it. Each kind of step has a
// part in application/, along with what's claimed of it. Nothing here asks who the caller is or
// reads the clock.
part application/answers, application/assignments, application/decisions, application/fees
part application/permit, application/reviews, application/revisions, application/withdrawals

import server/store
import ./action {
  Acceptance, Action, Assignment, Charge, NewAnswer, NewApproval, NewCorrectionsRequest, NewPayment,
  NewRejection, NewWaiver,
}
import ./corrections { Answer, CorrectionsRequest, Rejection }
import ./department { DepartmentName }
import ./fee { Fee, Payment, Waiver }
import ./record_of_requests {
  ends_none, keeps_answers, keeps_records, no_change_keeps_all, rejects_none, rejects_only_for,
}
import ./refusal { Refusal }
import ./review { Approval, Review, adds_rejection }
import ./review_clock { ReviewClock }
import ./sheet { Drawing, Drawings, Revision, Revisions, Sheet, SheetNumber, max_sheets }
import ./signature { Signature }
import ./words { Label, Remark }

pub type Application {
  pub readonly applicant: Text,  // a user's id
  pub readonly address: Label,
  pub readonly description: Remark,
  pub readonly submitted_at: Moment,
  pub readonly sheets: Map<SheetNumber, Sheet>,
  pub readonly reviews: Map<DepartmentName, Review> = Map(),
  pub readonly fees: List<Fee> = [],
  pub readonly permit: Signature? = none,
  // The revision that each sheet had when it was last withdrawn. One that's sent again counts on
  // from there, or a decision on its old drawing would fit the new one.
  pub readonly withdrawn_revisions: Map<SheetNumber, Revision> = Map(),
}
  claim every _, review in @reviews {
    every number in review.sheets { @sheets.has(number) }
  }
  // An approval was signed for the current revision of every sheet that its department has.
  claim every _, review in @reviews {
    if review.stage is :approved(approval) {
      every number in review.sheets {
        approval.revisions.get(number) == @sheets.get(number)?.revision
      }
    }
  }
  // allow(slow-guard): the inner loop is over the departments, and there are at most 50.
  claim if @permit is not none { @deserves_permit() }

pub Application is store.Row

pub fn Application.new(
  applicant: Str,
  address: Label,
  description: Remark,
  drawings: Drawings,
  now: Moment,
) -> Application {
  claim succeeds == every number, _ in drawings { can_be_in_path(number) }
  claim if succeeds {
    every number: SheetNumber { result.sheets.get(number)?.drawing == drawings.get(number) }
  }

  if drawings.any((number, _) => is_dots(number)) { fail Refusal.odd_sheet_number }

  var sheets = Map<SheetNumber, Sheet>()
  for number, drawing in drawings { sheets[number] = Sheet { revision: 1, drawing } }

  Application { applicant, address, description, submitted_at: now, sheets }
}

// Whether the department has any sheets to approve.
pub fn Application.concerns(self, department: DepartmentName) -> Bool {
  @reviews.get(department) is some(review) and review.stage is not :not_required
}

// The department's request for corrections with this number, if it's open.
pub fn Application.request(
  self,
  department: DepartmentName,
  number: Int,
) -> Frozen<CorrectionsRequest>? {
  review = try @reviews.get(department)
  review.requests.get(number)
}

// Whether the step is a fair one. The limits in these are written out from NOTES.md, and aren't the
// code's.
pub spec fn Application.allows(self, action: Action) -> Bool {
  @permit is none and match action {
    :assign(assignment) => @allows_assignment(assignment)
    :approve(sent) => @allows_approval(sent)
    :request_corrections(sent) => @allows_request(sent)
    :answer(sent) => @allows_answer(sent)
    :accept_answer(acceptance) => @allows_acceptance(acceptance)
    :reject_answer(sent) => @awaits_ruling(sent.department, sent.request, sent.answer)
    :submit_sheets(submission) =>
      @allows_numbers(submission.sheets) and @allows_revision(submission.sheets)
    :withdraw_sheet(withdrawal) => @allows_withdrawal(withdrawal.sheet)
    :charge(_) => @allows_charge()
    :pay(sent) => @allows_payment(sent)
    :waive(sent) => @allows_waiver(sent)
    :issue_permit => @deserves_permit()
  }
}

pub fn Application.apply(edit self, action: Action, signature: Signature) {
  // Every fair step is accepted, and no other is.
  claim succeeds == (old self).allows(action)

  // A step that's refused changes nothing.
  claim if fails { identical(self, old self) }

  // One that's accepted does what was asked, and no more. Each of these is in the part for the
  // steps that it's about, and also says what every other step has to leave alone.
  claim if succeeds { @sheets_follow_from(old self, action) }
  claim if succeeds { @withdrawals_follow_from(old self, action) }
  claim if succeeds { @assignments_follow_from(old self, action) }
  claim if succeeds { @decisions_follow_from(old self, action, signature) } by {
    untouched_keeps_decisions(old self, self)
  }

  claim if succeeds { @answers_follow_from(old self, action, signature) }
  claim if succeeds { @fees_follow_from(old self, action, signature) }
  claim if succeeds { @permit_follows_from(old self, action, signature) }

  // These are about every kind of step, and are in application/reviews.stet.
  claim if succeeds { @reviews_follow_from(old self, action) }
  claim if succeeds { @requests_follow_from(old self, action) }
  claim if succeeds { @clocks_follow_from(old self, signature.at) }

  proof no_change_keeps_all(@reviews)

  // Older data has text that nothing new may have, so its type can't refuse it.
  if action is :pay(sent) { check_reference(sent.reference) }
  if action is :submit_sheets(submission) { @check_numbers(submission.sheets) }

  if @permit is not none { fail Refusal.already_issued }
  match action {
    :assign(assignment) => @assign(assignment, signature.at)
    :approve(sent) => @approve(sent, signature)
    :request_corrections(sent) => @request_corrections(sent, signature)
    :answer(sent) => @answer(sent, signature)
    :accept_answer(acceptance) => @accept_answer(acceptance, signature.at)
    :reject_answer(sent) => @reject_answer(sent, signature)
    :submit_sheets(submission) => @revise(submission.sheets, signature.at)
    :withdraw_sheet(withdrawal) => @withdraw(withdrawal.sheet, signature.at)
    :charge(charge) => @charge(charge)
    :pay(sent) => @pay(sent, signature)
    :waive(sent) => @waive(sent, signature)
    :issue_permit => @issue_permit(signature)
  }
}
