// An application for a permit, and `apply`, which takes any step on it. Each kind of step has a
// part in application/, along with what's claimed of it. Nothing here asks who the caller is or
// reads the clock.
part application/answers, application/assignments, application/decisions, application/fees
part application/permit, application/reviews, application/revisions, application/withdrawals

import server/store
import ./action {
  Acceptance, Action, Assignment, Charge, NewWaiver, NewAnswer, NewCorrectionsRequest, NewRejection,
  NewPayment, NewApproval,
}
import ./corrections { Answer, CorrectionsRequest, Rejection }
import ./department { DepartmentName }
import ./fee { Fee, Payment, Waiver }
import ./record_of_requests {
  ends_none, keeps_answers, keeps_records, no_change_keeps_all, rejects_only_for, rejects_none,
}
import ./refusal { Refusal }
import ./review { Approval, Review, adds_rejection }
import ./review_clock { ReviewClock }
import ./sheet { Drawing, Drawings, Revision, Revisions, Sheet, SheetNumber, max_sheets }
import ./signature { Signature }
import ./words { Label, Remark }

pub type Application {
  pub readonly applicant: Text,  // a user's id
  pub readonly address: Label,
  pub readonly description: Remark,
  pub readonly submitted_at: Moment,
  pub readonly sheets: Map<SheetNumber, Sheet>,
  pub readonly reviews: Map<DepartmentName, Review> = Map(),
  pub readonly fees: List<Fee> = [],
  pub readonly permit: Signature? = none,
  // The revision that each sheet had when it was last withdrawn. One that's sent again counts on
  // from there, or a decision on its old drawing would fit the new one.
  pub readonly withdrawn_revisions: Map<SheetNumber, Revision> = Map(),
}
  claim every _, review in @reviews {
    every number in review.sheets { @sheets.has(number) }
  }
  // An approval was signed for the current revision of every sheet that its department has.
  claim every _, review in @reviews {
    if review.stage is :approved(approval) {
      every number in review.sheets {
        approval.revisions.get(number) == @sheets.get(number)?.revision
      }
    }
  }
  // allow(slow-guard): the inner loop is over the departments, and there are at most 50.
  claim if @permit is not none { @deserves_permit() }

pub Application is store.Row

pub fn Application.new(
  applicant: Str,
  address: Label,
  description: Remark,
  drawings: Drawings,
  now: Moment,
) -> Application {
  claim succeeds == every number, _ in drawings { can_be_in_path(number) }
  claim if succeeds {
    every number: SheetNumber { result.sheets.get(number)?.drawing == drawings.get(number) }
  }

  if drawings.any((number, _) => is_dots(number)) { fail Refusal.odd_sheet_number }

  var sheets = Map<SheetNumber, Sheet>()
  for number, drawing in drawings { sheets[number] = Sheet { revision: 1, drawing } }

  Application { applicant, address, description, submitted_at: now, sheets }
}

// Whether the department has any sheets to approve.
pub fn Application.concerns(self, department: DepartmentName) -> Bool {
  @reviews.get(department) is some(review) and review.stage is not :not_required
}

// The department's request for corrections with this number, if it's open.
pub fn Application.request(
  self,
  department: DepartmentName,
  number: Int,
) -> Frozen<CorrectionsRequest>? {
  review = try @reviews.get(department)
  review.requests.get(number)
}

// Whether the step is a fair one. The limits are written out from NOTES.md, and aren't the code's.
pub spec fn Application.allows(self, action: Action) -> Bool {
  @permit is none and match action {
    :assign(assignment) => @allows_assignment(assignment)
    :approve(sent) => @allows_approval(sent)
    :request_corrections(sent) => @allows_request(sent)
    :answer(sent) => @allows_answer(sent)
    :accept_answer(acceptance) => @allows_acceptance(acceptance)
    :reject_answer(sent) => @awaits_ruling(sent.department, sent.request, sent.answer)
    :submit_sheets(submission) => @allows_revision(submission.sheets)
      and every number, _ in submission.sheets { @sheets.has(number) or can_be_in_path(number) }
    :withdraw_sheet(withdrawal) => @allows_withdrawal(withdrawal.sheet)
    :charge(_) => @fees.size < 100
    :pay(sent) => (every byte in sent.reference.bytes { 32 <= byte <= 126 })
      and @fees.get(sent.fee - 1) is some(fee)
      and fee.allows_payment(sent.cents, sent.reference)
    :waive(sent) => @fees.get(sent.fee - 1) is some(fee) and not fee.is_paid_or_waived()
    :issue_permit => @deserves_permit()
  }
}

pub fn Application.apply(edit self, action: Action, signature: Signature) {
  // Every fair step is accepted, and no other is.
  claim succeeds == (old self).allows(action)

  // No step resets a department's clock, or adds to the time that it has used.
  claim every department, was in old @reviews {
    @reviews.get(department)?.clock.used(signature.at) == was.clock.used(signature.at)
  }

  // A department's clock starts from nothing.
  claim every department, review in @reviews {
    (old @reviews).has(department) or review.clock.used(signature.at) == 0s
  }

  // A clock that a step starts or resumes counts every moment from then on, and one that runs
  // through a step isn't touched.
  claim every department, review in @reviews {
    was = (old @reviews).get(department)?.clock else ReviewClock()
    review.clock.counts_on_from(was, signature.at)
  }

  // A sheet is only dropped by its withdrawal, and its drawing only changes along with its
  // revision.
  claim every number, was in old @sheets {
    if @sheets.get(number) is some(sheet) {
      sheet == was or sheet.revision == was.revision + 1
    } else {
      action is :withdraw_sheet(withdrawal) and withdrawal.sheet == number
    }
  }

  // No revision of a sheet is used twice, even if it's withdrawn and sent again.
  claim every number: SheetNumber {
    if @sheets.get(number) is some(sheet) and (old @sheets).get(number) != sheet {
      sheet.revision == (old self).latest_revision(number) + 1
    } else {
      @latest_revision(number) == (old self).latest_revision(number)
    }
  }

  // Only a withdrawal changes the record of withdrawn sheets.
  claim action is :withdraw_sheet(_) or identical(@withdrawn_revisions, old @withdrawn_revisions)

  // A withdrawal reopens exactly the approvals that covered its sheet, and takes nobody's last one.
  claim if succeeds and action is :withdraw_sheet(withdrawal) {
    not @sheets.is_empty() and @has_withdrawn(old self, withdrawal.sheet)
  }

  // An approval only ever comes from its department's sign-off, for the revisions that it named.
  claim every department, review in @reviews {
    if review.stage is :approved(approval) {
      (old @reviews).get(department)?.stage == review.stage
        or (action is :approve(sent)
          and sent.department == department
          and sent.revisions == approval.revisions)
    }
  }

  // No other step makes a department's decision, or ends it while it still applies.
  claim every department, _ in @reviews {
    (action.decided_by() == department and action is not :reject_answer(_))
      or @keeps_decision(old self, department)
  } by {
    untouched_keeps_decision(old self, self, department)
  }

  // Nothing that was asked of the applicant is lost. A request goes on waiting for a sheet until
  // it's revised or taken away with a reason, or the department withdraws the request by its
  // number or accepts its answer.
  claim @still_waits(old self, unless: (department, number, sheet) => {
    (action is :submit_sheets(_)
        and @sheets.get(sheet)?.drawing != (old @sheets).get(sheet)?.drawing)
      or (action is :assign(assignment)
        and assignment.department == department
        and not assignment.sheets.has(sheet)
        and assignment.reason is not none)
      or action.withdraws(department, number)
      or action.accepts(department, number)
  })

  // A decision ends the requests that it withdraws, and leaves the rest just as they were. A new
  // request takes the next number, and none is given back.
  claim if succeeds and action is :approve(sent) {
    @reviews.get(sent.department) is some(review)
      and (old @reviews).get(sent.department) is some(was)
      and review.requests_made == was.requests_made
      and review.withdrew_just(was, sent.withdraws)
  }

  claim if succeeds and action is :request_corrections(sent) {
    @reviews.get(sent.department) is some(review)
      and (old @reviews).get(sent.department) is some(was)
      and review.requests_made == was.requests_made + 1
      and review.withdrew_just(was, sent.withdraws)
  }

  // A decision is recorded as it was given.
  claim if succeeds and action is :approve(sent) {
    @reviews.get(sent.department)?.stage is some(:approved(approval))
      and approval.revisions == sent.revisions
      and approval.signature == signature
  }

  claim if succeeds and action is :request_corrections(sent) { @has_requested(sent, signature) }

  // An answer alone never ends a request, or changes any approval.
  claim if action is :answer(_) {
    (every department, was in old @reviews {
      @reviews.get(department) is some(review)
        and (review.stage == was.stage
          or (was.stage is :awaiting_applicant and review.stage is :in_review))
    }) and ends_none(old @reviews, @reviews)
  }

  // An acceptance ends just its own request, and approves nothing.
  claim if succeeds and action is :accept_answer(acceptance) {
    @has_accepted(old self, acceptance, signature.at)
  }

  // A request that stays open keeps its words, its answers and their rulings. One that ends has an
  // ending to be kept with.
  claim keeps_records(old @reviews, @reviews)
  claim action.ending() is not none or ends_none(old @reviews, @reviews)

  // An answer or a rejection is recorded as it was given, on the request that it names, and no
  // other step changes an open request's answers.
  claim match action {
    :answer(sent) if succeeds => @changed_just(
      old self,
      sent.department,
      sent.request,
      signature.at,
    )
      and @has_answered(old self, sent, signature)
      and rejects_none(old @reviews, @reviews)
    :reject_answer(sent) if succeeds => @changed_just(
      old self,
      sent.department,
      sent.request,
      signature.at,
    )
      and @has_rejected(old self, sent, signature)
      and rejects_only_for(sent.department, old @reviews, @reviews)
    else => keeps_answers(old @reviews, @reviews)
  }

  // A step leaves a department's review just as it was, unless it's about that department.
  claim every department: DepartmentName {
    (old self).involves(action, department)
      or identical(@reviews.get(department), (old @reviews).get(department))
  }

  // Apart from a withdrawal, only an assignment changes which sheets a department has, and it gives
  // just those that it names.
  claim every department: DepartmentName {
    if succeeds and action is :assign(assignment) and assignment.department == department {
      @reviews.get(department)?.sheets == assignment.sheets
    } else {
      action is :withdraw_sheet(_)
        or identical(@reviews.get(department)?.sheets, (old @reviews).get(department)?.sheets)
    }
  }

  // A sheet changes just when a different drawing is sent for it, and it then has that drawing. It
  // goes just when it's withdrawn.
  claim every number: SheetNumber {
    if succeeds and action is :submit_sheets(sent) and (old self).is_revised(number, sent.sheets) {
      @sheets.get(number)?.drawing == sent.sheets.get(number)
    } else if succeeds and action is :withdraw_sheet(withdrawal) and withdrawal.sheet == number {
      not @sheets.has(number)
    } else {
      @sheets.get(number) == (old @sheets).get(number)
    }
  }

  // A fee, a payment or a waiver is never dropped or edited.
  claim every at, was in old @fees { @fees.get(at) is some(fee) and fee.keeps_records_of(was) }

  // A charge adds its fee, with all of it still to pay, and no other step adds one.
  claim if succeeds and action is :charge(charge) {
    @fees.size == (old @fees).size + 1
      and @fees.last() is some(fee)
      and fee.description == charge.description
      and fee.cents == charge.cents
      and fee.payments.is_empty()
      and fee.waiver is none
  } else {
    @fees.size == (old @fees).size
  }

  // A payment is added to the fee that it names, and no fee gains one in any other way.
  claim every at, was in old @fees {
    @fees.get(at) is some(fee)
      and if succeeds and action is :pay(sent) and sent.fee == at + 1 {
        fee.payments
          == was.payments + [Payment { cents: sent.cents, reference: sent.reference, signature }]
      } else {
        fee.payments == was.payments
      }
  }

  // The same goes for a waiver.
  claim every at, was in old @fees {
    @fees.get(at) is some(fee)
      and if succeeds and action is :waive(sent) and sent.fee == at + 1 {
        fee.waiver == Waiver { reason: sent.reason, signature }
      } else {
        fee.waiver == was.waiver
      }
  }

  // What a permit was issued for never changes.
  claim if old @permit is not none { fails and identical(self, old self) }

  // A permit only comes from the step that asks for one.
  claim @permit == if succeeds and action is :issue_permit { some(signature) } else { old @permit }

  // A step that's refused changes nothing.
  claim if fails { identical(self, old self) }

  proof no_change_keeps_all(@reviews)
  @check_input(action)
  if @permit is not none { fail Refusal.already_issued }
  match action {
    :assign(assignment) => @assign(assignment, signature.at)
    :approve(sent) => @approve(sent, signature)
    :request_corrections(sent) => @request_corrections(sent, signature)
    :answer(sent) => @answer(sent, signature)
    :accept_answer(acceptance) => @accept_answer(acceptance, signature.at)
    :reject_answer(sent) => @reject_answer(sent, signature)
    :submit_sheets(submission) => @revise(submission.sheets, signature.at)
    :withdraw_sheet(withdrawal) => @withdraw(withdrawal.sheet, signature.at)
    :charge(charge) => @charge(charge)
    :pay(sent) => @pay(sent, signature)
    :waive(sent) => @waive(sent, signature)
    :issue_permit => @issue_permit(signature)
  }
}

// Refuses text that nothing new may have. Its type can't, since older data has such text.
fn Application.check_input(self, action: Action) {
  // Other characters can hide in pasted text, and make one receipt look like two.
  if action is :pay(sent) and not sent.reference.bytes.all(byte => byte is ' '..='~') {
    fail Refusal.odd_reference
  }

  if action is :submit_sheets(sent)
      and sent.sheets.any((number, _) => is_dots(number) and not @sheets.has(number)) {
    fail Refusal.odd_sheet_number
  }
}
