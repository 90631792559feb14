// An application for a permit, and every step that it can take. Nothing here asks who the caller
// is or reads the clock.
import server/store
import ./action {
  Acceptance, Action, Assignment, Charge, NewWaiver, NewAnswer, NewCorrectionsRequest, NewRejection,
  NewPayment, NewApproval,
}
import ./corrections { Answer, CorrectionsRequest, Rejection }
import ./department { DepartmentName }
import ./fee { Fee, Payment, Waiver }
import ./record_of_requests {
  ends_none, keeps_answers, keeps_records, no_change_keeps_all, rejects_only_for, rejects_none,
}
import ./refusal { Refusal }
import ./review { Approval, Review, adds_rejection }
import ./review_clock { ReviewClock }
import ./sheet { Drawing, Drawings, Revision, Revisions, Sheet, SheetNumber, max_sheets }
import ./signature { Signature }
import ./words { Label, Remark }

const max_fees = 100
const max_open_requests = 20  // in each review
const max_answers = 3         // to each request

pub type Application {
  pub readonly applicant: Text,  // a user's id
  pub readonly address: Label,
  pub readonly description: Remark,
  pub readonly submitted_at: Moment,
  pub readonly sheets: Map<SheetNumber, Sheet>,
  pub readonly reviews: Map<DepartmentName, Review> = Map(),
  pub readonly fees: List<Fee> = [],
  pub readonly permit: Signature? = none,
  // The revision that each sheet had when it was last withdrawn. One that's sent again counts on
  // from there, or a decision on its old drawing would fit the new one.
  pub readonly withdrawn_revisions: Map<SheetNumber, Revision> = Map(),
}
  claim every _, review in @reviews {
    every number in review.sheets { @sheets.has(number) }
  }
  // An approval was signed for the current revision of every sheet that its department has.
  claim every _, review in @reviews {
    if review.stage is :approved(approval) {
      every number in review.sheets {
        approval.revisions.get(number) == @sheets.get(number)?.revision
      }
    }
  }
  // allow(slow-guard): the inner loop is over the departments, and there are at most 50.
  claim if @permit is not none { @deserves_permit() }

pub Application is store.Row

// Every sheet has a department, every department with sheets has approved, and every fee is paid
// or waived. The claim above on approvals says that they're current.
spec fn Application.deserves_permit(self) -> Bool {
  (every number, _ in @sheets {
    any _, review in @reviews { review.sheets.has(number) }
  })
    and (every _, review in @reviews { review.sheets.is_empty() or review.stage is :approved(_) })
    and (every fee in @fees { fee.is_paid_or_waived() })
}

pub fn Application.new(
  applicant: Str,
  address: Label,
  description: Remark,
  drawings: Drawings,
  now: Moment,
) -> Application {
  claim succeeds == every number, _ in drawings { can_be_in_path(number) }
  claim if succeeds {
    every number: SheetNumber { result.sheets.get(number)?.drawing == drawings.get(number) }
  }

  if drawings.any((number, _) => is_dots(number)) { fail Refusal.odd_sheet_number }

  var sheets = Map<SheetNumber, Sheet>()
  for number, drawing in drawings { sheets[number] = Sheet { revision: 1, drawing } }

  Application { applicant, address, description, submitted_at: now, sheets }
}

// A sheet is withdrawn by its number in a path, where these would mean a folder.
spec fn can_be_in_path(number: SheetNumber) -> Bool { number != "." and number != ".." }

// The sheet's latest revision, even if it has been withdrawn. It's 0 if it was never sent.
pub fn Application.latest_revision(self, number: SheetNumber) -> Int {
  if @sheets.get(number) is some(sheet) {
    sheet.revision
  } else {
    @withdrawn_revisions.get(number) else 0
  }
}

// Whether the department has any sheets to approve.
pub fn Application.concerns(self, department: DepartmentName) -> Bool {
  @reviews.get(department) is some(review) and review.stage is not :not_required
}

// The department's request for corrections with this number, if it's open.
pub fn Application.request(
  self,
  department: DepartmentName,
  number: Int,
) -> Frozen<CorrectionsRequest>? {
  review = try @reviews.get(department)
  review.requests.get(number)
}

// Whether the step names the department, or revises or withdraws one of its sheets.
spec fn Application.involves(self, action: Action, department: DepartmentName) -> Bool {
  match action {
    :assign(assignment) => assignment.department == department
    :approve(sent) => sent.department == department
    :request_corrections(sent) => sent.department == department
    :answer(sent) => sent.department == department
    :accept_answer(acceptance) => acceptance.department == department
    :reject_answer(sent) => sent.department == department
    :submit_sheets(submission) =>
      @reviews.get(department) is some(review) and @is_affected(review, submission.sheets)
    :withdraw_sheet(withdrawal) =>
      @reviews.get(department) is some(review) and review.sheets.has(withdrawal.sheet)
    :charge(_) | :pay(_) | :waive(_) | :issue_permit => false
  }
}

// Whether the department has no decision that it didn't have in `was`, and keeps the one that it
// had for just as long as that applies.
pub spec fn Application.keeps_decision(self, was: Application, department: DepartmentName) -> Bool {
  review = @reviews.get(department) else return not was.reviews.has(department)
  earlier = was.reviews.get(department)
    else return review.stage is not :approved(_) and review.requests_made == 0
  review.follows_from(earlier, number => @sheets.get(number) != was.sheets.get(number))
}

proof fn untouched_keeps_decision(was: Application, now: Application, department: DepartmentName) {
  claim if identical(now.sheets, was.sheets)
      and identical(now.reviews.get(department), was.reviews.get(department)) {
    now.keeps_decision(was, department)
  }
}

// Whether the department's request with this number is open, and is still waiting for this sheet.
spec fn Application.waits_for(
  self,
  department: DepartmentName,
  number: Int,
  sheet: SheetNumber,
) -> Bool {
  @reviews.get(department) is some(review)
    and review.requests.get(number) is some(request)
    and request.is_outstanding(sheet)
}

// Whether the department's newest request is this one, and is waiting for all that it named.
spec fn Application.has_requested(self, sent: NewCorrectionsRequest, signature: Signature) -> Bool {
  @reviews.get(sent.department) is some(review)
    and review.requests.get(review.requests_made) is some(asked)
    and asked.comment == sent.comment
    and asked.signature == signature
    and asked.answers.is_empty()
    and asked.is_waiting()
    and every number: SheetNumber {
      asked.sheets.has(number) == sent.revisions.has(number)
        and asked.is_outstanding(number) == sent.revisions.has(number)
    }
}

// Whether a step at `now` has left all of the reviews alone but for one open request.
spec fn Application.changed_just(
  self,
  was: Application,
  department: DepartmentName,
  number: Int,
  now: Moment,
) -> Bool {
  @reviews.get(department) is some(review)
    and was.reviews.get(department) is some(earlier)
    and review.changed_just(earlier, number, now)
    and every other: DepartmentName {
      other == department or identical(@reviews.get(other), was.reviews.get(other))
    }
}

spec fn Application.has_accepted(
  self,
  was: Application,
  acceptance: Acceptance,
  now: Moment,
) -> Bool {
  @changed_just(was, acceptance.department, acceptance.request, now)
    and @request(acceptance.department, acceptance.request) is none
    and @reviews.get(acceptance.department) is some(review)
    and was.reviews.get(acceptance.department) is some(earlier)
    and review.lost_only_answered(earlier)
}

// Whether each of these sheets is the department's, at its current revision.
spec fn Application.is_current_for(self, review: Review, seen: Revisions) -> Bool {
  every number, revision in seen {
    review.sheets.has(number) and @sheets.get(number)?.revision == revision
  }
}

// Whether the step is a fair one. The limits are written out from NOTES.md, and aren't the code's.
pub spec fn Application.allows(self, action: Action) -> Bool {
  @permit is none and match action {
    :assign(assignment) => @allows_assignment(assignment)
    :approve(sent) => @allows_approval(sent)
    :request_corrections(sent) => @allows_request(sent)
    :answer(sent) => @allows_answer(sent)
    :accept_answer(acceptance) => @allows_acceptance(acceptance)
    :reject_answer(sent) => @awaits_ruling(sent.department, sent.request, sent.answer)
    :submit_sheets(submission) => @allows_revision(submission.sheets)
      and every number, _ in submission.sheets { @sheets.has(number) or can_be_in_path(number) }
    :withdraw_sheet(withdrawal) => @allows_withdrawal(withdrawal.sheet)
    :charge(_) => @fees.size < 100
    :pay(sent) => (every byte in sent.reference.bytes { 32 <= byte <= 126 })
      and @fees.get(sent.fee - 1) is some(fee)
      and fee.allows_payment(sent.cents, sent.reference)
    :waive(sent) => @fees.get(sent.fee - 1) is some(fee) and not fee.is_paid_or_waived()
    :issue_permit => @deserves_permit()
  }
}

pub fn Application.apply(edit self, action: Action, signature: Signature) {
  // Every fair step is accepted, and no other is.
  claim succeeds == (old self).allows(action)

  // No step resets a department's clock, or adds to the time that it has used.
  claim every department, was in old @reviews {
    @reviews.get(department)?.clock.used(signature.at) == was.clock.used(signature.at)
  }

  // A department's clock starts from nothing.
  claim every department, review in @reviews {
    (old @reviews).has(department) or review.clock.used(signature.at) == 0s
  }

  // A clock that a step starts or resumes counts every moment from then on, and one that runs
  // through a step isn't touched.
  claim every department, review in @reviews {
    was = (old @reviews).get(department)?.clock else ReviewClock()
    review.clock.counts_on_from(was, signature.at)
  }

  // A sheet is only dropped by its withdrawal, and its drawing only changes along with its
  // revision.
  claim every number, was in old @sheets {
    if @sheets.get(number) is some(sheet) {
      sheet == was or sheet.revision == was.revision + 1
    } else {
      action is :withdraw_sheet(withdrawal) and withdrawal.sheet == number
    }
  }

  // No revision of a sheet is used twice, even if it's withdrawn and sent again.
  claim every number: SheetNumber {
    if @sheets.get(number) is some(sheet) and (old @sheets).get(number) != sheet {
      sheet.revision == (old self).latest_revision(number) + 1
    } else {
      @latest_revision(number) == (old self).latest_revision(number)
    }
  }

  // Only a withdrawal changes the record of withdrawn sheets.
  claim action is :withdraw_sheet(_) or identical(@withdrawn_revisions, old @withdrawn_revisions)

  // A withdrawal reopens exactly the approvals that covered its sheet, and takes nobody's last one.
  claim if succeeds and action is :withdraw_sheet(withdrawal) {
    not @sheets.is_empty() and @has_withdrawn(old self, withdrawal.sheet)
  }

  // An approval only ever comes from its department's sign-off, for the revisions that it named.
  claim every department, review in @reviews {
    if review.stage is :approved(approval) {
      (old @reviews).get(department)?.stage == review.stage
        or (action is :approve(sent)
          and sent.department == department
          and sent.revisions == approval.revisions)
    }
  }

  // No other step makes a department's decision, or ends it while it still applies.
  claim every department, _ in @reviews {
    (action.decided_by() == department and action is not :reject_answer(_))
      or @keeps_decision(old self, department)
  } by {
    untouched_keeps_decision(old self, self, department)
  }

  // Nothing that was asked of the applicant is lost. A request goes on waiting for a sheet until
  // it's revised or taken away with a reason, or the department withdraws the request by its
  // number or accepts its answer.
  claim every department: DepartmentName {
    every number: Int {
      every sheet: SheetNumber {
        not (old self).waits_for(department, number, sheet)
          or @waits_for(department, number, sheet)
          or (action is :submit_sheets(_)
            and @sheets.get(sheet)?.drawing != (old @sheets).get(sheet)?.drawing)
          or (action is :assign(assignment)
            and assignment.department == department
            and not assignment.sheets.has(sheet)
            and assignment.reason is not none)
          or action.withdraws(department, number)
          or action.accepts(department, number)
      }
    }
  }

  // A decision ends the requests that it withdraws, and leaves the rest just as they were. A new
  // request takes the next number, and none is given back.
  claim if succeeds and action is :approve(sent) {
    @reviews.get(sent.department) is some(review)
      and (old @reviews).get(sent.department) is some(was)
      and review.requests_made == was.requests_made
      and review.withdrew_just(was, sent.withdraws)
  }

  claim if succeeds and action is :request_corrections(sent) {
    @reviews.get(sent.department) is some(review)
      and (old @reviews).get(sent.department) is some(was)
      and review.requests_made == was.requests_made + 1
      and review.withdrew_just(was, sent.withdraws)
  }

  // A decision is recorded as it was given.
  claim if succeeds and action is :approve(sent) {
    @reviews.get(sent.department)?.stage is some(:approved(approval))
      and approval.revisions == sent.revisions
      and approval.signature == signature
  }

  claim if succeeds and action is :request_corrections(sent) { @has_requested(sent, signature) }

  // An answer alone never ends a request, or changes any approval.
  claim if action is :answer(_) {
    (every department, was in old @reviews {
      @reviews.get(department) is some(review)
        and (review.stage == was.stage
          or (was.stage is :awaiting_applicant and review.stage is :in_review))
    }) and ends_none(old @reviews, @reviews)
  }

  // An acceptance ends just its own request, and approves nothing.
  claim if succeeds and action is :accept_answer(acceptance) {
    @has_accepted(old self, acceptance, signature.at)
  }

  // A request that stays open keeps its words, its answers and their rulings. One that ends has an
  // ending to be kept with.
  claim keeps_records(old @reviews, @reviews)
  claim action.ending() is not none or ends_none(old @reviews, @reviews)

  // An answer or a rejection is recorded as it was given, on the request that it names, and no
  // other step changes an open request's answers.
  claim match action {
    :answer(sent) if succeeds =>
      @has_answered(old self, sent, signature) and rejects_none(old @reviews, @reviews)
    :reject_answer(sent) if succeeds => @has_rejected(old self, sent, signature)
      and rejects_only_for(sent.department, old @reviews, @reviews)
    else => keeps_answers(old @reviews, @reviews)
  }

  // A step leaves a department's review just as it was, unless it's about that department.
  claim every department: DepartmentName {
    (old self).involves(action, department)
      or identical(@reviews.get(department), (old @reviews).get(department))
  }

  // Apart from a withdrawal, only an assignment changes which sheets a department has, and it gives
  // just those that it names.
  claim every department: DepartmentName {
    if succeeds and action is :assign(assignment) and assignment.department == department {
      @reviews.get(department)?.sheets == assignment.sheets
    } else {
      action is :withdraw_sheet(_)
        or identical(@reviews.get(department)?.sheets, (old @reviews).get(department)?.sheets)
    }
  }

  // A sheet changes just when a different drawing is sent for it, and it then has that drawing. It
  // goes just when it's withdrawn.
  claim every number: SheetNumber {
    if succeeds and action is :submit_sheets(sent) and (old self).is_revised(number, sent.sheets) {
      @sheets.get(number)?.drawing == sent.sheets.get(number)
    } else if succeeds and action is :withdraw_sheet(withdrawal) and withdrawal.sheet == number {
      not @sheets.has(number)
    } else {
      @sheets.get(number) == (old @sheets).get(number)
    }
  }

  // A fee, a payment or a waiver is never dropped or edited.
  claim every at, was in old @fees { @fees.get(at) is some(fee) and fee.keeps_records_of(was) }

  // A charge adds its fee, with all of it still to pay, and no other step adds one.
  claim if succeeds and action is :charge(charge) {
    @fees.size == (old @fees).size + 1
      and @fees.last() is some(fee)
      and fee.description == charge.description
      and fee.cents == charge.cents
      and fee.payments.is_empty()
      and fee.waiver is none
  } else {
    @fees.size == (old @fees).size
  }

  // A payment is added to the fee that it names, and no fee gains one in any other way.
  claim every at, was in old @fees {
    @fees.get(at) is some(fee)
      and if succeeds and action is :pay(sent) and sent.fee == at + 1 {
        fee.payments
          == was.payments + [Payment { cents: sent.cents, reference: sent.reference, signature }]
      } else {
        fee.payments == was.payments
      }
  }

  // The same goes for a waiver.
  claim every at, was in old @fees {
    @fees.get(at) is some(fee)
      and if succeeds and action is :waive(sent) and sent.fee == at + 1 {
        fee.waiver == Waiver { reason: sent.reason, signature }
      } else {
        fee.waiver == was.waiver
      }
  }

  // What a permit was issued for never changes.
  claim if old @permit is not none { fails and identical(self, old self) }

  // A permit only comes from the step that asks for one.
  claim @permit == if succeeds and action is :issue_permit { some(signature) } else { old @permit }

  // A step that's refused changes nothing.
  claim if fails { identical(self, old self) }

  proof no_change_keeps_all(@reviews)
  @check_input(action)
  if @permit is not none { fail Refusal.already_issued }
  match action {
    :assign(assignment) => @assign(assignment, signature.at)
    :approve(sent) => @approve(sent, signature)
    :request_corrections(sent) => @request_corrections(sent, signature)
    :answer(sent) => @answer(sent, signature)
    :accept_answer(acceptance) => @accept_answer(acceptance, signature.at)
    :reject_answer(sent) => @reject_answer(sent, signature)
    :submit_sheets(submission) => @revise(submission.sheets, signature.at)
    :withdraw_sheet(withdrawal) => @withdraw(withdrawal.sheet, signature.at)
    :charge(charge) => @charge(charge)
    :pay(sent) => @pay(sent, signature)
    :waive(sent) => @waive(sent, signature)
    :issue_permit => @issue_permit(signature)
  }
}

// Refuses text that nothing new may have. Its type can't, since older data has such text.
fn Application.check_input(self, action: Action) {
  // Other characters can hide in pasted text, and make one receipt look like two.
  if action is :pay(sent) and not sent.reference.bytes.all(byte => byte is ' '..='~') {
    fail Refusal.odd_reference
  }

  if action is :submit_sheets(sent)
      and sent.sheets.any((number, _) => is_dots(number) and not @sheets.has(number)) {
    fail Refusal.odd_sheet_number
  }
}

fn is_dots(number: SheetNumber) -> Bool { number is "." | ".." }

spec fn Application.allows_assignment(self, assignment: Assignment) -> Bool {
  (every number in assignment.sheets { @sheets.has(number) })
    and (assignment.reason is not none or every number: Int {
      every sheet: SheetNumber {
        not @waits_for(assignment.department, number, sheet) or assignment.sheets.has(sheet)
      }
    })
}

fn Application.assign(edit self, assignment: Assignment, now: Moment) {
  require @permit is none

  claim succeeds == (old self).allows_assignment(assignment)
  claim keeps_answers(old @reviews, @reviews)
  claim keeps_records(old @reviews, @reviews)
  claim every each, _ in @reviews { @keeps_decision(old self, each) }
  claim every each: DepartmentName {
    every number: Int {
      every sheet: SheetNumber {
        if (old self).waits_for(each, number, sheet) {
          @waits_for(each, number, sheet)
            or (succeeds and each == assignment.department and not assignment.sheets.has(sheet))
        }
      }
    }
  }

  Assignment { department, sheets, reason } = assignment
  if not sheets.all(number => @sheets.has(number)) { fail Refusal.unknown_sheet }
  if reason is none and @reviews.get(department) is some(review) {
    if not sheets.has_all(review.outstanding()) { fail Refusal.corrections_open }
  }

  @reviews.get_or_insert(department, Review()).assign(sheets, now)
}

// Refuses a decision about a sheet that isn't the department's, or that has been revised since the
// reviewer looked at it.
fn Application.check_seen(self, department: DepartmentName, seen: Revisions) {
  review = @reviews.get(department) else fail Refusal.not_assigned
  if not seen.all((number, _) => review.sheets.has(number)) { fail Refusal.not_assigned }
  if not seen.all((number, revision) => @sheets[number].revision == revision) {
    fail Refusal.out_of_date
  }
}

// Refuses to withdraw a request that has ended, or was never made.
fn check_open(review: Review, withdrawn: Set<Int>) {
  if not withdrawn.all(number => review.requests.has(number)) { fail Refusal.unknown_request }
}

spec fn Application.allows_approval(self, sent: NewApproval) -> Bool {
  @reviews.get(sent.department) is some(review)
    and review.stage is not :approved(_)
    and @is_current_for(review, sent.revisions)
    and (every number in review.sheets { sent.revisions.has(number) })
    and every number: Int {
      (sent.withdraws is some(numbers) and numbers.has(number)) == review.requests.has(number)
    }
}

fn Application.approve(edit self, sent: NewApproval, signature: Signature) {
  require @permit is none

  claim succeeds == (old self).allows_approval(sent)
  claim if fails { identical(self, old self) }
  claim keeps_answers(old @reviews, @reviews)
  claim keeps_records(old @reviews, @reviews)
  claim every each, _ in @reviews {
    each == sent.department or @keeps_decision(old self, each)
  } by {
    untouched_keeps_decision(old self, self, each)
  }

  claim if succeeds {
    @reviews.get(sent.department) is some(review)
      and (old @reviews).get(sent.department) is some(was)
      and review.stage is :approved(approval)
      and approval.revisions == sent.revisions
      and approval.signature == signature
      and not review.clock.is_running()
      and review.clock.used(signature.at) == was.clock.used(signature.at)
      and identical(review.sheets, was.sheets)
      and review.requests_made == was.requests_made
      and review.withdrew_just(was, sent.withdraws)
  }

  claim every other: DepartmentName {
    other == sent.department or identical(@reviews.get(other), (old @reviews).get(other))
  }

  claim every each: DepartmentName {
    every open: Int {
      every sheet: SheetNumber {
        not (old self).waits_for(each, open, sheet)
          or @waits_for(each, open, sheet)
          or (each == sent.department and sent.withdraws is some(numbers) and numbers.has(open))
      }
    }
  }

  NewApproval { department, revisions, withdraws } = sent
  @check_seen(department, revisions)

  edit review = @reviews[department]
  if not review.sheets.all(number => revisions.has(number)) { fail Refusal.out_of_date }
  if review.stage is :approved(_) { fail Refusal.already_approved }

  withdrawn = withdraws else Set()
  check_open(review, withdrawn)
  if not review.requests.all((number, _) => withdrawn.has(number)) { fail Refusal.corrections_open }
  review.approve(Approval { revisions, signature })
}

spec fn Application.allows_request(self, sent: NewCorrectionsRequest) -> Bool {
  @reviews.get(sent.department) is some(review)
    and @is_current_for(review, sent.revisions)
    and (every number: Int {
      not (sent.withdraws is some(numbers) and numbers.has(number)) or review.requests.has(number)
    })
    and review.requests.size - (sent.withdraws?.size else 0) + 1 <= 20
}

fn Application.request_corrections(edit self, sent: NewCorrectionsRequest, signature: Signature) {
  require @permit is none

  claim succeeds == (old self).allows_request(sent)
  claim if fails { identical(self, old self) }
  claim if succeeds { @has_requested(sent, signature) }
  claim keeps_answers(old @reviews, @reviews)
  claim keeps_records(old @reviews, @reviews)
  claim if succeeds {
    @reviews.get(sent.department) is some(review)
      and (old @reviews).get(sent.department) is some(was)
      and identical(review.sheets, was.sheets)
      and review.stage is :awaiting_applicant
      and not review.clock.is_running()
      and review.clock.used(signature.at) == was.clock.used(signature.at)
      and review.requests_made == was.requests_made + 1
      and review.withdrew_just(was, sent.withdraws)
  }

  claim every other: DepartmentName {
    other == sent.department or identical(@reviews.get(other), (old @reviews).get(other))
  }

  claim every each, _ in @reviews {
    each == sent.department or @keeps_decision(old self, each)
  } by {
    untouched_keeps_decision(old self, self, each)
  }

  claim every each: DepartmentName {
    every open: Int {
      every sheet: SheetNumber {
        not (old self).waits_for(each, open, sheet)
          or @waits_for(each, open, sheet)
          or (each == sent.department and sent.withdraws is some(numbers) and numbers.has(open))
      }
    }
  }

  NewCorrectionsRequest { department, revisions, comment, withdraws } = sent
  @check_seen(department, revisions)

  edit review = @reviews[department]
  withdrawn = withdraws else Set()
  check_open(review, withdrawn)
  if review.requests.size - withdrawn.size >= max_open_requests {
    fail Refusal.too_many_corrections
  }

  review.request_corrections(
    CorrectionsRequest(Set.of(revisions.keys()), comment, signature),
    withdrawn,
  )
}

spec fn Application.allows_answer(self, sent: NewAnswer) -> Bool {
  @request(sent.department, sent.request) is some(request)
    and request.is_waiting()
    and request.answers.size < 3
    and if sent.sheets is some(cited) {
      every sheet in cited { @sheets.has(sheet) }
    } else {
      true
    }
}

spec fn adds_answer(was: [Answer], now: [Answer], sent: NewAnswer, signature: Signature) -> Bool {
  now.size == was.size + 1
    and (every at, earlier in was { identical(now[at], earlier) })
    and now.last() is some(answer)
    and answer.comment == sent.comment
    and answer.signature == signature
    and answer.rejection is none
    and every sheet: SheetNumber {
      answer.sheets.has(sheet) == (sent.sheets is some(cited) and cited.has(sheet))
    }
}

spec fn Application.has_answered(
  self,
  was: Application,
  sent: NewAnswer,
  signature: Signature,
) -> Bool {
  opaque
  @changed_just(was, sent.department, sent.request, signature.at)
    and @request(sent.department, sent.request) is some(answered)
    and was.request(sent.department, sent.request) is some(asked)
    and not answered.is_waiting()
    and answered.asks_the_same(asked)
    and adds_answer(asked.answers, answered.answers, sent, signature)
}

fn Application.answer(edit self, sent: NewAnswer, signature: Signature) {
  require @permit is none

  claim succeeds == (old self).allows_answer(sent)
  claim if fails { identical(self, old self) }
  claim every each, _ in @reviews { @keeps_decision(old self, each) } by {
    untouched_keeps_decision(old self, self, each)
  }

  claim keeps_records(old @reviews, @reviews)
  claim ends_none(old @reviews, @reviews)
  claim if succeeds {
    @changed_just(old self, sent.department, sent.request, signature.at)
  }

  claim if succeeds { @has_answered(old self, sent, signature) }
  claim if succeeds { rejects_none(old @reviews, @reviews) }
  claim every each, was in old @reviews {
    @reviews.get(each) is some(review)
      and (review.stage == was.stage
        or (was.stage is :awaiting_applicant and review.stage is :in_review))
  }

  claim every each: DepartmentName {
    every open: Int {
      every sheet: SheetNumber {
        not (old self).waits_for(each, open, sheet) or @waits_for(each, open, sheet)
      }
    }
  }

  NewAnswer { department, request: number, comment, sheets } = sent
  request = @request(department, number) else fail Refusal.unknown_request
  if not request.is_waiting() { fail Refusal.already_answered }

  cited = sheets else Set()
  if not cited.all(sheet => @sheets.has(sheet)) { fail Refusal.unknown_sheet }
  if request.answers.size >= max_answers { fail Refusal.too_many_answers }
  @reviews[department].answer(number, Answer { comment, sheets: cited, signature })
}

// Whether the request is open, and this is its latest answer, which hasn't been rejected.
spec fn Application.awaits_ruling(
  self,
  department: DepartmentName,
  number: Int,
  answer: Int,
) -> Bool {
  @request(department, number) is some(request)
    and answer == request.answers.size
    and request.answers.last() is some(latest)
    and latest.rejection is none
}

// The answer that a reviewer has read. It's refused unless that's the one that awaits a ruling.
fn Application.answer_to_rule_on(
  self,
  department: DepartmentName,
  number: Int,
  seen: Int,
) -> Answer {
  request = @request(department, number) else fail Refusal.unknown_request
  if request.is_waiting() or seen != request.answers.size { fail Refusal.unknown_answer }
  request.answers[seen - 1]
}

// The reviewer has seen the latest answer, and the current revision of each sheet that it cites.
spec fn Application.allows_acceptance(self, acceptance: Acceptance) -> Bool {
  @awaits_ruling(acceptance.department, acceptance.request, acceptance.answer)
    and @reviews.get(acceptance.department) is some(review)
    and @request(acceptance.department, acceptance.request) is some(request)
    and request.answers.last() is some(answer)
    and if acceptance.revisions is some(seen) {
      @is_current_for(review, seen)
        and every sheet: SheetNumber { seen.has(sheet) == answer.sheets.has(sheet) }
    } else {
      answer.sheets.is_empty()
    }
}

fn Application.accept_answer(edit self, acceptance: Acceptance, now: Moment) {
  require @permit is none

  claim succeeds == (old self).allows_acceptance(acceptance)
  claim if fails { identical(self, old self) } else { @has_accepted(old self, acceptance, now) }
  claim keeps_answers(old @reviews, @reviews)
  claim keeps_records(old @reviews, @reviews)
  claim every each, _ in @reviews {
    each == acceptance.department or @keeps_decision(old self, each)
  } by {
    untouched_keeps_decision(old self, self, each)
  }

  claim every each: DepartmentName {
    every open: Int {
      every sheet: SheetNumber {
        not (old self).waits_for(each, open, sheet)
          or @waits_for(each, open, sheet)
          or (each == acceptance.department and open == acceptance.request)
      }
    }
  }

  Acceptance { department, request, answer, revisions } = acceptance
  cited = @answer_to_rule_on(department, request, answer).sheets
  if not @reviews[department].sheets.has_all(cited) { fail Refusal.not_assigned }

  if revisions is some(seen) {
    if not seen.all((sheet, _) => cited.has(sheet)) { fail Refusal.out_of_date }
    if not cited.all(sheet => seen.has(sheet)) { fail Refusal.out_of_date }
    @check_seen(department, seen)
  } else if not cited.is_empty() {
    fail Refusal.out_of_date
  }

  @reviews[department].accept_answer(request, now)
}

spec fn Application.has_rejected(
  self,
  was: Application,
  sent: NewRejection,
  signature: Signature,
) -> Bool {
  opaque
  @changed_just(was, sent.department, sent.request, signature.at)
    and @request(sent.department, sent.request) is some(rejected)
    and was.request(sent.department, sent.request) is some(asked)
    and rejected.is_waiting()
    and rejected.asks_the_same(asked)
    and adds_rejection(asked.answers, rejected.answers, Rejection {
      reason: sent.reason,
      signature,
    })
}

fn Application.reject_answer(edit self, sent: NewRejection, signature: Signature) {
  require @permit is none

  claim succeeds == (old self).awaits_ruling(sent.department, sent.request, sent.answer)
  claim if fails { identical(self, old self) }
  claim every each, _ in @reviews { @keeps_decision(old self, each) } by {
    untouched_keeps_decision(old self, self, each)
  }

  claim keeps_records(old @reviews, @reviews)
  claim ends_none(old @reviews, @reviews)
  claim if succeeds {
    @changed_just(old self, sent.department, sent.request, signature.at)
  }

  claim if succeeds { @has_rejected(old self, sent, signature) }
  claim if succeeds { rejects_only_for(sent.department, old @reviews, @reviews) }

  claim every each: DepartmentName {
    every open: Int {
      every sheet: SheetNumber {
        not (old self).waits_for(each, open, sheet) or @waits_for(each, open, sheet)
      }
    }
  }

  NewRejection { department, request, answer, reason } = sent
  _ = @answer_to_rule_on(department, request, answer)
  @reviews[department].reject_answer(request, Rejection { reason, signature })
}

// Whether `drawings` has a different drawing for this sheet.
spec fn Application.is_revised(self, number: SheetNumber, drawings: Drawings) -> Bool {
  drawings.has(number) and drawings.get(number) != @sheets.get(number)?.drawing
}

// Whether every one of these is a changed drawing of a sheet that an open request is waiting for.
pub fn Application.are_corrections(self, drawings: Drawings) -> Bool {
  claim result == every sheet, _ in drawings {
    @is_revised(sheet, drawings) and any department, review in @reviews {
      any number, _ in review.requests { @waits_for(department, number, sheet) }
    }
  }

  drawings.all((sheet, drawing) => {
    @sheets.get(sheet)?.drawing != drawing
      and @reviews.any((_, review) => review.is_outstanding(sheet))
  })
}

spec fn Application.is_affected(self, review: Review, drawings: Drawings) -> Bool {
  any number in review.sheets { @is_revised(number, drawings) }
}

spec fn Application.allows_revision(self, drawings: Drawings) -> Bool {
  (any number, _ in drawings { @is_revised(number, drawings) })
    and (every number, _ in drawings {
      @latest_revision(number) < 1_000 or not @is_revised(number, drawings)
    })
    and @sheets.size + count_new(@sheets, drawings) <= 1_000
}

spec fn count_new(sheets: Map<SheetNumber, Sheet>, drawings: Map<SheetNumber, Drawing>) -> Int {
  drawings.entry_list().count(entry => not sheets.has(entry.key))
}

fn Application.revise(edit self, drawings: Drawings, now: Moment) {
  require @permit is none

  claim succeeds == (old self).allows_revision(drawings)
  claim keeps_answers(old @reviews, @reviews)
  claim keeps_records(old @reviews, @reviews)
  claim if fails { identical(self, old self) }
  claim every number: SheetNumber {
    if succeeds and (old self).is_revised(number, drawings) {
      @sheets.get(number)?.revision == (old self).latest_revision(number) + 1
    } else {
      @sheets.get(number) == (old @sheets).get(number)
    }
  }

  claim every department: DepartmentName {
    if (old @reviews).get(department) is some(was) {
      @reviews.get(department) is some(review)
        and identical(review.sheets, was.sheets)
        and review.clock.used(now) == was.clock.used(now)
        and review.clock.counts_on_from(was.clock, now)
        and (review.stage is not :approved(_) or identical(review, was))
    } else {
      not @reviews.has(department)
    }
  }

  claim every department, _ in @reviews { @keeps_decision(old self, department) }
  claim every department: DepartmentName {
    every number: Int {
      every sheet: SheetNumber {
        if (old self).waits_for(department, number, sheet) {
          @waits_for(department, number, sheet)
            or @sheets.get(sheet)?.drawing != (old @sheets).get(sheet)?.drawing
        }
      }
    }
  }

  claim if succeeds {
    every number, drawing in drawings { @sheets.get(number)?.drawing == drawing }
  }

  // Exactly the approvals that covered a revised sheet are reopened, and a review that has none of
  // those sheets isn't touched at all.
  claim if succeeds {
    every department, was in old @reviews {
      @reviews.get(department) is some(review)
        and if (old self).is_affected(was, drawings) {
          was.stage is not :approved(_) or review.stage is :in_review
        } else {
          identical(review, was)
        }
    }
  }

  // A department waits until the last of the corrections that have no answer has been sent.
  claim if succeeds {
    every department, was in old @reviews {
      if was.stage is :awaiting_applicant {
        (@reviews.get(department)?.stage is some(:in_review)) == every _, asked in was.requests {
          not asked.is_waiting() or every number, is_outstanding in asked.sheets {
            not is_outstanding or (old self).is_revised(number, drawings)
          }
        }
      }
    }
  }

  changed = drawings.filter((number, drawing) => @sheets.get(number)?.drawing != drawing)
  if changed.is_empty() { fail Refusal.nothing_revised }

  prove every number: SheetNumber { changed.has(number) == @is_revised(number, drawings) }
  prove count_new(@sheets, changed) == count_new(@sheets, drawings)
  sheets = @with_revisions(changed)
  if sheets.size > max_sheets { fail Refusal.too_many_sheets }

  revised = Set.of(changed.keys())
  prove every number: SheetNumber { revised.has(number) == @is_revised(number, drawings) }

  @sheets = sheets
  for _, edit review in @reviews { review.note_revised(revised, now) }
}

// Returns the sheets with each of these drawings as a next revision, or as a new sheet.
fn Application.with_revisions(self, changed: Map<SheetNumber, Drawing>) -> Map<SheetNumber, Sheet> {
  claim fails == any number, _ in changed { @latest_revision(number) == 1_000 }
  claim if succeeds { result.size == @sheets.size + count_new(@sheets, changed) }
  claim if succeeds {
    every number: SheetNumber {
      if changed.get(number) is some(drawing) {
        result.get(number) is some(sheet)
          and sheet.drawing == drawing
          and sheet.revision == @latest_revision(number) + 1
      } else {
        result.get(number) == @sheets.get(number)
      }
    }
  }

  var next = copy @sheets
  for number, drawing in changed {
    invariant every other: SheetNumber {
      if changed.has(other) and not _rest.has(other) {
        next.get(other)?.drawing == changed.get(other)
          and next.get(other)?.revision == @latest_revision(other) + 1
      } else {
        next.get(other) == @sheets.get(other)
      }
    }

    invariant next.size + _rest.entry_list().count(entry => not @sheets.has(entry.key))
      == @sheets.size + count_new(@sheets, changed)

    revision = Revision.of(@latest_revision(number) + 1) else fail Refusal.too_many_revisions
    next[number] = Sheet { revision, drawing }
  }

  next
}

pub spec fn Application.allows_withdrawal(self, sheet: SheetNumber) -> Bool {
  @sheets.has(sheet)
    and (any other, _ in @sheets { other != sheet })
    and (every _, review in @reviews {
      review.sheets.is_empty() or any other in review.sheets { other != sheet }
    })
    and every department: DepartmentName {
      every number: Int { not @waits_for(department, number, sheet) }
    }
}

// Whether each department has lost just this sheet, and any approval that covered it. One that had
// sheets still has some, and its requests for corrections are as they were.
pub spec fn Application.has_withdrawn(self, was: Application, sheet: SheetNumber) -> Bool {
  opaque
  every department: DepartmentName {
    if was.reviews.get(department) is some(earlier) and earlier.sheets.has(sheet) {
      @reviews.get(department) is some(review)
        and (every other: SheetNumber {
          review.sheets.has(other) == (earlier.sheets.has(other) and other != sheet)
        })
        and not review.sheets.is_empty()
        and review.stage == (if earlier.stage is :approved(_) { :in_review } else { earlier.stage })
        and identical(review.requests, earlier.requests)
    } else {
      identical(@reviews.get(department), was.reviews.get(department))
    }
  }
}

fn Application.withdraw(edit self, sheet: SheetNumber, now: Moment) {
  require @permit is none

  claim succeeds == (old self).allows_withdrawal(sheet)
  claim if fails { identical(self, old self) }
  claim if succeeds { not @sheets.is_empty() and @has_withdrawn(old self, sheet) }
  claim keeps_answers(old @reviews, @reviews)
  claim keeps_records(old @reviews, @reviews)
  claim ends_none(old @reviews, @reviews)
  claim every each, _ in @reviews { @keeps_decision(old self, each) }
  claim every number: SheetNumber {
    @latest_revision(number) == (old self).latest_revision(number)
      and @sheets.get(number)
        == if succeeds and number == sheet { none } else { (old @sheets).get(number) }
  }

  claim every department: DepartmentName {
    if (old @reviews).get(department) is some(was) {
      @reviews.get(department) is some(review)
        and identical(review.requests, was.requests)
        and review.clock.used(now) == was.clock.used(now)
        and review.clock.counts_on_from(was.clock, now)
        and (identical(review, was) or (was.sheets.has(sheet) and review.stage is not :approved(_)))
    } else {
      not @reviews.has(department)
    }
  }

  if not @sheets.has(sheet) { fail Refusal.unknown_sheet }
  if @sheets.all((other, _) => other == sheet) { fail Refusal.last_sheet }
  if @reviews.any((_, review) => review.has_only(sheet)) { fail Refusal.last_sheet }

  // Otherwise the applicant could end a request for corrections without meeting it.
  if @reviews.any((_, review) => review.is_outstanding(sheet)) { fail Refusal.sheet_outstanding }

  @withdrawn_revisions[sheet] = @sheets[sheet].revision
  @sheets.retain((other, _) => other != sheet)
  prove every number: SheetNumber {
    @sheets.get(number) == if number == sheet { none } else { (old @sheets).get(number) }
  }

  for _, edit review in @reviews { review.note_withdrawn(sheet, now) }
  prove every department, review in @reviews {
    (old @reviews).get(department) is some(was)
      and every number in review.sheets { was.sheets.has(number) and number != sheet }
  }
}

fn Application.charge(edit self, charge: Charge) {
  require @permit is none

  if @fees.size >= max_fees { fail Refusal.too_many_fees }
  @fees.push(Fee(charge.description, charge.cents))
}

fn Application.pay(edit self, sent: NewPayment, signature: Signature) {
  require @permit is none

  edit fee = @fees.get(sent.fee - 1) else fail Refusal.unknown_fee
  fee.pay(Payment { cents: sent.cents, reference: sent.reference, signature })
}

fn Application.waive(edit self, sent: NewWaiver, signature: Signature) {
  require @permit is none

  edit fee = @fees.get(sent.fee - 1) else fail Refusal.unknown_fee
  fee.waive(Waiver { reason: sent.reason, signature })
}

pub spec fn Application.is_unassigned(self, number: SheetNumber) -> Bool {
  @sheets.has(number) and every _, review in @reviews { not review.sheets.has(number) }
}

pub spec fn Application.has_unassigned_sheet(self) -> Bool {
  any number, _ in @sheets { @is_unassigned(number) }
}

pub fn Application.unassigned_sheets(self) -> List<SheetNumber> {
  claim every number: SheetNumber { result.has(number) == @is_unassigned(number) }
  claim result.is_empty() != @has_unassigned_sheet()

  @sheets.keys().filter(number => not @reviews.any((_, review) => review.sheets.has(number)))
}

// The first reason why the permit has to wait, if there is one.
pub fn Application.permit_refusal(self) -> Refusal? {
  claim (result is none) == @deserves_permit()

  if not @unassigned_sheets().is_empty() { return :sheets_unassigned }
  if not @reviews.all((_, review) => review.stage is :approved(_) | :not_required) {
    return :approvals_outstanding
  }

  if @fees.any(fee => fee.owed() != 0) { return :fees_outstanding }
  none
}

fn Application.issue_permit(edit self, signature: Signature) {
  claim succeeds == (old self).deserves_permit()
  claim if succeeds { @permit == signature }

  if @permit_refusal() is some(refusal) { fail refusal }
  @permit = signature
}
