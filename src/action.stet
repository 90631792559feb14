// The steps that people take on an application. Each is saved in its history, and shown there as
// it is here. A step's `NewAnswer` becomes the application's `Answer`, and so on for the others.
import json { Json }
import ./corrections { Cited, Ending }
import ./department { DepartmentName }
import ./fee { Cents }
import ./sheet { Drawings, Revisions, SheetNumber }
import ./signature { Signature }
import ./words { Label, Remark }

pub type Action =
  | assign(Assignment)
  | approve(NewApproval)
  | request_corrections(NewCorrectionsRequest)
  | answer(NewAnswer)
  | accept_answer(Acceptance)
  | reject_answer(NewRejection)
  | submit_sheets(Submission)
  | withdraw_sheet(Withdrawal)
  | charge(Charge)
  | pay(NewPayment)
  | waive(NewWaiver)
  | issue_permit

pub Action is Json { tag = :member("type") }

// The department whose decision or ruling this is, if it's one.
pub spec fn Action.decided_by(self) -> DepartmentName? {
  match self {
    :approve(sent) => sent.department
    :request_corrections(sent) => sent.department
    :accept_answer(acceptance) => acceptance.department
    :reject_answer(sent) => sent.department
    :assign(_)
      | :answer(_)
      | :submit_sheets(_)
      | :withdraw_sheet(_)
      | :charge(_)
      | :pay(_)
      | :waive(_)
      | :issue_permit => none
  }
}

// Whether this is the department's own decision, and it withdraws the request with this number.
pub spec fn Action.withdraws(self, department: DepartmentName, number: Int) -> Bool {
  @decided_by() == department and match self {
    :approve(sent) => sent.withdraws is some(numbers) and numbers.has(number)
    :request_corrections(sent) => sent.withdraws is some(numbers) and numbers.has(number)
    :assign(_)
      | :answer(_)
      | :accept_answer(_)
      | :reject_answer(_)
      | :submit_sheets(_)
      | :withdraw_sheet(_)
      | :charge(_)
      | :pay(_)
      | :waive(_)
      | :issue_permit => false
  }
}

// Whether this accepts an answer to the department's request with this number.
pub spec fn Action.accepts(self, department: DepartmentName, number: Int) -> Bool {
  self is :accept_answer(acceptance)
    and acceptance.department == department
    and acceptance.request == number
}

// What becomes of a request for corrections that this step ends, if it can end one.
pub fn Action.ending(self) -> Ending? {
  match self {
    :assign(_) => :removed
    :approve(_) | :request_corrections(_) => :withdrawn
    :accept_answer(_) => :accepted
    :submit_sheets(_) => :revised
    :answer(_)
      | :reject_answer(_)
      | :withdraw_sheet(_)
      | :charge(_)
      | :pay(_)
      | :waive(_)
      | :issue_permit => none
  }
}

pub data Event { signature: Signature, action: Action }

// It takes a `reason` to leave out a sheet that the department is waiting for.
pub data Assignment { department: DepartmentName, sheets: Set<SheetNumber>, reason: Remark? = none }

// `revisions` has every sheet that's assigned to the department. `withdraws` has the numbers of its
// requests for corrections that this ends.
pub data NewApproval {
  department: DepartmentName,
  revisions: Revisions,
  withdraws: Set<Int>? = none,
}

// `revisions` has just the sheets that need correcting. `withdraws` is as in a NewApproval.
pub data NewCorrectionsRequest {
  department: DepartmentName,
  revisions: Revisions,
  comment: Remark,
  withdraws: Set<Int>? = none,
}

// The applicant's answer to the department's request with this number.
pub data NewAnswer {
  department: DepartmentName,
  request: Int,
  comment: Remark,
  sheets: Cited? = none,
}

// `answer` is the number of the answer that the reviewer read. `revisions` has just the sheets that
// it cites, if there are any.
pub data Acceptance {
  department: DepartmentName,
  request: Int,
  answer: Int,
  revisions: Revisions? = none,
}

// `answer` is as in an Acceptance.
pub data NewRejection { department: DepartmentName, request: Int, answer: Int, reason: Remark }

// Sheets that are new or revised. It may repeat unchanged ones too.
pub data Submission { sheets: Drawings }

pub data Withdrawal { sheet: SheetNumber }

// An application's fees are numbered from 1, in the order that they were charged.
pub type FeeNumber = Int where it >= 1

pub data Charge { description: Label, cents: Cents }
pub data NewPayment { fee: FeeNumber, cents: Cents, reference: Label }
pub data NewWaiver { fee: FeeNumber, reason: Remark }
