// A clerk assigns sheets to departments, which then review them. The applicant may answer their
// requests for corrections, and they rule on each answer.
import json { Json }
import server/http { Request, Response, SignedIn, Staff }
import server/verbs { Verbs }
import ./acting { act, act_as_clerk }
import ./action {
  Acceptance, Assignment, NewAnswer, NewApproval, NewCorrectionsRequest, NewRejection,
}
import ./corrections { Cited }
import ./department { DepartmentName }
import ./sheet { Revisions, SheetNumber }
import ./words { Remark }

pub fn add_routes(edit router: http.Router<Text>) {
  router.write("PUT /applications/:id/reviews/:department", assign)
  router.write("POST /applications/:id/reviews/:department/approval", approve)
  router.write("POST /applications/:id/reviews/:department/corrections", request_corrections)
  router.write("POST /applications/:id/reviews/:department/corrections/:number/answer", answer)
  router.write("POST /applications/:id/reviews/:department/corrections/:number/acceptance", accept)
  router.write("POST /applications/:id/reviews/:department/corrections/:number/rejection", reject)
}

data AssignmentBody is Json { sheets: Set<SheetNumber>, reason: Remark? }

fn assign(
  clerk: Staff<Text>,
  request: Request,
  id: Str,
  department: DepartmentName,
  list: AssignmentBody,
) -> Response {
  act(http.caller_of_staff(clerk), request, id, :assign(Assignment {
    department,
    sheets: list.sheets,
    reason: list.reason,
  }))
}

data ApprovalBody is Json { revisions: Revisions, withdraws: Set<Int>? }

fn approve(
  caller: SignedIn<Text>,
  request: Request,
  id: Str,
  department: DepartmentName,
  new: ApprovalBody,
) -> Response {
  ApprovalBody { revisions, withdraws } = new
  act(caller, request, id, :approve(NewApproval { department, revisions, withdraws }))
}

data CorrectionsRequestBody is Json { revisions: Revisions, comment: Remark, withdraws: Set<Int>? }

fn request_corrections(
  caller: SignedIn<Text>,
  request: Request,
  id: Str,
  department: DepartmentName,
  new: CorrectionsRequestBody,
) -> Response {
  CorrectionsRequestBody { revisions, comment, withdraws } = new
  sent = NewCorrectionsRequest { department, revisions, comment, withdraws }
  act(caller, request, id, :request_corrections(sent))
}

data AnswerBody is Json { comment: Remark, sheets: Cited? }

fn answer(
  caller: SignedIn<Text>,
  request: Request,
  id: Str,
  department: DepartmentName,
  number: Int,
  new: AnswerBody,
) -> Response {
  AnswerBody { comment, sheets } = new
  act(caller, request, id, :answer(NewAnswer { department, request: number, comment, sheets }))
}

data AcceptanceBody is Json { answer: Int, revisions: Revisions? }

fn accept(
  caller: SignedIn<Text>,
  request: Request,
  id: Str,
  department: DepartmentName,
  number: Int,
  new: AcceptanceBody,
) -> Response {
  acceptance = Acceptance {
    department,
    request: number,
    answer: new.answer,
    revisions: new.revisions,
  }

  act(caller, request, id, :accept_answer(acceptance))
}

data RejectionBody is Json { answer: Int, reason: Remark }

fn reject(
  caller: SignedIn<Text>,
  request: Request,
  id: Str,
  department: DepartmentName,
  number: Int,
  new: RejectionBody,
) -> Response {
  sent = NewRejection { department, request: number, answer: new.answer, reason: new.reason }
  act(caller, request, id, :reject_answer(sent))
}
