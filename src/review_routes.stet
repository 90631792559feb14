// A clerk assigns sheets to departments, which then review them. The applicant may answer their
// requests for corrections, and they rule on each answer.
import json { Json }
import server/http { Request, Response, SignedIn, Staff }
import server/verbs { Verbs }
import ./acting { act, act_as_clerk }
import ./action { Acceptance, Assignment, Explanation, Objection, Rebuttal, SignOff }
import ./corrections { Cited }
import ./department { DepartmentName }
import ./sheet { Revisions, SheetNumber }
import ./words { Remark }

pub fn add_routes(edit router: http.Router<Text>) {
  router.write("PUT /applications/:id/reviews/:department", assign)
  router.write("POST /applications/:id/reviews/:department/approval", approve)
  router.write("POST /applications/:id/reviews/:department/corrections", request_corrections)
  router.write("POST /applications/:id/reviews/:department/corrections/:number/answer", answer)
  router.write("POST /applications/:id/reviews/:department/corrections/:number/acceptance", accept)
  router.write("POST /applications/:id/reviews/:department/corrections/:number/rejection", reject)
}

data SheetList is Json { sheets: Set<SheetNumber>, reason: Remark? }

fn assign(
  clerk: Staff<Text>,
  request: Request,
  id: Str,
  department: DepartmentName,
  list: SheetList,
) -> Response {
  act(http.caller_of_staff(clerk), request, id, :assign(Assignment {
    department,
    sheets: list.sheets,
    reason: list.reason,
  }))
}

data NewApproval is Json { revisions: Revisions, withdraws: Set<Int>? }

fn approve(
  caller: SignedIn<Text>,
  request: Request,
  id: Str,
  department: DepartmentName,
  new: NewApproval,
) -> Response {
  NewApproval { revisions, withdraws } = new
  act(caller, request, id, :approve(SignOff { department, revisions, withdraws }))
}

data NewCorrections is Json { revisions: Revisions, comment: Remark, withdraws: Set<Int>? }

fn request_corrections(
  caller: SignedIn<Text>,
  request: Request,
  id: Str,
  department: DepartmentName,
  new: NewCorrections,
) -> Response {
  NewCorrections { revisions, comment, withdraws } = new
  objection = Objection { department, revisions, comment, withdraws }
  act(caller, request, id, :request_corrections(objection))
}

data NewAnswer is Json { comment: Remark, sheets: Cited? }

fn answer(
  caller: SignedIn<Text>,
  request: Request,
  id: Str,
  department: DepartmentName,
  number: Int,
  new: NewAnswer,
) -> Response {
  NewAnswer { comment, sheets } = new
  act(caller, request, id, :answer(Explanation { department, request: number, comment, sheets }))
}

data NewAcceptance is Json { answer: Int, revisions: Revisions? }

fn accept(
  caller: SignedIn<Text>,
  request: Request,
  id: Str,
  department: DepartmentName,
  number: Int,
  new: NewAcceptance,
) -> Response {
  acceptance = Acceptance {
    department,
    request: number,
    answer: new.answer,
    revisions: new.revisions,
  }

  act(caller, request, id, :accept_answer(acceptance))
}

data NewRejection is Json { answer: Int, reason: Remark }

fn reject(
  caller: SignedIn<Text>,
  request: Request,
  id: Str,
  department: DepartmentName,
  number: Int,
  new: NewRejection,
) -> Response {
  rebuttal = Rebuttal { department, request: number, answer: new.answer, reason: new.reason }
  act(caller, request, id, :reject_answer(rebuttal))
}
