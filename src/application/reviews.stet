// What every step has to keep of the departments' reviews. Nothing here runs: it's only for claims.
part of application

// Whether the step names the department, or revises or withdraws one of its sheets.
spec fn Application.involves(self, action: Action, department: DepartmentName) -> Bool {
  match action {
    :assign(assignment) => assignment.department == department
    :approve(sent) => sent.department == department
    :request_corrections(sent) => sent.department == department
    :answer(sent) => sent.department == department
    :accept_answer(acceptance) => acceptance.department == department
    :reject_answer(sent) => sent.department == department
    :submit_sheets(submission) =>
      @reviews.get(department) is some(review) and @is_affected(review, submission.sheets)
    :withdraw_sheet(withdrawal) =>
      @reviews.get(department) is some(review) and review.sheets.has(withdrawal.sheet)
    :charge(_) | :pay(_) | :waive(_) | :issue_permit => false
  }
}

// Whether the department has no decision that it didn't have in `was`, and keeps the one that it
// had for just as long as that applies.
pub spec fn Application.keeps_decision(self, was: Application, department: DepartmentName) -> Bool {
  review = @reviews.get(department) else return not was.reviews.has(department)
  earlier = was.reviews.get(department)
    else return review.stage is not :approved(_) and review.requests_made == 0
  review.follows_from(earlier, number => @sheets.get(number) != was.sheets.get(number))
}

proof fn untouched_keeps_decision(was: Application, now: Application, department: DepartmentName) {
  claim if identical(now.sheets, was.sheets)
      and identical(now.reviews.get(department), was.reviews.get(department)) {
    now.keeps_decision(was, department)
  }
}

// Whether the department's request with this number is open, and is still waiting for this sheet.
spec fn Application.waits_for(
  self,
  department: DepartmentName,
  number: Int,
  sheet: SheetNumber,
) -> Bool {
  @reviews.get(department) is some(review)
    and review.requests.get(number) is some(request)
    and request.is_outstanding(sheet)
}

// Whether each request still waits for every sheet that it did in `was`, apart from the exceptions.
// `unless` is given a department, the number of its request, and a sheet.
spec fn Application.still_waits(
  self,
  was: Application,
  unless: fn(DepartmentName, Int, SheetNumber) -> Bool,
) -> Bool {
  every department: DepartmentName {
    every number: Int {
      every sheet: SheetNumber {
        not was.waits_for(department, number, sheet)
          or @waits_for(department, number, sheet)
          or unless(department, number, sheet)
      }
    }
  }
}
