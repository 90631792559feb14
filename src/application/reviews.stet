// What every step has to keep of the departments' reviews. Nothing here runs: it's only for claims.
part of application

// A step leaves a department's review just as it was, unless it's about that department.
spec fn Application.reviews_follow_from(self, was: Application, action: Action) -> Bool {
  every department: DepartmentName {
    was.involves(action, department)
      or identical(@reviews.get(department), was.reviews.get(department))
  }
}

// Whether the step names the department, or revises or withdraws one of its sheets.
spec fn Application.involves(self, action: Action, department: DepartmentName) -> Bool {
  match action {
    :assign(assignment) => assignment.department == department
    :approve(sent) => sent.department == department
    :request_corrections(sent) => sent.department == department
    :answer(sent) => sent.department == department
    :accept_answer(acceptance) => acceptance.department == department
    :reject_answer(sent) => sent.department == department
    :submit_sheets(submission) =>
      @reviews.get(department) is some(review) and @is_affected(review, submission.sheets)
    :withdraw_sheet(withdrawal) =>
      @reviews.get(department) is some(review) and review.sheets.has(withdrawal.sheet)
    :charge(_) | :pay(_) | :waive(_) | :issue_permit => false
  }
}

// Whether the department has no decision that it didn't have in `was`, and keeps the one that it
// had for just as long as that applies.
pub spec fn Application.keeps_decision(self, was: Application, department: DepartmentName) -> Bool {
  review = @reviews.get(department) else return not was.reviews.has(department)
  earlier = was.reviews.get(department)
    else return review.stage is not :approved(_) and review.requests_made == 0
  review.follows_from(earlier, number => @sheets.get(number) != was.sheets.get(number))
}

proof fn untouched_keeps_decisions(was: Application, now: Application) {
  claim every department: DepartmentName {
    if identical(now.sheets, was.sheets)
        and identical(now.reviews.get(department), was.reviews.get(department)) {
      now.keeps_decision(was, department)
    }
  }
}

spec fn Application.requests_follow_from(self, was: Application, action: Action) -> Bool {
  // Nothing that was asked of the applicant is lost. A request goes on waiting for a sheet until
  // it's revised or taken away with a reason, or the department withdraws the request by its
  // number or accepts its answer.
  loses_nothing = @still_waits(was, unless: (department, number, sheet) => {
    (action is :submit_sheets(_) and @sheets.get(sheet)?.drawing != was.sheets.get(sheet)?.drawing)
      or (action is :assign(assignment)
        and assignment.department == department
        and not assignment.sheets.has(sheet)
        and assignment.reason is not none)
      or action.withdraws(department, number)
      or action.accepts(department, number)
  })

  // A request that stays open keeps its words, its answers and their rulings. One that ends has an
  // ending to be kept with.
  loses_nothing
    and keeps_records(was.reviews, @reviews)
    and (action.ending() is not none or ends_none(was.reviews, @reviews))
}

// Whether the department's request with this number is open, and is still waiting for this sheet.
spec fn Application.waits_for(
  self,
  department: DepartmentName,
  number: Int,
  sheet: SheetNumber,
) -> Bool {
  @reviews.get(department) is some(review)
    and review.requests.get(number) is some(request)
    and request.is_outstanding(sheet)
}

// Whether each request still waits for every sheet that it did in `was`, apart from the exceptions.
// `unless` is given a department, the number of its request, and a sheet.
spec fn Application.still_waits(
  self,
  was: Application,
  unless: fn(DepartmentName, Int, SheetNumber) -> Bool,
) -> Bool {
  every department: DepartmentName {
    every number: Int {
      every sheet: SheetNumber {
        not was.waits_for(department, number, sheet)
          or @waits_for(department, number, sheet)
          or unless(department, number, sheet)
      }
    }
  }
}

spec fn Application.clocks_follow_from(self, was: Application, now: Moment) -> Bool {
  // No step resets a department's clock, or adds to the time that it has used.
  keeps_time_used = every department, earlier in was.reviews {
    @reviews.get(department)?.clock.used(now) == earlier.clock.used(now)
  }

  // A department's clock starts from nothing.
  starts_from_nothing = every department, review in @reviews {
    was.reviews.has(department) or review.clock.used(now) == 0s
  }

  // A clock that a step starts or resumes counts every moment from then on, and one that runs
  // through a step isn't touched.
  counts_on = every department, review in @reviews {
    earlier = was.reviews.get(department)?.clock else ReviewClock()
    review.clock.counts_on_from(earlier, now)
  }

  keeps_time_used and starts_from_nothing and counts_on
}
