// The checks that `State.rules` makes on every save: who may change each part of an application,
// and what nobody may, judged from the row before and after.
//
// state/roles.stet refuses the wrong caller first. This is for the day that a route gets past it,
// so it shares no code with that file.
import ./application { Application }
import ./corrections { CorrectionsRequest, EndedRequests }
import ./department { DepartmentName }
import ./record_of_requests {
  holds_ended, keeps_answers, keeps_records, rejects_only_for, rejects_none,
}
import ./review { Review }
import ./sheet { SheetNumber }
import ./signature { Signature }

// Whoever a change is made for. `department` is none unless they're a reviewer.
pub data Author { id: Text, is_clerk: Bool, department: DepartmentName? }

pub fn may_change(author: Author, was: Application, now: Application) -> Bool {
  is_same_project(was, now)
    and (author.is_clerk or clerks_part_is_same(was, now))
    and (author.id == was.applicant or applicants_part_is_same(was, now))
    and decides_for_no_other(author, was, now)
}

fn is_same_project(was: Application, now: Application) -> Bool {
  now.address == was.address
    and now.description == was.description
    and now.submitted_at == was.submitted_at
}

fn applicants_part_is_same(was: Application, now: Application) -> Bool {
  now.sheets == was.sheets and now.withdrawn_revisions == was.withdrawn_revisions
}

fn clerks_part_is_same(was: Application, now: Application) -> Bool {
  now.fees == was.fees and now.permit == was.permit and keeps_assignments(was, now)
}

fn keeps_assignments(was: Application, now: Application) -> Bool {
  claim if every department, review in now.reviews {
    identical(some(review.sheets), was.reviews.get(department)?.sheets)
  } {
    result
  }

  claim every sheet: SheetNumber {
    if was.allows_withdrawal(sheet)
        and now.has_withdrawn(was, sheet)
        and not now.sheets.has(sheet) {
      result
    }
  }

  now.reviews.all((department, review) => {
    was.reviews.get(department) is some(earlier) and lost_only_withdrawn(earlier, review, now)
  })
}

// Whether the department has the sheets that it had, but for those that have left the application.
// It takes a clerk to remove its last sheet, or one that's outstanding.
fn lost_only_withdrawn(was: Review, now: Review, application: Application) -> Bool {
  claim if identical(now.sheets, was.sheets) { result }

  was.sheets.has_all(now.sheets)
    and was.sheets.all(
      sheet => now.sheets.has(sheet)
        or not (application.sheets.has(sheet) or now.sheets.is_empty() or was.is_outstanding(sheet))
    )
}

// Dropping a review or undoing its decision would be deciding for its department too.
fn decides_for_no_other(author: Author, was: Application, now: Application) -> Bool {
  claim result == every department: DepartmentName {
    now.keeps_decision(was, department)
      or (author.department == department
        and now.reviews.get(department) is some(review)
        and decision(review)?.by == author.id)
      or (author.department == department
        and now.reviews.get(department) is some(review)
        and was.reviews.get(department) is some(earlier)
        and review.lost_only_answered(earlier))
  }

  revised = revised_sheets(was, now)
  was.reviews.all((department, _) => now.reviews.has(department))
    and now.reviews.all((department, review) => {
      if author.department == department and decision(review)?.by == author.id { return true }
      earlier = was.reviews.get(department)
        else return review.stage is not :approved(_) and review.requests_made == 0
      (author.department == department and lost_only_answered(earlier, review))
        or keeps_decision(earlier, review, revised)
    })
}

// Only the applicant adds an answer, and only the request's own department rejects one.
pub fn answers_for_no_other(author: Author, was: Application, now: Application) -> Bool {
  claim if keeps_answers(was.reviews, now.reviews) { result }
  claim if author.id == was.applicant and rejects_none(was.reviews, now.reviews) { result }
  claim if author.department is some(own) and rejects_only_for(own, was.reviews, now.reviews) {
    result
  }

  now.reviews.all((department, review) => review.requests.all((number, request) => {
    earlier = was.request(department, number)?.answers else []
    (author.id == was.applicant or request.answers.size == earlier.size)
      and (author.department == department
        or every at, answer in request.answers { answer.rejection == earlier.get(at)?.rejection })
  }))
}

// This includes the sheets that are new, and those that have been withdrawn.
fn revised_sheets(was: Application, now: Application) -> Set<SheetNumber> {
  claim every number: SheetNumber {
    result.has(number) == (now.sheets.get(number) != was.sheets.get(number))
  }

  numbers = was.sheets.keys() + now.sheets.keys()
  Set.of(numbers.filter(number => now.sheets.get(number) != was.sheets.get(number)))
}

// An acceptance leaves no signature in the review, so this is how it's told.
fn lost_only_answered(was: Review, now: Review) -> Bool {
  claim result == now.lost_only_answered(was)

  now.stage is not :approved(_)
    and was.stage is not :approved(_)
    and now.requests_made == was.requests_made
    and now.requests.all(
      (number, left) => was.requests.get(number) is some(asked) and left.sheets == asked.sheets
    )
    and was.requests.all((number, asked) => now.requests.has(number) or not asked.is_waiting())
}

// Who made the review's latest decision, if that still stands.
fn decision(review: Review) -> Signature? {
  match review.stage {
    :approved(approval) => approval.signature
    :awaiting_applicant => review.requests.get(review.requests_made)?.signature
    :in_review | :not_required => none
  }
}

// Whether a review has no new decision, and keeps its old ones for just as long as they apply.
fn keeps_decision(was: Review, now: Review, revised: Set<SheetNumber>) -> Bool {
  claim result == now.follows_from(was, number => revised.has(number))

  approval_applies = was.stage is :approved(_)
    and not now.sheets.is_empty()
    and was.sheets.has_all(now.sheets)
    and not was.sheets.has_any(revised)

  now.requests_made == was.requests_made
    and now.requests.all((number, _) => was.requests.has(number))
    and was.requests.all((number, _) => keeps_request(was, now, number, revised))
    and if approval_applies { now.stage == was.stage } else { now.stage is not :approved(_) }
}

fn keeps_request(was: Review, now: Review, number: Int, revised: Set<SheetNumber>) -> Bool {
  claim result == now.keeps_request(was, number, sheet => revised.has(sheet))

  asked = was.requests.get(number) else return not now.requests.has(number)
  left = now.requests.get(number) else return asked.sheets.all((sheet, is_outstanding) => {
    not is_outstanding or revised.has(sheet) or not now.sheets.has(sheet)
  })

  left.comment == asked.comment
    and left.signature == asked.signature
    and left.sheets.all((sheet, _) => asked.sheets.has(sheet))
    and asked.sheets.all((sheet, is_outstanding) => {
      left.sheets.get(sheet)
        == (is_outstanding and now.sheets.has(sheet) and not revised.has(sheet))
    })
}

// Whether every request for corrections that was open is still on record with its answers, in the
// application or among those that have ended.
pub fn keeps_requests(was: Application, now: Application, id: Str, ended: EndedRequests) -> Bool {
  claim if keeps_records(was.reviews, now.reviews)
      and holds_ended(ended, id, was.reviews, now.reviews) {
    result
  }

  was.reviews.all((department, review) => review.requests.all((number, asked) => {
    if now.request(department, number) is some(left) { return keeps_words(asked, left) }
    ended.get((id, department, number)) is some(row) and row.request.value == asked.value
  }))
}

fn keeps_words(was: CorrectionsRequest, now: CorrectionsRequest) -> Bool {
  claim result == now.keeps_records_of(was)

  now.comment == was.comment
    and now.signature == was.signature
    and now.sheets.all((sheet, _) => was.sheets.has(sheet))
    and was.sheets.all((sheet, _) => now.sheets.has(sheet))
    and every at, earlier in was.answers {
      now.answers.get(at) is some(answer)
        and answer.comment == earlier.comment
        and answer.sheets == earlier.sheets
        and answer.signature == earlier.signature
        and (earlier.rejection is none or answer.rejection == earlier.rejection)
    }
}

// Whether every fee, payment and waiver is still there, as it was recorded.
pub fn keeps_fees(was: Application, now: Application) -> Bool {
  claim result == every at, earlier in was.fees {
    now.fees.get(at) is some(fee) and fee.keeps_records_of(earlier)
  }

  every at, earlier in was.fees {
    now.fees.get(at) is some(fee)
      and fee.description == earlier.description
      and fee.cents == earlier.cents
      and fee.payments.first_items(earlier.payments.size) == earlier.payments
      and (earlier.waiver is none or fee.waiver == earlier.waiver)
  }
}

// Whether each clock reads the same before and after a change at this time. A new one reads 0.
pub fn keeps_time_used(was: Application, now: Application, at: Moment) -> Bool {
  now.reviews.all((department, review) => {
    review.clock.used(at) == (was.reviews.get(department)?.clock.used(at) else 0s)
  })
}
