// How a step may change the record of an application's requests for corrections. Nothing here runs:
// the steps claim these, and the rules on a save are proved from them.
import ./corrections { CorrectionsRequest, EndedRequests }
import ./department { DepartmentName }
import ./review { Review }

pub type Reviews = Map<DepartmentName, Review>

pub spec fn request_in(
  reviews: Reviews,
  department: DepartmentName,
  number: Int,
) -> Frozen<CorrectionsRequest>? {
  review = try reviews.get(department)
  review.requests.get(number)
}

// Whether each request that stays open keeps its words, its answers and their rulings.
pub spec fn keeps_records(was: Reviews, now: Reviews) -> Bool {
  opaque
  every department: DepartmentName {
    every number: Int {
      if request_in(was, department, number) is some(asked)
          and request_in(now, department, number) is some(left) {
        left.keeps_records_of(asked)
      }
    }
  }
}

pub spec fn ends_none(was: Reviews, now: Reviews) -> Bool {
  opaque
  every department: DepartmentName {
    every number: Int {
      request_in(was, department, number) is none or request_in(now, department, number) is not none
    }
  }
}

// Whether each open request has the answers that it had before, or none if it's new.
pub spec fn keeps_answers(was: Reviews, now: Reviews) -> Bool {
  opaque
  every department: DepartmentName {
    every number: Int {
      if request_in(now, department, number) is some(request) {
        identical(request.answers, request_in(was, department, number)?.answers else [])
      }
    }
  }
}

pub spec fn rejects_none(was: Reviews, now: Reviews) -> Bool {
  opaque
  every department: DepartmentName {
    every number: Int {
      if request_in(now, department, number) is some(request) {
        request_in(was, department, number) is some(asked) and every at, answer in request.answers {
          answer.rejection == asked.answers.get(at)?.rejection
        }
      }
    }
  }
}

// Whether no answer is added, and only this department's are changed.
pub spec fn rejects_only_for(ruling: DepartmentName, was: Reviews, now: Reviews) -> Bool {
  opaque
  every department: DepartmentName {
    every number: Int {
      if request_in(now, department, number) is some(request) {
        request_in(was, department, number) is some(asked)
          and request.answers.size == asked.answers.size
          and (department == ruling or identical(request.answers, asked.answers))
      }
    }
  }
}

// Whether each request that's no longer open is in the table, just as it was.
pub spec fn holds_ended(ended: EndedRequests, id: Str, was: Reviews, now: Reviews) -> Bool {
  opaque
  every department: DepartmentName {
    every number: Int {
      if request_in(was, department, number) is some(asked)
          and request_in(now, department, number) is none {
        ended.row((id, department, number)) is some(row) and identical(row.request, asked)
      }
    }
  }
}

pub proof fn no_change_keeps_all(reviews: Reviews) {
  claim keeps_records(reviews, reviews)
  claim ends_none(reviews, reviews)
  claim keeps_answers(reviews, reviews)
}
