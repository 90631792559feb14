// Who may change each part of an application, judged from the row before and after.
//
// access.stet refuses the wrong caller first. This is for the day that a route gets past it, so it
// shares no code with that file.
import ./application { Application }
import ./department { DepartmentName }
import ./review { Review }
import ./signature { Signature }

// Whoever a change is made for. `department` is none unless they're a reviewer.
pub data Author { id: Text, is_clerk: Bool, department: DepartmentName? }

pub fn may_change(author: Author, was: Application, now: Application) -> Bool {
  clerks_part_is_same = now.fees == was.fees
    and now.permit == was.permit
    and now.reviews.all(
      (department, review) => review.sheets == was.reviews.get(department)?.sheets
    )

  decisions_are_own = now.reviews.all((department, review) => {
    signature = decision(review) else return true
    is_old = was.reviews.get(department) is some(earlier) and is_same_decision(earlier, review)
    is_old or (author.department == department and signature.by == author.id)
  })

  (author.is_clerk or clerks_part_is_same)
    and (author.id == was.applicant or now.sheets == was.sheets)
    and decisions_are_own
}

fn decision(review: Review) -> Signature? {
  match review.stage {
    :approved(approval) => approval.signature
    :awaiting_applicant(corrections) => corrections.signature
    :in_review | :not_required => none
  }
}

// A request for corrections is still the same one after some of its sheets have been dealt with.
fn is_same_decision(was: Review, now: Review) -> Bool {
  if was.stage is :awaiting_applicant(asked) and now.stage is :awaiting_applicant(left) {
    return left.signature == asked.signature and asked.outstanding.has_all(left.outstanding)
  }

  now.stage == was.stage
}
