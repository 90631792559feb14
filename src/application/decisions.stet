// A department approves its sheets, or makes a request for corrections.
part of application

const max_open_requests = 20  // in each review

spec fn Application.decisions_follow_from(
  self,
  was: Application,
  action: Action,
  signature: Signature,
) -> Bool {
  is_recorded = match action {
    :approve(sent) => @has_approved(was, sent, signature)
    :request_corrections(sent) => @has_requested(was, sent, signature)
    else => true
  }

  // An approval only ever comes from its department's sign-off, for the revisions that it named.
  approvals_are_signed = every department, review in @reviews {
    if review.stage is :approved(approval) {
      was.reviews.get(department)?.stage == review.stage
        or (action is :approve(sent)
          and sent.department == department
          and sent.revisions == approval.revisions)
    }
  }

  // No other step makes a department's decision, or ends it while it still applies.
  others_stand = every department, _ in @reviews {
    (action.decided_by() == department and action is not :reject_answer(_))
      or @keeps_decision(was, department)
  }

  is_recorded and approvals_are_signed and others_stand
}

// Whether each of these sheets is the department's, at its current revision.
spec fn Application.is_current_for(self, review: Review, seen: Revisions) -> Bool {
  every number, revision in seen {
    review.sheets.has(number) and @sheets.get(number)?.revision == revision
  }
}

// Refuses a decision about a sheet that isn't the department's, or that has been revised since the
// reviewer looked at it.
fn Application.check_seen(self, department: DepartmentName, seen: Revisions) {
  review = @reviews.get(department) else fail Refusal.not_assigned
  if not seen.all((number, _) => review.sheets.has(number)) { fail Refusal.not_assigned }
  if not seen.all((number, revision) => @sheets[number].revision == revision) {
    fail Refusal.out_of_date
  }
}

// Refuses to withdraw a request that has ended, or was never made.
fn check_open(review: Review, withdrawn: Set<Int>) {
  if not withdrawn.all(number => review.requests.has(number)) { fail Refusal.unknown_request }
}

spec fn Application.allows_approval(self, sent: NewApproval) -> Bool {
  @reviews.get(sent.department) is some(review)
    and review.stage is not :approved(_)
    and @is_current_for(review, sent.revisions)
    and (every number in review.sheets { sent.revisions.has(number) })
    and every number: Int {
      (sent.withdraws is some(numbers) and numbers.has(number)) == review.requests.has(number)
    }
}

// Whether the approval is recorded as it was given, and has ended just the requests that it
// withdraws. None of their numbers is given back.
spec fn Application.has_approved(
  self,
  was: Application,
  sent: NewApproval,
  signature: Signature,
) -> Bool {
  @reviews.get(sent.department) is some(review)
    and was.reviews.get(sent.department) is some(earlier)
    and review.stage is :approved(approval)
    and approval.revisions == sent.revisions
    and approval.signature == signature
    and review.requests_made == earlier.requests_made
    and review.withdrew_just(earlier, sent.withdraws)
}

fn Application.approve(edit self, sent: NewApproval, signature: Signature) {
  require @permit is none

  claim succeeds == (old self).allows_approval(sent)
  claim if fails { identical(self, old self) }
  claim if succeeds { @has_approved(old self, sent, signature) }
  claim keeps_answers(old @reviews, @reviews)
  claim keeps_records(old @reviews, @reviews)
  claim every each, _ in @reviews {
    each == sent.department or @keeps_decision(old self, each)
  } by {
    untouched_keeps_decisions(old self, self)
  }

  claim if succeeds {
    @reviews.get(sent.department) is some(review)
      and (old @reviews).get(sent.department) is some(was)
      and not review.clock.is_running()
      and review.clock.used(signature.at) == was.clock.used(signature.at)
      and identical(review.sheets, was.sheets)
  }

  claim every other: DepartmentName {
    other == sent.department or identical(@reviews.get(other), (old @reviews).get(other))
  }

  claim @still_waits(old self, unless: (each, open, _) => {
    each == sent.department and sent.withdraws is some(numbers) and numbers.has(open)
  })

  NewApproval { department, revisions, withdraws } = sent
  @check_seen(department, revisions)

  edit review = @reviews[department]
  if not review.sheets.all(number => revisions.has(number)) { fail Refusal.out_of_date }
  if review.stage is :approved(_) { fail Refusal.already_approved }

  withdrawn = withdraws else Set()
  check_open(review, withdrawn)
  if not review.requests.all((number, _) => withdrawn.has(number)) { fail Refusal.corrections_open }
  review.approve(Approval { revisions, signature })
}

spec fn Application.allows_request(self, sent: NewCorrectionsRequest) -> Bool {
  @reviews.get(sent.department) is some(review)
    and @is_current_for(review, sent.revisions)
    and (every number: Int {
      not (sent.withdraws is some(numbers) and numbers.has(number)) or review.requests.has(number)
    })
    and review.requests.size - (sent.withdraws?.size else 0) + 1 <= 20
}

// Whether the request has taken the next number, is waiting for all that it named, and has ended
// just the requests that it withdraws.
spec fn Application.has_requested(
  self,
  was: Application,
  sent: NewCorrectionsRequest,
  signature: Signature,
) -> Bool {
  @reviews.get(sent.department) is some(review)
    and was.reviews.get(sent.department) is some(earlier)
    and review.requests_made == earlier.requests_made + 1
    and review.withdrew_just(earlier, sent.withdraws)
    and review.requests.get(review.requests_made) is some(asked)
    and asked.comment == sent.comment
    and asked.signature == signature
    and asked.answers.is_empty()
    and asked.is_waiting()
    and every number: SheetNumber {
      asked.sheets.has(number) == sent.revisions.has(number)
        and asked.is_outstanding(number) == sent.revisions.has(number)
    }
}

fn Application.request_corrections(edit self, sent: NewCorrectionsRequest, signature: Signature) {
  require @permit is none

  claim succeeds == (old self).allows_request(sent)
  claim if fails { identical(self, old self) }
  claim if succeeds { @has_requested(old self, sent, signature) }
  claim keeps_answers(old @reviews, @reviews)
  claim keeps_records(old @reviews, @reviews)
  claim if succeeds {
    @reviews.get(sent.department) is some(review)
      and (old @reviews).get(sent.department) is some(was)
      and identical(review.sheets, was.sheets)
      and review.stage is :awaiting_applicant
      and not review.clock.is_running()
      and review.clock.used(signature.at) == was.clock.used(signature.at)
  }

  claim every other: DepartmentName {
    other == sent.department or identical(@reviews.get(other), (old @reviews).get(other))
  }

  claim every each, _ in @reviews {
    each == sent.department or @keeps_decision(old self, each)
  } by {
    untouched_keeps_decisions(old self, self)
  }

  claim @still_waits(old self, unless: (each, open, _) => {
    each == sent.department and sent.withdraws is some(numbers) and numbers.has(open)
  })

  NewCorrectionsRequest { department, revisions, comment, withdraws } = sent
  @check_seen(department, revisions)

  edit review = @reviews[department]
  withdrawn = withdraws else Set()
  check_open(review, withdrawn)
  if review.requests.size - withdrawn.size >= max_open_requests {
    fail Refusal.too_many_corrections
  }

  review.request_corrections(
    CorrectionsRequest(Set.of(revisions.keys()), comment, signature),
    withdrawn,
  )
}
