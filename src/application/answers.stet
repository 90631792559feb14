// The applicant answers a request for corrections, and its department accepts or rejects the
// answer.
part of application

const max_answers = 3  // to each request

// An answer or a ruling is recorded as it was given, on the request that it names, and no other
// step changes an open request's answers.
spec fn Application.answers_follow_from(
  self,
  was: Application,
  action: Action,
  signature: Signature,
) -> Bool {
  match action {
    // An answer alone never ends a request, or changes any approval.
    :answer(sent) => @changed_just(was, sent.department, sent.request, signature.at)
      and @has_answered(was, sent, signature)
      and rejects_none(was.reviews, @reviews)
      and ends_none(was.reviews, @reviews)
      and @only_stops_waiting(was)
    // An acceptance ends just its own request, and approves nothing.
    :accept_answer(acceptance) =>
      @has_accepted(was, acceptance, signature.at) and keeps_answers(was.reviews, @reviews)
    :reject_answer(sent) => @changed_just(was, sent.department, sent.request, signature.at)
      and @has_rejected(was, sent, signature)
      and rejects_only_for(sent.department, was.reviews, @reviews)
    else => keeps_answers(was.reviews, @reviews)
  }
}

// Whether a step at `now` has left all of the reviews alone but for one open request.
spec fn Application.changed_just(
  self,
  was: Application,
  department: DepartmentName,
  number: Int,
  now: Moment,
) -> Bool {
  @reviews.get(department) is some(review)
    and was.reviews.get(department) is some(earlier)
    and review.changed_just(earlier, number, now)
    and every other: DepartmentName {
      other == department or identical(@reviews.get(other), was.reviews.get(other))
    }
}

spec fn Application.allows_answer(self, sent: NewAnswer) -> Bool {
  @request(sent.department, sent.request) is some(request)
    and request.is_waiting()
    and request.answers.size < 3
    and if sent.sheets is some(cited) {
      every sheet in cited { @sheets.has(sheet) }
    } else {
      true
    }
}

spec fn adds_answer(was: [Answer], now: [Answer], sent: NewAnswer, signature: Signature) -> Bool {
  now.size == was.size + 1
    and (every at, earlier in was { identical(now[at], earlier) })
    and now.last() is some(answer)
    and answer.comment == sent.comment
    and answer.signature == signature
    and answer.rejection is none
    and every sheet: SheetNumber {
      answer.sheets.has(sheet) == (sent.sheets is some(cited) and cited.has(sheet))
    }
}

spec fn Application.has_answered(
  self,
  was: Application,
  sent: NewAnswer,
  signature: Signature,
) -> Bool {
  opaque
  @request(sent.department, sent.request) is some(answered)
    and was.request(sent.department, sent.request) is some(asked)
    and not answered.is_waiting()
    and answered.asks_the_same(asked)
    and adds_answer(asked.answers, answered.answers, sent, signature)
}

// Whether each review is at the stage that it was, or has gone from waiting to being in review.
spec fn Application.only_stops_waiting(self, was: Application) -> Bool {
  every department, earlier in was.reviews {
    @reviews.get(department) is some(review)
      and (review.stage == earlier.stage
        or (earlier.stage is :awaiting_applicant and review.stage is :in_review))
  }
}

fn Application.answer(edit self, sent: NewAnswer, signature: Signature) {
  require @permit is none

  claim succeeds == (old self).allows_answer(sent)
  claim if fails { identical(self, old self) }
  claim every each, _ in @reviews { @keeps_decision(old self, each) } by {
    untouched_keeps_decisions(old self, self)
  }

  claim keeps_records(old @reviews, @reviews)
  claim ends_none(old @reviews, @reviews)
  claim if succeeds {
    @changed_just(old self, sent.department, sent.request, signature.at)
  }

  claim if succeeds { @has_answered(old self, sent, signature) }
  claim if succeeds { rejects_none(old @reviews, @reviews) }
  claim @only_stops_waiting(old self)
  claim @still_waits(old self, unless: (_, _, _) => false)

  NewAnswer { department, request: number, comment, sheets } = sent
  request = @request(department, number) else fail Refusal.unknown_request
  if not request.is_waiting() { fail Refusal.already_answered }

  cited = sheets else Set()
  if not cited.all(sheet => @sheets.has(sheet)) { fail Refusal.unknown_sheet }
  if request.answers.size >= max_answers { fail Refusal.too_many_answers }
  @reviews[department].answer(number, Answer { comment, sheets: cited, signature })
}

// Whether the request is open, and this is its latest answer, which hasn't been rejected.
spec fn Application.awaits_ruling(
  self,
  department: DepartmentName,
  number: Int,
  answer: Int,
) -> Bool {
  @request(department, number) is some(request)
    and answer == request.answers.size
    and request.answers.last() is some(latest)
    and latest.rejection is none
}

// The answer that a reviewer has read. It's refused unless that's the one that awaits a ruling.
fn Application.answer_to_rule_on(
  self,
  department: DepartmentName,
  number: Int,
  seen: Int,
) -> Answer {
  request = @request(department, number) else fail Refusal.unknown_request
  if request.is_waiting() or seen != request.answers.size { fail Refusal.unknown_answer }
  request.answers[seen - 1]
}

// The reviewer has seen the latest answer, and the current revision of each sheet that it cites.
spec fn Application.allows_acceptance(self, acceptance: Acceptance) -> Bool {
  @awaits_ruling(acceptance.department, acceptance.request, acceptance.answer)
    and @reviews.get(acceptance.department) is some(review)
    and @request(acceptance.department, acceptance.request) is some(request)
    and request.answers.last() is some(answer)
    and if acceptance.revisions is some(seen) {
      @is_current_for(review, seen)
        and every sheet: SheetNumber { seen.has(sheet) == answer.sheets.has(sheet) }
    } else {
      answer.sheets.is_empty()
    }
}

spec fn Application.has_accepted(
  self,
  was: Application,
  acceptance: Acceptance,
  now: Moment,
) -> Bool {
  @changed_just(was, acceptance.department, acceptance.request, now)
    and @request(acceptance.department, acceptance.request) is none
    and @reviews.get(acceptance.department) is some(review)
    and was.reviews.get(acceptance.department) is some(earlier)
    and review.lost_only_answered(earlier)
}

fn Application.accept_answer(edit self, acceptance: Acceptance, now: Moment) {
  require @permit is none

  claim succeeds == (old self).allows_acceptance(acceptance)
  claim if fails { identical(self, old self) } else { @has_accepted(old self, acceptance, now) }
  claim keeps_answers(old @reviews, @reviews)
  claim keeps_records(old @reviews, @reviews)
  claim every each, _ in @reviews {
    each == acceptance.department or @keeps_decision(old self, each)
  } by {
    untouched_keeps_decisions(old self, self)
  }

  claim @still_waits(old self, unless: (each, open, _) => {
    each == acceptance.department and open == acceptance.request
  })

  Acceptance { department, request, answer, revisions } = acceptance
  cited = @answer_to_rule_on(department, request, answer).sheets
  if not @reviews[department].sheets.has_all(cited) { fail Refusal.not_assigned }

  if revisions is some(seen) {
    if not seen.all((sheet, _) => cited.has(sheet)) { fail Refusal.out_of_date }
    if not cited.all(sheet => seen.has(sheet)) { fail Refusal.out_of_date }
    @check_seen(department, seen)
  } else if not cited.is_empty() {
    fail Refusal.out_of_date
  }

  @reviews[department].accept_answer(request, now)
}

spec fn Application.has_rejected(
  self,
  was: Application,
  sent: NewRejection,
  signature: Signature,
) -> Bool {
  opaque
  @request(sent.department, sent.request) is some(rejected)
    and was.request(sent.department, sent.request) is some(asked)
    and rejected.is_waiting()
    and rejected.asks_the_same(asked)
    and adds_rejection(asked.answers, rejected.answers, Rejection {
      reason: sent.reason,
      signature,
    })
}

fn Application.reject_answer(edit self, sent: NewRejection, signature: Signature) {
  require @permit is none

  claim succeeds == (old self).awaits_ruling(sent.department, sent.request, sent.answer)
  claim if fails { identical(self, old self) }
  claim every each, _ in @reviews { @keeps_decision(old self, each) } by {
    untouched_keeps_decisions(old self, self)
  }

  claim keeps_records(old @reviews, @reviews)
  claim ends_none(old @reviews, @reviews)
  claim if succeeds {
    @changed_just(old self, sent.department, sent.request, signature.at)
  }

  claim if succeeds { @has_rejected(old self, sent, signature) }
  claim if succeeds { rejects_only_for(sent.department, old @reviews, @reviews) }

  claim @still_waits(old self, unless: (_, _, _) => false)

  NewRejection { department, request, answer, reason } = sent
  _ = @answer_to_rule_on(department, request, answer)
  @reviews[department].reject_answer(request, Rejection { reason, signature })
}
