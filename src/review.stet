// One department's review of one application.
import server/store
import ./corrections { Answer, CorrectionsRequest, CorrectionsRequestV1, Rejection }
import ./review_clock { ReviewClock }
import ./sheet { Revision, SheetNumber }
import ./signature { Signature }
import ./department { ReviewDays }

// `revisions` is what the reviewer signed for.
pub data Approval { revisions: Map<SheetNumber, Revision>, signature: Signature }

// A review's open requests for corrections, by number, oldest first. They can be most of an
// application, so its copies share them.
pub type Requests = Map<Int, Frozen<CorrectionsRequest>>

pub type Stage =
  | in_review
  | awaiting_applicant
  | approved(Approval)
  // A clerk took all of its sheets away. The review is kept, so that giving them back doesn't reset
  // its clock.
  | not_required

pub type Review {
  pub readonly sheets: Set<SheetNumber>,
  pub readonly stage: Stage,
  pub readonly clock: ReviewClock,
  pub readonly requests: Requests,
  pub readonly requests_made: Size,  // including those that have ended
}
  // The clock runs exactly while the next move is the department's.
  claim @clock.is_running() == (@stage is :in_review)
  claim @sheets.is_empty() == (@stage is :not_required)
  claim (@stage is :awaiting_applicant) == any _, request in @requests { request.is_waiting() }
  claim if @stage is :approved(_) { @requests.is_empty() }
  // A request is only open while there's a sheet of the department's for the applicant to revise.
  claim every _, request in @requests {
    (any _, is_outstanding in request.sheets { is_outstanding })
      and every sheet, is_outstanding in request.sheets { not is_outstanding or @sheets.has(sheet) }
  }
  // The next number is a new one.
  claim every number, _ in @requests { 1 <= number <= @requests_made }

pub Review is store.Row {
  version = 2

  // A request that's open becomes number 1, and those that have ended use up no number.
  fn upgrade(take old: ReviewV1) -> Review {
    var requests = Requests()
    if old.stage is :awaiting_applicant(request) {
      requests[1] =
        Frozen.of(CorrectionsRequest(request.outstanding, request.comment, request.signature))
    }

    stage: Stage = match old.stage {
      :in_review => :in_review
      :awaiting_applicant(_) => :awaiting_applicant
      :approved(approval) => :approved(approval)
      :not_required => :not_required
    }

    Review { sheets: old.sheets, stage, clock: old.clock, requests, requests_made: requests.size }
  }
}

// A review as it was saved when it could have only one request for corrections.
type ReviewV1 { sheets: Set<SheetNumber>, stage: StageV1, clock: ReviewClock }
  claim @clock.is_running() == (@stage is :in_review)
  claim @sheets.is_empty() == (@stage is :not_required)
  claim if @stage is :awaiting_applicant(corrections) {
    not corrections.outstanding.is_empty()
      and every number in corrections.outstanding { @sheets.has(number) }
  }

pub ReviewV1 is store.Row

type StageV1 =
  | in_review
  | awaiting_applicant(CorrectionsRequestV1)
  | approved(Approval)
  | not_required

pub fn Review.new() -> Review {
  Review {
    sheets: Set(),
    stage: :not_required,
    clock: ReviewClock(),
    requests: Map(),
    requests_made: 0,
  }
}

// The sheets that any open request is waiting for.
pub fn Review.outstanding(self) -> Set<SheetNumber> {
  claim every sheet: SheetNumber {
    result.has(sheet) == any _, request in @requests { request.is_outstanding(sheet) }
  }

  var sheets = Set<SheetNumber>()
  for _, request in @requests {
    for sheet, is_outstanding in request.sheets {
      if is_outstanding { sheets.add(sheet) }
    }
  }

  sheets
}

pub fn Review.has_only(self, sheet: SheetNumber) -> Bool {
  claim (result or @sheets.is_empty()) == not any other in @sheets { other != sheet }
  claim if result { @sheets.has(sheet) }

  @sheets.has(sheet) and @sheets.all(other => other == sheet)
}

// Whether any open request is waiting for this sheet.
pub fn Review.is_outstanding(self, sheet: SheetNumber) -> Bool {
  @requests.any((_, request) => request.is_outstanding(sheet))
}

// Whether the request with this number is what became of the one in `was`. It keeps its words, and
// waits for each of its sheets until that's revised or taken away.
pub spec fn Review.keeps_request(
  self,
  was: Review,
  number: Int,
  is_revised: fn(SheetNumber) -> Bool,
) -> Bool {
  asked = was.requests.get(number) else return not @requests.has(number)
  if @requests.get(number) is some(left) {
    left.comment == asked.comment
      and left.signature == asked.signature
      and every sheet: SheetNumber {
        left.sheets.has(sheet) == asked.sheets.has(sheet)
          and left.is_outstanding(sheet)
            == (asked.is_outstanding(sheet) and @sheets.has(sheet) and not is_revised(sheet))
      }
  } else {
    every sheet, is_outstanding in asked.sheets {
      not is_outstanding or is_revised(sheet) or not @sheets.has(sheet)
    }
  }
}

// Whether the `withdrawn` requests have ended, and the others that were made in `was` are just as
// they were there.
pub spec fn Review.withdrew_just(self, was: Review, withdrawn: Set<Int>?) -> Bool {
  every number: Int {
    number > was.requests_made
      or if withdrawn is some(numbers) and numbers.has(number) {
        not @requests.has(number)
      } else {
        identical(@requests.get(number), was.requests.get(number))
      }
  }
}

// Whether a step at `now` has left all of `was` alone but one open request, and the wait for it.
pub spec fn Review.changed_just(self, was: Review, changed: Int, now: Moment) -> Bool {
  identical(@sheets, was.sheets)
    and @requests_made == was.requests_made
    and was.stage is not :approved(_)
    and @stage is not :approved(_)
    and @clock.used(now) == was.clock.used(now)
    and @clock.counts_on_from(was.clock, now)
    and was.requests.has(changed)
    and every number: Int {
      number == changed or identical(@requests.get(number), was.requests.get(number))
    }
}

// Whether this has no new decision since `was`, and has lost no request but answered ones.
pub spec fn Review.lost_only_answered(self, was: Review) -> Bool {
  opaque
  @stage is not :approved(_)
    and was.stage is not :approved(_)
    and @requests_made == was.requests_made
    and (every number, left in @requests {
      was.requests.get(number) is some(asked) and left.sheets == asked.sheets
    })
    and every number, asked in was.requests { @requests.has(number) or not asked.is_waiting() }
}

// Whether each open request was open in `was`, with the same answers.
pub spec fn Review.has_answers_of(self, was: Review) -> Bool {
  every number, left in @requests {
    was.requests.get(number) is some(asked) and identical(left.answers, asked.answers)
  }
}

// Whether this is what becomes of the review `was` when its department makes no new decision. An
// approval stands just while it covers all of the sheets, and none that it covered has changed. A
// sheet that's withdrawn counts as revised.
pub spec fn Review.follows_from(self, was: Review, is_revised: fn(SheetNumber) -> Bool) -> Bool {
  approval_applies = was.stage is :approved(_)
    and not @sheets.is_empty()
    and (every sheet in @sheets { was.sheets.has(sheet) })
    and every sheet in was.sheets { not is_revised(sheet) }

  @requests_made == was.requests_made
    and (every number: Int { @keeps_request(was, number, is_revised) })
    and if approval_applies { @stage == was.stage } else { @stage is not :approved(_) }
}

// The stage of a review that has sheets and no approval.
fn stage_for(requests: Requests) -> Stage {
  if requests.any((_, request) => request.is_waiting()) { :awaiting_applicant } else { :in_review }
}

// The clock as it should be once a review has entered `stage`.
fn clock_for(stage: Stage, take clock: ReviewClock, now: Moment) -> ReviewClock {
  if stage is :in_review { clock.run(now) } else { clock.stop(now) }
  clock
}

spec fn is_left_of(
  left: CorrectionsRequest,
  asked: CorrectionsRequest,
  is_wanted: fn(SheetNumber) -> Bool,
) -> Bool {
  left.comment == asked.comment
    and left.signature == asked.signature
    and identical(left.answers, asked.answers)
    and (any _, is_outstanding in left.sheets { is_outstanding })
    and every sheet: SheetNumber {
      left.sheets.has(sheet) == asked.sheets.has(sheet)
        and left.is_outstanding(sheet) == (asked.is_outstanding(sheet) and is_wanted(sheet))
    }
}

// What's left of the requests when only some sheets are still wanted.
fn still_open(requests: Requests, is_wanted: fn(SheetNumber) -> Bool) -> Requests {
  claim every number, left in result {
    requests.get(number) is some(asked) and is_left_of(left, asked, is_wanted)
  }

  claim every number, asked in requests {
    result.has(number)
      or every sheet, is_outstanding in asked.sheets { not (is_outstanding and is_wanted(sheet)) }
  }

  var open = Requests()
  for number, request in requests {
    if request.any_outstanding(is_wanted) {
      narrowed = request.narrowed(is_wanted)
      open[number] = Frozen.of(narrowed)
    }
  }

  open
}

// Makes these the sheets that the department has to approve. An approval stands unless a sheet is
// added.
pub fn Review.assign(edit self, sheets: Set<SheetNumber>, now: Moment) {
  claim @sheets == sheets
  claim @follows_from(old self, _ => false)
  claim @has_answers_of(old self)
  claim @clock.used(now) == (old @clock).used(now)
  claim @clock.counts_on_from(old @clock, now)
  claim (@stage is :approved(_))
    == (old @stage is :approved(_) and not sheets.is_empty() and (old @sheets).has_all(sheets))

  requests = still_open(@requests, sheet => sheets.has(sheet))
  stage: Stage = match @stage {
    _ if sheets.is_empty() => :not_required
    :approved(approval) if @sheets.has_all(sheets) => :approved(approval)
    :approved(_) | :awaiting_applicant | :in_review | :not_required => stage_for(requests)
  }

  self = Review { ..self, sheets, stage, requests, clock: clock_for(stage, @clock, now) }
}

// This ends every request that's open.
pub fn Review.approve(edit self, approval: Approval) {
  require @stage is not :not_required

  @clock.stop(approval.signature.at)
  @stage = :approved(approval)
  @requests.clear()
}

// Adds a request to those that are open and aren't `withdrawn`. This ends an approval.
pub fn Review.request_corrections(edit self, request: CorrectionsRequest, withdrawn: Set<Int>) {
  proved require request.answers.is_empty() and not request.sheets.is_empty()
  proved require every sheet, is_outstanding in request.sheets {
    is_outstanding and @sheets.has(sheet)
  }

  claim @requests_made == old @requests_made + 1
  claim @stage is :awaiting_applicant
  claim @clock.used(request.signature.at) == (old @clock).used(request.signature.at)
  claim identical(@sheets, old @sheets)
  claim @requests.get(@requests_made) is some(added) and identical(added.value, request)

  claim every number: Int {
    number == @requests_made
      or if withdrawn.has(number) {
        not @requests.has(number)
      } else {
        identical(@requests.get(number), (old @requests).get(number))
      }
  }

  @clock.stop(request.signature.at)
  @stage = :awaiting_applicant
  @requests.retain((number, _) => not withdrawn.has(number))
  @requests_made += 1
  @requests[@requests_made] = Frozen.of(request)
}

pub fn Review.answer(edit self, number: Int, answer: Answer) {
  require @requests.has(number)

  claim @changed_just(old self, number, answer.signature.at)
  claim @follows_from(old self, _ => false)
  claim @requests.get(number) is some(request)
    and (old @requests).get(number) is some(was)
    and request.asks_the_same(was)
    and request.keeps_records_of(was)
    and identical(request.answers, was.answers + [answer])

  @requests[number].edit_value(request => request.answers.push(answer))
  @stage = stage_for(@requests)
  @clock = clock_for(@stage, @clock, answer.signature.at)
}

// Ends a request whose answer has been accepted. This approves nothing.
pub fn Review.accept_answer(edit self, accepted: Int, now: Moment) {
  require @requests.has(accepted)

  claim @changed_just(old self, accepted, now) and not @requests.has(accepted)

  @requests.retain((number, _) => number != accepted)
  @stage = stage_for(@requests)
  @clock = clock_for(@stage, @clock, now)
}

pub spec fn adds_rejection(was: [Answer], now: [Answer], rejection: Rejection) -> Bool {
  now.size == was.size and every at, earlier in was {
    if at + 1 == was.size {
      earlier.rejection is none and identical(now[at], Answer { ..earlier, rejection })
    } else {
      identical(now[at], earlier)
    }
  }
}

// Rejects the latest answer to a request, which is then waiting again.
pub fn Review.reject_answer(edit self, number: Int, rejection: Rejection) {
  require @requests.get(number) is some(request) and not request.is_waiting()

  claim @changed_just(old self, number, rejection.signature.at)
  claim @follows_from(old self, _ => false)
  claim @requests.get(number) is some(rejected)
    and (old @requests).get(number) is some(was)
    and rejected.asks_the_same(was)
    and rejected.keeps_records_of(was)
    and adds_rejection(was.answers, rejected.answers, rejection)

  @requests[number].edit_value(request => {
    request.answers[request.answers.size - 1].rejection = rejection
  })

  @stage = :awaiting_applicant
  @clock.stop(rejection.signature.at)
}

// Takes in that the applicant has revised these sheets.
pub fn Review.note_revised(edit self, revised: Set<SheetNumber>, now: Moment) {
  claim identical(@sheets, old @sheets)
  claim @follows_from(old self, sheet => revised.has(sheet))
  claim @has_answers_of(old self)
  claim @clock.used(now) == (old @clock).used(now)
  claim @clock.counts_on_from(old @clock, now)
  claim if not @sheets.has_any(revised) { identical(self, old self) }
  claim every number, asked in old @requests {
    every sheet: SheetNumber {
      not asked.is_outstanding(sheet)
        or revised.has(sheet)
        or (@requests.get(number) is some(left) and left.is_outstanding(sheet))
    }
  }

  claim if @sheets.has_any(revised) and old @stage is not :awaiting_applicant {
    @stage is :in_review
  }

  // The wait ends once every sheet of the waiting requests has been revised.
  claim if old @stage is :awaiting_applicant {
    (@stage is :in_review) == every _, asked in old @requests {
      not asked.is_waiting()
        or every sheet, is_outstanding in asked.sheets { not is_outstanding or revised.has(sheet) }
    }
  }

  if not @sheets.has_any(revised) { return }

  @requests = still_open(@requests, sheet => not revised.has(sheet))
  @stage = stage_for(@requests)
  @clock = clock_for(@stage, @clock, now)
}

// Takes in that the applicant has withdrawn this sheet. An approval that covered it is reopened.
pub fn Review.note_withdrawn(edit self, withdrawn: SheetNumber, now: Moment) {
  proved require not @has_only(withdrawn) and not @is_outstanding(withdrawn)

  claim every sheet: SheetNumber {
    @sheets.has(sheet) == ((old @sheets).has(sheet) and sheet != withdrawn)
  }

  claim @follows_from(old self, sheet => sheet == withdrawn)
  claim identical(@requests, old @requests) and @requests_made == old @requests_made
  claim @clock.used(now) == (old @clock).used(now)
  claim @clock.counts_on_from(old @clock, now)
  claim if (old @sheets).has(withdrawn) {
    @stage == if old @stage is :approved(_) { :in_review } else { old @stage }
  } else {
    identical(self, old self)
  }

  if not @sheets.has(withdrawn) { return }

  @sheets.retain(sheet => sheet != withdrawn)
  @stage = stage_for(@requests)
  @clock = clock_for(@stage, @clock, now)
}

// However long a department waits, as it does while any of its requests is waiting, it isn't
// charged for that and doesn't become overdue.
pub proof fn waiting_is_free(review: Review, allowed: ReviewDays, now: Moment, later: Moment) {
  require review.stage is not :in_review
    or any _, request in review.requests { request.is_waiting() }

  claim review.clock.used(later) == review.clock.used(now)
  claim not review.clock.is_overdue(allowed, later)
}

// A department whose open requests have all been answered can't put off its ruling for free.
pub proof fn answers_run_the_clock(review: Review) {
  require not review.requests.is_empty()
  require every _, request in review.requests { not request.is_waiting() }

  claim review.stage is :in_review and review.clock.is_running()
}
