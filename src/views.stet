// What clients are sent about an application. These are apart from the stored types, so that a new
// stored field isn't sent by accident.
import json { Json }
import ./application { Application }
import ./corrections { CorrectionsRequest, End }
import ./corrections_list { Listed }
import ./fee { Fee }
import ./refusal { Refusal }
import ./review { Review, Stage }
import ./signature { Signature }
import ./state { State }

pub data SheetView { revision: Int, title: Text, url: Text, sha256: Text }

pub type Status = in_review | awaiting_applicant | approved | not_required

fn status(stage: Stage) -> Status {
  match stage {
    :in_review => :in_review
    :awaiting_applicant => :awaiting_applicant
    :approved(_) => :approved
    :not_required => :not_required
  }
}

pub type RequestStatus = waiting | answered | accepted | revised | withdrawn | removed

fn request_status(request: CorrectionsRequest, end: End?) -> RequestStatus {
  match end?.ending {
    none => if request.is_waiting() { :waiting } else { :answered }
    some(:accepted) => :accepted
    some(:revised) => :revised
    some(:withdrawn) => :withdrawn
    some(:removed) => :removed
  }
}

pub data AnswerView {
  number: Int,
  comment: Text,
  sheets: List<Text>,
  answered: Signature,
  accepted: Signature?,
  rejected: Signature?,
  reason: Text?,
}

fn answer_views(request: CorrectionsRequest, end: End?) -> List<AnswerView> {
  List.filled_by(request.answers.size, at => {
    answer = request.answers[at]
    is_accepted = end?.ending == :accepted and at + 1 == request.answers.size
    AnswerView {
      number: at + 1,
      comment: answer.comment,
      sheets: answer.sheets.map(sheet => "{sheet}"),
      answered: answer.signature,
      accepted: if is_accepted { end?.signature } else { none },
      rejected: answer.rejection?.signature,
      reason: answer.rejection?.reason,
    }
  })
}

pub data RequestView {
  number: Int,
  outstanding: List<Text>,
  comment: Text,
  requested: Signature,
  status: RequestStatus,
  answers: List<AnswerView>,
}

pub data CorrectionsView {
  outstanding: List<Text>,  // of all the open requests
  comment: Text,            // of the newest, as is `requested`
  requested: Signature,
  requests: List<RequestView>,
}

fn corrections_view(review: Review) -> CorrectionsView? {
  requests = review.requests.map((number, request) => RequestView {
    number,
    outstanding: request.sheets.filter_map((sheet, is_outstanding) => {
      if is_outstanding { some("{sheet}") } else { none }
    }),
    comment: request.comment,
    requested: request.signature,
    status: request_status(request, none),
    answers: answer_views(request, none),
  })

  newest = try requests.last()
  CorrectionsView {
    outstanding: review.outstanding().map(sheet => "{sheet}"),
    comment: newest.comment,
    requested: newest.requested,
    requests,
  }
}

// A request in the list of corrections.
pub data ListedView {
  department: Text,
  number: Int,
  sheets: List<Text>,  // all that it named
  comment: Text,
  requested: Signature,
  answers: List<AnswerView>,
  status: RequestStatus,
  ended: Signature?,
}

pub ListedView is Json

pub fn listed_view(listed: Listed) -> ListedView {
  Listed { place, request, end } = listed
  ListedView {
    department: place.0,
    number: place.1,
    sheets: request.sheets.map((sheet, _) => "{sheet}"),
    comment: request.comment,
    requested: request.signature,
    answers: answer_views(request, end),
    status: request_status(request, end),
    ended: end?.signature,
  }
}

pub data ReviewTime { review_days: Int, seconds_used: Int, due_at: Moment?, overdue: Bool }
pub ReviewTime is Json

// Whether the next move is the department's, and it has used more days than it's allowed today.
pub spec fn is_late(state: State, department: Str, review: Review, now: Moment) -> Bool {
  review.stage is :in_review
    and state.departments.row(department) is some(allowed)
    and review.clock.used(now).micros() > allowed.review_days * 86_400_000_000
}

pub fn review_time(state: State, department: Str, review: Review, now: Moment) -> ReviewTime {
  claim result.review_days == state.departments.row(department)?.review_days
  claim result.overdue == is_late(state, department, review, now)
  claim (result.due_at is not none) == (review.stage is :in_review)
  claim if now >= Moment.epoch() { result.overdue == (result.due_at is some(due) and now > due) }

  allowed =
    state.departments.get(department)?.review_days else panic("departments are never removed")
  ReviewTime {
    review_days: allowed,
    seconds_used: review.clock.used(now).seconds(),
    due_at: review.clock.due(allowed, now),
    overdue: review.clock.is_overdue(allowed, now),
  }
}

pub data ReviewView {
  status: Status,
  revisions: Map<Text, Int>,  // the current revision of each of its sheets
  approved: Signature?,
  corrections: CorrectionsView?,
  time: ReviewTime,
}

fn review_view(application: Application, review: Review, time: ReviewTime) -> ReviewView {
  var revisions = Map<Text, Int>()
  for number in review.sheets { revisions[number] = application.sheets[number].revision }

  ReviewView {
    status: status(review.stage),
    revisions,
    approved: if review.stage is :approved(approval) { approval.signature } else { none },
    corrections: corrections_view(review),
    time,
  }
}

pub data PaymentView { cents: Int, reference: Text, recorded: Signature }
pub data WaiverView { reason: Text, granted: Signature }

pub data FeeView {
  number: Int,
  description: Text,
  cents: Int,
  cents_owed: Int,
  payments: List<PaymentView>,
  waiver: WaiverView?,
}

fn fee_view(number: Int, fee: Fee) -> FeeView {
  payments = fee.payments.map(payment => {
    PaymentView { cents: payment.cents, reference: payment.reference, recorded: payment.signature }
  })

  FeeView {
    number,
    description: fee.description,
    cents: fee.cents,
    cents_owed: fee.owed(),
    payments,
    waiver: fee.waiver.map(waiver => WaiverView {
      reason: waiver.reason,
      granted: waiver.signature,
    }),
  }
}

pub data ApplicationView {
  id: Text,
  applicant: Text,
  address: Text,
  description: Text,
  submitted_at: Moment,
  sheets: Map<Text, SheetView>,
  reviews: Map<Text, ReviewView>,
  fees: List<FeeView>,
  unassigned_sheets: List<Text>,
  permit_withheld: Refusal?,
  permit: Signature?,
}

pub ApplicationView is Json

pub fn in_full(state: State, id: Str, application: Application, now: Moment) -> ApplicationView {
  var sheets = Map<Text, SheetView>()
  for number, sheet in application.sheets {
    drawing = sheet.drawing
    sheets[number] = SheetView {
      revision: sheet.revision,
      title: drawing.title,
      url: drawing.url,
      sha256: drawing.sha256,
    }
  }

  var reviews = Map<Text, ReviewView>()
  for department, review in application.reviews {
    reviews[department] =
      review_view(application, review, review_time(state, department, review, now))
  }

  ApplicationView {
    id,
    applicant: application.applicant,
    address: application.address,
    description: application.description,
    submitted_at: application.submitted_at,
    sheets,
    reviews,
    fees: List.filled_by(application.fees.size, at => fee_view(at + 1, application.fees[at])),
    unassigned_sheets: application.unassigned_sheets().map(number => "{number}"),
    permit_withheld: application.permit_refusal(),
    permit: application.permit,
  }
}

pub data Summary {
  id: Text,
  address: Text,
  submitted_at: Moment,
  reviews: Map<Text, Status>,
  permit: Signature?,
}

pub Summary is Json

pub fn summary(id: Str, application: Application) -> Summary {
  var reviews = Map<Text, Status>()
  for department, review in application.reviews { reviews[department] = status(review.stage) }

  Summary {
    id,
    address: application.address,
    submitted_at: application.submitted_at,
    reviews,
    permit: application.permit,
  }
}
