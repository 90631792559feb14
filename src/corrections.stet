// One request for corrections, its answers, and what became of it.
import server/store
import ./sheet { SheetNumber }
import ./signature { Signature }
import ./words { Remark }

// The sheets that an answer refers to.
pub type Cited = Set<SheetNumber> where it.size <= 20, "must have at most 20 sheets"

pub data Rejection { reason: Remark, signature: Signature }

// An acceptance isn't recorded here, since it's the request's End.
pub data Answer {
  comment: Remark,
  sheets: Cited,
  signature: Signature,
  rejection: Rejection? = none,
}

pub data CorrectionsRequest {
  // Each sheet that it named, and whether the applicant has yet to revise it. With a second set for
  // those, the largest application would be more than one change may write.
  sheets: Map<SheetNumber, Bool>,
  comment: Remark,
  signature: Signature,
  answers: List<Answer> = [],  // They're numbered from 1.
}

pub CorrectionsRequest is store.Row {
  version = 2

  // The sheets that were still outstanding are taken as those that it named.
  fn upgrade(take old: CorrectionsRequestV1) -> CorrectionsRequest {
    CorrectionsRequest(old.outstanding, old.comment, old.signature)
  }
}

// A request as it was saved when it forgot each sheet that was no longer outstanding.
pub data CorrectionsRequestV1 {
  outstanding: Set<SheetNumber>,
  comment: Remark,
  signature: Signature,
}

pub CorrectionsRequestV1 is store.Row

pub type Ending = accepted | revised | withdrawn | removed

// `signature` is that of the step that ended the request.
pub data End { ending: Ending, signature: Signature }

// `request` is as it was just before its end.
pub data Ended { request: Frozen<CorrectionsRequest>, end: End }

// By application, department and number.
pub type EndedRequests = store.Table<(Text, Text, Int), Ended>

pub fn CorrectionsRequest.new(
  named: Set<SheetNumber>,
  comment: Remark,
  signature: Signature,
) -> CorrectionsRequest {
  claim every sheet: SheetNumber {
    result.sheets.get(sheet) == if named.has(sheet) { some(true) } else { none }
  }

  var sheets = Map<SheetNumber, Bool>()
  for sheet in named { sheets[sheet] = true }

  CorrectionsRequest { sheets, comment, signature }
}

// Whether the next move is the applicant's.
pub fn CorrectionsRequest.is_waiting(self) -> Bool {
  answer = @answers.last() else return true
  answer.rejection is not none
}

pub fn CorrectionsRequest.is_outstanding(self, sheet: SheetNumber) -> Bool {
  @sheets.get(sheet) == true
}

// Whether any of its outstanding sheets passes the test.
pub fn CorrectionsRequest.any_outstanding(self, test: fn(SheetNumber) -> Bool) -> Bool {
  claim result == any sheet, is_outstanding in @sheets { is_outstanding and test(sheet) }

  @sheets.any((sheet, is_outstanding) => is_outstanding and test(sheet))
}

// The same request, with only those of its outstanding sheets still outstanding that are wanted.
pub fn CorrectionsRequest.narrowed(self, is_wanted: fn(SheetNumber) -> Bool) -> CorrectionsRequest {
  claim result.comment == @comment and result.signature == @signature
  claim identical(result.answers, @answers)
  claim every sheet: SheetNumber {
    result.sheets.has(sheet) == @sheets.has(sheet)
      and result.is_outstanding(sheet) == (@is_outstanding(sheet) and is_wanted(sheet))
  }

  var request = copy self
  for sheet, edit is_outstanding in request.sheets {
    is_outstanding = is_outstanding and is_wanted(sheet)
  }

  request
}

// Whether this is the request `was`, apart from its answers.
pub spec fn CorrectionsRequest.asks_the_same(self, was: CorrectionsRequest) -> Bool {
  identical(@sheets, was.sheets) and @comment == was.comment and @signature == was.signature
}

// Whether this has all of the words that `was` had, in the request, its answers and their rulings.
pub spec fn CorrectionsRequest.keeps_records_of(self, was: CorrectionsRequest) -> Bool {
  @comment == was.comment
    and @signature == was.signature
    and (every sheet: SheetNumber { @sheets.has(sheet) == was.sheets.has(sheet) })
    and every at, earlier in was.answers {
      @answers.get(at) is some(answer)
        and answer.comment == earlier.comment
        and answer.sheets == earlier.sheets
        and answer.signature == earlier.signature
        and (earlier.rejection is none or answer.rejection == earlier.rejection)
    }
}
