// One department's review of one application.
import server/store
import ./review_clock { ReviewClock }
import ./sheet { Revision, SheetNumber }
import ./signature { Signature }
import ./words { Remark }
import ./department { ReviewDays }

// `revisions` is what the reviewer signed for.
pub data Approval { revisions: Map<SheetNumber, Revision>, signature: Signature }

// `outstanding` is the sheets that the applicant has yet to revise.
pub data Corrections { outstanding: Set<SheetNumber>, comment: Remark, signature: Signature }

pub type Stage =
  | in_review
  | awaiting_applicant(Corrections)
  | approved(Approval)
  // A clerk took all of its sheets away. The review is kept, so that giving them back doesn't reset
  // its clock.
  | not_required

pub type Review {
  pub readonly sheets: Set<SheetNumber>,
  pub readonly stage: Stage,
  pub readonly clock: ReviewClock,
}
  // The clock runs exactly while the next move is the department's.
  claim @clock.is_running() == (@stage is :in_review)
  claim @sheets.is_empty() == (@stage is :not_required)
  // A department only waits while there's a sheet of its own for the applicant to revise.
  claim if @stage is :awaiting_applicant(corrections) {
    not corrections.outstanding.is_empty()
      and every number in corrections.outstanding { @sheets.has(number) }
  }

pub Review is store.Row

pub fn Review.new() -> Review {
  Review { sheets: Set(), stage: :not_required, clock: ReviewClock() }
}

pub spec fn Review.is_undecided(self) -> Bool { @stage is :in_review | :not_required }

// Whether the department has asked for this sheet to be corrected, and is still waiting for it.
pub spec fn Review.waits_for(self, sheet: SheetNumber) -> Bool {
  @stage is :awaiting_applicant(asked) and asked.outstanding.has(sheet)
}

// Whether this is what becomes of the review `was` when its department makes no new decision. An
// approval stands just while it covers all of the sheets, and a request for corrections while some
// sheet that it named is still to be revised.
pub spec fn Review.follows_from(self, was: Review, is_revised: fn(SheetNumber) -> Bool) -> Bool {
  match was.stage {
    :approved(_) => if not @sheets.is_empty()
        and every number in @sheets { was.sheets.has(number) and not is_revised(number) } {
      @stage == was.stage
    } else {
      @is_undecided()
    }
    :awaiting_applicant(asked) => if @stage is :awaiting_applicant(left) {
      left.comment == asked.comment
        and left.signature == asked.signature
        and every number: SheetNumber {
          left.outstanding.has(number)
            == (asked.outstanding.has(number) and @sheets.has(number) and not is_revised(number))
        }
    } else {
      @is_undecided()
        and every number in asked.outstanding { is_revised(number) or not @sheets.has(number) }
    }
    :in_review | :not_required => @is_undecided()
  }
}

// The clock as it should be once a review has entered `stage`.
fn clock_for(stage: Stage, take clock: ReviewClock, now: Moment) -> ReviewClock {
  if stage is :in_review { clock.run(now) } else { clock.stop(now) }
  clock
}

// The stage of a review that was waiting for `corrections`, now that only some are still wanted.
fn still_awaiting(corrections: Corrections, take outstanding: Set<SheetNumber>) -> Stage {
  if outstanding.is_empty() { return :in_review }
  :awaiting_applicant(Corrections { ..corrections, outstanding })
}

// Makes these the sheets that the department has to approve. An approval stands unless a sheet is
// added.
pub fn Review.assign(edit self, sheets: Set<SheetNumber>, now: Moment) {
  claim @sheets == sheets
  claim @follows_from(old self, _ => false)
  claim @clock.used(now) == (old @clock).used(now)
  claim @clock.counts_on_from(old @clock, now)
  claim (@stage is :approved(_))
    == (old @stage is :approved(_) and not sheets.is_empty() and (old @sheets).has_all(sheets))

  stage: Stage = match @stage {
    _ if sheets.is_empty() => :not_required
    :approved(approval) if @sheets.has_all(sheets) => :approved(approval)
    :awaiting_applicant(corrections) =>
      still_awaiting(corrections, corrections.outstanding.intersection(sheets))
    :approved(_) | :in_review | :not_required => :in_review
  }

  self = Review { sheets, stage, clock: clock_for(stage, @clock, now) }
}

pub fn Review.approve(edit self, approval: Approval) {
  require @stage is not :not_required

  @clock.stop(approval.signature.at)
  @stage = :approved(approval)
}

// This withdraws an approval, or replaces an earlier request.
pub fn Review.request_corrections(edit self, corrections: Corrections) {
  proved require not corrections.outstanding.is_empty() and @sheets.has_all(corrections.outstanding)

  @clock.stop(corrections.signature.at)
  @stage = :awaiting_applicant(corrections)
}

// Takes in that the applicant has revised these sheets.
pub fn Review.note_revised(edit self, revised: Set<SheetNumber>, now: Moment) {
  claim identical(@sheets, old @sheets)
  claim @follows_from(old self, number => revised.has(number))
  claim @clock.used(now) == (old @clock).used(now)
  claim @clock.counts_on_from(old @clock, now)
  claim if not @sheets.has_any(revised) { identical(self, old self) }
  claim if @sheets.has_any(revised) and old @stage is not :awaiting_applicant(_) {
    @stage is :in_review
  }

  // The wait ends once every sheet that the department asked about has been revised.
  claim if old @stage is :awaiting_applicant(asked) {
    if every number in asked.outstanding { revised.has(number) } {
      @stage is :in_review
    } else {
      @stage is :awaiting_applicant(left) and every number: SheetNumber {
        left.outstanding.has(number) == (asked.outstanding.has(number) and not revised.has(number))
      }
    }
  }

  if not @sheets.has_any(revised) { return }

  stage: Stage = match @stage {
    :awaiting_applicant(corrections) =>
      still_awaiting(corrections, corrections.outstanding.difference(revised))
    :approved(_) | :in_review => :in_review
    :not_required => :not_required
  }

  self = Review { sheets: @sheets, stage, clock: clock_for(stage, @clock, now) }
}

// However long a department waits, it isn't charged for that and doesn't become overdue.
pub proof fn waiting_is_free(review: Review, allowed: ReviewDays, now: Moment, later: Moment) {
  require review.stage is not :in_review

  claim review.clock.used(later) == review.clock.used(now)
  claim not review.clock.is_overdue(allowed, later)
}
