// One department's review of one application.
import server/store
import ./review_clock { ReviewClock }
import ./sheet { SheetNumber }

pub type Stage =
  | in_review
  // A clerk took all of its sheets away. The review is kept, so that giving them back doesn't reset
  // its clock.
  | not_required

pub type Review {
  pub readonly sheets: Set<SheetNumber>,
  pub readonly stage: Stage,
  pub readonly clock: ReviewClock,
}
  // The clock runs exactly while the next move is the department's.
  claim @clock.is_running() == (@stage is :in_review)
  claim @sheets.is_empty() == (@stage is :not_required)

pub Review is store.Row

pub fn Review.new() -> Review {
  Review { sheets: Set(), stage: :not_required, clock: ReviewClock() }
}

// The clock as it should be once a review has entered `stage`.
fn clock_for(stage: Stage, take clock: ReviewClock, now: Moment) -> ReviewClock {
  if stage is :in_review { clock.run(now) } else { clock.stop(now) }
  clock
}

// Makes these the sheets that the department has to approve.
pub fn Review.assign(edit self, sheets: Set<SheetNumber>, now: Moment) {
  claim @sheets == sheets
  claim @clock.used(now) == (old @clock).used(now)

  stage: Stage = if sheets.is_empty() { :not_required } else { :in_review }
  self = Review { sheets, stage, clock: clock_for(stage, @clock, now) }
}
