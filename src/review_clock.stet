// How much of its allowed time a department has used on one application.
//
// A day is any 24 hours, including on weekends and holidays.
import server/store
import ./department { ReviewDays }

const day = 24h

pub type ReviewClock {
  banked: Duration = 0s,  // the time used before it last started
  running_since: Moment? = none,
}
  claim @banked >= 0s

pub ReviewClock is store.Row

pub fn ReviewClock.new() -> ReviewClock {
  claim not result.is_running()
  claim every now: Moment { result.used(now) == 0s }

  ReviewClock {}
}

pub fn ReviewClock.is_running(self) -> Bool { @running_since is not none }

pub fn ReviewClock.used(self, now: Moment) -> Duration {
  claim result >= @banked

  since = @running_since else return @banked

  // If the machine's clock is set back, the department doesn't gain time from earlier rounds.
  @banked + max(now - since, 0s)
}

// Whether this clock, if it's running after a change at `now`, counts all of the time from then on.
// `was` is the clock before the change, and if that was running too, the change makes no
// difference.
pub spec fn ReviewClock.counts_on_from(self, was: ReviewClock, now: Moment) -> Bool {
  not @is_running()
    or if was.is_running() {
      self == was
    } else {
      every later: Moment { later < now or @used(later) == was.used(now) + (later - now) }
    }
}

// Starts the clock from the time already used. A clock that's running is left alone.
pub fn ReviewClock.run(edit self, now: Moment) {
  claim @is_running() and @used(now) == (old self).used(now)
  claim if (old self).is_running() { self == old self }
  claim if not (old self).is_running() {
    every later: Moment {
      if later >= now { @used(later) == (old self).used(now) + (later - now) }
    }
  }

  if @running_since is none { @running_since = now }
}

pub fn ReviewClock.stop(edit self, now: Moment) {
  claim not @is_running()
  claim every later: Moment { @used(later) == (old self).used(now) }

  @banked = @used(now)
  @running_since = none
}

// When the allowed time runs out, or ran out. A stopped clock has no such time.
pub fn ReviewClock.due(self, allowed: ReviewDays, now: Moment) -> Moment? {
  since = try @running_since
  left = day * allowed - @banked

  // Time that ran out in an earlier round is in the past, even if the machine's clock is set back.
  if left < 0s { min(since, now) + left } else { since + left }
}

// A review that has stopped isn't overdue, however long it took, since nobody is waiting for it.
pub fn ReviewClock.is_overdue(self, allowed: ReviewDays, now: Moment) -> Bool {
  claim result == (@is_running() and @used(now).micros() > allowed * 86_400_000_000)

  @is_running() and @used(now) > day * allowed
}

// A review is overdue exactly when it has a due time and that has passed.
pub proof fn overdue_once_due(clock: ReviewClock, allowed: ReviewDays, now: Moment) {
  // Subtraction is clamped at the earliest Moment, 18,000 years back.
  require now >= Moment.epoch()

  claim clock.is_overdue(allowed, now) == (clock.due(allowed, now) is some(due) and now > due)
}
