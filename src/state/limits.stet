// What can stop a submission or a step that has passed all of its own checks.
part of state

// The history keeps every sheet that was ever sent, so this is what limits an applicant's data.
const max_sheets_sent_each = 100_000

// An applicant's applications, or a reviewer's requests for corrections.
const max_each_day = 1_000

const max_clock_behind = 1h

// The quota comes first, since waiting won't lift it, and then the clock, since the daily limit
// goes by that.
fn State.check_submission_limits(self, sheets: Drawings, signature: Signature) {
  if not @fits_quota(sheets, signature.by) { fail Refusal.over_quota.to_error() }
  @check_clock(signature.at, settings.Given<ClockTrust>.get())
  @check_daily_applications(signature)
}

// These are in the same order as a submission's.
fn State.check_step_limits(self, id: Str, action: Action, signature: Signature) {
  // An applicant who has submitted their applications for the day can still work on them.
  claim State.check_daily_applications never called

  if action is :submit_sheets(sent) and not @fits_quota(sent.sheets, signature.by) {
    application = @applications.get(id) else panic("the step was just tried on it")
    if not application.are_corrections(sent.sheets) { fail Refusal.over_quota.to_error() }
  }

  @check_clock(signature.at, settings.Given<ClockTrust>.get())
  @check_daily_requests(action, signature)
}

fn State.fits_quota(self, sheets: Drawings, sender: Text) -> Bool {
  sheets.size <= max_sheets_sent_each - @history.sum_by(it => it.sheets_sent, sender)
}

// Whether the operator has said that the clock is right, even if it's behind what was last saved.
pub data ClockTrust { is_trusted: Bool }

// The time of the submission or step that was saved last, which may not be the latest time.
fn State.last_saved_at(self) -> Moment? {
  claim every key: (Text, Text) {
    @history.row(key) is none or any last: (Text, Text) {
      last.1 >= key.1 and @history.row(last) is some(event) and result == event.signature.at
    }
  }

  @history.all_by(it => it.order).reversed().limit(1).values().first()?.signature.at
}

// A wrong time would spoil a review's clock for good.
fn State.check_clock(self, now: Moment, clock: ClockTrust) {
  claim fails == (not clock.is_trusted and @last_saved_at() is some(last) and last - now > 1h)

  if clock.is_trusted { return }
  behind = (@last_saved_at() else return) - now
  if behind > max_clock_behind { fail refusal.clock_behind(behind) }
}

fn State.check_daily_applications(self, signature: Signature) {
  // It stops the 1,001st of an applicant's day, and nothing else.
  claim fails
    == (@applications.rows_with(it => it.submitted, callers_day(signature)).size() >= 1_000)

  if @applications.count_by(it => it.submitted, callers_day(signature)) >= max_each_day {
    fail refusal.daily_limit(until_midnight(signature.at))
  }
}

fn State.check_daily_requests(self, action: Action, signature: Signature) {
  // It stops the 1,001st request for corrections of a reviewer's day, and no other step.
  claim fails
    == (action is :request_corrections(_)
      and @history.rows_with(it => it.requested, callers_day(signature)).size() >= 1_000)

  if action is not :request_corrections(_) { return }
  if @history.count_by(it => it.requested, callers_day(signature)) >= max_each_day {
    fail refusal.daily_limit(until_midnight(signature.at))
  }
}

fn until_midnight(now: Moment) -> Duration { time.date(now).start_of_day() + 24h - now }

fn callers_day(signature: Signature) -> CallersDay { (signature.by, time.date(signature.at)) }
