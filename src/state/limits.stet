// What can stop a submission or a step that has passed all of its own checks.
part of state

// The history keeps every sheet that was ever sent, so this is what limits an applicant's data.
const max_sheets_sent_each = 100_000

// An applicant's applications, or a reviewer's requests for corrections.
const max_each_day = 1_000

const max_clock_behind = 1h

// `id` is that of a new application if the action is its submission. The quota comes first, since
// waiting won't lift it, and then the clock, since the daily limit goes by that.
fn State.check_limits(self, id: Str, action: Action, signature: Signature) {
  if action is :submit_sheets(sent) { @check_quota(id, sent.sheets, signature.by) }
  @check_clock(signature.at, settings.Given<ClockTrust>.get())
  @check_daily_limit(id, action, signature)
}

fn State.check_quota(self, id: Str, sheets: Drawings, sender: Text) {
  if sheets.size <= max_sheets_sent_each - @history.sum_by(it => it.sheets_sent, sender) { return }
  if @applications.get(id) is some(application) and application.are_corrections(sheets) { return }
  fail error.conflict("You have sent too many sheets.")
}

// Whether the operator has said that the clock is right, even if it's behind what was last saved.
pub data ClockTrust { is_trusted: Bool }

// The time of the submission or step that was saved last, which may not be the latest time.
fn State.last_saved_at(self) -> Moment? {
  claim every key: (Text, Text) {
    @history.row(key) is none or any last: (Text, Text) {
      last.1 >= key.1 and @history.row(last) is some(event) and result == event.signature.at
    }
  }

  @history.all_by(it => it.order).reversed().limit(1).values().first()?.signature.at
}

// A wrong time would spoil a review's clock for good.
fn State.check_clock(self, now: Moment, clock: ClockTrust) {
  claim fails == (not clock.is_trusted and @last_saved_at() is some(last) and last - now > 1h)

  if clock.is_trusted { return }
  behind = (@last_saved_at() else return) - now
  if behind <= max_clock_behind { return }

  // Only the log says how far, since that step may be on an application that's hidden from the
  // caller.
  refusal = error.unavailable(
    "the clock is {behind.seconds()} seconds behind what was last saved",
    code: "clock_behind",
  )

  fail error.with_client_message(refusal, "The server's clock seems wrong, so nothing was saved.")
}

fn State.check_daily_limit(self, id: Str, action: Action, signature: Signature) {
  // It stops the 1,001st of a caller's day, and nothing else.
  claim fails
    == if @applications.row(id) is none {
      @applications.rows_with(it => it.submitted, callers_day(signature)).size() >= 1_000
    } else {
      action is :request_corrections(_)
        and @history.rows_with(it => it.requested, callers_day(signature)).size() >= 1_000
    }

  today = callers_day(signature)
  saved = if not @applications.has(id) {
    @applications.count_by(it => it.submitted, today)
  } else if action is :request_corrections(_) {
    @history.count_by(it => it.requested, today)
  } else {
    return
  }

  if saved < max_each_day { return }
  refusal = error.new(429, "You have reached the limit for one day.", code: "daily_limit")
  fail error.with_retry_after(refusal, today.1.start_of_day() + 24h - signature.at)
}

fn callers_day(signature: Signature) -> CallersDay { (signature.by, time.date(signature.at)) }
