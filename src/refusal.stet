// Each reason that this program gives for refusing a request, and what it's sent as. The library
// words the rest: a bad token, input that doesn't fit its type, a 404, a repeat, and a caller's
// pace.
import error

// The reply is `{"error": code, "message": …}`, with any `field` too. A row that has no code is
// sent under its own name.
pub table Refusal       | status: u16 | code: Literal? = none | field: Literal? = none {
  odd_reference         | 400         | "bad_request"         | "reference"
  odd_sheet_number      | 400         | "bad_request"         | "sheets"
  odd_role              | 400         | "bad_request"
  token_revoked         | 401
  not_allowed           | 403
  unknown_department    | 409
  unknown_sheet         | 409
  not_assigned          | 409
  out_of_date           | 409
  already_approved      | 409
  unknown_request       | 409
  corrections_open      | 409
  too_many_corrections  | 409
  already_answered      | 409
  too_many_answers      | 409
  unknown_answer        | 409
  nothing_revised       | 409
  last_sheet            | 409
  sheet_outstanding     | 409         | "corrections_open"
  too_many_sheets       | 409
  too_many_revisions    | 409
  unknown_fee           | 409
  fee_settled           | 409
  overpayment           | 409
  duplicate_payment     | 409
  too_many_fees         | 409
  too_many_payments     | 409
  sheets_unassigned     | 409
  approvals_outstanding | 409
  fees_outstanding      | 409
  already_issued        | 409
  too_many_departments  | 409         | "conflict"
  over_quota            | 409         | "conflict"
  daily_limit           | 429
  clock_behind          | 503
}

pub table Refusal.message(self) -> Literal {
  :odd_reference         => "must have only printable ASCII characters"
  :odd_sheet_number      => "a new sheet can't be numbered . or .."
  :odd_role              => "A reviewer needs a department, and an applicant has none."
  :token_revoked         => "token_revoked"
  :not_allowed           => "Your role may not do that."
  :unknown_department    => "There's no such department."
  :unknown_sheet         => "The application has no such sheet."
  :not_assigned          => "That sheet isn't assigned to this department."
  :out_of_date           => "Those aren't this department's sheets at their current revisions."
  :already_approved      => "This department has already approved."
  :unknown_request       => "This department has no open request for corrections with that number."
  :corrections_open      => "A reviewer has to withdraw the open request, or a clerk give a reason."
  :too_many_corrections  => "This department would have too many open requests for corrections."
  :already_answered      => "That request has an answer that the department hasn't ruled on."
  :too_many_answers      => "That request has had too many answers."
  :unknown_answer        => "That request has no answer with that number that awaits a ruling."
  :nothing_revised       => "Those sheets are the same as the current ones."
  :last_sheet            => "That's the only sheet of the application, or of a department."
  :sheet_outstanding     => "That sheet is outstanding. You can answer the request for corrections."
  :too_many_sheets       => "The application would have too many sheets."
  :too_many_revisions    => "A sheet has had too many revisions."
  :unknown_fee           => "The application has no such fee."
  :fee_settled           => "That fee is already paid or waived."
  :overpayment           => "That's more than is owed on the fee."
  :duplicate_payment     => "The fee already has a payment with that reference."
  :too_many_fees         => "The application has too many fees."
  :too_many_payments     => "The fee has too many payments. Pay the rest in one."
  :sheets_unassigned     => "Some sheets aren't assigned to any department."
  :approvals_outstanding => "Some departments haven't approved the current sheets."
  :fees_outstanding      => "Some fees aren't paid or waived."
  :already_issued        => "The permit has been issued, so the application can't change."
  :too_many_departments  => "There are too many departments."
  :over_quota            => "You have sent too many sheets."
  :daily_limit           => "You have reached the limit for one day."
  :clock_behind          => "The server's clock seems wrong, so nothing was saved."
}

fn Refusal.sent_code(self) -> error.Sentence {
  if @code is some(code) { "{code}" } else { "{self}" }
}

pub fn Refusal.to_error(self) -> error.Error {
  sent = error.new(@status, "{@message()}", code: @sent_code())
  if @field is some(name) { error.with_field(sent, name) } else { sent }
}

// This one is sent with a Retry-After.
pub fn daily_limit(wait: Duration) -> error.Error {
  error.with_retry_after(Refusal.daily_limit.to_error(), wait)
}

// Only the log says how far, since the last save may be on an application that's hidden from the
// caller.
pub fn clock_behind(behind: Duration) -> error.Error {
  refusal = Refusal.clock_behind
  logged = error.new_with_cause(
    refusal.status,
    "the clock is {behind.seconds()} seconds behind what was last saved",
    :down,
    code: refusal.sent_code(),
  )

  error.with_client_message(logged, refusal.message())
}
