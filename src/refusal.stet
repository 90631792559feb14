// The reasons why an application can't take a step. Most are sent as a 409, with their name as the
// code.
import error

pub table Refusal       | message: Literal {
  odd_reference         | "must have only printable ASCII characters"
  odd_sheet_number      | "a new sheet can't be numbered . or .."
  unknown_department    | "There's no such department."
  unknown_sheet         | "The application has no such sheet."
  not_assigned          | "That sheet isn't assigned to this department."
  out_of_date           | "Those aren't this department's sheets at their current revisions."
  already_approved      | "This department has already approved."
  unknown_request       | "This department has no open request for corrections with that number."
  corrections_open      | "A reviewer has to withdraw the open request, or a clerk give a reason."
  too_many_corrections  | "This department would have too many open requests for corrections."
  already_answered      | "That request has an answer that the department hasn't ruled on."
  too_many_answers      | "That request has had too many answers."
  unknown_answer        | "That request has no answer with that number that awaits a ruling."
  nothing_revised       | "Those sheets are the same as the current ones."
  last_sheet            | "That's the only sheet of the application, or of a department."
  sheet_outstanding     | "That sheet is outstanding. You can answer the request for corrections."
  too_many_sheets       | "The application would have too many sheets."
  too_many_revisions    | "A sheet has had too many revisions."
  unknown_fee           | "The application has no such fee."
  fee_settled           | "That fee is already paid or waived."
  overpayment           | "That's more than is owed on the fee."
  duplicate_payment     | "The fee already has a payment with that reference."
  too_many_fees         | "The application has too many fees."
  too_many_payments     | "The fee has too many payments. Pay the rest in one."
  sheets_unassigned     | "Some sheets aren't assigned to any department."
  approvals_outstanding | "Some departments haven't approved the current sheets."
  fees_outstanding      | "Some fees aren't paid or waived."
  already_issued        | "The permit has been issued, so the application can't change."
}

pub fn Refusal.to_error(self) -> error.Error {
  match self {
    :odd_reference => error.with_field(error.bad_request("{@message}"), "reference")
    :odd_sheet_number => error.with_field(error.bad_request("{@message}"), "sheets")
    :sheet_outstanding => error.conflict("{@message}", code: "corrections_open")
    else => error.conflict("{@message}", code: "{self}")
  }
}
