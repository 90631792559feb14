// The reasons why an application can't take a step. Each is sent as a 409, with its name as the
// code.
import error

pub table Refusal    | message: Literal {
  unknown_department | "There's no such department."
  unknown_sheet      | "The application has no such sheet."
  not_assigned       | "That sheet isn't assigned to this department."
  out_of_date        | "Those aren't this department's sheets at their current revisions."
  already_approved   | "This department has already approved."
  nothing_revised    | "Those sheets are the same as the current ones."
  too_many_sheets    | "The application would have too many sheets."
  too_many_revisions | "A sheet has had too many revisions."
}

pub fn Refusal.to_error(self) -> error.Error { error.conflict("{@message}", code: "{self}") }
