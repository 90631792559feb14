// The reasons why an application can't take a step. Each is sent as a 409, with its name as the
// code.
import error

pub table Refusal    | message: Literal {
  unknown_department | "There's no such department."
  unknown_sheet      | "The application has no such sheet."
}

pub fn Refusal.to_error(self) -> error.Error { error.conflict("{@message}", code: "{self}") }
