// A clerk issues the permit.
part of application

// No step is accepted after the permit, so what it was issued for never changes. It only comes from
// the step that asks for one.
spec fn Application.permit_follows_from(
  self,
  was: Application,
  action: Action,
  signature: Signature,
) -> Bool {
  was.permit is none and @permit == if action is :issue_permit { some(signature) } else { none }
}

// Every sheet has a department, every department with sheets has approved, and every fee is paid
// or waived. Application's claim on approvals says that they're current.
spec fn Application.deserves_permit(self) -> Bool {
  (every number, _ in @sheets {
    any _, review in @reviews { review.sheets.has(number) }
  })
    and (every _, review in @reviews { review.sheets.is_empty() or review.stage is :approved(_) })
    and (every fee in @fees { fee.is_paid_or_waived() })
}

// The first reason why the permit has to wait, if there is one.
pub fn Application.permit_refusal(self) -> Refusal? {
  claim (result is none) == @deserves_permit()

  if not @unassigned_sheets().is_empty() { return :sheets_unassigned }
  if not @reviews.all((_, review) => review.stage is :approved(_) | :not_required) {
    return :approvals_outstanding
  }

  if @fees.any(fee => fee.owed() != 0) { return :fees_outstanding }
  none
}

fn Application.issue_permit(edit self, signature: Signature) {
  claim succeeds == (old self).deserves_permit()
  claim if succeeds { @permit == signature }

  if @permit_refusal() is some(refusal) { fail refusal }
  @permit = signature
}
