// The steps that people take on an application, once it has been submitted.
import ./department { DepartmentName }
import ./fee { Cents }
import ./sheet { Drawings, Revisions, SheetNumber }
import ./words { Label, Remark }

pub type Action =
  | assign(Assignment)
  | approve(SignOff)
  | request_corrections(Objection)
  | revise(Submission)
  | charge(Charge)
  | pay(Receipt)
  | waive(Exemption)
  | issue_permit

pub data Assignment { department: DepartmentName, sheets: Set<SheetNumber> }

// `revisions` has every sheet that's assigned to the department.
pub data SignOff { department: DepartmentName, revisions: Revisions }

// `revisions` has just the sheets that need correcting.
pub data Objection { department: DepartmentName, revisions: Revisions, comment: Remark }

// Sheets that are new or revised. It may repeat unchanged ones too.
pub data Submission { sheets: Drawings }

// An application's fees are numbered from 1, in the order that they were charged.
pub type FeeNumber = Int where it >= 1

pub data Charge { description: Label, cents: Cents }
pub data Receipt { fee: FeeNumber, cents: Cents, reference: Label }
pub data Exemption { fee: FeeNumber, reason: Remark }
