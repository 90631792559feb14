// The steps that people take on an application, once it has been submitted.
import ./department { DepartmentName }
import ./sheet { Drawings, Revisions, SheetNumber }
import ./words { Remark }

pub type Action =
  | assign(Assignment)
  | approve(SignOff)
  | request_corrections(Objection)
  | revise(Submission)

pub data Assignment { department: DepartmentName, sheets: Set<SheetNumber> }

// `revisions` has every sheet that's assigned to the department.
pub data SignOff { department: DepartmentName, revisions: Revisions }

// `revisions` has just the sheets that need correcting.
pub data Objection { department: DepartmentName, revisions: Revisions, comment: Remark }

// Sheets that are new or revised. It may repeat unchanged ones too.
pub data Submission { sheets: Drawings }
