// The steps that people take on an application, once it has been submitted.
import ./department { DepartmentName }
import ./sheet { SheetNumber }

pub type Action = assign(Assignment)

pub data Assignment { department: DepartmentName, sheets: Set<SheetNumber> }
