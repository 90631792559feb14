// A clerk gives sheets to a department, or takes them away.
part of application

// Apart from a withdrawal, only an assignment changes which sheets a department has, and it gives
// just those that it names.
spec fn Application.assignments_follow_from(self, was: Application, action: Action) -> Bool {
  every department: DepartmentName {
    if action is :assign(assignment) and assignment.department == department {
      @reviews.get(department)?.sheets == assignment.sheets
    } else {
      action is :withdraw_sheet(_)
        or identical(@reviews.get(department)?.sheets, was.reviews.get(department)?.sheets)
    }
  }
}

spec fn Application.allows_assignment(self, assignment: Assignment) -> Bool {
  (every number in assignment.sheets { @sheets.has(number) })
    and (assignment.reason is not none or every number: Int {
      every sheet: SheetNumber {
        not @waits_for(assignment.department, number, sheet) or assignment.sheets.has(sheet)
      }
    })
}

fn Application.assign(edit self, assignment: Assignment, now: Moment) {
  require @permit is none

  claim succeeds == (old self).allows_assignment(assignment)
  claim keeps_answers(old @reviews, @reviews)
  claim keeps_records(old @reviews, @reviews)
  claim every each, _ in @reviews { @keeps_decision(old self, each) }
  claim @still_waits(old self, unless: (each, _, sheet) => {
    succeeds and each == assignment.department and not assignment.sheets.has(sheet)
  })

  Assignment { department, sheets, reason } = assignment
  if not sheets.all(number => @sheets.has(number)) { fail Refusal.unknown_sheet }
  if reason is none and @reviews.get(department) is some(review) {
    if not sheets.has_all(review.outstanding()) { fail Refusal.corrections_open }
  }

  @reviews.get_or_insert(department, Review()).assign(sheets, now)
}

pub spec fn Application.is_unassigned(self, number: SheetNumber) -> Bool {
  @sheets.has(number) and every _, review in @reviews { not review.sheets.has(number) }
}

pub spec fn Application.has_unassigned_sheet(self) -> Bool {
  any number, _ in @sheets { @is_unassigned(number) }
}

pub fn Application.unassigned_sheets(self) -> List<SheetNumber> {
  claim every number: SheetNumber { result.has(number) == @is_unassigned(number) }
  claim result.is_empty() != @has_unassigned_sheet()

  @sheets.keys().filter(number => not @reviews.any((_, review) => review.sheets.has(number)))
}
