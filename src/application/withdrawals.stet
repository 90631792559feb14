// The applicant withdraws a sheet.
part of application

spec fn Application.withdrawals_follow_from(self, was: Application, action: Action) -> Bool {
  if action is :withdraw_sheet(withdrawal) {
    // It reopens exactly the approvals that covered its sheet, and takes nobody's last one.
    not @sheets.is_empty() and @has_withdrawn(was, withdrawal.sheet)
  } else {
    identical(@withdrawn_revisions, was.withdrawn_revisions)
  }
}

pub spec fn Application.allows_withdrawal(self, sheet: SheetNumber) -> Bool {
  @sheets.has(sheet)
    and (any other, _ in @sheets { other != sheet })
    and (every _, review in @reviews {
      review.sheets.is_empty() or any other in review.sheets { other != sheet }
    })
    and every department: DepartmentName {
      every number: Int { not @waits_for(department, number, sheet) }
    }
}

// Whether each department has lost just this sheet, and any approval that covered it. One that had
// sheets still has some, and its requests for corrections are as they were.
pub spec fn Application.has_withdrawn(self, was: Application, sheet: SheetNumber) -> Bool {
  opaque
  every department: DepartmentName {
    if was.reviews.get(department) is some(earlier) and earlier.sheets.has(sheet) {
      @reviews.get(department) is some(review)
        and (every other: SheetNumber {
          review.sheets.has(other) == (earlier.sheets.has(other) and other != sheet)
        })
        and not review.sheets.is_empty()
        and review.stage == (if earlier.stage is :approved(_) { :in_review } else { earlier.stage })
        and identical(review.requests, earlier.requests)
    } else {
      identical(@reviews.get(department), was.reviews.get(department))
    }
  }
}

fn Application.withdraw(edit self, sheet: SheetNumber, now: Moment) {
  require @permit is none

  claim succeeds == (old self).allows_withdrawal(sheet)
  claim if fails { identical(self, old self) }
  claim if succeeds { not @sheets.is_empty() and @has_withdrawn(old self, sheet) }
  claim keeps_answers(old @reviews, @reviews)
  claim keeps_records(old @reviews, @reviews)
  claim ends_none(old @reviews, @reviews)
  claim every each, _ in @reviews { @keeps_decision(old self, each) }
  claim every number: SheetNumber {
    @latest_revision(number) == (old self).latest_revision(number)
      and @sheets.get(number)
        == if succeeds and number == sheet { none } else { (old @sheets).get(number) }
  }

  claim every department: DepartmentName {
    if (old @reviews).get(department) is some(was) {
      @reviews.get(department) is some(review)
        and identical(review.requests, was.requests)
        and review.clock.used(now) == was.clock.used(now)
        and review.clock.counts_on_from(was.clock, now)
        and (identical(review, was) or (was.sheets.has(sheet) and review.stage is not :approved(_)))
    } else {
      not @reviews.has(department)
    }
  }

  if not @sheets.has(sheet) { fail Refusal.unknown_sheet }
  if @sheets.all((other, _) => other == sheet) { fail Refusal.last_sheet }
  if @reviews.any((_, review) => review.has_only(sheet)) { fail Refusal.last_sheet }

  // Otherwise the applicant could end a request for corrections without meeting it.
  if @reviews.any((_, review) => review.is_outstanding(sheet)) { fail Refusal.sheet_outstanding }

  @withdrawn_revisions[sheet] = @sheets[sheet].revision
  @sheets.retain((other, _) => other != sheet)
  prove every number: SheetNumber {
    @sheets.get(number) == if number == sheet { none } else { (old @sheets).get(number) }
  }

  for _, edit review in @reviews { review.note_withdrawn(sheet, now) }
  prove every department, review in @reviews {
    (old @reviews).get(department) is some(was)
      and every number in review.sheets { was.sheets.has(number) and number != sheet }
  }
}
