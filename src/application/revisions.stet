// The applicant sends sheets that are new or revised.
part of application

spec fn Application.sheets_follow_from(self, was: Application, action: Action) -> Bool {
  // A sheet changes just when a different drawing is sent for it, and it then has that drawing. It
  // goes just when it's withdrawn.
  has_what_was_sent = every number: SheetNumber {
    if action is :submit_sheets(sent) and was.is_revised(number, sent.sheets) {
      @sheets.get(number)?.drawing == sent.sheets.get(number)
    } else if action is :withdraw_sheet(withdrawal) and withdrawal.sheet == number {
      not @sheets.has(number)
    } else {
      @sheets.get(number) == was.sheets.get(number)
    }
  }

  // A sheet is only dropped by its withdrawal, and its drawing only changes along with its
  // revision.
  counts_each_change = every number, earlier in was.sheets {
    if @sheets.get(number) is some(sheet) {
      sheet == earlier or sheet.revision == earlier.revision + 1
    } else {
      action is :withdraw_sheet(withdrawal) and withdrawal.sheet == number
    }
  }

  // No revision of a sheet is used twice, even if it's withdrawn and sent again.
  reuses_no_revision = every number: SheetNumber {
    if @sheets.get(number) is some(sheet) and was.sheets.get(number) != sheet {
      sheet.revision == was.latest_revision(number) + 1
    } else {
      @latest_revision(number) == was.latest_revision(number)
    }
  }

  has_what_was_sent and counts_each_change and reuses_no_revision
}

// The sheet's latest revision, even if it has been withdrawn. It's 0 if it was never sent.
pub fn Application.latest_revision(self, number: SheetNumber) -> Int {
  if @sheets.get(number) is some(sheet) {
    sheet.revision
  } else {
    @withdrawn_revisions.get(number) else 0
  }
}

// A sheet is withdrawn by its number in a path, where these would mean a folder.
spec fn can_be_in_path(number: SheetNumber) -> Bool { number != "." and number != ".." }

spec fn Application.allows_numbers(self, drawings: Drawings) -> Bool {
  every number, _ in drawings { @sheets.has(number) or can_be_in_path(number) }
}

fn is_dots(number: SheetNumber) -> Bool { number is "." | ".." }

fn Application.check_numbers(self, drawings: Drawings) {
  if drawings.any((number, _) => is_dots(number) and not @sheets.has(number)) {
    fail Refusal.odd_sheet_number
  }
}

// Whether `drawings` has a different drawing for this sheet.
spec fn Application.is_revised(self, number: SheetNumber, drawings: Drawings) -> Bool {
  drawings.has(number) and drawings.get(number) != @sheets.get(number)?.drawing
}

// Whether every one of these is a changed drawing of a sheet that an open request is waiting for.
pub fn Application.are_corrections(self, drawings: Drawings) -> Bool {
  claim result == every sheet, _ in drawings {
    @is_revised(sheet, drawings) and any department, review in @reviews {
      any number, _ in review.requests { @waits_for(department, number, sheet) }
    }
  }

  drawings.all((sheet, drawing) => {
    @sheets.get(sheet)?.drawing != drawing
      and @reviews.any((_, review) => review.is_outstanding(sheet))
  })
}

spec fn Application.is_affected(self, review: Review, drawings: Drawings) -> Bool {
  any number in review.sheets { @is_revised(number, drawings) }
}

spec fn Application.allows_revision(self, drawings: Drawings) -> Bool {
  (any number, _ in drawings { @is_revised(number, drawings) })
    and (every number, _ in drawings {
      @latest_revision(number) < 1_000 or not @is_revised(number, drawings)
    })
    and @sheets.size + count_new(@sheets, drawings) <= 1_000
}

spec fn count_new(sheets: Map<SheetNumber, Sheet>, drawings: Map<SheetNumber, Drawing>) -> Int {
  drawings.entry_list().count(entry => not sheets.has(entry.key))
}

fn Application.revise(edit self, drawings: Drawings, now: Moment) {
  require @permit is none

  claim succeeds == (old self).allows_revision(drawings)
  claim keeps_answers(old @reviews, @reviews)
  claim keeps_records(old @reviews, @reviews)
  claim if fails { identical(self, old self) }
  claim every number: SheetNumber {
    if succeeds and (old self).is_revised(number, drawings) {
      @sheets.get(number)?.revision == (old self).latest_revision(number) + 1
    } else {
      @sheets.get(number) == (old @sheets).get(number)
    }
  }

  claim every department: DepartmentName {
    if (old @reviews).get(department) is some(was) {
      @reviews.get(department) is some(review)
        and identical(review.sheets, was.sheets)
        and review.clock.used(now) == was.clock.used(now)
        and review.clock.counts_on_from(was.clock, now)
        and (review.stage is not :approved(_) or identical(review, was))
    } else {
      not @reviews.has(department)
    }
  }

  claim every department, _ in @reviews { @keeps_decision(old self, department) }
  claim @still_waits(old self, unless: (_, _, sheet) => {
    @sheets.get(sheet)?.drawing != (old @sheets).get(sheet)?.drawing
  })

  claim if succeeds {
    every number, drawing in drawings { @sheets.get(number)?.drawing == drawing }
  }

  // Exactly the approvals that covered a revised sheet are reopened, and a review that has none of
  // those sheets isn't touched at all.
  claim if succeeds {
    every department, was in old @reviews {
      @reviews.get(department) is some(review)
        and if (old self).is_affected(was, drawings) {
          was.stage is not :approved(_) or review.stage is :in_review
        } else {
          identical(review, was)
        }
    }
  }

  // A department waits until the last of the corrections that have no answer has been sent.
  claim if succeeds {
    every department, was in old @reviews {
      if was.stage is :awaiting_applicant {
        (@reviews.get(department)?.stage is some(:in_review)) == every _, asked in was.requests {
          not asked.is_waiting() or every number, is_outstanding in asked.sheets {
            not is_outstanding or (old self).is_revised(number, drawings)
          }
        }
      }
    }
  }

  changed = drawings.filter((number, drawing) => @sheets.get(number)?.drawing != drawing)
  if changed.is_empty() { fail Refusal.nothing_revised }

  prove every number: SheetNumber { changed.has(number) == @is_revised(number, drawings) }
  prove count_new(@sheets, changed) == count_new(@sheets, drawings)
  sheets = @with_revisions(changed)
  if sheets.size > max_sheets { fail Refusal.too_many_sheets }

  revised = Set.of(changed.keys())
  prove every number: SheetNumber { revised.has(number) == @is_revised(number, drawings) }

  @sheets = sheets
  prove every number: SheetNumber {
    revised.has(number) == (@sheets.get(number)?.drawing != (old @sheets).get(number)?.drawing)
      and revised.has(number) == (@sheets.get(number) != (old @sheets).get(number))
  }

  for _, edit review in @reviews { review.note_revised(revised, now) }
  prove every department, was in old @reviews {
    @reviews.get(department) is some(review)
      and review.follows_from(was, sheet => revised.has(sheet))
  }

  prove @still_waits(old self, unless: (_, _, sheet) => revised.has(sheet))
}

// Returns the sheets with each of these drawings as a next revision, or as a new sheet.
fn Application.with_revisions(self, changed: Map<SheetNumber, Drawing>) -> Map<SheetNumber, Sheet> {
  claim fails == any number, _ in changed { @latest_revision(number) == 1_000 }
  claim if succeeds { result.size == @sheets.size + count_new(@sheets, changed) }
  claim if succeeds {
    every number: SheetNumber {
      if changed.get(number) is some(drawing) {
        result.get(number) is some(sheet)
          and sheet.drawing == drawing
          and sheet.revision == @latest_revision(number) + 1
      } else {
        result.get(number) == @sheets.get(number)
      }
    }
  }

  var next = copy @sheets
  for number, drawing in changed {
    invariant every other: SheetNumber {
      if changed.has(other) and not _rest.has(other) {
        next.get(other)?.drawing == changed.get(other)
          and next.get(other)?.revision == @latest_revision(other) + 1
      } else {
        next.get(other) == @sheets.get(other)
      }
    }

    invariant next.size + _rest.entry_list().count(entry => not @sheets.has(entry.key))
      == @sheets.size + count_new(@sheets, changed)

    revision = Revision.of(@latest_revision(number) + 1) else fail Refusal.too_many_revisions
    next[number] = Sheet { revision, drawing }
  }

  next
}
