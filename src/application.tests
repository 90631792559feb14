const signed = Signature { by: "someone", at: Moment.epoch() }

fn sheets_numbered(first: Int, last: Int, version: Int) -> Drawings {
  var drawings = Map<SheetNumber, Drawing>()
  for number in first..=last {
    drawings["A{number}"] = Drawing {
      title: "Plan",
      url: "https://plans.example",
      sha256: version.hex(64),
    }
  }

  drawings
}

fn send(edit application: Application, sheets: Drawings) {
  application.apply(:submit_sheets(action.Submission { sheets }), signed)
}

fn withdraw(edit application: Application, sheet: SheetNumber) {
  application.apply(:withdraw_sheet(action.Withdrawal { sheet }), signed)
}

test "an application has at most 1,000 sheets" {
  var application =
    Application("ann", "12 Elm Street", "A porch", sheets_numbered(1, 999, 1), signed.at)
  expect send(edit application, sheets_numbered(999, 1_001, 2)) fails :too_many_sheets
  send(edit application, sheets_numbered(999, 1_000, 2))
  expect application.sheets.size == 1_000

  // A sheet that's withdrawn makes room, and needs room to come back.
  withdraw(edit application, "A1")
  send(edit application, sheets_numbered(1_001, 1_001, 1))
  expect send(edit application, sheets_numbered(1, 1, 1)) fails :too_many_sheets
}

test "a sheet has at most 1,000 revisions" {
  var application =
    Application("ann", "12 Elm Street", "A porch", sheets_numbered(1, 1, 1), signed.at)
  for version in 2..=1_000 { send(edit application, sheets_numbered(1, 1, version)) }
  expect send(edit application, sheets_numbered(1, 1, 0)) fails :too_many_revisions

  // Withdrawing it doesn't start its count again.
  send(edit application, sheets_numbered(2, 2, 1))
  withdraw(edit application, "A1")
  expect send(edit application, sheets_numbered(1, 1, 0)) fails :too_many_revisions
}
