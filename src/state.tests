// These tests break each rule in `State.rules` on purpose. The routes never do, so nothing else
// would notice if a rule were weakened or removed.
import ./action {
  Acceptance, Assignment, Charge, NewAnswer, NewApproval, NewCorrectionsRequest, NewPayment,
  NewRejection, NewWaiver, Withdrawal,
}
import ./fee { Cents }
import ./sheet { Drawing, Revisions, SheetNumber }

with settings.Given = settings.give(ClockTrust { is_trusted: false })

const everyone: List<Text> = ["clerk", "ann", "bo", "fire", "zoning"]

const time_of_edit = Moment.epoch() + 1h

fn tx_of(who: Str) -> Tx {
  // Fakes that are made at the same time give out the same ids, so this is later than the set-up.
  saved_state.fake_tx(who, time_of_edit, if who == "clerk" { clerk_role } else { 0 })
}

// Sheets from A1 on.
fn drawings(count: Int, version: Int) -> Drawings {
  drawing = Drawing { title: "Plan", url: "https://plans.example", sha256: version.hex(64) }
  var sheets = Map<SheetNumber, Drawing>()
  for number in 1..=count { sheets["A{number}"] = drawing }
  sheets
}

fn new_application(applicant: Str) -> Application {
  Application(applicant, "12 Elm Street", "A porch", drawings(1, 1), Moment.epoch())
}

fn porch(state: State) -> Application {
  state.applications.get("porch") else panic("it was submitted")
}

// Saves an application that no one step would have made. The history has to name some step, so a
// permit stands in: it ends no request, and counts toward no limit.
fn overwrite(edit state: State, edit tx: Tx, id: Str, application: Application) {
  state.save(edit tx, id, application, :issue_permit)
}

// Takes an action on the application "porch", without asking who may. It's dated `time_of_edit`
// even in the set-up, so that the rule on clocks doesn't refuse an edit that's meant to try
// another.
fn force(edit state: State, edit tx: Tx, action: Action) {
  var application = porch(state)
  application.apply(action, Signature { by: tx.user_id, at: time_of_edit })
  state.save(edit tx, "porch", application, action)
}

fn assignment(department: DepartmentName) -> Action {
  :assign(Assignment { department, sheets: Set.of(drawings(1, 1).keys()) })
}

fn first_revision() -> Revisions {
  Map.of(drawings(1, 1).keys(), number => (number, sheet.Revision(1)))
}

fn approval() -> Action {
  :approve(NewApproval { department: "fire", revisions: first_revision() })
}

fn request(comment: Remark) -> Action {
  :request_corrections(NewCorrectionsRequest {
    department: "fire",
    revisions: first_revision(),
    comment,
  })
}

fn answer(comment: Remark) -> Action {
  :answer(NewAnswer { department: "fire", request: 1, comment })
}

fn rejection(reason: Remark) -> Action {
  :reject_answer(NewRejection { department: "fire", request: 1, answer: 1, reason })
}

fn revision(version: Int) -> Action { :submit_sheets(Submission { sheets: drawings(1, version) }) }

// Ann's application, which is assigned to fire and has then been through `steps`.
fn state_after(steps: [Action]) -> State {
  var state = State {}, tx = saved_state.fake_tx("someone", Moment.epoch())
  for name in ["ann", "bo"] {
    state.users.put(name, User { name, role: :applicant, token_hash: name })
  }

  for name in ["fire", "zoning"] {
    state.users.put(name, User { name, role: :reviewer(name), token_hash: none })
  }

  state.applications.put("porch", new_application("ann"))
  force(edit state, edit tx, assignment("fire"))
  for step in steps { force(edit state, edit tx, step) }
  state
}

// Those whom the rules let make this edit.
fn who_may(before: State, make_edit: fn(edit State, edit Tx)) -> List<Text> {
  everyone.filter(who => {
    var after = copy before, tx = tx_of(who)
    make_edit(edit after, edit tx)
    saved_state.run_rules(before, after, edit tx)
    tx.broken_rule is none
  })
}

fn who_may_take(before: State, action: Action) -> List<Text> {
  who_may(before, (state, tx) => force(edit state, edit tx, action))
}

// Those whom the rules let replace the application that's been through `steps` with one that's been
// through `forged`. This makes changes that no step does.
fn who_may_swap(steps: [Action], forged: [Action]) -> List<Text> {
  other = porch(state_after(forged))
  who_may(state_after(steps), (state, tx) => overwrite(edit state, edit tx, "porch", other))
}

test "each role changes only its own part of an application" {
  state = state_after([])
  expect who_may_take(state, approval()) == ["fire"]
  expect who_may_take(state, request("No.")) == ["fire"]
  expect who_may_take(state, :submit_sheets(Submission { sheets: drawings(1, 2) })) == ["ann"]
  expect who_may_take(state, assignment("zoning")) == ["clerk"]
  expect who_may_take(state, :charge(Charge { description: "Fee", cents: 1 })) == ["clerk"]
  expect who_may_take(state_after([approval()]), :issue_permit) == ["clerk"]
}

test "nobody drops a review, even one that has no sheets" {
  expect who_may_swap([assignment("zoning")], []) == []
  expect who_may_swap([:assign(Assignment { department: "zoning", sheets: Set() })], []) == []
}

test "nobody undoes a decision while its sheets stay as they were" {
  expect who_may_swap([approval()], []) == []
  expect who_may_swap([request("No.")], []) == []

  // A sheet that the department doesn't have is no reason either.
  new_sheet: Action = :submit_sheets(Submission { sheets: drawings(2, 1) })
  expect who_may_swap([approval()], [new_sheet]) == []
  expect who_may_swap([request("No.")], [new_sheet]) == []
}

test "a decision lapses when the applicant revises its sheet, or a clerk takes that away" {
  state = state_after([each(approval(), request("No."))])
  expect who_may_take(state, revision(2)) == ["ann"]
  removal = Assignment { department: "fire", sheets: Set(), reason: "It's zoning's." }
  expect who_may_take(state, :assign(removal)) == ["clerk"]
}

// Gives the application A2 as well, and gives fire these sheets.
fn with_second_sheet(assigned: List<SheetNumber>) -> List<Action> {
  [
    :submit_sheets(Submission { sheets: drawings(2, 1) }),
    :assign(Assignment { department: "fire", sheets: Set.of(assigned) }),
  ]
}

fn withdrawal_of(sheet: SheetNumber) -> Action { :withdraw_sheet(Withdrawal { sheet }) }

test "only the applicant withdraws a sheet, and takes none from a department in any other way" {
  both = with_second_sheet(["A1", "A2"])
  expect who_may_take(state_after(both), withdrawal_of("A2")) == ["ann"]
  expect who_may_swap(both, with_second_sheet(["A1"])) == ["clerk"]
}

test "nobody withdraws a sheet from under an approval" {
  revisions = Map.of(drawings(2, 1).keys(), number => (number, sheet.Revision(1)))
  approved =
    with_second_sheet(["A1", "A2"]) + [:approve(NewApproval { department: "fire", revisions })]
  taken: Action = :assign(Assignment { department: "fire", sheets: Set.of(drawings(1, 1).keys()) })
  expect who_may_swap(approved, approved + [withdrawal_of("A2")]) == ["ann"]
  expect who_may_swap(approved, approved + [taken, withdrawal_of("A2")]) == []
}

test "nobody withdraws a department's last sheet, or one that's outstanding" {
  left: List<SheetNumber> = each([], ["A2"])
  steps = with_second_sheet(left + ["A1"]) + if left.is_empty() { [] } else { [request("No.")] }
  taken: Action = :assign(Assignment { department: "fire", sheets: Set.of(left), reason: "Gone." })
  forged = porch(state_after(steps + [taken, withdrawal_of("A1")]))

  // It's saved as `taken`, so that the request which it ends is kept, and that rule isn't broken.
  expect who_may(state_after(steps), (state, tx) => state.save(edit tx, "porch", forged, taken))
    == []
}

test "nobody slips another drawing under an approval" {
  revisions = Map.of(drawings(1, 1).keys(), number => (number, sheet.Revision(2)))
  second_approval: Action = :approve(NewApproval { department: "fire", revisions })
  expect who_may_swap([revision(2), second_approval], [revision(3), second_approval]) == []
}

test "nobody rewords another's request for corrections" {
  expect who_may_swap([request("No.")], [request("Fine.")]) == []
}

test "nobody drops one of a department's requests, or makes it use a number again" {
  expect who_may_swap([request("No."), request("Nor this.")], [request("No.")]) == []
  expect who_may_swap([request("No."), revision(2)], [revision(2)]) == []
}

test "not even its own department rewords a request, or ends it without a record" {
  state = state_after([request("No.")])
  ask_again = NewCorrectionsRequest {
    department: "fire",
    revisions: first_revision(),
    comment: "Nor this.",
  }

  // These have a new decision of fire's, which the rule on roles lets through.
  var reworded = porch(state_after([request("Fine.")]))
  reworded.apply(:request_corrections(ask_again), Signature { by: "fire", at: time_of_edit })
  expect who_may(state, (after, tx) => overwrite(edit after, edit tx, "porch", reworded)) == []

  withdrawal: Action =
    :request_corrections(NewCorrectionsRequest { ..ask_again, withdraws: Set.of([1]) })
  expect who_may_take(state, withdrawal) == ["fire"]
  expect who_may(state, (after, tx) => {
    force(edit after, edit tx, withdrawal)
    after.ended_requests.clear()
  }) == []
}

test "only the applicant answers a request, and nobody drops or rewords an answer" {
  asked = request("No.")
  expect who_may_take(state_after([asked]), answer("Yes.")) == ["ann"]
  expect who_may_swap([asked, answer("Yes.")], [asked]) == []
  expect who_may_swap([asked, answer("Yes.")], [asked, answer("Maybe.")]) == []
}

test "only its own department rejects an answer, and nobody drops or rewords a rejection" {
  answered: List<Action> = [request("No."), answer("Yes.")]
  expect who_may_take(state_after(answered), rejection("Wrong.")) == ["fire"]
  expect who_may_swap(answered + [rejection("Wrong.")], answered) == []
  expect who_may_swap(answered + [rejection("Wrong.")], answered + [rejection("Close.")]) == []
}

test "only its own department accepts an answer, and only if there is one" {
  acceptance: Action = :accept_answer(Acceptance { department: "fire", request: 1, answer: 1 })
  answered: List<Action> = [request("No."), answer("Yes.")]
  expect who_may_take(state_after(answered), acceptance) == ["fire"]

  ended = porch(state_after(answered + [acceptance]))
  unanswered = state_after(each([request("No.")], answered + [rejection("Wrong.")]))
  expect who_may(unanswered, (state, tx) => state.save(edit tx, "porch", ended, acceptance)) == []
}

test "a request that has ended is never dropped or edited" {
  before = state_after([request("No."), revision(2)])
  expect who_may(before, (state, _) => state.ended_requests.clear()) == []
  expect who_may(before, (state, _) => {
    _ = state.ended_requests.update(("porch", "fire", 1), row => { row.end.ending = :withdrawn })
  }) == []
}

test "nobody moves an application to another address" {
  var before = state_after([])
  before.applications.put("shed", new_application("ann"))
  moved = Application("ann", "1 Oak Street", "A porch", drawings(1, 1), Moment.epoch())
  expect who_may(before, (state, tx) => overwrite(edit state, edit tx, "shed", moved)) == []
}

fn charge(cents: Cents) -> Action { :charge(Charge { description: "Fee", cents }) }
fn payment(cents: Cents) -> Action { :pay(NewPayment { fee: 1, cents, reference: "R{cents}" }) }
fn waiver(reason: Remark) -> Action { :waive(NewWaiver { fee: 1, reason }) }

test "not even a clerk drops or edits a fee, a payment or a waiver" {
  fee = charge(500)
  expect who_may_swap([fee, payment(1)], [fee, payment(1), payment(2), waiver("Storm")])
    == ["clerk"]
  expect who_may_swap([fee], []) == []
  expect who_may_swap([fee], [charge(5)]) == []
  expect who_may_swap([fee, payment(1)], [fee]) == []
  expect who_may_swap([fee, payment(1)], [fee, payment(500)]) == []
  expect who_may_swap([fee, waiver("Storm")], [fee]) == []
  expect who_may_swap([fee, waiver("Storm")], [fee, waiver("Flood")]) == []
}

test "nobody backdates a review's clock" {
  var backdated = new_application("ann")
  backdated.apply(assignment("fire"), Signature { by: "clerk", at: Moment.epoch() })
  expect who_may(state_after([]), (state, tx) => overwrite(edit state, edit tx, "porch", backdated))
    == []
}

test "only a clerk changes departments and users" {
  before = state_after([])
  expect who_may(before, (state, _) => state.departments.put("parks", Department {
    review_days: 1,
  })) == ["clerk"]

  expect who_may(before, (state, _) => {
    _ = state.users.update("bo", user => { user.token_hash = none })
  }) == ["clerk"]
}

test "an application is its applicant's, and is never removed or handed on" {
  before = state_after([])
  expect who_may(
    before,
    (state, tx) => overwrite(edit state, edit tx, "shed", new_application("bo")),
  ) == ["bo"]
  expect who_may(
    before,
    (state, tx) => overwrite(edit state, edit tx, "porch", new_application("bo")),
  ) == []
  expect who_may(before, (state, _) => state.applications.remove("porch")) == []
}

test "a permit can't be taken back" {
  unissued = porch(state_after([approval()]))
  before = state_after([approval(), :issue_permit])
  expect who_may(before, (state, tx) => overwrite(edit state, edit tx, "porch", unissued)) == []
}

test "the history can't be skipped or rewritten" {
  before = state_after([])
  expect who_may(before, (state, _) => state.applications.put("shed", new_application("bo"))) == []
  expect who_may(before, (state, _) => state.history.clear()) == []
}

// Makes it so that Ann has sent this many more sheets, in other applications.
fn use_quota(edit state: State, count: Size) {
  signature = Signature { by: "ann", at: Moment.epoch() }
  thousand = drawings(1_000, 1)
  for sent in 0..count by 1_000 {
    sheets = if count - sent < 1_000 { drawings(count - sent, 1) } else { thousand }
    state.history.insert(("old", "{sent}"), Event {
      signature,
      action: :submit_sheets(Submission { sheets }),
    })
  }
}

test "an applicant may send 100,000 sheets in all" {
  var before = state_after([])
  use_quota(edit before, 99_999)
  expect who_may_take(before, :submit_sheets(Submission { sheets: drawings(1, 2) })) == ["ann"]
  expect who_may_take(before, :submit_sheets(Submission { sheets: drawings(2, 2) })) == []
}

// What has become of a sheet before it's sent.
table Past             | is_outstanding: Bool {
  asked_once           | true
  asked_twice          | true
  asked_then_withdrawn | false
  asked_then_revised   | false
  asked_then_taken     | false
  never_asked          | false
  never_sent           | false
}

data Resent { past: Past, is_changed: Bool }
type Batch = List<Resent> where 1 <= it.size <= 3
type QuotaLeft = Int where -1 <= it <= 3

fn one_sheet(number: SheetNumber, version: Int) -> Action {
  drawing = Drawing { title: "Plan", url: "https://plans.example", sha256: version.hex(64) }
  :submit_sheets(Submission { sheets: Map.of([number], key => (key, drawing)) })
}

// The steps that give a sheet this past, in a department of its own. They leave it at version 1.
fn steps_for(past: Past, number: SheetNumber) -> List<Action> {
  department: DepartmentName = number.lower_ascii()
  revisions: Revisions = Map.of([number], key => (key, sheet.Revision(1)))
  assign: Action = :assign(Assignment { department, sheets: Set.of([number]) })
  ask: Action =
    :request_corrections(NewCorrectionsRequest { department, revisions, comment: "No." })
  asked: List<Action> = [one_sheet(number, 1), assign, ask]
  match past {
    :asked_once => asked
    :asked_twice => asked + [ask]
    :asked_then_withdrawn =>
      asked + [:approve(NewApproval { department, revisions, withdraws: Set.of([1]) })]
    :asked_then_revised => [one_sheet(number, 0), assign, ask, one_sheet(number, 1)]
    :asked_then_taken =>
      asked + [:assign(Assignment { department, sheets: Set(), reason: "Moved." })]
    :never_asked => [one_sheet(number, 1), assign]
    :never_sent => []
  }
}

test "the quota refuses just the sheets that exceed it and aren't all corrections" (
  batch: Batch,
  left: QuotaLeft,
) {
  set_time_limit(120s)
  is_news = batch.map(it => it.is_changed or it.past is :never_sent)
  if not is_news.has(true) { return }  // That's refused whatever the quota.

  // A1 is outstanding too, and isn't sent.
  var steps: List<Action> = [request("No.")], sheets = Map<SheetNumber, Drawing>()
  for at, resent in batch {
    steps += steps_for(resent.past, "B{at}")
    sheets["B{at}"] = drawings(1, if resent.is_changed { 2 } else { 1 })["A1"]
  }

  var before = state_after(steps)
  use_quota(edit before, 100_000 - left)

  sending: Action = :submit_sheets(Submission { sheets })
  is_allowed = batch.all(it => it.is_changed and it.past.is_outstanding) or batch.size <= left

  var after = copy before, tx = tx_of("ann")
  if is_allowed {
    _ = after.act(edit tx, "porch", sending)
  } else {
    expect after.act(edit tx, "porch", sending) fails error.Error { status: 409, .. }
    force(edit after, edit tx, sending)
  }

  saved_state.run_rules(before, after, edit tx)
  expect (tx.broken_rule is none) == is_allowed
  expect after.history.sum_by(it => it.sheets_sent, "ann") == 100_000 - left + batch.size
}

test "nobody saves a 1,001st application, or request for corrections, in a UTC day" {
  (count, at) = (each(999, 1_000), each(Moment.epoch() - 1ms, Moment.epoch()))
  var before = state_after([])
  for number in 0..count {
    earlier = Application("bo", "1 Oak Street", "A shed", drawings(1, 1), at)
    before.applications.insert("old {number}", earlier)
    before.history.insert(("old", "{number}"), Event {
      signature: Signature { by: "fire", at },
      action: request("No."),
    })
  }

  has_room = count < 1_000 or at < Moment.epoch()
  expect who_may_take(before, request("No.")) == if has_room { ["fire"] } else { [] }
  expect who_may(before, (state, tx) => {
    state.save(edit tx, "shed", new_application("bo"), revision(1))
  }) == if has_room { ["bo"] } else { [] }
}

test "nothing is saved over an hour before the last thing that was, however late others were" {
  var before = state_after([])
  ahead = each(1h, 1h + 1ms)

  // These ids sort after any that a change makes.
  for (key, at) in [(("z", "x"), time_of_edit + 48h), (("a", "y"), time_of_edit + ahead)] {
    before.history.insert(key, Event {
      signature: Signature { by: "clerk", at },
      action: charge(1),
    })
  }

  expect who_may_take(before, charge(1)) == if ahead == 1h { ["clerk"] } else { [] }
}
