// Withdrawing a sheet, through the routes.
import json
import tasks
import time
import server/scenarios { Reply, TestClient, anonymous, day, kill, move_clock, start }
import ./plans { Plan, plan_for_fire, submitted_plan }
import ./scenes {
  expect_refused, accept_as, answer_as, applicant, application_body, apply_for_permit, approve_as,
  assign_sheets, clerk, days_used, drawings, issue, listed, request_corrections_as, request_path,
  reviewer, send_sheets, with_server, withdraw_as,
}

with scenarios

// Fire has A-1 and A-2, and zoning has A-1. Both have approved, after four of their ten days. A-3
// is unassigned.
fn plan_with_spare_sheet() -> Plan {
  plan = submitted_plan(["A-1", "A-2", "A-3"])
  _ = assign_sheets(plan.path, "fire", ["A-1", "A-2"])
  _ = assign_sheets(plan.path, "zoning", ["A-1"])
  move_clock(day * 4)
  expect approve_as(plan.fred, plan.path, "fire", `{"A-1":1,"A-2":1}`).status() == 200
  expect approve_as(plan.zoe, plan.path, "zoning", `{"A-1":1}`).status() == 200
  plan
}

fn Plan.withdraw(self, number: Str) -> Reply { withdraw_as(@ann, @path, number) }

fn sheets_of(reply: Reply) -> List<Text> {
  json.parse(reply.body).at("sheets").decode<Map<Text, json.RawJson>>().keys()
}

fn expect_in_review(reply: Reply, department: Str, revisions: Str) {
  expect reply.text_at("reviews.{department}.status") == "in_review"
  expect reply.json_at("reviews.{department}.revisions") == revisions
}

test "a sheet that's withdrawn no longer holds up the permit, and stays in the history" {
  with_server(() => {
    plan = plan_with_spare_sheet()
    expect_refused(issue(plan.path), "sheets_unassigned")

    before = plan.shown()
    after = plan.withdraw("A-3")
    expect sheets_of(after) == ["A-1", "A-2"] and after.json_at("unassigned_sheets") == "[]"
    expect after.json_at("reviews") == before.json_at("reviews")

    expect plan.last_step() == `{"type":"withdraw_sheet","sheet":"A-3"}`
    expect plan.history().text_at("events.0.action.sheets.A-3.title") == "Sheet A-3"

    expect sheets_of(issue(plan.path)) == ["A-1", "A-2"]
    for number in ["A-1", "A-2", "Z-9"] { expect_refused(plan.withdraw(number), "already_issued") }
  })
}

test "a withdrawal reopens the approval that covered the sheet, and its clock resumes" {
  with_server(() => {
    plan = plan_with_spare_sheet()
    Plan { path, fred, .. } = plan
    zoning = plan.shown().json_at("reviews.zoning")
    move_clock(day * 7)
    _ = plan.withdraw("A-3")
    after = plan.withdraw("A-2")
    expect_in_review(after, "fire", `{"A-1":1}`)
    expect days_used(after, "fire") == 4 and after.json_at("reviews.zoning") == zoning

    due = time.parse(after.text_at("reviews.fire.time.due_at")) else panic("it's a time")
    expect day * 6 - 1m < due - Clock.now() <= day * 6
    expect clerk().get("/reviews/open").contains(`"fire"`)

    expect_refused(issue(path), "approvals_outstanding")
    expect_refused(approve_as(fred, path, "fire", `{"A-1":1,"A-2":1}`), "not_assigned")
    expect approve_as(fred, path, "fire", `{"A-1":1}`).status() == 200
    expect issue(path).status() == 200
  })
}

test "an approval stands if a clerk had already taken the sheet from its department" {
  with_server(() => {
    plan = plan_with_spare_sheet()
    before = assign_sheets(plan.path, "fire", ["A-1"])
    expect plan.withdraw("A-2").json_at("reviews") == before.json_at("reviews")
  })
}

test "the only sheet of a department or an application can't be withdrawn" {
  with_server(() => {
    plan = plan_with_spare_sheet()
    Plan { path, ann, zoe, .. } = plan
    (shown, history) = (plan.shown().body, plan.history().body)
    expect_refused(plan.withdraw("A-1"), "last_sheet")
    expect plan.shown().body == shown and plan.history().body == history

    _ = assign_sheets(path, "zoning", ["A-1", "A-3"])
    expect approve_as(zoe, path, "zoning", `{"A-1":1,"A-3":1}`).status() == 200
    after = plan.withdraw("A-1")
    expect sheets_of(after) == ["A-2", "A-3"]
    expect_in_review(after, "fire", `{"A-2":1}`)
    expect_in_review(after, "zoning", `{"A-3":1}`)

    other = apply_for_permit(ann, ["A-1"])
    expect_refused(withdraw_as(ann, other, "A-1"), "last_sheet")
    expect_refused(withdraw_as(ann, other, "Z-9"), "unknown_sheet")
  })
}

test "a withdrawal can be repeated under its key, and otherwise the sheet is unknown" {
  with_server(() => {
    plan = plan_with_spare_sheet()
    keyed = plan.ann.with_header("idempotency-key", "once")
    for _ in 0..2 { expect withdraw_as(keyed, plan.path, "A-3").status() == 200 }
    expect plan.history().body.count("withdraw_sheet") == 1

    for number in ["A-3", "Z-9"] { expect_refused(plan.withdraw(number), "unknown_sheet") }
    expect_refused(assign_sheets(plan.path, "zoning", ["A-1", "A-3"]), "unknown_sheet")
    expect plan.withdraw("a-1").status() == 404
  })
}

test "a new sheet can't be numbered . or .., since no path could withdraw it" {
  dots = each(".", "..")
  with_server(() => {
    ann = applicant("ann")
    expect ann.post("/applications", application_body(drawings(["A-1", dots], 1))).status() == 400
    expect ann.get("/applications").int_at("applications.size") == 0

    path = apply_for_permit(ann, ["A-1"])
    before = ann.get(path).body
    expect send_sheets(ann, path, ["A-1", dots], 2).status() == 400
    expect ann.get(path).body == before

    expect sheets_of(send_sheets(ann, path, ["..."], 1)) == ["A-1", "..."]
    expect sheets_of(withdraw_as(ann, path, "...")) == ["A-1"]
  })
}

test "a sheet that's accepted can be withdrawn, whatever its number and however it came" {
  letters: List<Text> = ["", ".", "-", "A", "0", "/", "%"]
  first = each(letters[1..])
  with_server(() => {
    ann = applicant("ann")
    for number in letters.flat_map(second => letters.map(third => first + second + third)) {
      added = send_sheets(ann, apply_for_permit(ann, ["Z-9"]), [number], 1)
      submitted = ann.post("/applications", application_body(drawings(["Z-9", number], 1)))
      for reply in [added, submitted] {
        if reply.status() == 400 { continue }
        path = "/applications/{reply.text_at("id")}"
        expect sheets_of(withdraw_as(ann, path, number)) == ["Z-9"]
      }
    }
  })
}

test "only the applicant withdraws a sheet" {
  with_server(() => {
    plan = plan_with_spare_sheet()
    before = plan.shown().body
    callers = [clerk(), plan.fred, applicant("bo"), anonymous()]
    expect callers.map(caller => withdraw_as(caller, plan.path, "A-3").status())
      == [403, 403, 404, 401]
    expect plan.shown().body == before
  })
}

test "an outstanding sheet can't be withdrawn until its request has ended" {
  asked = each(`{"A-2":1}`, `{"A-1":1,"A-2":1}`)
  with_server(() => {
    plan = plan_with_spare_sheet()
    Plan { path, ann, fred, .. } = plan
    before = request_corrections_as(fred, path, "fire", asked).body
    refused = plan.withdraw("A-2")
    expect_refused(refused, "corrections_open")
    expect refused.text_at("message").contains("You can answer the request")
    expect_refused(plan.withdraw("A-1"), "last_sheet")
    expect plan.shown().body == before

    request = request_path(path, "fire", 1)
    expect answer_as(ann, request, comment: "We're dropping the deck.").status() == 200
    expect_refused(plan.withdraw("A-2"), "corrections_open")

    expect accept_as(fred, request, 1).status() == 200
    expect_in_review(plan.withdraw("A-2"), "fire", `{"A-1":1}`)
    expect listed(ann.get("{path}/corrections")) == ["fire 1 accepted"]
  })
}

test "a new title counts as a correction, so the sheet can then be withdrawn" {
  with_server(() => {
    plan = plan_for_fire()
    _ = plan.ask(plan.fred, `{"A-2":1}`, "Widen the exit.")
    _ = plan.relabel("A-2", "Deck")
    expect listed(plan.list()) == ["fire 1 revised"]

    expect_in_review(plan.withdraw("A-2"), "fire", `{"A-1":1}`)
    expect_refused(issue(plan.path), "approvals_outstanding")
  })
}

test "withdrawing a sheet that isn't outstanding leaves a request waiting, and its clock stopped" {
  with_server(() => {
    plan = plan_with_spare_sheet()
    Plan { path, ann, fred, .. } = plan
    _ = request_corrections_as(fred, path, "fire", `{"A-1":1,"A-2":1}`)
    _ = send_sheets(ann, path, ["A-2"], 2)
    requests = ann.get("{path}/corrections").body
    expect plan.withdraw("A-2").text_at("reviews.fire.status") == "awaiting_applicant"

    move_clock(day * 7)
    expect days_used(plan.shown(), "fire") == 4 and ann.get("{path}/corrections").body == requests
  })
}

test "a withdrawn sheet stays gone after a restart, and is unassigned when it's sent again" {
  with_server(() => {
    plan = plan_with_spare_sheet()
    expect plan.withdraw("A-2").status() == 200
    kill()
    start([])
    expect sheets_of(plan.shown()) == ["A-1", "A-3"]

    again = send_sheets(plan.ann, plan.path, ["A-2"], 1)
    expect sheets_of(again) == ["A-1", "A-3", "A-2"] and again.int_at("sheets.A-2.revision") == 2
    expect again.json_at("unassigned_sheets") == `["A-3","A-2"]`
    expect_in_review(again, "fire", `{"A-1":1}`)
  })
}

test "a decision or a ruling on a withdrawn drawing doesn't fit the one that takes its number" {
  with_server(() => {
    plan = plan_with_spare_sheet()
    Plan { path, ann, fred, .. } = plan
    request = request_path(path, "fire", 1)
    _ = request_corrections_as(fred, path, "fire", `{"A-1":1}`)
    _ = answer_as(ann, request, ["A-2"])
    for seen in 1..=2 {
      expect plan.withdraw("A-2").status() == 200
      cited = "\{\"A-2\":{seen}}"
      expect_refused(accept_as(fred, request, 1, cited), "not_assigned")

      _ = send_sheets(ann, path, ["A-2"], seen + 1)
      _ = assign_sheets(path, "fire", ["A-1", "A-2"])
      expect_refused(accept_as(fred, request, 1, cited), "out_of_date")
      both = "\{\"A-1\":1,\"A-2\":{seen}}"
      expect_refused(approve_as(fred, path, "fire", both, withdraws: [1]), "out_of_date")
    }

    expect accept_as(fred, request, 1, `{"A-2":3}`).status() == 200
    expect approve_as(fred, path, "fire", `{"A-1":1,"A-2":3}`).status() == 200
  })
}

test "two withdrawals at once leave a department one of its two sheets" {
  with_server(() => {
    plan = plan_with_spare_sheet()
    _ = assign_sheets(plan.path, "fire", ["A-2", "A-3"])
    (second, third) =
      simulate(only: [], () => tasks.all(() => plan.withdraw("A-2"), () => plan.withdraw("A-3")))

    (refused, left) = if second.status() == 200 {
      (third, `{"A-3":1}`)
    } else {
      (second, `{"A-2":1}`)
    }

    expect_refused(refused, "last_sheet")
    expect_in_review(plan.shown(), "fire", left)
  })
}

test "a withdrawal that races a permit either reopens the approval or comes too late" {
  with_server(() => {
    plan = plan_with_spare_sheet()
    _ = plan.withdraw("A-3")
    (permit, withdrawal) =
      simulate(only: [], () => tasks.all(() => issue(plan.path), () => plan.withdraw("A-2")))

    if permit.status() == 200 {
      expect_refused(withdrawal, "already_issued")
      expect sheets_of(plan.shown()) == ["A-1", "A-2"]
    } else {
      expect_refused(permit, "approvals_outstanding")
      expect_in_review(plan.shown(), "fire", `{"A-1":1}`)
    }
  })
}
