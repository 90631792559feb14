// How requests for corrections add together and end, through the routes.
import tasks
import server/scenarios { Reply, TestClient, day, move_clock }
import ./plans { Plan, plan_with_freds_request }
import ./scenes {
  expect_refused, answer_as, request_path, applicant, application_body, apply_for_permit,
  approve_as, assign_sheets, days_used, drawings, issue, request_corrections_as, reviewer,
  send_sheets, send_versions, with_server, withdraw_as,
}

with scenarios

test "a request remembers the sheets that it named, in order, once they aren't outstanding" {
  named: List<SheetNumber> = ["B", "A", "C"]
  request = CorrectionsRequest(Set.of(named), "No.", Signature { by: "fred", at: Moment.epoch() })
    .narrowed(sheet => sheet != "B")
    .narrowed(sheet => sheet != "C")

  expect request.sheets.keys() == named
  expect named.filter(sheet => request.is_outstanding(sheet)) == ["A"]
}

// Gina approves both sheets as they were first sent.
fn Plan.approve(self, withdraws: List<Int> = []) -> Reply {
  approve_as(@gina, @path, "fire", `{"A-1":1,"A-2":1}`, withdraws)
}

// The numbers of fire's open requests, as a reply shows them.
fn open_numbers(reply: Reply) -> List<Int> {
  requests = "reviews.fire.corrections.requests"
  List.filled_by(reply.int_at("{requests}.size"), at => reply.int_at("{requests}.{at}.number"))
}

test "a colleague's request doesn't replace an earlier one" {
  with_server(() => {
    plan = plan_with_freds_request()
    freds = plan.ann.get(plan.path).json_at("reviews.fire.corrections.requested")
    move_clock(day * 10)
    both = plan.ask(plan.gina, `{"A-2":1}`, "Add sprinklers.")
    expect open_numbers(both) == [1, 2]
    expect both.json_at("reviews.fire.corrections.outstanding") == `["A-1","A-2"]`
    expect both.text_at("reviews.fire.corrections.comment") == "Add sprinklers."
    expect both.json_at("reviews.fire.corrections.requested") != freds
    expect both.json_at("reviews.fire.corrections.requests.0")
      == "\{\"number\":1,\"outstanding\":[\"A-1\"],\"comment\":\"Widen the exit.\",\"requested\":{freds},"
        + `"status":"waiting","answers":[]}`

    revised = send_sheets(plan.ann, plan.path, ["A-2"], 2)
    expect revised.text_at("reviews.fire.status") == "awaiting_applicant"
    expect revised.text_at("reviews.fire.corrections.comment") == "Widen the exit."
    expect revised.json_at("reviews.fire.corrections.requested") == freds
    expect open_numbers(revised) == [1] and not revised.contains("due_at")

    move_clock(day * 10)
    answered = send_sheets(plan.ann, plan.path, ["A-1"], 2)
    expect answered.text_at("reviews.fire.status") == "in_review"
    expect days_used(answered, "fire") == 3
    expect open_numbers(plan.ask(plan.fred, `{"A-1":2}`, "Wider still.")) == [3]
  })
}

test "requests that are made at the same time are all kept, each under its own number" {
  with_server(() => {
    plan = plan_with_freds_request()
    _ = simulate(
      only: [],
      () => tasks.all(
        () => plan.ask(plan.fred, `{"A-1":1}`, "Add a sign."),
        () => plan.ask(plan.gina, `{"A-2":1}`, "Add sprinklers."),
      ),
    )

    shown = plan.ann.get(plan.path)
    expect open_numbers(shown) == [1, 2, 3]
    expect shown.contains("Add a sign.") and shown.contains("Add sprinklers.")
  })
}

test "a colleague's approval doesn't wipe out a request" {
  with_server(() => {
    plan = plan_with_freds_request()
    expect_refused(plan.approve(), "corrections_open")
    expect open_numbers(plan.ann.get(plan.path)) == [1]
    expect issue(plan.path).text_at("error") == "approvals_outstanding"
  })
}

test "an approval withdraws the open requests by number, and those numbers stay used" {
  with_server(() => {
    plan = plan_with_freds_request()
    expect not plan.last_step().contains("withdraws")
    for withdraws in [[1, 2], [2], [0], [-1]] {
      expect_refused(plan.approve(withdraws), "unknown_request")
    }

    expect plan.approve([1, 1]).status() == 400
    expect open_numbers(plan.ann.get(plan.path)) == [1]

    approved = plan.approve([1])
    expect approved.text_at("reviews.fire.status") == "approved"
    expect not approved.contains("corrections") and days_used(approved, "fire") == 3
    expect plan.last_step()
      == `{"type":"approve","department":"fire","revisions":{"A-1":1,"A-2":1},"withdraws":[1]}`
    expect open_numbers(plan.ask(plan.fred, `{"A-1":1}`, "Wider still.")) == [2]
  })
}

test "a request may withdraw another, and one revision may answer several" {
  with_server(() => {
    plan = plan_with_freds_request()
    both = `{"A-1":1,"A-2":1}`
    expect_refused(plan.ask(plan.fred, both, "Widen both exits.", [2]), "unknown_request")
    expect plan.ask(plan.fred, both, "Widen both exits.", [1, 1]).status() == 400
    expect open_numbers(plan.ask(plan.fred, both, "Widen both exits.", [1])) == [2]
    expect plan.last_step().contains(`"withdraws":[1]`)

    signed = plan.ask(plan.gina, `{"A-1":1}`, "Add a sign.")
    expect open_numbers(signed) == [2, 3]
    expect signed.json_at("reviews.fire.corrections.outstanding") == `["A-1","A-2"]`
    expect_refused(plan.approve([2]), "corrections_open")
    expect_refused(plan.approve([1, 2, 3]), "unknown_request")

    revised = send_sheets(plan.ann, plan.path, ["A-1"], 2)
    expect open_numbers(revised) == [2]
    expect revised.json_at("reviews.fire.corrections.requests.0.outstanding") == `["A-2"]`
  })
}

test "the other refusals of a decision come before those about requests" {
  with_server(() => {
    plan = plan_with_freds_request()
    expect_refused(approve_as(plan.gina, plan.path, "fire", `{"A-1":1}`, [9]), "out_of_date")
    expect_refused(plan.ask(plan.gina, `{"A-1":2}`, "No.", [9]), "out_of_date")
    expect_refused(plan.ask(plan.gina, `{"S-1":1}`, "No.", [9]), "not_assigned")
    expect plan.approve([1]).status() == 200
    expect_refused(plan.approve([1]), "already_approved")
  })
}

test "an approval that races a new request never wipes it out" {
  with_server(() => {
    plan = plan_with_freds_request()
    (approval, request) = simulate(
      only: [],
      () => tasks.all(
        () => plan.approve([1]),
        () => plan.ask(plan.fred, `{"A-2":1}`, "Add a sign."),
      ),
    )

    if approval.status() != 200 { expect_refused(approval, "corrections_open") }
    left: List<Int> = if approval.status() == 200 { [2] } else { [1, 2] }
    expect request.status() == 200 and open_numbers(plan.ann.get(plan.path)) == left
  })
}

test "a review has at most 20 open requests" {
  with_server(() => {
    plan = plan_with_freds_request()
    sheet = `{"A-1":1}`
    for number in 2..=20 {
      expect open_numbers(plan.ask(plan.fred, sheet, "And another.")).last() == number
    }

    expect_refused(plan.ask(plan.fred, sheet, "One more."), "too_many_corrections")
    expect_refused(plan.ask(plan.fred, sheet, "One more.", [21]), "unknown_request")
    numbers = open_numbers(plan.ask(plan.fred, sheet, "One more.", [5]))
    expect numbers == List.filled_by(21, at => at + 1).filter(number => number != 5)

    // Another department has its own numbers, and its own limit.
    _ = assign_sheets(plan.path, "zoning", ["A-1"])
    zoned = request_corrections_as(plan.zoe, plan.path, "zoning", sheet)
    expect zoned.int_at("reviews.zoning.corrections.requests.0.number") == 1

    revised = send_sheets(plan.ann, plan.path, ["A-1"], 2)
    expect revised.text_at("reviews.fire.status") == "in_review"
    expect open_numbers(plan.ask(plan.fred, `{"A-1":2}`, "Wider still.")) == [22]
  })
}

test "a clerk's assignment doesn't wipe out a request without warning" {
  with_server(() => {
    plan = plan_with_freds_request()
    _ = assign_sheets(plan.path, "zoning", ["A-1"])
    expect approve_as(plan.zoe, plan.path, "zoning", `{"A-1":1}`).status() == 200

    expect_refused(assign_sheets(plan.path, "fire", ["A-2"]), "corrections_open")
    expect_refused(assign_sheets(plan.path, "fire", []), "corrections_open")
    expect open_numbers(plan.ann.get(plan.path)) == [1]
    expect_refused(issue(plan.path), "approvals_outstanding")
  })
}

test "a clerk takes an outstanding sheet away by giving a reason, which the history shows" {
  with_server(() => {
    plan = plan_with_freds_request()
    for reason in ["", " ", "x".repeat(4_001)] {
      expect assign_sheets(plan.path, "fire", ["A-2"], reason).status() == 400
    }

    expect_refused(assign_sheets(plan.path, "fire", ["S-1"]), "unknown_sheet")

    moved = assign_sheets(plan.path, "fire", ["A-2"], "A-1 belongs to zoning.")
    expect moved.text_at("reviews.fire.status") == "in_review" and days_used(moved, "fire") == 3
    expect moved.json_at("reviews.fire.revisions") == `{"A-2":1}`
    expect plan.last_step()
      == `{"type":"assign","department":"fire","sheets":["A-2"],"reason":"A-1 belongs to zoning."}`

    // Giving the sheet back reopens no request, and frees no number.
    expect not assign_sheets(plan.path, "fire", ["A-1", "A-2"]).contains("corrections")
    expect open_numbers(plan.ask(plan.fred, `{"A-1":1}`, "Widen the exit.")) == [2]
  })
}

test "an assignment that keeps the outstanding sheets needs no reason, but may have one" {
  with_server(() => {
    plan = plan_with_freds_request()
    expect open_numbers(assign_sheets(plan.path, "fire", ["A-1"])) == [1]
    expect plan.last_step() == `{"type":"assign","department":"fire","sheets":["A-1"]}`

    reason = "x".repeat(4_000)
    expect open_numbers(assign_sheets(plan.path, "fire", ["A-1", "A-2"], reason)) == [1]
    expect plan.last_step().contains(reason)
  })
}
