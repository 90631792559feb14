// Written answers to requests for corrections, and the rulings on them, through the routes.
import tasks
import time
import server/scenarios { Reply, TestClient, day, move_clock }
import ./plans { Plan, submitted_plan }
import ./scenes {
  expect_refused, accept_as, issue, answer_as, reject_as, applicant, apply_for_permit, approve_as,
  assign_sheets, clerk, days_used, listed, request_corrections_as, request_path, reviewer,
  send_sheets, with_server,
}

with scenarios

// Zoning has approved A-1. Fire has A-1 and A-2, and after nine of its ten days Fred has made
// request 1 on A-1.
fn plan_with_late_request() -> Plan {
  plan = submitted_plan(["A-1", "A-2"])
  _ = assign_sheets(plan.path, "zoning", ["A-1"])
  expect approve_as(plan.zoe, plan.path, "zoning", `{"A-1":1}`).status() == 200

  _ = assign_sheets(plan.path, "fire", ["A-1", "A-2"])
  move_clock(day * 9)
  expect plan.ask(plan.fred, `{"A-1":1}`, "Show the occupant load.").status() == 200
  plan
}

fn Plan.request(self, number: Int) -> Text { request_path(@path, "fire", number) }

fn Plan.answer(self, number: Int, cited: [Str] = []) -> Reply {
  answer_as(@ann, @request(number), cited)
}

fn fire_status(reply: Reply) -> Text { reply.text_at("reviews.fire.status") }

fn is_queued(list: Str) -> Bool { clerk().get("/reviews/{list}").contains(`"fire"`) }

const first_request = "reviews.fire.corrections.requests.0"

test "an answer resumes the department's clock, and leaves the request open" {
  with_server(() => {
    plan = plan_with_late_request()
    zoning = plan.ann.get(plan.path).json_at("reviews.zoning")
    move_clock(day * 30)
    answered = plan.answer(1)
    expect fire_status(answered) == "in_review" and days_used(answered, "fire") == 9
    expect is_queued("open") and not is_queued("overdue")
    expect answered.json_at("reviews.zoning") == zoning
    expect answered.text_at("{first_request}.status") == "answered"
    expect answered.json_at("reviews.fire.corrections.outstanding") == `["A-1"]`
    expect answered.json_at("{first_request}.answers")
      == `[{"number":1,"comment":"It's in note 4.","sheets":[],"answered":`
        + "{plan.last_signature()}}]"
    expect plan.last_step()
      == `{"type":"answer","department":"fire","request":1,"comment":"It's in note 4."}`

    approval = approve_as(plan.gina, plan.path, "fire", `{"A-1":1,"A-2":1}`)
    expect_refused(approval, "corrections_open")
    expect_refused(plan.answer(1, ["Z-9"]), "already_answered")
  })
}

test "an answered request ends when its sheet is taken away with a reason, or it's withdrawn" {
  with_server(() => {
    plan = plan_with_late_request()
    _ = plan.answer(1)
    expect_refused(assign_sheets(plan.path, "fire", ["A-2"]), "corrections_open")
    expect assign_sheets(plan.path, "fire", ["A-2"], "It's zoning's.").status() == 200
    expect listed(plan.list()) == ["fire 1 removed"]
    expect plan.list().int_at("requests.0.answers.size") == 1
    expect_refused(accept_as(plan.fred, plan.request(1), 1), "unknown_request")

    _ = request_corrections_as(plan.fred, plan.path, "fire", `{"A-2":1}`)
    _ = plan.answer(2)
    expect fire_status(approve_as(plan.gina, plan.path, "fire", `{"A-2":1}`, [2])) == "approved"
    expect listed(plan.list()) == ["fire 1 removed", "fire 2 withdrawn"]
    expect not plan.list().contains("accepted") and not plan.list().contains("rejected")
  })
}

test "an answered request counts toward the 20" {
  with_server(() => {
    plan = plan_with_late_request()
    for _ in 2..=20 {
      _ = request_corrections_as(plan.fred, plan.path, "fire", `{"A-1":1}`)
    }

    for number in 1..=20 {
      expect (fire_status(plan.answer(number)) == "in_review") == (number == 20)
    }

    expect_refused(
      request_corrections_as(plan.fred, plan.path, "fire", `{"A-1":1}`),
      "too_many_corrections",
    )
  })
}

test "only the applicant answers, and only an open request, citing sheets that exist" {
  with_server(() => {
    plan = plan_with_late_request()
    for other in [clerk(), plan.fred] { expect answer_as(other, plan.request(1)).status() == 403 }
    expect answer_as(applicant("bo"), plan.request(1)).status() == 404

    for comment in ["", " ", "x".repeat(4_001)] {
      expect answer_as(plan.ann, plan.request(1), comment: comment).status() == 400
    }

    expect plan.answer(1, ["A-1", "A-1"]).status() == 400
    expect_refused(plan.answer(1, ["Z-9"]), "unknown_sheet")
    for number in [2, 0, -1] {
      expect_refused(plan.answer(number, ["Z-9"]), "unknown_request")
    }

    for department in ["zoning", "parks"] {
      expect_refused(answer_as(plan.ann, request_path(plan.path, department, 1)), "unknown_request")
    }

    numbers = List.filled_by(21, at => "B-{at}")
    cited = numbers.map(it => it[..])
    _ = send_sheets(plan.ann, plan.path, cited, 1)
    expect plan.answer(1, cited).status() == 400
    expect plan.answer(1, cited[..20]).int_at("{first_request}.answers.0.sheets.size") == 20
  })
}

test "a rejection makes the request wait again, for up to three answers" {
  with_server(() => {
    plan = plan_with_late_request()
    request = plan.request(1)
    expect_refused(reject_as(plan.fred, request, each(0, 1)), "unknown_answer")
    _ = plan.answer(1)
    expect_refused(plan.answer(1), "already_answered")

    rejected = reject_as(plan.fred, request, 1)
    expect fire_status(rejected) == "awaiting_applicant"
    expect not rejected.json_at("reviews.fire").contains("due_at")
    expect rejected.text_at("{first_request}.status") == "waiting"
    expect rejected.int_at("{first_request}.number") == 1
    expect rejected.json_at("{first_request}.outstanding") == `["A-1"]`
    expect rejected.json_at("{first_request}.answers.0.rejected") == plan.last_signature()
    expect rejected.text_at("{first_request}.answers.0.reason") == "Note 4 is for the old layout."
    expect plan.last_step()
      == `{"type":"reject_answer","department":"fire","request":1,"answer":1,`
        + `"reason":"Note 4 is for the old layout."}`
    expect_refused(reject_as(plan.gina, request, 1), "unknown_answer")

    for number in 2..=3 {
      expect fire_status(plan.answer(1)) == "in_review"
      for other in [number - 1, number + 1] {
        expect_refused(reject_as(plan.gina, request, other), "unknown_answer")
        expect_refused(accept_as(plan.gina, request, other), "unknown_answer")
      }

      expect fire_status(reject_as(plan.fred, request, number)) == "awaiting_applicant"
    }

    expect_refused(plan.answer(1, ["Z-9"]), "unknown_sheet")
    expect_refused(plan.answer(1), "too_many_answers")

    answers = plan.list().json_at("requests.0.answers")
    revised = send_sheets(plan.ann, plan.path, ["A-1"], 2)
    expect fire_status(revised) == "in_review"
    expect revised.text_at("reviews.zoning.status") == "in_review"
    expect listed(plan.list()) == ["fire 1 revised"]
    expect plan.list().json_at("requests.0.answers") == answers
    expect answers.count(`"rejected"`) == 3
    expect_refused(reject_as(plan.fred, request, 3), "unknown_request")
  })
}

test "a department that doesn't rule becomes overdue, and a rejection stops its clock" {
  with_server(() => {
    plan = plan_with_late_request()
    move_clock(day * 30)
    answered = plan.answer(1)
    due = time.parse(answered.text_at("reviews.fire.time.due_at")) else panic("it's a time")
    expect days_used(answered, "fire") == 9 and day - 1m < due - Clock.now() <= day

    move_clock(day * 2)
    expect is_queued("overdue")
    expect days_used(reject_as(plan.fred, plan.request(1), 1), "fire") == 11
    expect not is_queued("open") and not is_queued("overdue")

    move_clock(day * 5)
    expect days_used(plan.answer(1), "fire") == 11 and is_queued("overdue")
  })
}

test "only the department's own reviewers rule, and a rejection has a reason" {
  with_server(() => {
    plan = plan_with_late_request()
    _ = plan.answer(1)
    request = plan.request(1)
    for other in [plan.ann, clerk(), plan.zoe] {
      expect reject_as(other, request, 1).status() == 403
      expect accept_as(other, request, 1).status() == 403
    }

    expect plan.fred.post("{request}/rejection", `{"answer":1}`).status() == 400
    expect plan.fred.post("{request}/rejection", `{"reason":"No."}`).status() == 400
    for reason in ["", " ", "x".repeat(4_001)] {
      expect reject_as(plan.fred, request, 1, reason).status() == 400
    }

    expect listed(plan.list()) == ["fire 1 answered"]
  })
}

test "an acceptance ends the request, and approves nothing" {
  with_server(() => {
    plan = plan_with_late_request()
    zoning = plan.ann.get(plan.path).json_at("reviews.zoning")
    due = plan.answer(1).text_at("reviews.fire.time.due_at")
    move_clock(1h)
    expect_refused(accept_as(plan.gina, plan.request(1), 1, `{"A-1":1}`), "out_of_date")

    accepted = accept_as(plan.gina, plan.request(1), 1)
    ginas = plan.last_signature()
    expect fire_status(accepted) == "in_review" and not accepted.contains("corrections")
    expect accepted.text_at("reviews.fire.time.due_at") == due
    expect plan.last_step() == `{"type":"accept_answer","department":"fire","request":1,"answer":1}`
    expect_refused(issue(plan.path), "approvals_outstanding")

    expect approve_as(plan.gina, plan.path, "fire", `{"A-1":1,"A-2":1}`).status() == 200
    issued = issue(plan.path)
    expect issued.status() == 200 and issued.json_at("reviews.zoning") == zoning
    expect listed(plan.list()) == ["fire 1 accepted"]
    expect plan.list().json_at("requests.0.ended") == ginas
    expect plan.list().json_at("requests.0.answers.0.accepted") == ginas
    expect_refused(plan.answer(1), "already_issued")
    expect_refused(accept_as(plan.gina, plan.request(1), 1), "already_issued")
  })
}

test "an acceptance has just the cited sheets, which are the department's and are current" {
  with_server(() => {
    plan = plan_with_late_request()
    request = plan.request(1)
    _ = send_sheets(plan.ann, plan.path, ["A-3"], 1)
    _ = answer_as(plan.ann, request, ["A-3"], "See A-3.")
    expect plan.last_step()
      == `{"type":"answer","department":"fire","request":1,"comment":"See A-3.","sheets":["A-3"]}`
    expect_refused(accept_as(plan.fred, request, 2, `{"A-3":1}`), "unknown_answer")
    expect_refused(accept_as(plan.fred, request, 1, `{"A-3":1}`), "not_assigned")
    expect_refused(accept_as(plan.fred, request, 1), "not_assigned")

    _ = assign_sheets(plan.path, "fire", ["A-1", "A-2", "A-3"])
    _ = send_sheets(plan.ann, plan.path, ["A-3"], 2)
    expect_refused(accept_as(plan.fred, request, 1), "out_of_date")
    for seen in [`{"A-3":1}`, `{"A-1":1}`, `{"A-3":2,"A-1":1}`, `{"A-3":2,"Z-9":1}`] {
      expect_refused(accept_as(plan.fred, request, 1, seen), "out_of_date")
    }

    expect accept_as(plan.fred, request, 1, `{}`).status() == 400
    expect accept_as(plan.fred, request, 1, `{"A-3":2}`).status() == 200
    expect plan.last_step()
      == `{"type":"accept_answer","department":"fire","request":1,"answer":1,"revisions":{"A-3":2}}`
  })
}

test "a department waits just while one of its requests is waiting" {
  with_server(() => {
    plan = plan_with_late_request()
    _ = request_corrections_as(plan.gina, plan.path, "fire", `{"A-2":1}`)
    expect fire_status(plan.answer(1)) == "awaiting_applicant"

    revised = send_sheets(plan.ann, plan.path, ["A-2"], 2)
    expect fire_status(revised) == "in_review"
    expect revised.int_at("reviews.fire.corrections.requests.size") == 1
    expect revised.int_at("{first_request}.number") == 1
    expect revised.text_at("{first_request}.status") == "answered"

    expect fire_status(request_corrections_as(plan.gina, plan.path, "fire", `{"A-2":2}`))
      == "awaiting_applicant"
    expect fire_status(accept_as(plan.fred, plan.request(1), 1)) == "awaiting_applicant"

    page = plan.ann.get("{plan.path}/corrections?limit=2")
    expect listed(page) == ["fire 1 accepted", "fire 2 revised"]
    next = plan.ann.get("{plan.path}/corrections?limit=2&from={page.text_at("next")}")
    expect listed(next) == ["fire 3 waiting"]
  })
}

test "of rulings that race each other and a new answer, one stands, on the answer that was read" {
  with_server(() => {
    plan = plan_with_late_request()
    _ = plan.answer(1)
    (acceptance, rejection, second) = simulate(
      only: [],
      () => tasks.all(
        () => accept_as(plan.gina, plan.request(1), 1),
        () => reject_as(plan.fred, plan.request(1), 1),
        () => plan.answer(1),
      ),
    )

    expect [acceptance.status(), rejection.status()].sorted() == [200, 409]
    status = if acceptance.status() == 200 {
      "accepted"
    } else if second.status() == 200 {
      "answered"
    } else {
      "waiting"
    }

    expect listed(plan.list()) == ["fire 1 {status}"]
    expect plan.list().int_at("requests.0.answers.size") == if status == "answered" { 2 } else { 1 }
  })
}
