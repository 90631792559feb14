// When a permit is issued, through the routes.
import tasks
import server/scenarios { TestClient, kill, start }
import ./plans { Plan, plan_for_fire, submitted_plan }
import ./scenes {
  expect_refused, applicant, apply_for_permit, approve_as, assign_sheets, charge_fee, clerk, issue,
  request_corrections_as, pay_fee, reviewer, send_sheets, waive_fee, with_server,
}

with scenarios

fn plan_that_is_ready() -> Plan {
  plan = submitted_plan(["A1"])
  _ = assign_sheets(plan.path, "fire", ["A1"])
  expect not approve_as(plan.fred, plan.path, "fire", `{"A1":1}`).contains("permit_withheld")
  plan
}

fn expect_withheld(path: Str, reason: Str) {
  expect issue(path).text_at("error") == reason
  expect clerk().get(path).text_at("permit_withheld") == reason
}

test "a permit waits for every sheet, every approval and every fee" {
  with_server(() => {
    (ann, fire, zoning) = (applicant("ann"), reviewer("fire"), reviewer("zoning"))
    path = apply_for_permit(ann, ["A1", "Z1"])
    for cents in [500, 70] { _ = charge_fee(path, cents) }
    expect_withheld(path, "sheets_unassigned")

    expect assign_sheets(path, "fire", ["A1"]).json_at("unassigned_sheets") == `["Z1"]`
    _ = assign_sheets(path, "zoning", ["Z1"])
    _ = approve_as(fire, path, "fire", `{"A1":1}`)
    expect_withheld(path, "approvals_outstanding")

    _ = approve_as(zoning, path, "zoning", `{"Z1":1}`)
    _ = waive_fee(path, 2)
    _ = pay_fee(path, 1, 499, "R1")
    expect_withheld(path, "fees_outstanding")

    _ = pay_fee(path, 1, 1, "R2")
    expect issue(path).status() == 200
    kill()
    start([])
    expect ann.get(path).text_at("permit.by") == "clerk:carla"
  })
}

test "a late revision, sheet or request for corrections holds the permit again" {
  with_server(() => {
    Plan { path, ann, fred, .. } = plan_that_is_ready()
    _ = send_sheets(ann, path, ["A1"], 2)
    expect_withheld(path, "approvals_outstanding")

    _ = approve_as(fred, path, "fire", `{"A1":2}`)
    _ = request_corrections_as(fred, path, "fire", `{"A1":2}`)
    expect_withheld(path, "approvals_outstanding")

    _ = approve_as(fred, path, "fire", `{"A1":2}`, withdraws: [1])
    _ = send_sheets(ann, path, ["NEW"], 1)
    expect_withheld(path, "sheets_unassigned")
  })
}

test "only a clerk issues a permit, and nothing changes afterward" {
  with_server(() => {
    Plan { path, ann, fred, .. } = plan_that_is_ready()
    for other in [ann, fred] { expect other.post("{path}/permit", "").status() == 403 }

    issued = issue(path)
    for reply in [
      issue(path),
      send_sheets(ann, path, ["A1"], 2),
      request_corrections_as(fred, path, "fire", `{"A1":1}`),
      assign_sheets(path, "fire", []),
      charge_fee(path, 500),
    ] {
      expect reply.text_at("error") == "already_issued"
    }

    expect ann.get(path).body == issued.body
  })
}

test "after the permit, an odd reference or sheet number gets its 400, and a stranger their 404" {
  with_server(() => {
    Plan { path, ann, fred, .. } = plan_for_fire()
    _ = approve_as(fred, path, "fire", `{"A-1":1,"A-2":1}`)
    expect issue(path).status() == 200

    expect pay_fee(path, 1, 500, "Reçu 1").status() == 400
    expect_refused(pay_fee(path, 1, 500, "R-1"), "already_issued")
    expect send_sheets(ann, path, [".."], 1).status() == 400
    expect_refused(send_sheets(ann, path, ["A-3"], 1), "already_issued")
    expect send_sheets(applicant("bo"), path, [".."], 1).status() == 404
  })
}

test "a permit that races a revision and a fee either shuts both out or is refused" {
  with_server(() => {
    Plan { path, ann, .. } = plan_that_is_ready()
    (permit, revision, fee) = simulate(
      only: [],
      () => tasks.all(
        () => issue(path).status(),
        () => send_sheets(ann, path, ["A1"], 2).status(),
        () => charge_fee(path, 500).status(),
      ),
    )

    expect [(200, 409, 409), (409, 200, 200)].has((permit, revision, fee))
  })
}
