// What a revised sheet does to the reviews, through the routes.
import tasks
import server/scenarios { TestClient, day, move_clock }
import ./plans { Plan, submitted_plan }
import ./scenes {
  applicant, apply_for_permit, approve_as, assign_sheets, clerk, days_used, object_as, reviewer,
  send_sheets, status_of, with_server,
}

with scenarios

// Both departments review A1. Only fire has F1, and only zoning has Z1.
fn shared_plan() -> Plan {
  plan = submitted_plan(["A1", "F1", "Z1"])
  _ = assign_sheets(plan.path, "fire", ["A1", "F1"])
  _ = assign_sheets(plan.path, "zoning", ["A1", "Z1"])
  plan
}

fn approved_shared_plan() -> Plan {
  plan = shared_plan()
  expect approve_as(plan.fred, plan.path, "fire", `{"A1":1,"F1":1}`).status() == 200
  expect approve_as(plan.zoe, plan.path, "zoning", `{"A1":1,"Z1":1}`).status() == 200
  plan
}

test "a sheet reopens exactly the approvals that covered it" {
  (number, fire, zoning) = each(
    ("F1", "in_review", "approved"),
    ("Z1", "approved", "in_review"),
    ("A1", "in_review", "in_review"),
    ("NEW", "approved", "approved"),
  )

  with_server(() => {
    Plan { path, ann, .. } = approved_shared_plan()
    expect send_sheets(ann, path, [number], 2).status() == 200
    expect status_of(path, "fire") == fire and status_of(path, "zoning") == zoning
  })
}

test "a sheet that's sent again unchanged reopens nothing" {
  with_server(() => {
    Plan { path, ann, .. } = approved_shared_plan()
    expect send_sheets(ann, path, ["A1", "Z1"], 1).text_at("error") == "nothing_revised"

    reply = send_sheets(ann, path, ["A1", "NEW"], 1)
    expect reply.int_at("sheets.A1.revision") == 1 and reply.int_at("sheets.NEW.revision") == 1
    expect status_of(path, "fire") == "approved" and status_of(path, "zoning") == "approved"
  })
}

test "going back to an earlier drawing doesn't bring its approval back" {
  with_server(() => {
    Plan { path, ann, fred, .. } = approved_shared_plan()
    for version in [2, 1] { _ = send_sheets(ann, path, ["F1"], version) }
    expect status_of(path, "fire") == "in_review"
    expect approve_as(fred, path, "fire", `{"A1":1,"F1":1}`).text_at("error") == "out_of_date"
    expect object_as(fred, path, "fire", `{"F1":2}`).text_at("error") == "out_of_date"
    expect approve_as(fred, path, "fire", `{"A1":1,"F1":3}`).status() == 200
  })
}

test "a clock resumes from the time used, once all the sheets asked about are revised" {
  with_server(() => {
    Plan { path, ann, fred, .. } = shared_plan()
    move_clock(day * 4)
    _ = object_as(fred, path, "fire", `{"A1":1,"F1":1}`)

    move_clock(day * 20)
    expect send_sheets(ann, path, ["A1"], 2).json_at("reviews.fire.corrections.outstanding")
      == `["F1"]`

    move_clock(day * 20)
    expect send_sheets(ann, path, ["F1"], 2).text_at("reviews.fire.status") == "in_review"

    move_clock(day * 2)
    shown = ann.get(path)
    expect days_used(shown, "fire") == 6 and days_used(shown, "zoning") == 46
  })
}

test "only the applicant revises" {
  with_server(() => {
    Plan { path, fred, .. } = shared_plan()
    expect send_sheets(applicant("bo"), path, ["A1"], 2).status() == 404
    expect send_sheets(fred, path, ["A1"], 2).status() == 403
    expect send_sheets(clerk(), path, ["A1"], 2).status() == 403
  })
}

test "an approval that races a revision never covers the new drawing" {
  with_server(() => {
    Plan { path, ann, fred, .. } = shared_plan()
    (approval, revision) = simulate(
      only: [],
      () => tasks.all(
        () => approve_as(fred, path, "fire", `{"A1":1,"F1":1}`),
        () => send_sheets(ann, path, ["F1"], 2),
      ),
    )

    expect approval.status() == 200 or approval.text_at("error") == "out_of_date"
    expect revision.status() == 200 and status_of(path, "fire") == "in_review"
  })
}
