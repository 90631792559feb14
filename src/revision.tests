// What a revised sheet does to the reviews, through the routes.
import tasks
import server/scenarios { TestClient, day, move_clock }
import ./plans { Plan, plan_for_fire, submitted_plan }
import ./scenes {
  applicant, apply_for_permit, approve_as, assign_sheets, clerk, days_used, request_corrections_as,
  reviewer, send_sheets, status_of, with_server,
}

with scenarios

// Both departments review A1. Only fire has F1, and only zoning has Z1.
fn shared_plan() -> Plan {
  plan = submitted_plan(["A1", "F1", "Z1"])
  _ = assign_sheets(plan.path, "fire", ["A1", "F1"])
  _ = assign_sheets(plan.path, "zoning", ["A1", "Z1"])
  plan
}

fn approved_shared_plan() -> Plan {
  plan = shared_plan()
  expect approve_as(plan.fred, plan.path, "fire", `{"A1":1,"F1":1}`).status() == 200
  expect approve_as(plan.zoe, plan.path, "zoning", `{"A1":1,"Z1":1}`).status() == 200
  plan
}

test "a sheet reopens exactly the approvals that covered it" {
  (number, fire, zoning) = each(
    ("F1", "in_review", "approved"),
    ("Z1", "approved", "in_review"),
    ("A1", "in_review", "in_review"),
    ("NEW", "approved", "approved"),
  )

  with_server(() => {
    Plan { path, ann, .. } = approved_shared_plan()
    expect send_sheets(ann, path, [number], 2).status() == 200
    expect status_of(path, "fire") == fire and status_of(path, "zoning") == zoning
  })
}

test "a sheet that's sent again unchanged reopens nothing" {
  with_server(() => {
    Plan { path, ann, .. } = approved_shared_plan()
    expect send_sheets(ann, path, ["A1", "Z1"], 1).text_at("error") == "nothing_revised"

    reply = send_sheets(ann, path, ["A1", "NEW"], 1)
    expect reply.int_at("sheets.A1.revision") == 1 and reply.int_at("sheets.NEW.revision") == 1
    expect status_of(path, "fire") == "approved" and status_of(path, "zoning") == "approved"
  })
}

test "a new title or link is a revision, even with the same hash" {
  with_server(() => {
    plan = plan_for_fire()
    for seen, url in ["https://plans.example/A-1.pdf", "https://plans.example/moved.pdf"] {
      approved = approve_as(plan.fred, plan.path, "fire", "\{\"A-1\":{seen + 1},\"A-2\":1}")
      expect approved.text_at("reviews.fire.status") == "approved"

      revised = plan.relabel("A-1", "Ground floor", url)
      expect revised.int_at("sheets.A-1.revision") == seen + 2
      expect revised.text_at("reviews.fire.status") == "in_review"
    }
  })
}

test "a link is only checked for https://, its length, and printable ASCII without spaces" {
  with_server(() => {
    plan = plan_for_fire()
    for url in [
      "http://plans.example/a.pdf",
      "https://",
      "https://plans.example/a b.pdf",
      "https://plans.example/é.pdf",
    ] {
      expect plan.relabel("A-1", url: url).status() == 400
    }

    misleading = "https://plans.example@other.example/a.pdf"
    expect plan.relabel("A-1", url: misleading).status() == 200
    expect plan.shown().text_at("sheets.A-1.url") == misleading
  })
}

test "going back to an earlier drawing doesn't bring its approval back" {
  with_server(() => {
    Plan { path, ann, fred, .. } = approved_shared_plan()
    for version in [2, 1] { _ = send_sheets(ann, path, ["F1"], version) }
    expect status_of(path, "fire") == "in_review"
    expect approve_as(fred, path, "fire", `{"A1":1,"F1":1}`).text_at("error") == "out_of_date"
    expect request_corrections_as(fred, path, "fire", `{"F1":2}`).text_at("error") == "out_of_date"
    expect approve_as(fred, path, "fire", `{"A1":1,"F1":3}`).status() == 200
  })
}

test "a clock resumes from the time used, once all the sheets asked about are revised" {
  with_server(() => {
    Plan { path, ann, fred, .. } = shared_plan()
    move_clock(day * 4)
    _ = request_corrections_as(fred, path, "fire", `{"A1":1,"F1":1}`)

    move_clock(day * 20)
    expect send_sheets(ann, path, ["A1"], 2).json_at("reviews.fire.corrections.outstanding")
      == `["F1"]`

    move_clock(day * 20)
    expect send_sheets(ann, path, ["F1"], 2).text_at("reviews.fire.status") == "in_review"

    move_clock(day * 2)
    shown = ann.get(path)
    expect days_used(shown, "fire") == 6 and days_used(shown, "zoning") == 46
  })
}

test "only the applicant revises" {
  with_server(() => {
    Plan { path, fred, .. } = shared_plan()
    expect send_sheets(applicant("bo"), path, ["A1"], 2).status() == 404
    expect send_sheets(fred, path, ["A1"], 2).status() == 403
    expect send_sheets(clerk(), path, ["A1"], 2).status() == 403
  })
}

test "an approval that races a revision never covers the new drawing" {
  with_server(() => {
    Plan { path, ann, fred, .. } = shared_plan()
    (approval, revision) = simulate(
      only: [],
      () => tasks.all(
        () => approve_as(fred, path, "fire", `{"A1":1,"F1":1}`),
        () => send_sheets(ann, path, ["F1"], 2),
      ),
    )

    expect approval.status() == 200 or approval.text_at("error") == "out_of_date"
    expect revision.status() == 200 and status_of(path, "fire") == "in_review"
  })
}
