import server/scenarios { TestClient, day, kill, move_clock, start }
import ./plans { plan_for_fire }
import ./scenes {
  applicant, apply_for_permit, approve_as, assign_sheets, clerk, request_corrections_as, reviewer,
  send_sheets, set_review_days, with_server,
}

with scenarios

// The department of each review in a queue.
fn departments_in(client: TestClient, queue: Str) -> List<Text> {
  listed = json.decode<Queue>(client.get("/reviews/{queue}").body)
  listed.applications.flat_map(entry => entry.reviews.keys())
}

fn overdue() -> List<Text> { departments_in(clerk(), "overdue") }

test "a review is overdue once its own clock passes its department's days" {
  with_server(() => {
    (ann, fire, _) = (applicant("ann"), reviewer("fire"), reviewer("zoning"))
    set_review_days("zoning", 15)
    path = apply_for_permit(ann, ["A1"])
    for department in ["fire", "zoning"] { _ = assign_sheets(path, department, ["A1"]) }

    move_clock(day * 9)
    _ = request_corrections_as(fire, path, "fire", `{"A1":1}`)
    move_clock(day * 6 - 1m)
    expect overdue() == []
    move_clock(2m)
    expect overdue() == ["zoning"]

    _ = send_sheets(ann, path, ["A1"], 2)
    move_clock(day - 1m)
    expect overdue() == ["zoning"]
    move_clock(2m)
    kill()
    start([])
    expect overdue() == ["fire", "zoning"]

    _ = approve_as(fire, path, "fire", `{"A1":2}`)
    expect overdue() == ["zoning"]
    set_review_days("zoning", 30)
    expect overdue() == []
  })
}

test "a change of allowed days applies at once, and is in no history" {
  with_server(() => {
    plan = plan_for_fire()
    history = plan.history().body
    move_clock(day * 12)
    expect overdue() == ["fire"]
    set_review_days("fire", 30)
    expect overdue() == []
    set_review_days("fire", 11)
    expect overdue() == ["fire"] and plan.history().body == history
  })
}

test "a reviewer's queue has only their department, and an applicant has none" {
  with_server(() => {
    (ann, fire, zoning) = (applicant("ann"), reviewer("fire"), reviewer("zoning"))
    path = apply_for_permit(ann, ["A1"])
    for department in ["fire", "zoning"] { _ = assign_sheets(path, department, ["A1"]) }
    expect departments_in(fire, "open") == ["fire"] and departments_in(fire, "overdue") == []
    expect departments_in(clerk(), "open") == ["fire", "zoning"]

    _ = approve_as(zoning, path, "zoning", `{"A1":1}`)
    expect departments_in(zoning, "open") == [] and departments_in(clerk(), "open") == ["fire"]
    expect ann.get("/reviews/open").status() == 403 and ann.get("/reviews/overdue").status() == 403
  })
}

test "pages of overdue reviews skip the ones that are in time" {
  with_server(() => {
    (ann, _, _) = (applicant("ann"), reviewer("fire"), reviewer("zoning"))
    set_review_days("zoning", 15)
    paths = ["zoning", "fire", "zoning", "fire", "zoning"].map(department => {
      path = apply_for_permit(ann, ["A1"])
      _ = assign_sheets(path, department, ["A1"])
      path
    })

    move_clock(day * 11)
    first = clerk().get("/reviews/overdue?limit=1")
    second = clerk().get("/reviews/overdue?limit=1&from={first.text_at("next")}")
    expect paths[1].ends_with(first.text_at("applications.0.id"))
    expect paths[3].ends_with(second.text_at("applications.0.id")) and not second.contains("next")
  })
}
