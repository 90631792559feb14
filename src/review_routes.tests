import server/scenarios { day, move_clock }
import ./scenes {
  applicant, apply_for_permit, assign_sheets, clerk, days_used, reviewer, with_server,
}

with scenarios

test "a department sees an application only while it has sheets in it" {
  with_server(() => {
    fire = reviewer("fire")
    path = apply_for_permit(applicant("ann"), ["A1", "S1"])
    expect fire.get(path).status() == 404

    expect assign_sheets(path, "fire", ["A1"]).status() == 200
    expect fire.get(path).json_at("reviews.fire.revisions") == `{"A1":1}`
    expect fire.get("/applications").text_at("applications.0.reviews.fire") == "in_review"

    expect assign_sheets(path, "fire", []).text_at("reviews.fire.status") == "not_required"
    expect fire.get(path).status() == 404
    expect fire.get("/applications").int_at("applications.size") == 0
  })
}

test "only a clerk assigns, and only sheets and departments that exist" {
  with_server(() => {
    (ann, fire) = (applicant("ann"), reviewer("fire"))
    path = apply_for_permit(ann, ["A1"])
    expect assign_sheets(path, "fire", ["A1", "A2"]).text_at("error") == "unknown_sheet"
    expect assign_sheets(path, "parks", ["A1"]).text_at("error") == "unknown_department"
    for other in [ann, fire] {
      expect other.put("{path}/reviews/fire", `{"sheets":["A1"]}`).status() == 403
    }

    expect clerk().get(path).json_at("reviews") == `{}`
  })
}

test "a clock starts when sheets are assigned, and reassigning them doesn't reset it" {
  with_server(() => {
    _ = reviewer("fire")
    path = apply_for_permit(applicant("ann"), ["A1", "A2"])
    move_clock(day * 5)
    expect days_used(assign_sheets(path, "fire", ["A1"]), "fire") == 0

    move_clock(day * 2)
    expect days_used(assign_sheets(path, "fire", ["A2"]), "fire") == 2

    move_clock(day)
    _ = assign_sheets(path, "fire", [])
    move_clock(day * 30)
    reply = assign_sheets(path, "fire", ["A1"])
    expect days_used(reply, "fire") == 3
    expect reply.text_at("reviews.fire.due_at").starts_with("2027-04-15T")
  })
}
