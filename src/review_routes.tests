import server/scenarios { day, move_clock }
import ./scenes {
  applicant, apply_for_permit, approve_as, request_corrections_as, status_of, assign_sheets, clerk,
  days_used, reviewer, with_server,
}

with scenarios

test "a department sees an application only while it has sheets in it" {
  with_server(() => {
    fire = reviewer("fire")
    path = apply_for_permit(applicant("ann"), ["A1", "S1"])
    expect fire.get(path).status() == 404

    expect assign_sheets(path, "fire", ["A1"]).status() == 200
    expect fire.get(path).json_at("reviews.fire.revisions") == `{"A1":1}`
    expect fire.get("/applications").text_at("applications.0.reviews.fire") == "in_review"

    expect assign_sheets(path, "fire", []).text_at("reviews.fire.status") == "not_required"
    expect fire.get(path).status() == 404
    expect fire.get("/applications").int_at("applications.size") == 0
  })
}

test "only a clerk assigns, and only sheets and departments that exist" {
  with_server(() => {
    (ann, fire) = (applicant("ann"), reviewer("fire"))
    path = apply_for_permit(ann, ["A1"])
    expect assign_sheets(path, "fire", ["A1", "A2"]).text_at("error") == "unknown_sheet"
    expect assign_sheets(path, "parks", ["A1"]).text_at("error") == "unknown_department"
    for other in [ann, fire] {
      expect other.put("{path}/reviews/fire", `{"sheets":["A1"]}`).status() == 403
    }

    expect clerk().get(path).json_at("reviews") == `{}`
  })
}

test "a clock starts when sheets are assigned, and reassigning them doesn't reset it" {
  with_server(() => {
    _ = reviewer("fire")
    path = apply_for_permit(applicant("ann"), ["A1", "A2"])
    move_clock(day * 5)
    expect days_used(assign_sheets(path, "fire", ["A1"]), "fire") == 0

    move_clock(day * 2)
    expect days_used(assign_sheets(path, "fire", ["A2"]), "fire") == 2

    move_clock(day)
    _ = assign_sheets(path, "fire", [])
    move_clock(day * 30)
    reply = assign_sheets(path, "fire", ["A1"])
    expect days_used(reply, "fire") == 3
    expect reply.text_at("reviews.fire.time.due_at").starts_with("2027-04-15T")
  })
}

test "a reviewer decides only for their own department" {
  with_server(() => {
    (ann, fire, zoning) = (applicant("ann"), reviewer("fire"), reviewer("zoning"))
    path = apply_for_permit(ann, ["A1"])
    for department in ["fire", "zoning"] { _ = assign_sheets(path, department, ["A1"]) }
    for other in [ann, zoning, clerk()] {
      expect approve_as(other, path, "fire", `{"A1":1}`).status() == 403
      expect request_corrections_as(other, path, "fire", `{"A1":1}`).status() == 403
    }

    expect approve_as(fire, path, "fire", `{"A1":1}`).status() == 200
    expect status_of(path, "fire") == "approved" and status_of(path, "zoning") == "in_review"
    expect approve_as(fire, path, "fire", `{"A1":1}`).text_at("error") == "already_approved"
  })
}

test "an approval names exactly the department's sheets, at their current revisions" {
  with_server(() => {
    fire = reviewer("fire")
    path = apply_for_permit(applicant("ann"), ["A1", "A2", "S1"])
    _ = assign_sheets(path, "fire", ["A1", "A2"])
    for (revisions, code) in [
      (`{"A1":1}`, "out_of_date"),
      (`{"A1":1,"A2":2}`, "out_of_date"),
      (`{"A1":1,"A2":1,"S1":1}`, "not_assigned"),
    ] {
      expect approve_as(fire, path, "fire", revisions).text_at("error") == code
    }

    expect request_corrections_as(fire, path, "fire", `{"S1":1}`).text_at("error") == "not_assigned"
    expect request_corrections_as(fire, path, "fire", `{}`).status() == 400
    expect status_of(path, "fire") == "in_review"
  })
}

test "an approval stands when a sheet is taken away, and reopens when one is added" {
  with_server(() => {
    fire = reviewer("fire")
    path = apply_for_permit(applicant("ann"), ["A1", "A2", "S1"])
    _ = assign_sheets(path, "fire", ["A1", "A2"])
    _ = approve_as(fire, path, "fire", `{"A1":1,"A2":1}`)
    expect assign_sheets(path, "fire", ["A1"]).text_at("reviews.fire.status") == "approved"
    expect assign_sheets(path, "fire", ["A1", "S1"]).text_at("reviews.fire.status") == "in_review"
  })
}

test "a request for corrections stops the clock, until those sheets are taken away" {
  with_server(() => {
    (ann, fire) = (applicant("ann"), reviewer("fire"))
    path = apply_for_permit(ann, ["A1", "A2", "S1"])
    _ = assign_sheets(path, "fire", ["A1", "A2"])
    move_clock(day * 3)
    expect request_corrections_as(fire, path, "fire", `{"A2":1}`).status() == 200

    move_clock(day * 30)
    shown = ann.get(path)
    expect days_used(shown, "fire") == 3
    expect shown.json_at("reviews.fire.corrections.outstanding") == `["A2"]`
    expect shown.text_at("reviews.fire.corrections.comment") == "Widen the exit."

    _ = assign_sheets(path, "fire", ["A2", "S1"])
    expect status_of(path, "fire") == "awaiting_applicant"
    _ = assign_sheets(path, "fire", ["S1"], reason: "A2 belongs to zoning.")
    expect status_of(path, "fire") == "in_review"
  })
}

test "a department may change its mind" {
  with_server(() => {
    fire = reviewer("fire")
    path = apply_for_permit(applicant("ann"), ["A1"])
    _ = assign_sheets(path, "fire", ["A1"])
    _ = request_corrections_as(fire, path, "fire", `{"A1":1}`)
    approved = approve_as(fire, path, "fire", `{"A1":1}`, withdraws: [1])
    expect approved.text_at("reviews.fire.status") == "approved"
    _ = request_corrections_as(fire, path, "fire", `{"A1":1}`)
    expect status_of(path, "fire") == "awaiting_applicant"
  })
}
