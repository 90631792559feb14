import server/scenarios { kill, start }
import ./sheet
import ./plans { plan_for_fire }
import ./scenes {
  expect_refused, withdraw_as, applicant, application_body, clerk, drawings, reviewer,
  apply_for_permit, approve_as, assign_sheets, issue, request_corrections_as, send_sheets,
  with_server,
}

with scenarios

test "an application and its sheets outlast a crash" {
  with_server(() => {
    ann = applicant("ann")
    path = apply_for_permit(ann, ["A1", "S1"])

    kill()
    start([])
    shown = ann.get(path)
    expect shown.text_at("address") == "12 Elm Street"
    expect shown.int_at("sheets.A1.revision") == 1
    expect shown.text_at("sheets.S1.url") == "https://plans.example/S1.pdf"
  })
}

test "an applicant sees only their own applications, and a clerk sees them all" {
  with_server(() => {
    (ann, bo) = (applicant("ann"), applicant("bo"))
    (anns, bos) = (apply_for_permit(ann, ["A1"]), apply_for_permit(bo, ["A1"]))
    expect bo.get(anns).status() == 404
    expect clerk().get(anns).status() == 200

    listed = bo.get("/applications")
    expect listed.int_at("applications.size") == 1
    expect bos.ends_with(listed.text_at("applications.0.id"))

    first = clerk().get("/applications?limit=1")
    second = clerk().get("/applications?limit=1&from={first.text_at("next")}")
    expect anns.ends_with(first.text_at("applications.0.id"))
    expect bos.ends_with(second.text_at("applications.0.id"))
  })
}

test "only an applicant submits" {
  with_server(() => {
    for other in [clerk(), reviewer("fire")] {
      expect other.post("/applications", application_body(drawings(["A1"], 1))).status() == 403
    }
  })
}

test "missing, misnumbered, repeated or unidentified sheets are refused" {
  with_server(() => {
    ann = applicant("ann")
    good = drawings(["A1"], 1)
    for sheets in [
      drawings([], 1),
      drawings(["a1"], 1),
      drawings(["A1", "A1"], 1),
      good.replace("https:", "javascript:"),
      good.replace("0001", "1"),
    ] {
      expect ann.post("/applications", application_body(sheets)).status() == 400
    }

    expect ann.get("/applications").int_at("applications.size") == 0
  })
}

test "a repeated submission gets its first reply, unless that was very large" {
  with_server(() => {
    ann = plan_for_fire().ann
    (keyed, body) =
      (ann.with_header("idempotency-key", "small"), application_body(drawings(["A-1", "A-2"], 1)))
    first = keyed.post("/applications", body)
    expect withdraw_as(ann, "/applications/{first.text_at("id")}", "A-2").status() == 200
    repeat = keyed.post("/applications", body)
    expect repeat.status() == 201 and repeat.body == first.body and repeat.contains("A-2")

    longest = sheet.Drawing {
      title: "x".repeat(200),
      url: "https://".pad_end(1_000, 'x'),
      sha256: 1.hex(64),
    }

    sheets = json.encode(Map.of(List.filled_by(1_000, at => "A{at}"), it => (it, longest)))
    rekeyed = ann.with_header("idempotency-key", "large")
    expect rekeyed.post("/applications", application_body(sheets)).status() == 201
    expect_refused(rekeyed.post("/applications", application_body(sheets)), "already_done")
    expect ann.get("/applications").int_at("applications.size") == 3
  })
}

test "the history keeps earlier drawings and comments, and leaves out what was refused" {
  with_server(() => {
    (ann, fire) = (applicant("ann"), reviewer("fire"))
    path = apply_for_permit(ann, ["A1"])
    _ = assign_sheets(path, "fire", ["A1"])
    _ = request_corrections_as(fire, path, "fire", `{"A1":1}`)
    expect issue(path).status() == 409
    _ = send_sheets(ann, path, ["A1"], 2)
    _ = approve_as(fire, path, "fire", `{"A1":2}`)
    _ = issue(path)

    history = ann.get("{path}/history")
    steps = List.filled_by(
      history.int_at("events.size"),
      at => history.text_at("events.{at}.action.type"),
    )
    expect steps.join(" ")
      == "submit_sheets assign request_corrections submit_sheets approve issue_permit"
    expect history.json_at("events.0.action.sheets") == drawings(["A1"], 1)
    expect history.text_at("events.2.action.comment") == "Widen the exit."
    expect history.text_at("events.5.by") == "clerk:carla"
    expect applicant("bo").get("{path}/history").status() == 404
  })
}
