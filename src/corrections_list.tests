import server/scenarios { kill, start }
import ./scenes {
  applicant, apply_for_permit, approve_as, assign_sheets, clerk, listed, request_corrections_as,
  reviewer, send_sheets, with_server,
}

with scenarios

test "an ended request is listed with all that it named, after the step that ended it" {
  with_server(() => {
    (ann, fire) = (applicant("ann"), reviewer("fire"))
    path = apply_for_permit(ann, ["A1", "A2", "A3"])
    _ = assign_sheets(path, "fire", ["A1", "A2", "A3"])
    expect ann.get("{path}/corrections").body == `{"requests":[]}`

    asked = request_corrections_as(fire, path, "fire", `{"A2":1,"A1":1}`)
    _ = request_corrections_as(fire, path, "fire", `{"A1":1,"A3":1}`)
    _ = send_sheets(ann, path, ["A1"], 2)
    requested = asked.json_at("reviews.fire.corrections.requested")
    expect ann.get("{path}/corrections").json_at("requests.0")
      == `{"department":"fire","number":1,"sheets":["A2","A1"],"comment":"Widen the exit.",`
        + "\"requested\":{requested},\"answers\":[],\"status\":\"waiting\"}"

    _ = assign_sheets(path, "fire", ["A1", "A3"], "It's zoning's.")
    _ = send_sheets(ann, path, ["A3"], 2)
    _ = request_corrections_as(fire, path, "fire", `{"A1":2}`)
    _ = request_corrections_as(fire, path, "fire", `{"A1":2}`, [3])
    _ = approve_as(fire, path, "fire", `{"A1":2,"A3":2}`, [4])
    kill()
    start([])

    (list, history) = (ann.get("{path}/corrections"), ann.get("{path}/history"))
    expect listed(list)
      == ["fire 1 removed", "fire 2 revised", "fire 3 withdrawn", "fire 4 withdrawn"]
    expect list.json_at("requests.0.sheets") == `["A2","A1"]`
    for at, step in [5, 6, 8, 9] {
      for part in ["by", "at"] {
        expect list.text_at("requests.{at}.ended.{part}") == history.text_at("events.{step}.{part}")
      }
    }
  })
}

test "the pages have each request once, by department name and then number" {
  with_server(() => {
    ann = applicant("ann")
    paths = List.filled_by(3, _ => apply_for_permit(ann, ["A1", "A2"]))
    for department in ["zoning", "fire-2", "fire"] {
      asker = reviewer(department)
      for path in paths {
        _ = assign_sheets(path, department, ["A1", "A2"])
        for number in 1..=11 {
          _ = request_corrections_as(
            asker,
            path,
            department,
            if number % 3 == 0 { `{"A2":1}` } else { `{"A1":1}` },
          )
        }
      }
    }

    for path in paths { _ = send_sheets(ann, path, ["A1"], 2) }
    expected = ["fire", "fire-2", "zoning"].flat_map(department => List.filled_by(11, at => {
      "{department} {at + 1} {if (at + 1) % 3 == 0 { "waiting" } else { "revised" }}"
    }))

    list = "{paths[1]}/corrections"
    for limit in [1, 2, 11, 32, 33, 100] {
      var from = ""
      for at, chunk in expected.chunks(limit).list() {
        page = ann.get("{list}?limit={limit}&from={from}")
        expect listed(page) == chunk
        expect page.contains("\"next\"") == ((at + 1) * limit < expected.size)
        if page.contains("\"next\"") { from = page.text_at("next") }
      }
    }

    // As in the history, a cursor that isn't this list's gets its first page.
    for from in ["fire", ann.get("{paths[0]}/corrections?limit=1").text_at("next")] {
      expect listed(ann.get("{list}?from={from}")) == expected
    }

    for limit in [0, 101] { expect ann.get("{list}?limit={limit}").status() == 400 }
  })
}

test "the list has the same readers as the history" {
  with_server(() => {
    (ann, fire) = (applicant("ann"), reviewer("fire"))
    path = apply_for_permit(ann, ["A1"])
    _ = assign_sheets(path, "fire", ["A1"])
    _ = request_corrections_as(fire, path, "fire", `{"A1":1}`)
    list = "{path}/corrections"
    for reader in [ann, fire, clerk()] { expect listed(reader.get(list)) == ["fire 1 waiting"] }

    _ = assign_sheets(path, "fire", [], "It's zoning's.")
    for outsider in [fire, reviewer("zoning"), applicant("bo")] {
      expect outsider.get(list).status() == 404
    }
  })
}
