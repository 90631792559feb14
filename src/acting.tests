import json
import server/scenarios { Reply, TestClient, move_clock, served_routes, stored_rows }
import ./scenes {
  applicant, apply_for_permit, approve_as, assign_sheets, clerk, drawings, reviewer, send_sheets,
  with_server,
}

with scenarios

test "a reviewer who has lost an application can't read it by repeating their approval" {
  with_server(() => {
    fire = reviewer("fire").with_header("idempotency-key", "once")
    path = apply_for_permit(applicant("ann"), ["A1"])
    _ = assign_sheets(path, "fire", ["A1"])
    expect approve_as(fire, path, "fire", `{"A1":1}`).status() == 200

    _ = assign_sheets(path, "fire", [])
    expect approve_as(fire, path, "fire", `{"A1":1}`).status() == 404
  })
}

// `route` is what follows the application's path.
data Step { caller: TestClient, method: Text, route: Text, body: Text }

fn step(caller: TestClient, method: Str, route: Str, body: Str) -> Step {
  Step { caller, method, route, body }
}

// Takes an application from fire to zoning, and on to its permit, by every route that changes one.
// `numbers` is all of its sheets, which include A1.
fn every_step(owner: TestClient, numbers: [Str]) -> List<Step> {
  (fire, zoning) = (reviewer("fire"), reviewer("zoning"))
  all_sheets = json.object().put("sheets", numbers.map(it => "{it}")).finish()
  seen = json.encode(Map.of(numbers, it => ("{it}", if it == "A1" { 2 } else { 1 })))
  steps = [
    step(clerk(), "PUT", "/reviews/fire", all_sheets),
    step(fire, "POST", "/reviews/fire/corrections", `{"revisions":{"A1":1},"comment":"No."}`),
    step(owner, "POST", "/reviews/fire/corrections/1/answer", `{"comment":"See note 4."}`),
    step(fire, "POST", "/reviews/fire/corrections/1/rejection", `{"answer":1,"reason":"No."}`),
    step(owner, "POST", "/reviews/fire/corrections/1/answer", `{"comment":"See note 5."}`),
    step(fire, "POST", "/reviews/fire/corrections/1/acceptance", `{"answer":2}`),
    step(fire, "POST", "/reviews/fire/corrections", `{"revisions":{"A1":1},"comment":"Nor this."}`),
    step(owner, "POST", "/sheets", "\{\"sheets\":{drawings(["A1"], 2)}}"),
    step(owner, "POST", "/sheets", "\{\"sheets\":{drawings(["Z9"], 1)}}"),
    step(owner, "DELETE", "/sheets/Z9", ""),
    step(fire, "POST", "/reviews/fire/approval", "\{\"revisions\":{seen}}"),
    step(clerk(), "PUT", "/reviews/fire", `{"sheets":[]}`),
    step(clerk(), "PUT", "/reviews/zoning", all_sheets),
    step(zoning, "POST", "/reviews/zoning/approval", "\{\"revisions\":{seen}}"),
    step(clerk(), "POST", "/fees", `{"description":"Plan check","cents":2}`),
    step(clerk(), "POST", "/fees/1/payments", `{"cents":1,"reference":"R1"}`),
    step(clerk(), "POST", "/fees/1/waiver", `{"reason":"Storm repair"}`),
    step(clerk(), "POST", "/permit", ""),
  ]

  // A route that's added later has to be added above.
  for (method, pattern) in served_routes() {
    route = pattern.strip_prefix("/applications/:id") else continue
    example = route
      .replace("sheets/:number", "sheets/Z9")
      .replace(":department", "fire")
      .replace(":fee", "1")
      .replace(":number", "1")
    expect method is "GET" | "HEAD" or steps.any(it => it.method == method and it.route == example)
  }

  steps
}

fn Step.send(self, path: Str, key: Int) -> Reply {
  @caller.with_header("idempotency-key", "key-{key}").call(@method, "{path}{@route}", @body)
}

test "a repeat of any step isn't done again, and shows just what its caller could now read" {
  with_server(() => {
    ann = applicant("ann")
    path = apply_for_permit(ann, ["A1"])
    steps = every_step(ann, ["A1"])
    for key, step in steps { expect step.send(path, key).status() == 200 }

    history = clerk().get("{path}/history").body
    for key, step in steps {
      (repeat, read) = (step.send(path, key), step.caller.get(path))
      expect repeat.status() == read.status() and repeat.body == read.body
    }

    expect clerk().get("{path}/history").body == history
  })
}

test "no kind of step is saved while the clock is behind, and each can be retried under its key" {
  with_server(() => {
    ann = applicant("ann")
    path = apply_for_permit(ann, ["A1"])
    for key, step in every_step(ann, ["A1"]) {
      history = clerk().get("{path}/history").body
      move_clock(-2h)
      expect step.send(path, key).text_at("error") == "clock_behind"
      expect clerk().get("{path}/history").body == history

      move_clock(2h)
      expect step.send(path, key).status() == 200
    }
  })
}

fn sheet_numbers(count: Size) -> List<Text> { List.filled_by(count, at => "A{at + 1}") }

fn bytes_stored() -> Int { stored_rows().sum(row => row.key.size + row.value.size) }

test "ten small revisions under idempotency keys don't store ten copies of the application" {
  with_server(() => {
    ann = applicant("ann")
    path = apply_for_permit(ann, sheet_numbers(200).map(it => it[..]))
    before = bytes_stored()
    for version in 2..12 {
      keyed = ann.with_header("idempotency-key", "key-{version}")
      expect send_sheets(keyed, path, ["A1"], version).status() == 200
    }

    expect bytes_stored() - before < 10 * 1_000
  })
}

fn bytes_stored_elsewhere() -> Int {
  stored_rows()
    .filter(row => row.table is not "applications" | "history" | "ended_requests")
    .sum(row => row.key.size + row.value.size)
}

test "no step stores more than a few bytes outside the application, its history and ended requests" {
  with_server(() => {
    ann = applicant("ann")
    numbers = sheet_numbers(200)
    path = apply_for_permit(ann, numbers.map(it => it[..]))
    for key, step in every_step(ann, numbers.map(it => it[..])) {
      before = bytes_stored_elsewhere()
      expect step.send(path, key).status() == 200
      expect bytes_stored_elsewhere() - before < 500
    }
  })
}
