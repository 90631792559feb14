// These tests find each route by themselves, including any that's added later. If one of them can't
// make a request work, send that route one in the set-up.
import server/access_test { Customer }
import server/request_search
import server/scenarios { anonymous, checkpoint, fill_in_path, served_routes }
import ./scenes {
  accept_as, answer_as, reject_as, request_path, apply_for_permit, approve_as, assign_sheets,
  charge_fee, clerk, issue, request_corrections_as, pay_fee, reviewer, send_sheets, waive_fee,
  with_server, withdraw_as,
}

with scenarios

// An applicant who has one application with its permit, and one that's still under review.
fn set_up_customer(name: Str) -> Customer {
  applicant = scenes.applicant(name)
  fire = reviewer("fire")

  // The set-up never uses this reviewer, so they can be tried on every request in it.
  colleague = scenarios.TestClient { ..reviewer("fire"), name: "colleague" }

  for is_finished in [true, false] {
    path = apply_for_permit(applicant, ["A1", "A2", "A3"], address: "{name} Street")
    _ = withdraw_as(applicant, path, "A3")
    _ = assign_sheets(path, "fire", ["A1", "A2"])
    _ = request_corrections_as(fire, path, "fire", `{"A1":1}`)
    _ = answer_as(applicant, request_path(path, "fire", 1), ["A2"])
    _ = reject_as(fire, request_path(path, "fire", 1), 1)
    _ = answer_as(applicant, request_path(path, "fire", 1))
    _ = accept_as(fire, request_path(path, "fire", 1), 2)
    _ = request_corrections_as(fire, path, "fire", `{"A1":1}`)
    _ = send_sheets(applicant, path, ["A1", "A2"], 2)
    _ = charge_fee(path, 2)
    _ = pay_fee(path, 1, 1, "R1")
    if is_finished {
      _ = approve_as(fire, path, "fire", `{"A1":2,"A2":2}`)
      _ = waive_fee(path, 1)
      expect issue(path).status() == 200
    }
  }

  reviews = "/applications/:id/reviews/:department"
  acceptance = "{reviews}/corrections/:number/acceptance"
  rejection = "{reviews}/corrections/:number/rejection"
  decisions = "{reviews}/approval {reviews}/corrections {acceptance} {rejection}"
  Customer {
    people: [applicant],
    staff: [clerk(), fire, colleague],
    staff_only: [
      "/users/*",
      "/reviews/*",
      "PUT /departments/*",
      "PUT {reviews}",
      "{reviews}/approval",
      "{reviews}/corrections",
      acceptance,
      rejection,
      "/applications/:id/fees/*",
      "/applications/:id/permit",
    ],
    refused: [
      (colleague, "POST PUT DELETE /* except {decisions}"),
      (colleague, "GET /reviews/unassigned"),
    ],
  }
}

test "each route keeps applicants apart" {
  set_time_limit(5m)
  access_test.run(with_server, set_up_customer, [:shared("GET /departments")])
}

// This sends thousands of generated requests, and fails if one breaks a rule in `State.rules`,
// causes a panic or gets a 500.
test "no sequence of requests breaks a rule" (seed: request_search.Seed) {
  request_search.run(with_server, seed, set_up_customer)
}

test "no route logs a token, wherever in a request it's put" {
  with_server(() => {
    token = scenes.register_applicant("ann").text_at("token")
    ann = scenes.with_token("ann", token)
    path = apply_for_permit(ann, ["A1"])
    callers = [ann, clerk(), reviewer("fire"), anonymous()]
    values: List<Text> = [token, path.trim_prefix("/applications/")]

    since = checkpoint()
    for (method, pattern) in served_routes() {
      for target in fill_in_path("{pattern}?from=:from", values) {
        for caller in callers {
          _ = caller.call(method, target, "\{\"{token}\":\"{token}\"}")
        }
      }
    }

    expect since.places_reached(token) == []
  })
}
