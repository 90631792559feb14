// Each scene is played with a secret and without it, and an outsider has to be sent the same bytes
// by every route. That covers the pages of lists and their `next`, which privacy_proof.stet
// doesn't.
import server/scenarios { Reply, TestClient, anonymous, day, move_clock }
import server/two_worlds
import ./scenes {
  accept_as, answer_as, reject_as, request_path, applicant, application_body, apply_for_permit,
  approve_as, assign_sheets, charge_fee, drawings, request_corrections_as, reviewer, send_sheets,
  with_server, withdraw_as,
}

with scenarios

// The outsider has two items in each list, and the secret comes after them. So the second of these
// pages is full, and would have a `next` if the secret counted.
fn short_pages() -> List<Text> {
  lists = [
    "/applications", "/applications/:id/history", "/applications/:id/corrections", "/reviews/open",
    "/reviews/overdue",
  ]
  lists.flat_map(list => ["{list}?limit=1", "{list}?limit=2"])
}

// Sends the writes that `two_worlds` can't make up, with the inputs that would find the secret.
fn pry(outsider: TestClient, secret: Reply) {
  path = "/applications/{secret.text_at("id")}"
  for version in [1, 2] { _ = send_sheets(outsider, path, ["A1"], version) }
  for number in ["A1", "Z9"] { _ = withdraw_as(outsider, path, number) }
  for department in ["fire", "zoning"] {
    _ = request_corrections_as(outsider, path, department, `{"A1":1}`)
    _ = answer_as(outsider, request_path(path, department, 1))
    _ = accept_as(outsider, request_path(path, department, 1), 1)
    _ = reject_as(outsider, request_path(path, department, 1), 1)
    _ = approve_as(outsider, path, department, `{"A1":1}`)
  }

  _ = outsider.post("{path}/permit", "")
  token = "/users/{secret.text_at("applicant")}/token"
  _ = outsider.post(token, "")
  _ = outsider.delete(token)
}

test "an applicant can't tell that another has applied" {
  set_time_limit(5m)
  two_worlds.run(with_server, worlds => {
    (ann, bo, fire) = (applicant("ann"), applicant("bo"), reviewer("fire"))
    for _ in 0..2 {
      _ = assign_sheets(apply_for_permit(bo, ["A1"]), "fire", ["A1"])
    }

    secret = worlds.secretly(owner: ann, outsiders: [bo, anonymous()], () => {
      path = apply_for_permit(ann, ["A1"])
      _ = assign_sheets(path, "fire", ["A1"])
      _ = request_corrections_as(fire, path, "fire", `{"A1":1}`)
      charge_fee(path, 500)
    })

    for outsider in [bo, anonymous()] { pry(outsider, secret) }
    worlds.also_get(short_pages())
  })
}

test "a reviewer can't tell of an application in which their department has no sheet" {
  set_time_limit(5m)
  had_sheet = each(false, true)
  two_worlds.run(with_server, worlds => {
    (ann, fire, _) = (applicant("ann"), reviewer("fire"), reviewer("zoning"))
    for _ in 0..2 {
      _ = assign_sheets(apply_for_permit(ann, ["A1"]), "fire", ["A1"])
    }

    secret = worlds.secretly(owner: ann, outsiders: [fire], () => {
      path = apply_for_permit(ann, ["A1"])
      if had_sheet {
        _ = assign_sheets(path, "fire", ["A1"])
        _ = assign_sheets(path, "fire", [])
      }

      assign_sheets(path, "zoning", ["A1"])
    })

    move_clock(day * 11)
    pry(fire, secret)
    worlds.also_get(short_pages())
  })
}
