// The limit on the sheets that one applicant sends, through the routes.
import server/scenarios { TestClient }
import ./plans { Plan, plan_with_freds_request }
import ./scenes {
  answer_as, applicant, application_body, apply_for_permit, drawings, expect_over_quota,
  request_path, send_sheets, send_versions, with_server, withdraw_as,
}

with scenarios

// Sends this many sheets, in other applications.
fn use_quota(sender: TestClient, count: Size) {
  for numbers in List.filled_by(count, at => "A{at}").chunks(1_000) {
    body = application_body(drawings(numbers.map(it => it[..]), 1))
    expect sender.post("/applications", body).status() == 201
  }
}

test "a withdrawal uses no quota, and gives none back" {
  set_time_limit(120s)
  with_server(() => {
    ann = applicant("ann")
    path = apply_for_permit(ann, ["A-1", "A-2", "A-3"])
    use_quota(ann, 100_000 - 4)
    expect withdraw_as(ann, path, "A-3").status() == 200
    expect send_sheets(ann, path, ["A-3"], 1).status() == 200

    expect withdraw_as(ann, path, "A-3").status() == 200
    expect_over_quota(send_sheets(ann, path, ["A-3"], 1))
  })
}

test "an applicant who has sent 100,000 sheets can answer a request, and send nothing else" {
  set_time_limit(120s)
  with_server(() => {
    plan = plan_with_freds_request()
    Plan { path, ann, .. } = plan
    use_quota(ann, 100_000 - 2)
    expect_over_quota(send_sheets(ann, path, ["A-1", "A-2"], 2))
    expect_over_quota(send_versions(ann, path, [("A-1", 2), ("A-2", 1)]))

    answered = send_sheets(ann, path, ["A-1"], 2)
    expect answered.status() == 200 and answered.text_at("reviews.fire.status") == "in_review"
    expect_over_quota(send_sheets(ann, path, ["A-1"], 3))
    expect_over_quota(ann.post("/applications", application_body(drawings(["A-1"], 3))))

    // Being past the quota doesn't stop a written answer, a correction after it, or a repeat.
    expect plan.ask(plan.fred, `{"A-1":2}`, "Wider still.").status() == 200
    expect answer_as(ann, request_path(path, "fire", 2), ["A-2"]).status() == 200
    keyed = ann.with_header("idempotency-key", "once")
    for _ in 0..2 {
      expect send_sheets(keyed, path, ["A-1"], 3).int_at("sheets.A-1.revision") == 3
    }
  })
}
