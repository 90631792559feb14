// How requests for corrections add together and end, through the routes.
import json
import server/scenarios { Reply, TestClient }
import ./scenes { applicant, apply_for_permit, assign_sheets, reviewer, send_sheets, with_server }

with scenarios

// Fred and Gina both review for fire.
data Plan { path: Text, ann: TestClient, fred: TestClient, gina: TestClient }

// Fire has A-1 and A-2, and Fred has asked for corrections to A-1.
fn plan_with_freds_request() -> Plan {
  (ann, fred, gina) = (applicant("ann"), reviewer("fire"), reviewer("fire"))
  plan = Plan { path: apply_for_permit(ann, ["A-1", "A-2"]), ann, fred, gina }
  _ = assign_sheets(plan.path, "fire", ["A-1", "A-2"])
  expect plan.ask(fred, `{"A-1":1}`, "Widen the exit.").status() == 200
  plan
}

fn Plan.ask(self, asker: TestClient, revisions: Str, comment: Str) -> Reply {
  body = "\{\"revisions\":{revisions},\"comment\":{json.quote(comment)}}"
  asker.post("{@path}/reviews/fire/corrections", body)
}

test "a colleague's request doesn't replace an earlier one" {
  with_server(() => {
    plan = plan_with_freds_request()
    expect plan.ask(plan.gina, `{"A-2":1}`, "Add sprinklers.").status() == 200

    revised = send_sheets(plan.ann, plan.path, ["A-2"], 2)
    expect revised.text_at("reviews.fire.status") == "awaiting_applicant"
    expect revised.text_at("reviews.fire.corrections.comment") == "Widen the exit."
  })
}
