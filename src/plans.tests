// One application and the people who work on it, for the tests that take it through the routes.
import json
import server/scenarios { Reply, TestClient, day, move_clock }
import ./scenes { applicant, apply_for_permit, assign_sheets, request_corrections_as, reviewer }

// Ann is the applicant. Fred and Gina both review for fire, and Zoe for zoning.
pub data Plan { path: Text, ann: TestClient, fred: TestClient, gina: TestClient, zoe: TestClient }

// Ann has submitted these sheets, and none is assigned yet. Each department is allowed ten days.
pub fn submitted_plan(numbers: [Str]) -> Plan {
  (ann, fred, gina, zoe) =
    (applicant("ann"), reviewer("fire"), reviewer("fire"), reviewer("zoning"))
  Plan { path: apply_for_permit(ann, numbers), ann, fred, gina, zoe }
}

// Ann has submitted A-1 and A-2, and fire has both.
pub fn plan_for_fire() -> Plan {
  plan = submitted_plan(["A-1", "A-2"])
  expect assign_sheets(plan.path, "fire", ["A-1", "A-2"]).status() == 200
  plan
}

// Fire has A-1 and A-2, and after three days Fred has asked for corrections to A-1.
pub fn plan_with_freds_request() -> Plan {
  plan = plan_for_fire()
  move_clock(day * 3)
  expect plan.ask(plan.fred, `{"A-1":1}`, "Widen the exit.").status() == 200
  plan
}

// Makes a request for corrections, for fire.
pub fn Plan.ask(
  self,
  asker: TestClient,
  revisions: Str,
  comment: Str,
  withdraws: List<Int> = [],
) -> Reply {
  request_corrections_as(asker, @path, "fire", revisions, withdraws, comment)
}

// Ann sends a sheet with the hash that it first had, and with this title or link if there is one.
pub fn Plan.relabel(self, number: Str, title: Str? = none, url: Str? = none) -> Reply {
  drawing = json.object()
    .put("title", title else "Sheet {number}")
    .put("url", url else "https://plans.example/{number}.pdf")
    .put("sha256", 1.hex(64))
  @ann.post(
    "{@path}/sheets",
    json.object().object("sheets", json.object().object(number, drawing)).finish(),
  )
}

pub fn Plan.shown(self) -> Reply { @ann.get(@path) }
pub fn Plan.history(self) -> Reply { @ann.get("{@path}/history") }
pub fn Plan.list(self) -> Reply { @ann.get("{@path}/corrections") }

// The latest step, as the history shows it.
pub fn Plan.last_step(self) -> Text {
  history = @history()
  history.json_at("events.{history.int_at("events.size") - 1}.action")
}

// Who took the latest step, and when, as a signature.
pub fn Plan.last_signature(self) -> Text {
  history = @history()
  event = "events.{history.int_at("events.size") - 1}"
  "\{\"by\":{history.json_at("{event}.by")},\"at\":{history.json_at("{event}.at")}}"
}
