// Helpers for the tests that run the real server on a simulated network, disk and clock.
import json
import server/scenarios { Reply, TestClient, as_user }
import ./main

const clerk_token = "the-clerks-token-for-tests"

pub fn with_server(scene: fn()) {
  scenarios.run(main.main, settings: ["CLERK_TOKENS=carla:{clerk_token}"], scene)
}

pub fn with_token(name: Str, token: Str) -> TestClient {
  as_user(name).with_header("authorization", "Bearer {token}")
}

pub fn clerk() -> TestClient { with_token("clerk", clerk_token) }

pub fn set_review_days(department: Str, days: Int) {
  expect clerk().put("/departments/{department}", "\{\"review_days\":{days}}").status() == 200
}

pub fn register_applicant(name: Str) -> Reply {
  clerk().post("/users", json.object().put("name", name).put("role", "applicant").finish())
}

pub fn applicant(name: Str) -> TestClient {
  with_token(name, register_applicant(name).text_at("token"))
}

// Sets up the department with ten review days, and returns a new reviewer of it.
pub fn reviewer(department: Str) -> TestClient {
  set_review_days(department, 10)
  name = "{department} reviewer"
  body = json.object().put("name", name).put("role", "reviewer").put("department", department)
  with_token(name, clerk().post("/users", body.finish()).text_at("token"))
}

// A JSON object of sheets. Each is given a drawing that differs from one `version` to another.
pub fn drawings(numbers: [Str], version: Int) -> Text {
  drawings_at(numbers.map(number => ("{number}", version)))
}

fn drawings_at(versions: [(Text, Int)]) -> Text {
  sheets = versions.map(((number, version)) => {
    drawing = json.object()
      .put("title", "Sheet {number}")
      .put("url", "https://plans.example/{number}.pdf")
      .put("sha256", version.hex(64))
    "{json.quote(number)}:{drawing.finish()}"
  })

  "\{{sheets.join(",")}}"
}

pub fn application_body(sheets: Str, address: Str = "12 Elm Street") -> Text {
  "\{\"address\":\"{address}\",\"description\":\"A new porch\",\"sheets\":{sheets}}"
}

// Submits an application with one sheet.
pub fn submit(sender: TestClient) -> Reply {
  sender.post("/applications", application_body(drawings(["A-1"], 1)))
}

// Returns the new application's path.
pub fn apply_for_permit(
  applicant: TestClient,
  numbers: [Str],
  address: Str = "12 Elm Street",
) -> Text {
  reply = applicant.post("/applications", application_body(drawings(numbers, 1), address))
  "/applications/{reply.text_at("id")}"
}

pub fn assign_sheets(path: Str, department: Str, numbers: [Str], reason: Str? = none) -> Reply {
  var body = json.object().put("sheets", numbers.map(it => "{it}"))
  if reason is some(text) { body = body.put("reason", text) }
  clerk().put("{path}/reviews/{department}", body.finish())
}

// The whole days that a department has used, as an application's reply shows them.
pub fn days_used(application: Reply, department: Str) -> Int {
  application.int_at("reviews.{department}.time.seconds_used") / 86_400
}

// The members that both kinds of decision have. `revisions` is a JSON object, as in {"A1":1}.
fn decision(revisions: Str, withdraws: List<Int>) -> Text {
  if withdraws.is_empty() { return "\"revisions\":{revisions}" }
  "\"revisions\":{revisions},\"withdraws\":{json.encode(withdraws)}"
}

pub fn approve_as(
  reviewer: TestClient,
  path: Str,
  department: Str,
  revisions: Str,
  withdraws: List<Int> = [],
) -> Reply {
  reviewer.post("{path}/reviews/{department}/approval", "\{{decision(revisions, withdraws)}}")
}

pub fn request_corrections_as(
  reviewer: TestClient,
  path: Str,
  department: Str,
  revisions: Str,
  withdraws: List<Int> = [],
  comment: Str = "Widen the exit.",
) -> Reply {
  body = "\{{decision(revisions, withdraws)},\"comment\":{json.quote(comment)}}"
  reviewer.post("{path}/reviews/{department}/corrections", body)
}

// The path of a department's request for corrections.
pub fn request_path(path: Str, department: Str, number: Int) -> Text {
  "{path}/reviews/{department}/corrections/{number}"
}

pub fn answer_as(
  applicant: TestClient,
  request: Str,
  cited: [Str] = [],
  comment: Str = "It's in note 4.",
) -> Reply {
  var body = json.object().put("comment", comment)
  if not cited.is_empty() { body = body.put("sheets", cited.map(it => "{it}")) }
  applicant.post("{request}/answer", body.finish())
}

// `revisions` is as in a decision.
pub fn accept_as(reviewer: TestClient, request: Str, answer: Int, revisions: Str? = none) -> Reply {
  seen = revisions.map(it => ",\"revisions\":{it}") else ""
  reviewer.post("{request}/acceptance", "\{\"answer\":{answer}{seen}}")
}

pub fn reject_as(
  reviewer: TestClient,
  request: Str,
  answer: Int,
  reason: Str = "Note 4 is for the old layout.",
) -> Reply {
  body = json.object().put("answer", answer).put("reason", reason)
  reviewer.post("{request}/rejection", body.finish())
}

// The department, number and status of each request on a page of the list of corrections.
pub fn listed(page: Reply) -> List<Text> {
  List.filled_by(page.int_at("requests.size"), at => {
    request = "requests.{at}"
    number = page.int_at("{request}.number")
    "{page.text_at("{request}.department")} {number} {page.text_at("{request}.status")}"
  })
}

pub fn status_of(path: Str, department: Str) -> Text {
  clerk().get(path).text_at("reviews.{department}.status")
}

pub fn send_sheets(applicant: TestClient, path: Str, numbers: [Str], version: Int) -> Reply {
  applicant.post("{path}/sheets", "\{\"sheets\":{drawings(numbers, version)}}")
}

// Like `send_sheets`, with a version for each sheet.
pub fn send_versions(applicant: TestClient, path: Str, versions: [(Text, Int)]) -> Reply {
  applicant.post("{path}/sheets", "\{\"sheets\":{drawings_at(versions)}}")
}

pub fn withdraw_as(applicant: TestClient, path: Str, number: Str) -> Reply {
  applicant.delete("{path}/sheets/{number}")
}

pub fn charge_fee(path: Str, cents: Int) -> Reply {
  clerk().post(
    "{path}/fees",
    json.object().put("description", "Plan check").put("cents", cents).finish(),
  )
}

pub fn pay_fee(path: Str, fee: Int, cents: Int, reference: Str) -> Reply {
  body = json.object().put("cents", cents).put("reference", reference).finish()
  clerk().post("{path}/fees/{fee}/payments", body)
}

pub fn waive_fee(path: Str, fee: Int) -> Reply {
  clerk().post("{path}/fees/{fee}/waiver", `{"reason":"Storm repair"}`)
}

pub fn issue(path: Str) -> Reply { clerk().post("{path}/permit", "") }

pub fn expect_refused(reply: Reply, code: Str) {
  expect reply.status() == 409 and reply.text_at("error") == code
}

pub fn expect_over_quota(reply: Reply) {
  expect_refused(reply, "conflict")
  expect reply.text_at("message") == "You have sent too many sheets."
}
