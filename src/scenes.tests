// Helpers for the tests that run the real server on a simulated network, disk and clock.
import json
import server/scenarios { Reply, TestClient, as_user }
import ./main

const clerk_token = "the-clerks-token-for-tests"

pub fn with_server(scene: fn()) {
  scenarios.run(main.main, settings: ["CLERK_TOKENS=carla:{clerk_token}"], scene)
}

pub fn with_token(name: Str, token: Str) -> TestClient {
  as_user(name).with_header("authorization", "Bearer {token}")
}

pub fn clerk() -> TestClient { with_token("clerk", clerk_token) }

pub fn set_review_days(department: Str, days: Int) {
  expect clerk().put("/departments/{department}", "\{\"review_days\":{days}}").status() == 200
}

pub fn register_applicant(name: Str) -> Reply {
  clerk().post("/users", json.object().put("name", name).put("role", "applicant").finish())
}

pub fn applicant(name: Str) -> TestClient {
  with_token(name, register_applicant(name).text_at("token"))
}

// Sets up the department with ten review days, and returns a new reviewer of it.
pub fn reviewer(department: Str) -> TestClient {
  set_review_days(department, 10)
  name = "{department} reviewer"
  body = json.object().put("name", name).put("role", "reviewer").put("department", department)
  with_token(name, clerk().post("/users", body.finish()).text_at("token"))
}
