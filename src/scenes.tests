// Helpers for the tests that run the real server on a simulated network, disk and clock.
import server/scenarios { TestClient, as_user }
import ./main

const clerk_token = "the-clerks-token-for-tests"

pub fn with_server(scene: fn()) {
  scenarios.run(main.main, settings: ["CLERK_TOKENS=carla:{clerk_token}"], scene)
}

pub fn with_token(name: Str, token: Str) -> TestClient {
  as_user(name).with_header("authorization", "Bearer {token}")
}

pub fn clerk() -> TestClient { with_token("clerk", clerk_token) }

pub fn set_review_days(department: Str, days: Int) {
  expect clerk().put("/departments/{department}", "\{\"review_days\":{days}}").status() == 200
}
