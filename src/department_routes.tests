import server/scenarios { anonymous, kill, start }
import ./scenes { clerk, set_review_days, with_server, with_token }

with scenarios

test "a department's latest review days outlast a crash" {
  with_server(() => {
    set_review_days("zoning", 15)
    set_review_days("fire", 10)
    set_review_days("fire", 5)

    kill()
    start([])
    expect clerk().get("/departments").json_at("departments")
      == `[{"name":"fire","review_days":5},{"name":"zoning","review_days":15}]`
  })
}

test "a department needs a plain name and at least one day" {
  with_server(() => {
    expect clerk().put("/departments/Fire", `{"review_days":5}`).text_at("field") == "name"
    expect clerk().put("/departments/fire", `{"review_days":0}`).text_at("field") == "review_days"
    expect clerk().get("/departments").int_at("departments.size") == 0
  })
}

test "a stranger can't set up a department" {
  with_server(() => {
    for stranger in [anonymous(), with_token("mallory", "a-token-that-was-never-issued")] {
      expect stranger.put("/departments/fire", `{"review_days":5}`).status() == 401
    }
  })
}

test "at the limit on departments, only the existing ones can be set" {
  with_server(() => {
    for number in 0..50 { set_review_days("d{number}", 5) }
    expect clerk().put("/departments/fire", `{"review_days":5}`).status() == 409
    set_review_days("d0", 6)
  })
}
