import tasks
import server/scenarios { checkpoint, count_writes_containing, kill, set_disk_fault, start, wait }
import ./scenes {
  applicant, application_body, clerk, drawings, register_applicant, reviewer, with_server,
  with_token,
}

with scenarios

test "a token works after a crash, though it's never saved" {
  with_server(() => {
    token = register_applicant("ann").text_at("token")
    kill()
    start([])
    expect with_token("ann", token).get("/departments").status() == 200
    expect count_writes_containing(token) == 0
  })
}

test "a token stops working once it's replaced or revoked" {
  with_server(() => {
    ann = register_applicant("ann")
    path = "/users/{ann.text_at("id")}/token"
    first = with_token("ann", ann.text_at("token"))
    second = with_token("ann", clerk().post(path, "").text_at("token"))
    expect first.get("/departments").status() == 401
    expect second.get("/departments").status() == 200

    expect clerk().delete(path).status() == 204
    expect second.get("/departments").status() == 401
    expect clerk().get("/users").json_at("users.0.has_token") == "false"
    expect clerk().delete("/users/nobody/token").status() == 404
  })
}

test "a token that a clerk puts in place of its user's id isn't logged" {
  with_server(() => {
    token = register_applicant("ann").text_at("token")
    since = checkpoint()
    expect clerk().delete("/users/{token}/token").status() == 404
    expect since.places_reached(token) == []
  })
}

// An operator needs these lines, to end the same tokens again after restoring a backup.
test "the log says whose token was replaced or revoked" {
  with_server(() => {
    id = register_applicant("ann").text_at("id")
    since = checkpoint()
    _ = clerk().post("/users/{id}/token", "")
    _ = clerk().delete("/users/{id}/token")
    for verb in ["replaced", "revoked"] {
      expect since.log_lines().any(line => line.contains(verb) and line.contains(id))
    }
  })
}

// The library signs a caller in again after a slow body, so it refuses this one itself.
test "a request that's still arriving when its token is revoked saves nothing" {
  with_server(() => {
    ann = register_applicant("ann")
    slow = with_token("ann", ann.text_at("token")).with_slow_body(4s)
    (submitted, revoked) = tasks.all(
      () => slow.post("/applications", application_body(drawings(["A1"], 1))),
      () => {
        wait(2s)
        clerk().delete("/users/{ann.text_at("id")}/token")
      },
    )

    expect revoked.status() == 204 and submitted.text_at("error") == "bad_key"
    expect clerk().get("/applications").int_at("applications.size") == 0
  })
}

test "a request that signs in while its token's revocation is being saved saves nothing" {
  with_server(() => {
    ann = register_applicant("ann")
    set_disk_fault(:slow(2s))
    (revoked, submitted) = tasks.all(
      () => clerk().delete("/users/{ann.text_at("id")}/token"),
      () => {
        wait(1s)
        with_token("ann", ann.text_at("token"))
          .post("/applications", application_body(drawings(["A1"], 1)))
      },
    )

    expect revoked.status() == 204 and submitted.status() == 401
    expect submitted.body == `{"error":"token_revoked","message":"token_revoked"}`
    expect clerk().get("/applications").int_at("applications.size") == 0
  })
}

test "a reviewer needs a department that exists, and an applicant has none" {
  with_server(() => {
    _ = reviewer("fire")
    expect clerk().post("/users", `{"name":"a","role":"reviewer"}`).status() == 400
    expect clerk().post("/users", `{"name":"a","role":"clerk"}`).status() == 400
    expect clerk().post("/users", `{"name":"a","role":"applicant","department":"fire"}`).status()
      == 400
    expect clerk()
        .post("/users", `{"name":"a","role":"reviewer","department":"parks"}`)
        .text_at("error")
      == "unknown_department"

    users = clerk().get("/users")
    expect users.int_at("users.size") == 1 and users.text_at("users.0.department") == "fire"
  })
}

test "only a clerk manages users and departments" {
  with_server(() => {
    for other in [applicant("ann"), reviewer("fire")] {
      expect other.get("/users").status() == 403
      expect other.post("/users", `{"name":"a","role":"applicant"}`).status() == 403
      expect other.put("/departments/fire", `{"review_days":99}`).status() == 403
    }
  })
}
