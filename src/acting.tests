import server/scenarios
import ./scenes { applicant, apply_for_permit, approve_as, assign_sheets, reviewer, with_server }

with scenarios

test "a reviewer who has lost an application can't read it by repeating their approval" {
  with_server(() => {
    fire = reviewer("fire").with_header("idempotency-key", "once")
    path = apply_for_permit(applicant("ann"), ["A1"])
    _ = assign_sheets(path, "fire", ["A1"])
    expect approve_as(fire, path, "fire", `{"A1":1}`).status() == 200

    _ = assign_sheets(path, "fire", [])
    expect approve_as(fire, path, "fire", `{"A1":1}`).status() == 404
  })
}
