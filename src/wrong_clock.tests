// What's refused while the machine's clock is behind the last thing that was saved.
import server/scenarios { Reply, day, kill, move_clock, run_command, start }
import ./scenes {
  applicant, apply_for_permit, assign_sheets, charge_fee, clerk, days_used, request_corrections_as,
  pay_fee, register_applicant, reviewer, send_sheets, set_review_days, submit, with_server,
}

with scenarios

const year = day * 365

fn expect_behind(reply: Reply) {
  expect reply.status() == 503 and reply.text_at("error") == "clock_behind"
  expect not reply.body.bytes.any(byte => byte.is_digit())
}

test "a clock that's a year behind for a moment spoils no review's time" {
  with_server(() => {
    (ann, fred) = (applicant("ann"), reviewer("fire"))
    fay = clerk().post("/users", `{"name":"Fay","role":"reviewer","department":"fire"}`)
    (a, b) = (apply_for_permit(ann, ["A-1"]), apply_for_permit(ann, ["A-1"]))
    _ = assign_sheets(b, "fire", ["A-1"])
    move_clock(day * 9)
    _ = charge_fee(a, 500)

    move_clock(-year)
    for _ in 0..2 {
      expect_behind(assign_sheets(a, "fire", ["A-1"]))
      expect_behind(request_corrections_as(fred, b, "fire", `{"A-1":1}`))
      expect_behind(submit(ann))
      kill()
      start([])
    }

    expect ann.get(b).status() == 200
    expect clerk().delete("/users/{fay.text_at("id")}/token").status() == 204
    expect register_applicant("bob").status() == 201
    set_review_days("zoning", 10)

    move_clock(year)
    expect days_used(request_corrections_as(fred, b, "fire", `{"A-1":1}`), "fire") == 9
    move_clock(-61m)
    expect_behind(charge_fee(a, 500))
    move_clock(2m)
    expect charge_fee(a, 500).int_at("fees.size") == 2
  })
}

test "after a clock that was ahead, what's saved under TRUST_CLOCK=1 is the most recent" {
  with_server(() => {
    path = apply_for_permit(applicant("ann"), ["A-1"])
    move_clock(year)
    _ = charge_fee(path, 500)
    move_clock(-year)
    expect_behind(pay_fee(path, 1, 500, "R-1"))

    // The setting alone puts nothing right.
    start(["TRUST_CLOCK=1"])
    start(["TRUST_CLOCK=0"])
    expect_behind(pay_fee(path, 1, 500, "R-1"))

    start(["TRUST_CLOCK=1"])
    expect pay_fee(path, 1, 500, "R-1").status() == 200
    start(["TRUST_CLOCK="])
    expect charge_fee(path, 500).status() == 200
    move_clock(-2h)
    expect_behind(charge_fee(path, 500))
  })
}

test "the server doesn't start with any other TRUST_CLOCK" {
  value = each("yes", "2")
  with_server(() => {
    kill()
    ended = run_command("TRUST_CLOCK={value}")
    expect ended.exit_code == 2 and ended.stderr.contains("TRUST_CLOCK")
  })
}

// The clock moves in units of 25 minutes, so it's never just an hour behind.
type Units = Int where -4 <= it <= 4
type Which = Int where 0 <= it <= 1
type Happening = clock_moves(Units) | clock_jumps(Units) | restart(Bool) | step(Which) | submission
type Happenings = List<Happening> where it.size <= 20

test "a write is refused just when it's over an hour before the last, unless the clock is trusted" (
  happenings: Happenings,
) {
  set_time_limit(120s)
  with_server(() => {
    ann = applicant("ann")
    paths = List.filled_by(2, _ => apply_for_permit(ann, ["A-1"]))
    var behind = 0s, is_trusted = false
    for happening in happenings {
      match happening {
        :clock_moves(units) | :clock_jumps(units) => {
          by = (if happening is :clock_moves(_) { 25m } else { day * 25 }) * units
          move_clock(by)
          behind -= by
        }
        :restart(trusts) => {
          kill()
          start([if trusts { "TRUST_CLOCK=1" } else { "TRUST_CLOCK=" }])
          is_trusted = trusts
        }
        :step(_) | :submission => {
          reply = if happening is :step(which) {
            charge_fee(paths[which], 500)
          } else {
            submit(ann)
          }

          if behind > 1h and not is_trusted {
            expect_behind(reply)
          } else {
            expect reply.status() is 200 | 201
            behind = 0s
          }
        }
      }
    }
  })
}

test "a step that wouldn't be saved gets its usual reply while the clock is behind" {
  with_server(() => {
    (ann, bob) = (applicant("ann"), applicant("bob"))
    keyed = ann.with_header("idempotency-key", "once")
    path = apply_for_permit(keyed, ["A-1"])
    move_clock(-2h)
    expect apply_for_permit(keyed, ["A-1"]) == path
    expect pay_fee(path, 1, 500, "R-1").text_at("error") == "unknown_fee"
    expect send_sheets(bob, path, ["A-1"], 2).status() == 404
    expect submit(clerk()).status() == 403
  })
}
