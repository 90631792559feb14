import tasks
import server/scenarios { Reply }
import ./scenes {
  applicant, apply_for_permit, approve_as, assign_sheets, charge_fee, clerk, issue, pay_fee,
  reviewer, waive_fee, with_server,
}

with scenarios

// Returns the path of a new application, which has one fee of 500 cents.
fn application_with_fee() -> Text {
  path = apply_for_permit(applicant("ann"), ["A1"])
  expect charge_fee(path, 500).int_at("fees.0.number") == 1
  path
}

test "a fee may be paid in parts, but not overpaid or by the same receipt twice" {
  with_server(() => {
    path = application_with_fee()
    expect pay_fee(path, 1, 200, "R1").int_at("fees.0.cents_owed") == 300
    expect pay_fee(path, 1, 200, "R1").text_at("error") == "duplicate_payment"
    expect pay_fee(path, 1, 301, "R2").text_at("error") == "overpayment"
    expect pay_fee(path, 2, 300, "R2").text_at("error") == "unknown_fee"
    expect pay_fee(path, 1, 300, "R2").int_at("fees.0.cents_owed") == 0
    expect pay_fee(path, 1, 1, "R3").text_at("error") == "fee_settled"
    expect waive_fee(path, 1).text_at("error") == "fee_settled"
  })
}

test "a receipt that's entered again doesn't pay the rest of its fee, however it's typed" {
  (again, code) = each(
    ("R1 ", "duplicate_payment"),
    (" R1", "duplicate_payment"),
    ("r1", "duplicate_payment"),
    ("R1\n", "bad_request"),
    ("R1\u{a0}", "bad_request"),
    ("R1\u{7f}", "bad_request"),
  )
  with_server(() => {
    path = application_with_fee()
    _ = pay_fee(path, 1, 250, "R1")
    expect pay_fee(path, 1, 250, again).text_at("error") == code
    expect clerk().get(path).int_at("fees.0.cents_owed") == 250
  })
}

test "a receipt that's pasted with an unseen difference doesn't earn the permit" {
  with_server(() => {
    (path, fire) = (apply_for_permit(applicant("ann"), ["A1"]), reviewer("fire"))
    _ = assign_sheets(path, "fire", ["A1"])
    _ = approve_as(fire, path, "fire", `{"A1":1}`)
    _ = charge_fee(path, 30_000)
    expect pay_fee(path, 1, 10_000, "R-1").status() == 200

    for pasted in ["R-1\u{200b}", "R\u{2011}1", "Reçu 1"] {
      expect pay_fee(path, 1, 10_000, pasted).status() == 400
    }

    expect pay_fee(path, 1, 10_000, "r-1 ").text_at("error") == "duplicate_payment"
    expect issue(path).text_at("error") == "fees_outstanding"

    expect pay_fee(path, 1, 10_000, "Check #2/7").int_at("fees.0.cents_owed") == 10_000
    _ = charge_fee(path, 500)
    expect pay_fee(path, 2, 500, "R-1").int_at("fees.1.cents_owed") == 0
  })
}

type Place = Int where 0 <= it <= 3

test "a character that's added to a receipt's number only makes a new one if it shows" (
  added: Char,
  at: Place,
) {
  with_server(() => {
    path = application_with_fee()
    _ = pay_fee(path, 1, 250, "R-1")
    status = pay_fee(path, 1, 250, "{"R-1"[..at]}{added}{"R-1"[at..]}").status()
    expect status == match added {
      '!'..='~' => 200
      ' ' => if at is 0 | 3 { 409 } else { 200 }
      else => 400
    }
  })
}

test "a waiver needs a reason, names its clerk, and forgives the rest of one fee" {
  with_server(() => {
    path = application_with_fee()
    _ = charge_fee(path, 70)
    _ = pay_fee(path, 1, 200, "R1")
    expect clerk().post("{path}/fees/1/waiver", `{"reason":" "}`).status() == 400

    waived = waive_fee(path, 1)
    expect waived.text_at("fees.0.waiver.granted.by") == "clerk:carla"
    expect waived.int_at("fees.0.cents_owed") == 0 and waived.int_at("fees.1.cents_owed") == 70
    expect pay_fee(path, 1, 300, "R2").text_at("error") == "fee_settled"
  })
}

test "only a clerk records money, and only positive amounts" {
  with_server(() => {
    ann = applicant("ann")
    path = apply_for_permit(ann, ["A1"])
    _ = charge_fee(path, 500)
    for other in [ann, reviewer("fire")] {
      expect other.post("{path}/fees", `{"description":"a","cents":1}`).status() == 403
      expect other.post("{path}/fees/1/payments", `{"cents":500,"reference":"a"}`).status() == 403
      expect other.post("{path}/fees/1/waiver", `{"reason":"a"}`).status() == 403
    }

    for cents in [0, -1] {
      expect charge_fee(path, cents).status() == 400
        and pay_fee(path, 1, cents, "R1").status() == 400
    }
  })
}

test "two payments at once can't overpay a fee" {
  with_server(() => {
    path = application_with_fee()
    statuses =
      simulate(only: [], () => tasks.map_index(2, i => pay_fee(path, 1, 300, "R{i}").status()))
    expect statuses.sorted() == [200, 409]
    expect clerk().get(path).int_at("fees.0.cents_owed") == 200
  })
}

fn pay_with_key(path: Str, i: Int) -> Reply {
  body = json.object().put("cents", 100).put("reference", "R{i}").finish()
  clerk().with_header("idempotency-key", "key-{i}").post("{path}/fees/1/payments", body)
}

// This runs many times, with a crash, a power loss, a full disk or a failed sync at each write.
test "whatever fails, an acknowledged payment is kept and a retry doesn't record it twice" {
  with_server(() => {
    path = application_with_fee()
    replies = simulate(() => tasks.map_index(2, i => pay_with_key(path, i)))

    saved = clerk().get(path)
    for i, reply in replies {
      if reply.end is :status(200) { expect saved.contains("\"R{i}\"") }
    }

    expect tasks.map_index(2, i => pay_with_key(path, i)).all(reply => reply.status() == 200)
    expect clerk().get(path).int_at("fees.0.cents_owed") == 300
  })
}
