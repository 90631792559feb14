fn payment(cents: Cents, number: Int) -> Payment {
  Payment {
    cents,
    reference: "R{number}",
    signature: Signature { by: "clerk", at: Moment.epoch() },
  }
}

test "after 100 partial payments, a fee can still be paid off" {
  var fee = Fee("Plan check", 500)
  for number in 0..100 { fee.pay(payment(1, number)) }
  expect fee.pay(payment(1, 100)) fails :too_many_payments
  fee.pay(payment(400, 100))
  expect fee.owed() == 0
}
