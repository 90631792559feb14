// A clerk charges a fee, and records its payments or its waiver.
part of application

const max_fees = 100

fn Application.charge(edit self, charge: Charge) {
  require @permit is none

  if @fees.size >= max_fees { fail Refusal.too_many_fees }
  @fees.push(Fee(charge.description, charge.cents))
}

fn Application.pay(edit self, sent: NewPayment, signature: Signature) {
  require @permit is none

  edit fee = @fees.get(sent.fee - 1) else fail Refusal.unknown_fee
  fee.pay(Payment { cents: sent.cents, reference: sent.reference, signature })
}

fn Application.waive(edit self, sent: NewWaiver, signature: Signature) {
  require @permit is none

  edit fee = @fees.get(sent.fee - 1) else fail Refusal.unknown_fee
  fee.waive(Waiver { reason: sent.reason, signature })
}
