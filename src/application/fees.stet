// A clerk charges a fee, and records its payments or its waiver.
part of application

const max_fees = 100

spec fn Application.fees_follow_from(
  self,
  was: Application,
  action: Action,
  signature: Signature,
) -> Bool {
  // A fee, a payment or a waiver is never dropped or edited.
  drops_nothing = every at, earlier in was.fees {
    @fees.get(at) is some(fee) and fee.keeps_records_of(earlier)
  }

  // A charge adds its fee, with all of it still to pay, and no other step adds one.
  has_charges = if action is :charge(charge) {
    @fees.size == was.fees.size + 1
      and @fees.last() is some(fee)
      and fee.description == charge.description
      and fee.cents == charge.cents
      and fee.payments.is_empty()
      and fee.waiver is none
  } else {
    @fees.size == was.fees.size
  }

  // A payment is added to the fee that it names, and no fee gains one in any other way.
  has_payments = every at, earlier in was.fees {
    @fees.get(at) is some(fee)
      and if action is :pay(sent) and sent.fee == at + 1 {
        fee.payments
          == earlier.payments
            + [Payment { cents: sent.cents, reference: sent.reference, signature }]
      } else {
        fee.payments == earlier.payments
      }
  }

  // The same goes for a waiver.
  has_waivers = every at, earlier in was.fees {
    @fees.get(at) is some(fee)
      and if action is :waive(sent) and sent.fee == at + 1 {
        fee.waiver == Waiver { reason: sent.reason, signature }
      } else {
        fee.waiver == earlier.waiver
      }
  }

  drops_nothing and has_charges and has_payments and has_waivers
}

spec fn Application.allows_charge(self) -> Bool { @fees.size < 100 }

fn Application.charge(edit self, charge: Charge) {
  require @permit is none

  if @fees.size >= max_fees { fail Refusal.too_many_fees }
  @fees.push(Fee(charge.description, charge.cents))
}

spec fn Application.allows_payment(self, sent: NewPayment) -> Bool {
  (every byte in sent.reference.bytes { 32 <= byte <= 126 })
    and @fees.get(sent.fee - 1) is some(fee)
    and fee.allows_payment(sent.cents, sent.reference)
}

// Other characters can hide in pasted text, and make one receipt look like two.
fn check_reference(reference: Label) {
  if not reference.bytes.all(byte => byte is ' '..='~') { fail Refusal.odd_reference }
}

fn Application.pay(edit self, sent: NewPayment, signature: Signature) {
  require @permit is none

  edit fee = @fees.get(sent.fee - 1) else fail Refusal.unknown_fee
  fee.pay(Payment { cents: sent.cents, reference: sent.reference, signature })
}

spec fn Application.allows_waiver(self, sent: NewWaiver) -> Bool {
  @fees.get(sent.fee - 1) is some(fee) and not fee.is_paid_or_waived()
}

fn Application.waive(edit self, sent: NewWaiver, signature: Signature) {
  require @permit is none

  edit fee = @fees.get(sent.fee - 1) else fail Refusal.unknown_fee
  fee.waive(Waiver { reason: sent.reason, signature })
}
