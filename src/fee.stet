// A fee on an application, and what has been paid or waived of it.
import unicode
import server/store
import ./refusal { Refusal }
import ./signature { Signature }
import ./words { Label, Remark }

const max_partial_payments = 100

pub type Cents = Int where 1 <= it <= 100_000_000_000  // a billion dollars

// `reference` is the number of a receipt or a check.
pub data Payment { cents: Cents, reference: Label, signature: Signature }

// A waiver forgives whatever was still owed.
pub data Waiver { reason: Remark, signature: Signature }

pub type Fee {
  pub readonly description: Label,
  pub readonly cents: Cents,
  pub readonly payments: List<Payment> = [],
  pub readonly waiver: Waiver? = none,
}
  // Nobody pays more than the fee.
  claim @payments.sum(payment => payment.cents) <= @cents

pub Fee is store.Row

pub fn Fee.new(description: Label, cents: Cents) -> Fee {
  claim result.owed() == cents

  Fee { description, cents }
}

pub fn Fee.owed(self) -> Int {
  claim (result == 0) == @is_paid_or_waived()

  if @waiver is none { @cents - @payments.sum(payment => payment.cents) } else { 0 }
}

pub spec fn Fee.is_paid_or_waived(self) -> Bool {
  @waiver is not none or @payments.sum(payment => payment.cents) == @cents
}

// Whether this is the fee `was`, with every payment and any waiver that it had.
pub spec fn Fee.keeps_records_of(self, was: Fee) -> Bool {
  @description == was.description
    and @cents == was.cents
    and was.payments.is_prefix_of(@payments)
    and (was.waiver is none or @waiver == was.waiver)
}

// The limit is written out from NOTES.md, and isn't the code's.
pub spec fn Fee.allows_payment(self, cents: Cents, reference: Label) -> Bool {
  total = @payments.sum(payment => payment.cents) + cents
  @waiver is none
    and (total == @cents or (total < @cents and @payments.size < 100))
    and every earlier in @payments {
      unicode.name_key(earlier.reference) != unicode.name_key(reference)
    }
}

pub fn Fee.pay(edit self, payment: Payment) {
  claim succeeds == (old self).allows_payment(payment.cents, payment.reference)
  claim if succeeds { @owed() == (old self).owed() - payment.cents } else { self == old self }

  owed = @owed()
  if owed == 0 { fail Refusal.fee_settled }
  if payment.cents > owed { fail Refusal.overpayment }
  receipt = unicode.name_key(payment.reference)
  if @payments.any(earlier => unicode.name_key(earlier.reference) == receipt) {
    fail Refusal.duplicate_payment
  }

  if payment.cents < owed and @payments.size >= max_partial_payments {
    fail Refusal.too_many_payments
  }

  @payments.push(payment)
}

pub fn Fee.waive(edit self, waiver: Waiver) {
  if @owed() == 0 { fail Refusal.fee_settled }
  @waiver = waiver
}
