// A clerk records fees, payments and waivers.
import json { Json }
import server/http { Request, Response, Staff }
import server/verbs { Verbs }
import ./acting { act_as_clerk }
import ./action { Charge, FeeNumber, NewPayment, NewWaiver }
import ./fee { Cents }
import ./words { Label, Remark }

pub fn add_routes(edit router: http.Router<Text>) {
  router.write("POST /applications/:id/fees", charge)
  router.write("POST /applications/:id/fees/:fee/payments", pay)
  router.write("POST /applications/:id/fees/:fee/waiver", waive)
}

data ChargeBody is Json { description: Label, cents: Cents }

fn charge(clerk: Staff<Text>, request: Request, id: Str, new: ChargeBody) -> Response {
  act_as_clerk(clerk, request, id, :charge(Charge {
    description: new.description,
    cents: new.cents,
  }))
}

data PaymentBody is Json { cents: Cents, reference: Label }

fn pay(
  clerk: Staff<Text>,
  request: Request,
  id: Str,
  fee: FeeNumber,
  new: PaymentBody,
) -> Response {
  act_as_clerk(clerk, request, id, :pay(NewPayment {
    fee,
    cents: new.cents,
    reference: new.reference,
  }))
}

data WaiverBody is Json { reason: Remark }

fn waive(
  clerk: Staff<Text>,
  request: Request,
  id: Str,
  fee: FeeNumber,
  new: WaiverBody,
) -> Response {
  act_as_clerk(clerk, request, id, :waive(NewWaiver { fee, reason: new.reason }))
}
