// The part of a payment that a person types.
import fields
import time
import server/private_rows
import ./records { Payment, Received, Reference }
import ./state { State }

pub data Receipt { amount: Received, received_on: time.Date, reference: Reference }

pub Receipt is fields.Fields

pub fn Receipt.new(payment: Payment) -> Receipt {
  Receipt { amount: payment.amount, received_on: payment.received_on, reference: payment.reference }
}

// ## For the claims about payments

pub spec fn saved(db: State, id: Str) -> Payment? {
  stored = try db.payments.row(id)
  stored.read(private_rows.read_as(stored.owner))
}

pub spec fn as_typed(payment: Payment) -> Receipt {
  Receipt { amount: payment.amount, received_on: payment.received_on, reference: payment.reference }
}

pub spec fn counts_as(payment: Payment, receipt: Receipt, recorded_by: Str) -> Bool {
  as_typed(payment) == receipt and payment.recorded_by == recorded_by and not payment.is_void
}
