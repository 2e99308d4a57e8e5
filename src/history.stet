// A client's history, in words.
import fields
import server/backend { Tx, User }
import server/private_rows { Private }
import ../share/money { Currency }
import ./access
import ./account
import ./records { Entry, Event, Note, Payment }
import ./state { State }

pub data HistoryRow {
  key id: Text,
  at: Moment,
  who: Text,
  what: Text,
  reason: Text,
  is_override: Bool,
}

pub HistoryRow is fields.Fields

// The newest is first.
export query list(user: User, db: State, client_id: Text) -> List<HistoryRow> {
  // For as long as a client exists, anyone in the studio gets every line of theirs.
  claim succeeds == (db.clients.row(client_id) is not none)
  claim if succeeds {
    every id: Text {
      if db.history.row((client_id, id)) is not none {
        any row in result { row.id == id }
      }
    }
  }

  _ = access.client(db, user, client_id)
  access.history(db, user, client_id).map(((id, entry)) => HistoryRow {
    id,
    at: entry.at,
    who: account.name_of(db, entry.user_id),
    what: describe(entry.event, db.currency),
    reason: entry.reason,
    is_override: entry.event is :overridden(_, _, _),
  })
}

fn describe(event: Event, currency: Currency) -> Text {
  match event {
    :limit_set(limit) => "Set the limit to {currency.format(limit)}"
    :started(stage, fee) => "Started {stage}, for {currency.format(fee)}"
    :overridden(stage, fee, over_by) =>
      "Started {stage}, for {currency.format(fee)}, going {currency.format(over_by)} over the limit"
    :fee_changed(stage, was, now) =>
      "Changed the fee for {stage} from {currency.format(was)} to {currency.format(now)}"
    :delivered(stage) => "Delivered {stage}"
    :reopened(stage) => "Reopened {stage}"
    :put_back(stage) => "Put {stage} back in the queue"
    :payment_recorded(payment) =>
      "Recorded a payment of {describe_payment(payment, currency)}{confirmation(payment)}"
    :payment_corrected(was, now) => {
      // A new reference isn't asked about, so any confirmation belongs to an earlier line.
      is_asked_about = now.amount != was.amount or now.received_on != was.received_on
      ending = if is_asked_about { confirmation(now) } else { "" }
      "Corrected a payment of {describe_payment(was, currency)} to {describe_payment(now, currency)}{ending}"
    }
    :payment_voided(payment) => "Voided a payment of {describe_payment(payment, currency)}"
    :payment_moved_out(payment, to) =>
      "Moved a payment of {describe_payment(payment, currency)} to {to}"
    :payment_moved_in(payment, from) => "Moved a payment of {describe_payment(payment, currency)} here from {from}{confirmation(payment)}"
  }
}

fn describe_payment(payment: Payment, currency: Currency) -> Text {
  reference = if payment.reference.is_blank() { "" } else { ", {payment.reference}" }
  "{currency.format(payment.amount)} ({payment.received_on}{reference})"
}

fn confirmation(payment: Payment) -> Text {
  if payment.separate_from.is_empty() { "" } else { ", confirmed as separate" }
}

// ## For the claims of the mutations

// Whether a change gave this client's history just one new line, which is signed and says this.
pub spec fn has_new_line(
  before: State,
  after: State,
  tx: Tx,
  client_id: Str,
  event: Event,
  reason: Note,
) -> Bool {
  line = Entry { at: tx.now, user_id: tx.user_id, event, reason }
  any id: Text {
    before.history.row((client_id, id)) is none
      and after.history.differs_only_at(before.history, (client_id, id))
      and identical(after.history.row((client_id, id)), some(Private(client_id, line)))
  }
}
