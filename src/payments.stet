// The bookkeeper's work: recording money received, and correcting mistakes in it. Nothing here
// touches a stage. A payment only changes whether the waiting ones fit.
import calls { Edit, Seen }
import fields
import time
import server/backend { Tx, User }
import server/private_rows { Private }
import ./access { FoundPayment }
import ./account
import ./history
import ./move_specs
import ./queue
import ./receipts { Receipt, as_typed, counts_as, saved }
import ./records { Event, Note, Payment, Received }
import ./repeats { ExactRepeat, Lookalike }
import ./roles { Role }
import ./rules
import ./state { State }

pub data PaymentRow {
  key id: Text,
  client_id: Text,
  client: Text,
  receipt: Receipt,
  recorded_by: Text,
  is_void: Bool,
  moved_to: Text?,  // the present name of the client it went to next
}

pub PaymentRow is fields.Fields

export query list(user: User, db: State, client_id: Text?) -> List<PaymentRow> {
  access.payments(db, user, client_id).map(found => PaymentRow {
    id: found.id,
    client_id: found.client_id,
    client: access.client(db, user, found.client_id).name,
    receipt: Receipt(found.payment),
    recorded_by: account.name_of(db, found.payment.recorded_by),
    is_void: found.payment.is_void,
    moved_to: found.payment.successor_id.map(id => {
      Text(access.client(db, user, access.payment(db, user, id).client_id).name)
    }),
  })
}

// Returns the titles of the stages that the payment releases. `confirmed` has the payments that the
// person was shown, and said that this one is separate from.
export mutation record(
  user: User,
  edit db: State,
  edit tx: Tx,
  client_id: Text,
  receipt: Receipt,
  confirmed: List<Lookalike> = [],
) -> List<Text> {
  spec is_confirmed = repeats.is_confirmed(old db, client_id, receipt, none, confirmed)
  claim if succeeds { is_confirmed }

  spec is_valid = may_record(old tx)
    and old db.clients.row(client_id) is not none
    and has_begun(receipt.received_on, old tx.now)
  claim if is_valid and is_confirmed and queue.can_show_all(old db) { succeeds }

  // It adds one payment, for that client and just as it was typed, and a line that has it.
  claim if succeeds {
    any id: Text {
      old db.payments.row(id) is none
        and db.payments.differs_only_at(old db.payments, id)
        and db.payments.row(id)?.owner == client_id
        and saved(db, id) is some(added)
        and counts_as(added, receipt, old tx.user_id)
        and repeats.are_its_lookalikes(old db, client_id, receipt, none, added.separate_from)
        and history.has_new_line(old db, db, old tx, client_id, :payment_recorded(added), "")
    }
  }

  claim if succeeds { rules.credits_nothing_twice(old db, db) }

  access.permit(tx, :record)
  _ = access.client(db, user, client_id)
  check_has_arrived(receipt, tx.now)
  separate_from = repeats.check_is_separate(
    db, user, client_id, receipt, none, confirmed,
  ) catch ExactRepeat(_) {
    fail calls.invalid(records.already_recorded)
  }

  released = titles_released_by(db, user, client_id, receipt.amount)

  Receipt { amount, received_on, reference } = receipt
  payment = Payment { amount, received_on, reference, recorded_by: tx.user_id, separate_from }
  new_id = tx.new_id()
  db.add_payment(client_id, new_id, payment)
  prove saved(db, new_id) is some(added) and identical(added, payment)
  prove rules.is_separate_from_all(db, new_id, client_id, payment)
  spec recorded = payment
  db.add_to_history(edit tx, client_id, :payment_recorded(payment))
  prove history.has_new_line(old db, db, old tx, client_id, :payment_recorded(recorded), "")
  released
}

export mutation correct(
  user: User,
  edit db: State,
  edit tx: Tx,
  id: Text,
  change: Edit<Receipt>,
  reason: Note,
  confirmed: List<Lookalike> = [],
) -> Receipt {
  claim if succeeds { correction_is_confirmed(old db, id, result, confirmed) }
  claim if may_record(old tx)
      and saved(old db, id) is some(was)
      and not was.is_void
      and change.over(as_typed(was)) returns typed
      and has_begun(typed.received_on, old tx.now)
      and correction_is_confirmed(old db, id, typed, confirmed) {
    succeeds
  }

  // It saves the amount, the date and the reference that were typed, and touches no other payment.
  claim if succeeds and saved(old db, id) is some(was) {
    result == change.over(as_typed(was))
      and saved(db, id) is some(now)
      and counts_as(now, result, was.recorded_by)
  }

  claim db.payments.differs_only_at(old db.payments, id)

  claim if succeeds and saved(old db, id) is some(was) and result != as_typed(was) {
    saved(db, id) is some(now)
      and is_logged(old db, db, old tx, id, :payment_corrected(was, now), reason)
  }

  claim if succeeds { rules.credits_nothing_twice(old db, db) }

  access.permit(tx, :record)
  FoundPayment { client_id, payment, .. } = standing_payment(db, user, id)
  prove saved(db, id) == payment
  receipt = change.over(Receipt(payment))
  if receipt == Receipt(payment) { return receipt }
  check_has_arrived(receipt, tx.now)

  Receipt { amount, received_on, reference } = receipt
  separate_from = if amount == payment.amount and received_on == payment.received_on {
    copy payment.separate_from
  } else {
    repeats.check_is_separate(db, user, client_id, receipt, id, confirmed) catch ExactRepeat(_) {
      fail calls.invalid(records.already_recorded)
    }
  }

  corrected = Payment { ..payment, amount, received_on, reference, separate_from }
  db.replace_payment(client_id, id, payment, corrected)
  prove saved(db, id) == corrected
  prove (amount == payment.amount and received_on == payment.received_on)
    or (rules.is_separate_from_all(db, id, client_id, corrected)
      and rules.is_separate_from_earlier(old db, db, id, client_id, corrected))
  db.add_to_history(edit tx, client_id, :payment_corrected(payment, corrected), reason: reason)
  receipt
}

// For a payment that bounced, or was entered by mistake. It stays in the books, but doesn't count.
export mutation void(
  user: User,
  edit db: State,
  edit tx: Tx,
  id: Text,
  seen: Seen<Receipt>,
  reason: Note,
) {
  claim if may_record(old tx)
      and saved(old db, id) is some(was)
      and not was.is_void
      and seen.check_unchanged(as_typed(was)) returns _ {
    succeeds
  }

  claim if succeeds {
    saved(old db, id) is some(was) and saved(db, id) == Payment { ..was, is_void: true }
  }

  claim db.payments.differs_only_at(old db.payments, id)

  claim if succeeds and saved(old db, id) is some(was) {
    is_logged(old db, db, old tx, id, :payment_voided(was), reason)
  }

  access.permit(tx, :record)
  FoundPayment { client_id, payment, .. } = standing_payment(db, user, id)
  seen.check_unchanged(Receipt(payment))
  db.replace_payment(client_id, id, payment, Payment { ..payment, is_void: true })
  db.add_to_history(edit tx, client_id, :payment_voided(payment), reason: reason)
}

// For a payment that was recorded under the wrong client. Its row there becomes void, and `to_id`
// gets one in its place. The result and `confirmed` are as for `record`.
export mutation move(
  user: User,
  edit db: State,
  edit tx: Tx,
  id: Text,
  seen: Seen<Receipt>,
  to_id: Text,
  reason: Note,
  confirmed: List<Lookalike> = [],
) -> List<Text> {
  spec is_valid = may_move(old db, old tx, id, seen, to_id, confirmed)
  claim if succeeds { is_valid }
  claim if is_valid and queue.can_show_all(old db) { succeeds }

  claim if succeeds {
    move_specs.replaces_it(old db, db, id, to_id, old tx.user_id)
  }

  claim if succeeds { move_specs.marks_it_separate(db, id, to_id) }
  claim if succeeds { move_specs.shifts_its_amount(old db, db, id, to_id) }
  claim if succeeds { move_specs.logs_it(old db, db, id) }
  claim if succeeds {
    move_specs.new_lines_give(old db, db, old tx.user_id, old tx.now, reason)
  }

  claim if succeeds { rules.credits_nothing_twice(old db, db) }

  access.permit(tx, :record)
  FoundPayment { client_id: from_id, payment, .. } = standing_payment(db, user, id)
  receipt = Receipt(payment)
  seen.check_unchanged(receipt)
  (from, to) = (access.client(db, user, from_id), access.client(db, user, to_id))
  if to_id == from_id { fail calls.invalid("That payment is already {to.name}'s.") }
  check_has_arrived(receipt, tx.now)
  separate_from = repeats.check_is_separate(
    db, user, to_id, receipt, id, confirmed,
  ) catch ExactRepeat(_) {
    fail calls.invalid(
      "{to.name} already has this payment. If it's the same transfer, void this one. Otherwise, correct its reference first."
    )
  }

  released = titles_released_by(db, user, to_id, receipt.amount)

  successor = Payment { ..payment, recorded_by: tx.user_id, separate_from }
  successor_id = tx.new_id()
  db.move_payment(from_id, id, payment, to_id, successor_id, successor)

  // The events take these two, and the proof still needs them.
  spec left = payment
  spec added = successor
  went = Event.payment_moved_out(payment, to.name)
  came = Event.payment_moved_in(successor, from.name)
  db.log_move(edit tx, from_id, went, to_id, came, reason)

  // The claims speak of whichever row took this one's place, so the proof has to be shown that row.
  prove identical(db.payments.row(successor_id), some(Private(to_id, added)))
  prove move_specs.successor_of(db, id) == successor_id
  prove saved(old db, id) == left
  prove saved(db, id) == Payment { ..left, is_void: true, successor_id }
  prove saved(db, successor_id) == added
  prove rules.is_separate_from_all(db, successor_id, to_id, added)
  prove rules.was_replaced_by(db, id, successor_id)
  prove rules.is_separate_from_earlier(old db, db, successor_id, to_id, added)
  prove rules.logs_move(old db, db, Private(from_id, left), Private(to_id, added))
  released
}

// The held stages that this much more from their client would let start.
fn titles_released_by(db: State, user: User, client_id: Str, amount: Received) -> List<Text> {
  claim if queue.can_show_all(db) { succeeds }

  released = queue.board(user, db).held.filter(card => {
    card.client_id == client_id and card.payment_to_release <= amount
  })

  released.map(card => Text(card.terms.title))
}

fn standing_payment(db: State, user: User, id: Str) -> FoundPayment {
  found = access.payment(db, user, id)
  if found.payment.successor_id is not none {
    fail calls.invalid("That payment has been moved to another client.")
  }

  if found.payment.is_void { fail calls.invalid("That payment has been voided.") }
  found
}

// Money that's only promised mustn't release a stage. The server doesn't know the bookkeeper's time
// zone, so it accepts any date that has begun somewhere, and no zone is over 14 hours ahead of UTC.
fn check_has_arrived(receipt: Receipt, now: Moment) {
  if receipt.received_on > time.date(now + 14h) {
    fail calls.invalid(
      "Record a payment once it has arrived. That date is in the future.",
      field: "received_on",
    )
  }
}

// ## For the claims above

spec fn may_record(tx: Tx) -> Bool { tx.role >= Role.bookkeeper.rank() }

spec fn has_begun(day: time.Date, now: Moment) -> Bool { day <= time.date(now + 14h) }

// Only a new amount or date needs that.
spec fn correction_is_confirmed(db: State, id: Text, typed: Receipt, shown: [Lookalike]) -> Bool {
  stored = db.payments.row(id) else return false
  was = saved(db, id) else return false
  (typed.amount == was.amount and typed.received_on == was.received_on)
    or repeats.is_confirmed(db, stored.owner, typed, id, shown)
}

spec fn may_move(
  db: State,
  tx: Tx,
  id: Text,
  seen: Seen<Receipt>,
  to_id: Str,
  confirmed: [Lookalike],
) -> Bool {
  may_record(tx)
    and db.payments.row(id) is some(stored)
    and saved(db, id) is some(was)
    and not was.is_void
    and seen.check_unchanged(as_typed(was)) returns _
    and to_id != stored.owner
    and db.clients.row(stored.owner) is not none
    and db.clients.row(to_id) is not none
    and has_begun(was.received_on, tx.now)
    and repeats.is_confirmed(db, to_id, as_typed(was), id, confirmed)
}

spec fn is_logged(
  before: State,
  after: State,
  tx: Tx,
  id: Str,
  event: Event,
  reason: Note,
) -> Bool {
  before.payments.row(id) is some(stored)
    and history.has_new_line(before, after, tx, stored.owner, event, reason)
}
