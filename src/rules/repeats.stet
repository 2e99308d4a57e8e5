// The rules that keep one transfer from being credited twice, which are 9 and 10 in NOTES.md.
//
// A possible repeat has two, since each sees what the other can't.
// - `possible_repeats_are_confirmed` looks at the client's own payments after the change, so it
//   also compares two that one change adds. It runs on every save.
// - `credits_nothing_twice` looks at the payments before the change, including those that were
//   moved away from the client. It's only proved. To run, it would need a walk through their moves
//   like the one in moved_payments.stet, which is the code that it judges.
part of rules

// The same amount from the same client, on the same day and with the same reference, is taken to be
// two people entering one payment.
pub fn has_no_exact_repeat(before: State, after: State) -> Bool {
  after.payments.all_changes(before.payments, (_, _, changed) => {
    stored = changed else return true
    payment = counted(stored) else return true
    theirs = after.payments.all_with_key(it => it.client, stored.owner).values()
    theirs.count(row => counted(row) is some(other) and is_exact_repeat(payment, other)) == 1
  })
}

fn is_exact_repeat(a: Payment, b: Payment) -> Bool {
  a.amount == b.amount
    and a.received_on == b.received_on
    and spelling.are_alike(a.reference, b.reference)
}

// A payment that's new, or has a new amount or date, names each of those that it may repeat.
pub fn possible_repeats_are_confirmed(before: State, after: State) -> Bool {
  after.payments.all_changes(before.payments, (id, old_row, new_row) => {
    stored = new_row else return true
    payment = counted(stored) else return true
    if old_row is some(row)
        and counted(row) is some(was)
        and was.amount == payment.amount
        and was.received_on == payment.received_on {
      return true
    }

    is_separate_from_all(after, id, stored.owner, payment)
  })
}

pub fn is_separate_from_all(db: State, id: Str, client_id: Str, payment: Payment) -> Bool {
  claim result == every other_id: Text {
    if other_id != id and db.payments.row(other_id) is some(row) and row.owner == client_id {
      is_separate_from(payment, other_id, row)
    }
  }

  theirs = db.payments.all_with_key(it => it.client, client_id).to_list()
  theirs.all(((other_id, row)) => other_id == id or is_separate_from(payment, other_id, row))
}

fn is_separate_from(payment: Payment, other_id: Str, row: Private<Payment>) -> Bool {
  other = counted(row) else return true
  other.amount != payment.amount
    or time.days_between(other.received_on, payment.received_on).abs() > 5
    or payment.separate_from.has(other_id)
}

// ## For the prover alone

// Whatever a change credits to a client is marked as separate from each payment like it that was
// ever theirs, and that still counted for anyone.
pub spec fn credits_nothing_twice(before: State, after: State) -> Bool {
  every id: Text {
    if after.payments.row(id) is some(stored) and counted(stored) is some(payment) {
      had_amount_and_date(before, id, payment)
        or is_separate_from_earlier(before, after, id, stored.owner, payment)
    }
  }
}

spec fn had_amount_and_date(db: State, id: Str, payment: Payment) -> Bool {
  db.payments.row(id) is some(row)
    and counted(row) is some(was)
    and was.amount == payment.amount
    and was.received_on == payment.received_on
}

pub spec fn is_separate_from_earlier(
  before: State,
  after: State,
  id: Str,
  client_id: Str,
  payment: Payment,
) -> Bool {
  every other_id: Text {
    if before.payments.row(other_id) is some(row) and was_ever_theirs(before, client_id, other_id) {
      is_itself = other_id == id or was_replaced_by(after, other_id, id)
      is_itself or is_separate_from(payment, other_id, row)
    }
  }
}

// Whether this payment is the client's, or was until it was moved, however many times.
pub spec fn was_ever_theirs(db: State, client_id: Str, id: Str) -> Bool {
  opaque

  claim if db.payments.row(id)?.owner == client_id { result }

  prove was_theirs_within(db, client_id, id, Moves { count: 0 })
    == (db.payments.row(id)?.owner == client_id)

  any moves: Moves { was_theirs_within(db, client_id, id, moves) }
}

// Unlike a plain Int's, this count has no limit.
pub spec data Moves { count: Int }

pub spec fn was_theirs_within(db: State, client_id: Str, id: Str, moves: Moves) -> Bool {
  decreases max(moves.count, 0)

  db.payments.row(id)?.owner == client_id
    or (moves.count > 0 and any left_id: Text {
      was_replaced_by(db, left_id, id)
        and was_theirs_within(db, client_id, left_id, Moves { count: moves.count - 1 })
    })
}

pub spec fn was_replaced_by(db: State, left_id: Str, id: Str) -> Bool {
  db.payments.row(left_id) is some(stored) and opened(stored)?.successor_id == id
}
