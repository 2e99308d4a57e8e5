// The rules about a saved payment, and moving one to another client.
part of rules

pub fn void_payments_are_final(before: State, after: State) -> Bool {
  after.payments.all_old_rows(before.payments, stored => counted(stored) is not none)
}

// The payment that's moved counted until now, and a new one that's just like it counts for another
// client. So the studio has received what it had before.
pub fn moves_are_whole(before: State, after: State) -> Bool {
  after.payments.all_changes(before.payments, (_, old_row, new_row) => {
    stored = new_row else return true
    left = opened(stored) else return true
    successor_id = left.successor_id else return true
    saved = old_row else return false
    was = counted(saved) else return false
    arrived = after.payments.get(successor_id) else return false
    successor = counted(arrived) else return false
    not before.payments.has(successor_id)
      and arrived.owner != stored.owner
      and has_same_receipt(left, was)
      and has_same_receipt(successor, was)
      and after.payments.total_change(before.payments, row => cents_credited(row)) == 0
  })
}

fn has_same_receipt(a: Payment, b: Payment) -> Bool {
  a.amount == b.amount and a.received_on == b.received_on and a.reference == b.reference
}

// A payment names whoever recorded it, and still does after someone else has corrected it.
pub fn payments_name_their_recorder(before: State, after: State, user_id: Str) -> Bool {
  after.payments.all_changes(before.payments, (_, old_payment, new_payment) => {
    stored = new_payment else return true
    was = old_payment else return opened(stored)?.recorded_by == user_id
    opened(stored)?.recorded_by == opened(was)?.recorded_by
  })
}

// No time zone is more than 14 hours ahead of UTC.
pub fn payments_have_arrived(before: State, after: State, now: Moment) -> Bool {
  after.payments.all_changes(before.payments, (_, _, changed) => {
    stored = changed else return true
    payment = counted(stored) else return true
    payment.received_on <= time.date(now + 14h)
  })
}
