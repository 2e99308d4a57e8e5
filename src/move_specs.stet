// What moving a payment has to do, for the claims of `payments.move` and the edits that it makes.
import server/private_rows
import ./receipts { as_typed, counts_as, saved }
import ./records { Note, Payment }
import ./rules
import ./state { State }

// It voids that payment, adds one like it for the client who was chosen, and touches no other.
pub spec fn replaces_it(before: State, after: State, id: Str, to_id: Str, user_id: Str) -> Bool {
  successor_id = successor_of(after, id)
  saved(before, id) is some(was)
    and saved(after, id) == Payment { ..was, is_void: true, successor_id }
    and after.payments.row(successor_id)?.owner == to_id
    and saved(after, successor_id) is some(added)
    and counts_as(added, as_typed(was), user_id)
    and other_payments_stay(before, after, id, successor_id)
}

// The new one is marked as separate from each of that client's payments that it resembles.
pub spec fn marks_it_separate(after: State, id: Str, to_id: Str) -> Bool {
  saved(after, successor_of(after, id)) is some(added)
    and rules.is_separate_from_all(after, successor_of(after, id), to_id, added)
}

// One client gains just what the other loses, and nobody else is affected.
pub spec fn shifts_its_amount(before: State, after: State, id: Str, to_id: Str) -> Bool {
  before.payments.row(id) is some(left)
    and saved(before, id) is some(was)
    and shifts_paid(before, after, left.owner, to_id, was.amount.units)
}

// Each client's history gets its line.
pub spec fn logs_it(before: State, after: State, id: Str) -> Bool {
  before.payments.row(id) is some(left)
    and after.payments.row(successor_of(after, id)) is some(arrived)
    and rules.logs_move(before, after, left, arrived)
}

pub spec fn successor_of(db: State, id: Str) -> Text { saved(db, id)?.successor_id else "" }

pub spec fn other_payments_stay(before: State, after: State, id: Str, successor_id: Str) -> Bool {
  every other: Text {
    other == id
      or other == successor_id
      or identical(after.payments.row(other), before.payments.row(other))
  }
}

// One client's total goes down by this much and the other's goes up, and no third one's changes.
pub spec fn shifts_paid(before: State, after: State, from_id: Str, to_id: Str, cents: Int) -> Bool {
  every client_id: Text {
    gain = total_paid(after, client_id) - total_paid(before, client_id)
    gain == if client_id == to_id { cents } else if client_id == from_id { -cents } else { 0 }
  }
}

spec fn total_paid(db: State, client_id: Str) -> Int { db.totals.row(client_id)?.paid.units else 0 }

// Whether each line that a change added has this person, time and reason.
pub spec fn new_lines_give(
  before: State,
  after: State,
  user_id: Str,
  now: Moment,
  reason: Note,
) -> Bool {
  every key: (Text, Text) {
    if before.history.row(key) is none and after.history.row(key) is some(line) {
      line.read(private_rows.read_as(line.owner)) is some(entry)
        and entry.user_id == user_id
        and entry.at == now
        and entry.reason == reason
    }
  }
}
