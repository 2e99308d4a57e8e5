// What moving a payment has to do, for the claims of `payments.move` and the edits that it makes.
import server/private_rows
import ./records { Note }
import ./state { State }

pub spec fn other_payments_stay(before: State, after: State, id: Str, successor_id: Str) -> Bool {
  every other: Text {
    other == id
      or other == successor_id
      or identical(after.payments.row(other), before.payments.row(other))
  }
}

// One client's total goes down by this much and the other's goes up, and no third one's changes.
pub spec fn shifts_paid(before: State, after: State, from_id: Str, to_id: Str, cents: Int) -> Bool {
  every client_id: Text {
    gain = total_paid(after, client_id) - total_paid(before, client_id)
    gain == if client_id == to_id { cents } else if client_id == from_id { -cents } else { 0 }
  }
}

spec fn total_paid(db: State, client_id: Str) -> Int { db.totals.row(client_id)?.paid.units else 0 }

// Whether each line that a change added has this person, time and reason.
pub spec fn new_lines_give(
  before: State,
  after: State,
  user_id: Str,
  now: Moment,
  reason: Note,
) -> Bool {
  every key: (Text, Text) {
    if before.history.row(key) is none and after.history.row(key) is some(line) {
      line.read(private_rows.read_as(line.owner)) is some(entry)
        and entry.user_id == user_id
        and entry.at == now
        and entry.reason == reason
    }
  }
}
