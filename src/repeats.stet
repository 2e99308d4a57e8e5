// Telling one transfer that's entered twice from two payments that only look alike. Just a person
// can do that, so they're asked.
import calls
import time
import server/backend { User }
import ./access
import ./account
import ./payments { Receipt, as_typed, saved }
import ./rules
import ./spelling
import ./state { State }

const most_days_apart = 5

// A saved payment that another may be a repeat of, as the form shows it.
pub data Lookalike { key id: Text, receipt: Receipt, recorded_by: Text }

// The first to be recorded is first. `own_id` is the payment that's being corrected, if any.
export query lookalikes(
  user: User,
  db: State,
  client_id: Text,
  receipt: Receipt,
  own_id: Text?,
) -> List<Lookalike> {
  claim succeeds and every found in result {
    resembles(db, client_id, receipt, own_id, found.id) and is_current(db, found)
  }

  claim succeeds and every id: Text {
    if resembles(db, client_id, receipt, own_id, id) {
      any found in result { found.id == id }
    }
  }

  alike = access.payments(db, user, client_id).reversed().filter(found => {
    found.id != own_id
      and not found.payment.is_void
      and found.payment.amount == receipt.amount
      and time.days_between(found.payment.received_on, receipt.received_on).abs() <= most_days_apart
  })

  alike.map(found => Lookalike {
    id: found.id,
    receipt: Receipt(found.payment),
    recorded_by: account.name_of(db, found.payment.recorded_by),
  })
}

// Returns the ids of the payments that this one resembles. It fails unless each of those, as it now
// stands, is among the ones that the person was shown.
pub fn check_is_separate(
  db: State,
  user: User,
  client_id: Str,
  receipt: Receipt,
  own_id: Text?,
  shown: [Lookalike],
) -> List<Text> {
  claim succeeds == is_confirmed(db, client_id, receipt, own_id, shown)
  claim if succeeds { are_its_lookalikes(db, client_id, receipt, own_id, result) }

  found = lookalikes(user, db, client_id, receipt, own_id)
  if found.any(other => is_twin(other.receipt, receipt)) {
    fail calls.invalid(rules.already_recorded)
  }

  if not found.all(other => shown.any(it => it.id == other.id and it.receipt == other.receipt)) {
    fail calls.invalid(
      "This may be a repeat of another payment, so it has to be confirmed as separate."
    ).with_code("possible_repeat")
  }

  found.map(other => copy other.id)
}

// No confirmation gets a twin saved, so it's refused without asking.
fn is_twin(a: Receipt, b: Receipt) -> Bool {
  a.amount == b.amount
    and a.received_on == b.received_on
    and spelling.are_alike(a.reference, b.reference)
}

// ## For the claims

// This is rule 12 in NOTES.md.
spec fn resembles(db: State, client_id: Str, receipt: Receipt, own_id: Text?, id: Str) -> Bool {
  other = saved(db, id) else return false
  own_id != id
    and db.payments.row(id)?.owner == client_id
    and not other.is_void
    and other.amount == receipt.amount
    and -5 <= time.days_between(other.received_on, receipt.received_on) <= 5
}

pub spec fn are_its_lookalikes(
  db: State,
  client_id: Str,
  receipt: Receipt,
  own_id: Text?,
  ids: [Text],
) -> Bool {
  every id: Text { ids.has(id) == resembles(db, client_id, receipt, own_id, id) }
}

spec fn is_current(db: State, shown: Lookalike) -> Bool {
  saved(db, shown.id) is some(payment) and shown.receipt == as_typed(payment)
}

// Each payment that it resembles, if any, was shown as it now stands, and isn't its twin.
pub spec fn is_confirmed(
  db: State,
  client_id: Str,
  receipt: Receipt,
  own_id: Text?,
  shown: [Lookalike],
) -> Bool {
  every id: Text {
    if resembles(db, client_id, receipt, own_id, id) {
      any other in shown {
        other.id == id and is_current(db, other) and not is_twin(other.receipt, receipt)
      }
    }
  }
}
