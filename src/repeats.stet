// Telling one transfer that's entered twice from two payments that only look alike. Just a person
// can do that, so they're asked.
import calls
import json { Json }
import time
import server/backend { User }
import ./access { FoundPayment }
import ./account
import ./moved_payments
import ./receipts { Receipt, as_typed, saved }
import ./rules
import ./spelling
import ./state { State }

const most_days_apart = 5

// A saved payment that another may be a repeat of, as the form shows it. If it has left the client
// in question, `holder` is the name of the one who has it now.
pub data Lookalike { key id: Text, receipt: Receipt, recorded_by: Text, holder: Text? }

// A tab that was opened before a deploy still knows the field by this name.
pub Lookalike is Json { holder as "moved_to" }

// The first to be recorded is first. `own_id` is the payment that's being corrected or moved.
export query lookalikes(
  user: User,
  db: State,
  client_id: Text,
  receipt: Receipt,
  own_id: Text?,
) -> List<Lookalike> {
  claim succeeds and every found in result {
    resembles(db, client_id, receipt, own_id, found.id)
      and is_current(db, found)
      and says_who_has_it(db, client_id, found)
  }

  claim succeeds and every id: Text {
    if resembles(db, client_id, receipt, own_id, id) {
      any found in result { found.id == id }
    }
  }

  resembling(db, user, client_id, receipt, own_id)
    .map(found => lookalike(db, user, client_id, found))
}

fn resembling(
  db: State,
  user: User,
  client_id: Str,
  receipt: Receipt,
  own_id: Text?,
) -> List<FoundPayment> {
  claim succeeds and every found in result {
    moved_payments.is_saved(db, found) and resembles(db, client_id, receipt, own_id, found.id)
  }

  claim succeeds and every id: Text {
    if resembles(db, client_id, receipt, own_id, id) {
      any found in result { found.id == id }
    }
  }

  alike = moved_payments.ever_of(db, user, client_id).filter(found => {
    found.id != own_id
      and not found.payment.is_void
      and found.payment.amount == receipt.amount
      and time.days_between(found.payment.received_on, receipt.received_on).abs() <= most_days_apart
  })

  alike.sorted_by(found => found.id[..])
}

fn lookalike(db: State, user: User, client_id: Str, found: FoundPayment) -> Lookalike {
  claim result.id == found.id
  claim if moved_payments.is_saved(db, found) {
    is_current(db, result) and says_who_has_it(db, client_id, result)
  }

  owner = access.client(db, user, found.client_id) catch _ { panic("a payment has its client") }
  Lookalike {
    id: found.id,
    receipt: Receipt(found.payment),
    recorded_by: account.name_of(db, found.payment.recorded_by),
    holder: if found.client_id == client_id { none } else { Text(owner.name) },
  }
}

// The client already has this very payment. No confirmation gets past that, so nobody is asked.
// What to do instead depends on the form, so the caller words the refusal.
pub data ExactRepeat {}

// Returns the ids of the payments that this one resembles. It fails unless each of those, as it now
// stands, is among the ones that the person was shown.
pub fn check_is_separate(
  db: State,
  user: User,
  client_id: Str,
  receipt: Receipt,
  own_id: Text?,
  shown: [Lookalike],
) -> List<Text> {
  claim succeeds == is_confirmed(db, client_id, receipt, own_id, shown)
  claim if succeeds { are_its_lookalikes(db, client_id, receipt, own_id, result) }

  found = lookalikes(user, db, client_id, receipt, own_id)
  if found.any(other => other.holder is none and is_exact_repeat(other.receipt, receipt)) {
    fail ExactRepeat {}
  }

  if not found.all(other => shown.any(it => it.id == other.id and it.receipt == other.receipt)) {
    fail calls.invalid(
      "This may be a repeat of another payment, so it has to be confirmed as separate."
    ).with_code("possible_repeat")
  }

  found.map(other => copy other.id)
}

fn is_exact_repeat(a: Receipt, b: Receipt) -> Bool {
  a.amount == b.amount
    and a.received_on == b.received_on
    and spelling.are_alike(a.reference, b.reference)
}

// ## For the claims

// This is rule 10 in NOTES.md.
spec fn resembles(db: State, client_id: Str, receipt: Receipt, own_id: Text?, id: Str) -> Bool {
  other = saved(db, id) else return false
  own_id != id
    and rules.was_ever_theirs(db, client_id, id)
    and not other.is_void
    and other.amount == receipt.amount
    and -5 <= time.days_between(other.received_on, receipt.received_on) <= 5
}

pub spec fn are_its_lookalikes(
  db: State,
  client_id: Str,
  receipt: Receipt,
  own_id: Text?,
  ids: [Text],
) -> Bool {
  every id: Text { ids.has(id) == resembles(db, client_id, receipt, own_id, id) }
}

spec fn is_current(db: State, shown: Lookalike) -> Bool {
  saved(db, shown.id) is some(payment) and shown.receipt == as_typed(payment)
}

spec fn says_who_has_it(db: State, client_id: Str, shown: Lookalike) -> Bool {
  stored = db.payments.row(shown.id) else return false
  if stored.owner == client_id { return shown.holder is none }
  db.clients.row(stored.owner) is some(owner) and shown.holder == owner.name
}

// Each payment that it resembles, if any, was shown as it now stands, and it isn't an exact
// repeat of one that the client still has.
pub spec fn is_confirmed(
  db: State,
  client_id: Str,
  receipt: Receipt,
  own_id: Text?,
  shown: [Lookalike],
) -> Bool {
  every id: Text {
    if resembles(db, client_id, receipt, own_id, id) {
      any other in shown {
        other.id == id
          and is_current(db, other)
          and not (db.payments.row(id)?.owner == client_id
            and is_exact_repeat(other.receipt, receipt))
      }
    }
  }
}
