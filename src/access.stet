// Who may see and do what. Queries and mutations get their rows from these functions, and don't
// test the caller themselves. Everyone whom the illustrator has invited may read all of her books,
// so a function that reads only asks for a `User`.
import calls
import server/backend { Tx, User }
import server/private_rows { Private }
import ../share/limit { Account }
import ./fee_sums
import ./records { Client, Commission, Entry, Payment, Stage, Totals }
import ./roles { Role }
import ./state { State }

pub table Action | refusal: Str {
  plan           | "Only the illustrator can change clients, limits and commissions."
  work           | "Only the illustrator can start or deliver a stage."
  override       | "Only the illustrator can override a hold."
  record         | "Only the bookkeeper or the illustrator can record or correct a payment."
  manage         | "Only the illustrator can change the studio's settings."
  rename         | "Only the illustrator can change someone's name."
}

table may(role: Role, action: Action) -> Bool {
  :illustrator | _       => true
  :bookkeeper  | :record => true
  _            | _       => false
}

// The page offers just these.
pub fn allowed(user: User) -> List<Action> {
  Action.all.filter(action => may(roles.with_rank(user.role), action))
}

// Each mutation begins with this. It reads the role from `tx`, as `State.rules` does.
pub fn permit(tx: Tx, action: Action) {
  // This is the table in NOTES.md.
  spec lowest = if action is :record { Role.bookkeeper } else { Role.illustrator }
  claim succeeds == (tx.role >= lowest.rank())

  if not may(roles.with_rank(tx.role), action) { fail calls.forbidden(action.refusal) }
}

// ## Clients

pub fn clients(db: State, _user: User) -> Map<Text, Client> { db.clients.all().to_map() }

pub fn client(db: State, _user: User, id: Str) -> Client {
  db.clients.get(id) else fail calls.not_found("That client doesn't exist, or has been deleted.")
}

pub fn account(db: State, user: User, client_id: Str) -> Account {
  Totals { in_progress, delivered, paid } = db.totals_of(client_id)
  Account { limit: client(db, user, client_id).limit, in_progress, delivered, paid }
}

// ## Commissions and stages

pub fn commission(db: State, _user: User, id: Str) -> Commission {
  db.commissions.get(id) else fail calls.not_found("That commission has been deleted.")
}

pub fn commissions_of(db: State, _user: User, client_id: Str) -> List<(Text, Commission)> {
  claim every (id, row) in result { db.commissions.row(id) == row and row.client_id == client_id }
  claim every id: Text {
    if db.commissions.row(id)?.client_id == client_id {
      any row in result { row.0 == id }
    }
  }

  claim every j in 0..result.size {
    every i in 0..j { result[i].0 < result[j].0 }
  }

  db.commissions.all_with_key(it => it.client, client_id).to_list()
}

pub fn stage(db: State, _user: User, id: Str) -> Stage {
  db.stages.get(id) else fail calls.not_found("That stage has been deleted.")
}

// In the order that they're due.
pub fn stages_of(db: State, _user: User, commission_id: Str) -> List<(Text, Stage)> {
  claim every (id, stage) in result {
    db.stages.row(id) == stage and stage.commission_id == commission_id
  }

  claim every id: Text {
    if db.stages.row(id)?.commission_id == commission_id {
      any row in result { row.0 == id }
    }
  }

  claim result.sum(((_, stage)) => stage.fee.units) == fee_sums.of_commission(db, commission_id)

  its = db.stages.all_with_key(it => it.commission, commission_id).to_list()
  spec filtered = db.stages.entries().filter(((_, stage)) => stage.commission_id == commission_id)
  prove identical(its, filtered) by { same_members_sorted(its, filtered, (a, b) => a.0 < b.0) }
  by_date = its.sorted_by(((_, row)) => row.due)
  proof permutation_sum(by_date, filtered, ((_, stage)) => stage.fee.units)
  by_date
}

// From all of their commissions, in the order that they were added.
pub fn stages_of_client(db: State, _user: User, client_id: Str) -> List<(Text, Stage)> {
  claim every (id, stage) in result { db.stages.row(id) == stage and stage.client_id == client_id }
  claim every id: Text {
    if db.stages.row(id) is some(stage) and stage.client_id == client_id {
      any row in result { row.0 == id }
    }
  }

  claim every j in 0..result.size {
    every i in 0..j { result[i].0 < result[j].0 }
  }

  claim result.sum(((_, stage)) => if stage.status is :waiting { stage.fee.units } else { 0 })
    == fee_sums.waiting(db, client_id)

  theirs = db.stages.all_with_key(it => it.client, client_id).to_list()
  spec filtered = db.stages.entries().filter(((_, stage)) => stage.client_id == client_id)
  prove identical(theirs, filtered) by {
    same_members_sorted(theirs, filtered, (a, b) => a.0 < b.0)
  }

  theirs
}

// In the order that they're due. Of those that are due on one day, the first to be added is first.
pub fn undelivered_stages(db: State, _user: User) -> List<(Text, Stage)> {
  claim every (id, stage) in result {
    db.stages.row(id) == stage and stage.status is not :delivered
  }

  claim every id: Text {
    if db.stages.row(id) is some(stage) and stage.status is not :delivered {
      any row in result { row.0 == id }
    }
  }

  // A walk of an index by date would need no sort, but a proof can't tell that it repeats no row.
  claim every j in 0..result.size {
    every i in 0..j {
      (result[i].1.due, result[i].0) < (result[j].1.due, result[j].0)
    }
  }

  db.stages.all_with_key(it => it.is_delivered, false).to_list().sorted_by(((_, row)) => row.due)
}

// ## Payments and history

// Outside of the rules, this is the only way to look inside a private row. It takes a `User`, so an
// export that lets visitors in can't show them one.
pub fn open<T>(_user: User, stored: Private<T>) -> read T {
  from stored

  stored.read(private_rows.read_as(stored.owner)) else panic("it's read as its owner")
}

pub data FoundPayment { id: Text, client_id: Text, payment: Payment }

pub fn payment(db: State, user: User, id: Str) -> FoundPayment {
  claim succeeds == (db.payments.row(id) is not none)
  claim if succeeds {
    result.id == id
      and identical(db.payments.row(id), some(Private(result.client_id, result.payment)))
  }

  stored = db.payments.get(id) else fail calls.not_found("There's no such payment.")
  FoundPayment { id, client_id: stored.owner, payment: open(user, stored) }
}

// Everyone's payments, or one client's, with the last to be recorded first.
pub fn payments(db: State, user: User, client_id: Str?) -> List<FoundPayment> {
  claim succeeds and every found in result {
    identical(db.payments.row(found.id), some(Private(found.client_id, found.payment)))
      and (client_id is none or client_id == found.client_id)
  }

  claim succeeds and every id: Text {
    if db.payments.row(id) is some(stored) and client_id == stored.owner {
      any found in result { found.id == id }
    }
  }

  ids = match client_id {
    some(id) => db.payments.all_with_key(it => it.client, id).keys()
    none => db.payments.all().keys()
  }

  ids.reversed().map(id => payment(db, user, id))
}

// The newest entry is first.
pub fn history(db: State, user: User, client_id: Str) -> List<(Text, Entry)> {
  claim every key: (Text, Text) {
    if key.0 == client_id and db.history.row(key) is some(stored) {
      any line in result {
        line.0 == key.1 and identical(Private(stored.owner, line.1), stored)
      }
    }
  }

  newest_first = db.history.all().under(client_id).reversed().to_list()
  newest_first.map(((key, stored)) => (copy key.1, copy open(user, stored)))
}
