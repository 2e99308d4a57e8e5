// The illustrator's clients, and the limit that she sets for each.
import calls { Edit, Seen }
import email { Email }
import fields
import server/backend { Tx, User }
import ../share/limit { Account }
import ../share/money { Amount, Money }
import ./access
import ./cards { Card }
import ./queue
import ./records { Client, Name, Title }
import ./roles { Role }
import ./spelling
import ./state { State }

pub data ClientDetails { name: Name, email: Email?, limit: Amount }

fn ClientDetails.new(client: Client) -> ClientDetails {
  ClientDetails { name: client.name, email: client.email, limit: client.limit }
}

fn ClientDetails.saved(self) -> Client { Client { name: @name, email: @email, limit: @limit } }

pub data ListedClient {
  key id: Text,
  name: Text,
  account: Account,
  unpaid: Money,
  room: Money,
  held_count: Int,
}

pub ListedClient is fields.Fields

export query list(user: User, db: State) -> List<ListedClient> {
  held = queue.board(user, db).held
  access.clients(db, user).map((id, client) => {
    account = access.account(db, user, id)
    ListedClient {
      id,
      name: client.name,
      account,
      unpaid: account.unpaid(),
      room: account.room(),
      held_count: held.count(card => card.client_id == id),
    }
  })
}

pub data CommissionPlan { key id: Text, title: Title, stages: List<Card> }

pub data ClientPage {
  id: Text,
  details: ClientDetails,
  account: Account,
  commissions: List<CommissionPlan>,  // newest first
  has_records: Bool,
}

export query one(user: User, db: State, id: Text) -> ClientPage {
  newest_first = access.commissions_of(db, user, id).reversed()
  ClientPage {
    id,
    details: ClientDetails(access.client(db, user, id)),
    account: access.account(db, user, id),
    commissions: newest_first.map(((commission_id, commission)) => CommissionPlan {
      id: commission_id,
      title: commission.title,
      stages: cards.for_stages(db, user, access.stages_of(db, user, commission_id)),
    }),
    has_records: has_records(db, user, id),
  }
}

export mutation add(user: User, edit db: State, edit tx: Tx, details: ClientDetails) -> Text {
  access.permit(tx, :plan)
  id = tx.new_id()
  check_name(db, user, id, details.name)
  db.clients.insert(id, details.saved())
  db.add_to_history(edit tx, id, :limit_set(details.limit))
  id
}

// A lower limit may hold the stages that are waiting. Those that have started go on.
export mutation update(
  user: User,
  edit db: State,
  edit tx: Tx,
  id: Text,
  change: Edit<ClientDetails>,
) -> ClientDetails {
  // An edit that leaves the name alone is accepted, whatever names are already saved.
  claim if old tx.role >= Role.illustrator.rank()
      and old db.clients.row(id) is some(was)
      and change.over(ClientDetails(was)) returns typed
      and typed.name == was.name {
    succeeds
  }

  // It saves what was typed, and a new limit never changes a stage.
  claim if succeeds and old db.clients.row(id) is some(was) {
    result == change.over(ClientDetails { name: was.name, email: was.email, limit: was.limit })
      and db.clients.row(id)
        == Client { name: result.name, email: result.email, limit: result.limit }
  }

  claim db.clients.differs_only_at(old db.clients, id) and identical(db.stages, old db.stages)

  access.permit(tx, :plan)
  client = access.client(db, user, id)
  details = change.over(ClientDetails(client))
  if details.name != client.name { check_name(db, user, id, details.name) }
  db.clients.put(id, details.saved())
  if details.limit != client.limit { db.add_to_history(edit tx, id, :limit_set(details.limit)) }
  details
}

// For a client who was added by mistake.
export mutation delete(
  user: User,
  edit db: State,
  edit tx: Tx,
  id: Text,
  seen: Seen<ClientDetails>,
) {
  access.permit(tx, :plan)
  client = access.client(db, user, id)
  seen.check_unchanged(ClientDetails(client))
  if has_records(db, user, id) {
    fail calls.invalid("{client.name} has commissions or payments, so can't be deleted.")
  }

  // They have no payments, so any line that isn't a limit is about work that had started.
  if access.history(db, user, id).any(((_, entry)) => entry.event is not :limit_set(_)) {
    fail calls.invalid(
      "{client.name} can't be deleted, since work for them has started before, and its history has to stay."
    )
  }

  db.clients.remove(id)
}

fn has_records(db: State, user: User, id: Str) -> Bool {
  not (access.commissions_of(db, user, id).is_empty() and access.payments(db, user, id).is_empty())
}

fn check_name(db: State, user: User, id: Str, name: Str) {
  claim if succeeds { not spelling.looks_blank(name) }
  claim if succeeds {
    every other_id: Text {
      if other_id != id and db.clients.row(other_id) is some(other) {
        not spelling.are_alike(other.name, name)
      }
    }
  }

  if spelling.looks_blank(name) {
    fail calls.invalid("Enter a name that can be seen.", field: "name")
  }

  // A client who was entered twice would have two limits, and their payments could go to either.
  for other_id, other in access.clients(db, user) {
    if other_id != id and spelling.are_alike(other.name, name) {
      fail calls.invalid("You already have a client called {other.name}.", field: "name")
    }
  }
}
