// The illustrator's clients, and the limit that she sets for each.
import calls
import email { Email }
import fields
import server/backend { Tx, User }
import ../share/money { Amount }
import ./access
import ./records { Client, Name }
import ./spelling
import ./state { State }

pub data ClientDetails { name: Name, email: Email?, limit: Amount }
pub data ListedClient { key id: Text, name: Text, limit: Amount }

pub ListedClient is fields.Fields

export query list(user: User, db: State) -> List<ListedClient> {
  access.clients(db, user)
    .map((id, client) => ListedClient { id, name: client.name, limit: client.limit })
}

export mutation add(user: User, edit db: State, edit tx: Tx, details: ClientDetails) -> Text {
  access.permit(tx, :plan)
  id = tx.new_id()
  check_name_is_free(db, user, id, details.name)
  db.clients.insert(id, Client { name: details.name, email: details.email, limit: details.limit })
  db.add_to_history(edit tx, id, :limit_set(details.limit))
  id
}

// A client who was entered twice would have two limits, and their payments could go to either.
fn check_name_is_free(db: State, user: User, id: Str, name: Str) {
  for other_id, other in access.clients(db, user) {
    if other_id != id and spelling.are_alike(other.name, name) {
      fail calls.invalid("You already have a client called {other.name}.", field: "name")
    }
  }
}
