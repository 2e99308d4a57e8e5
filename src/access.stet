// Who may see and do what. Queries and mutations get their rows from these functions, and don't
// test the caller themselves. Everyone whom the illustrator has invited may read all of her books,
// so a function that reads only asks for a `User`.
import calls
import server/backend { Tx, User }
import ./records { Client }
import ./roles { Role }
import ./state { State }

pub table Action | refusal: Str {
  plan           | "Only the illustrator can change clients, limits and commissions."
  work           | "Only the illustrator can start or deliver a stage."
  override       | "Only the illustrator can override a hold."
  record         | "Only the bookkeeper or the illustrator can record or correct a payment."
  manage         | "Only the illustrator can change the studio's settings."
}

table may(role: Role, action: Action) -> Bool {
  :illustrator | _       => true
  :bookkeeper  | :record => true
  _            | _       => false
}

// The page offers just these.
pub fn allowed(user: User) -> List<Action> {
  Action.all.filter(action => may(roles.with_rank(user.role), action))
}

// Each mutation begins with this. It reads the role from `tx`, as `State.rules` does.
pub fn permit(tx: Tx, action: Action) {
  if not may(roles.with_rank(tx.role), action) { fail calls.forbidden(action.refusal) }
}

// ## Clients

pub fn clients(db: State, _user: User) -> Map<Text, Client> { db.clients.all().to_map() }
