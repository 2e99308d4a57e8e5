// Who may see and do what. Queries and mutations get their rows from these functions, and don't
// test the caller themselves. Everyone whom the illustrator has invited may read all of her books,
// so a function that reads only asks for a `User`.
import calls
import server/backend { Tx, User }
import ../share/limit { Account }
import ./records { Client, Commission, Stage, Totals }
import ./roles { Role }
import ./state { State }

pub table Action | refusal: Str {
  plan           | "Only the illustrator can change clients, limits and commissions."
  work           | "Only the illustrator can start or deliver a stage."
  override       | "Only the illustrator can override a hold."
  record         | "Only the bookkeeper or the illustrator can record or correct a payment."
  manage         | "Only the illustrator can change the studio's settings."
}

table may(role: Role, action: Action) -> Bool {
  :illustrator | _       => true
  :bookkeeper  | :record => true
  _            | _       => false
}

// The page offers just these.
pub fn allowed(user: User) -> List<Action> {
  Action.all.filter(action => may(roles.with_rank(user.role), action))
}

// Each mutation begins with this. It reads the role from `tx`, as `State.rules` does.
pub fn permit(tx: Tx, action: Action) {
  if not may(roles.with_rank(tx.role), action) { fail calls.forbidden(action.refusal) }
}

// ## Clients

pub fn clients(db: State, _user: User) -> Map<Text, Client> { db.clients.all().to_map() }

pub fn client(db: State, _user: User, id: Str) -> Client {
  db.clients.get(id) else fail calls.not_found("That client doesn't exist, or has been deleted.")
}

pub fn account(db: State, user: User, client_id: Str) -> Account {
  Totals { in_progress, delivered, paid } = db.totals_of(client_id)
  Account { limit: client(db, user, client_id).limit, in_progress, delivered, paid }
}

// ## Commissions and stages

pub fn commission(db: State, _user: User, id: Str) -> Commission {
  db.commissions.get(id) else fail calls.not_found("That commission has been deleted.")
}

pub fn stage(db: State, _user: User, id: Str) -> Stage {
  db.stages.get(id) else fail calls.not_found("That stage has been deleted.")
}

// In the order that they're due.
pub fn stages_of(db: State, _user: User, commission_id: Str) -> List<(Text, Stage)> {
  db.stages
    .all_with_key(it => it.commission, commission_id)
    .to_list()
    .sorted_by(((_, row)) => row.due)
}

// In the order that they're due. Of those that are due on one day, the first to be added is first.
pub fn undelivered_stages(db: State, _user: User) -> List<(Text, Stage)> {
  db.stages.all_by(it => it.undelivered).to_list()
}
