// Signing in, and a person's own account. Nobody joins by themselves: people.stet invites them.
import calls { Edit }
import server/backend { Password, Session, Tx, User }
import ./access
import ./records { Name }
import ./spelling
import ./state { database, State }

pub fn name_of(db: State, user_id: Str) -> Name { db.names.get(user_id) else "Someone" }

// A server that's started with no settings has nobody who can sign in, and its first screen says
// so.
export query has_anyone(db: State) -> Bool by anyone { db.names.size() > 0 }

// That's the only query that a visitor can call, and it says the same if the books are all empty.
pub fn visitors_learn_nothing_of_the_books(db: State) -> Bool fails nothing {
  claim result

  with_books = has_anyone(db) catch _ { return false }
  without = has_anyone(State { names: copy db.names }) catch _ { return false }
  with_books == without
}

export query my_name(user: User, db: State) -> Name { db.names.get(user.id) else "Someone" }

export mutation rename(user: User, edit db: State, edit tx: Tx, name: Edit<Name>) -> Name {
  change_name(edit db, tx, user.id, name)
}

pub fn change_name(edit db: State, tx: Tx, user_id: Str, change: Edit<Name>) -> Name {
  access.permit(tx, :rename)
  saved = db.names.get(user_id) else fail calls.not_found("That person isn't in the studio.")
  name = change.over(saved)
  check_name(db, user_id, name)
  db.names.put(user_id, name)
  name
}

pub fn check_name(db: State, user_id: Str, name: Str) {
  if name_refusal(db, user_id, name) is some(why) { fail calls.invalid(why) }
}

// The history shows people by name, so nobody may go without one, or pass as someone else.
pub fn name_refusal(db: State, user_id: Str, name: Str) -> Text? {
  if spelling.looks_blank(name) { return "Enter a name that can be seen." }
  everyone = db.names.all().to_list()
  is_taken = everyone.any(((id, other)) => id != user_id and spelling.are_alike(other, name))
  if is_taken { "Someone else in the studio has that name." } else { none }
}

export mutation sign_in(edit session: Session, email: Text, password: Password) by anyone {
  safe to repeat

  backend.sign_in(edit session, email, password, database)
}

export mutation change_password(
  edit session: Session,
  user: User,
  old_password: Password,
  new_password: Password,
) {
  backend.change_password(edit session, user, old_password, new_password, database, (_, _) => {})
}
