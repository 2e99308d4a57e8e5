// The rules about the names of people and clients.
part of rules

// If this were on the type, one such name from an earlier release would keep the server from
// starting.
pub fn names_can_be_seen(before: State, after: State) -> Bool {
  after.names.all_new_values(
    before.names,
    name => copy name,
    name => not spelling.looks_blank(name),
  )
    and after.clients.all_new_values(
      before.clients,
      client => client.name,
      name => not spelling.looks_blank(name),
    )
}

pub fn people_are_told_apart(before: State, after: State) -> Bool {
  after.names.all_changes(before.names, (id, _, changed) => {
    name = changed else return true
    everyone = after.names.all().to_list()
    everyone.all(((other_id, other)) => other_id == id or not spelling.are_alike(other, name))
  })
}

// A client who was entered twice would have two limits. An earlier release may have saved two names
// that are alike, so only a new name is compared.
pub fn clients_are_told_apart(before: State, after: State) -> Bool {
  after.clients.all_changes(before.clients, (id, was, changed) => {
    client = changed else return true
    if was is some(saved) and saved.name == client.name { return true }
    is_only_client_called(after, id, client.name)
  })
}

fn is_only_client_called(db: State, id: Str, name: Str) -> Bool {
  claim result == every other_id: Text {
    if other_id != id and db.clients.row(other_id) is some(other) {
      not spelling.are_alike(other.name, name)
    }
  }

  everyone = db.clients.all().to_list()
  everyone.all(((other_id, other)) => other_id == id or not spelling.are_alike(other.name, name))
}
