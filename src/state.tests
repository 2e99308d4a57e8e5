// These tests break each rule on purpose. The mutations never do, so nothing else would notice if
// one were weakened.

fn sample_state() -> State {
  var sample = State {}
  sample.clients.insert("fox", Client { name: "Fox", email: none, limit: 1000 })
  sample
}

// Returns the name of the rule that this edit breaks, or "" if it's allowed. Each person's id is
// the name of their role.
fn broken_by(role: Role, make_edit: fn(edit State)) -> Text {
  before = sample_state()
  var after = copy before, tx = saved_state.fake_tx(role.name, Moment.epoch(), role.rank())
  make_edit(edit after)
  saved_state.run_rules(before, after, edit tx)
  if tx.broken_rule is some(rule) { "{rule.text()}" } else { "" }
}

test "only the illustrator names someone else" {
  expect broken_by(:viewer, db => db.names.put("viewer", "Val")) == ""
  expect broken_by(:illustrator, db => db.names.put("viewer", "Val")) == ""
  expect broken_by(:bookkeeper, db => db.names.put("viewer", "Val")).contains("names someone else")
}

test "only the illustrator changes a client or their limit" {
  trusted = Client { name: "Fox", email: none, limit: 9000 }
  expect broken_by(:illustrator, db => db.clients.put("fox", trusted)) == ""
  expect broken_by(each(:bookkeeper, :viewer), db => db.clients.put("fox", trusted))
    .contains("changes a client")
}
