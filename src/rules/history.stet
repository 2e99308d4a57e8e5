// The rules about what a change adds to a client's history.
part of rules

// The history is read on its client's page, so removing the client would hide it.
pub fn history_stays_readable(before: State, after: State) -> Bool {
  after.clients.all_changes(before.clients, (id, _, client) => {
    client is not none or has_only_limits(after, id)
  })
}

fn has_only_limits(db: State, client_id: Str) -> Bool {
  claim result == every key: (Text, Text) {
    if key.0 == client_id and db.history.row(key) is some(line) { sets_a_limit(line) }
  }

  db.history.all().under(client_id).to_list().all(((_, stored)) => sets_a_limit(stored))
}

fn sets_a_limit(stored: Private<Entry>) -> Bool {
  opened(stored) is some(entry) and entry.event is :limit_set(_)
}

pub fn history_is_signed(before: State, after: State, user_id: Str, now: Moment) -> Bool {
  after.history.all_changes(before.history, (_, _, added) => {
    stored = added else return true
    opened(stored) is some(entry) and entry.user_id == user_id and entry.at == now
  })
}

// A new client's limit counts as a change.
pub fn limits_leave_a_trail(before: State, after: State) -> Bool {
  after.clients.all_changes(before.clients, (id, was, changed) => {
    client = changed else return true
    was?.limit == client.limit or adds_line(before, after, id, :limit_set(client.limit))
  })
}

// ## Payments

pub fn payments_leave_a_trail(before: State, after: State) -> Bool {
  after.payments.all_changes(before.payments, (_, _, changed) => {
    stored = changed else return true
    has_new_entry(before, after, stored.owner)
  })
}

// Each client's line has the payment, and names the other. Another rule refuses a move that's only
// half made.
pub fn moves_leave_a_trail(before: State, after: State) -> Bool {
  claim if every id: Text {
    if before.payments.row(id) is some(left)
        and after.payments.row(id) is some(stored)
        and opened(stored)?.successor_id is some(successor_id)
        and after.payments.row(successor_id) is some(arrived) {
      left == stored or logs_move(before, after, left, arrived)
    }
  } {
    result
  }

  after.payments.all_changes(before.payments, (_, old_row, new_row) => {
    stored = new_row else return true
    successor_id = opened(stored)?.successor_id else return true
    saved = old_row else return true
    arrived = after.payments.get(successor_id) else return true
    logs_move(before, after, saved, arrived)
  })
}

pub fn logs_move(
  before: State,
  after: State,
  left: Private<Payment>,
  arrived: Private<Payment>,
) -> Bool {
  was = opened(left) else return false
  successor = opened(arrived) else return false
  from = after.clients.get(left.owner) else return false
  to = after.clients.get(arrived.owner) else return false
  adds_line(before, after, left.owner, :payment_moved_out(was, to.name))
    and adds_line(before, after, arrived.owner, :payment_moved_in(successor, from.name))
}

// ## Work

// The next rule only sees a stage as it leaves `:waiting`. This one sees any new override, so it
// doesn't rest on the rules that keep one off work that has already started.
pub fn overrides_leave_a_trail(before: State, after: State) -> Bool {
  after.stages.all_new_values(
    before.stages,
    stage => (stage.override, stage.client_id),
    ((override, client_id)) => override is none or has_new_entry(before, after, client_id),
  )
}

// This rule and the next three each ask for a line that names the stage, and says what became of
// it.
pub fn starts_leave_a_trail(before: State, after: State) -> Bool {
  claim if every id: Text {
    if after.stages.row(id) is some(stage) {
      before.stages.row(id) == stage or logs_start(before, after, stage)
    }
  } {
    result
  }

  after.stages.all_changes(before.stages, (_, old_stage, new_stage) => {
    stage = new_stage else return true
    if stage.status is :waiting { return true }
    if old_stage is some(was) and was.status is not :waiting { return true }
    logs_start(before, after, stage)
  })
}

pub fn logs_start(before: State, after: State, stage: Stage) -> Bool {
  title = logged_title(after, stage)
  start: Event = match stage.override {
    some(override) => :overridden(title, stage.fee, override.over_by)
    none => :started(title, stage.fee)
  }

  adds_line(before, after, stage.client_id, start)
}

pub fn deliveries_leave_a_trail(before: State, after: State) -> Bool {
  after.stages.all_changes(before.stages, (_, was, changed) => {
    stage = changed else return true
    if stage.status is not :delivered or was?.status is some(:delivered) { return true }
    adds_line(before, after, stage.client_id, :delivered(logged_title(after, stage)))
  })
}

pub fn undoings_leave_a_trail(before: State, after: State) -> Bool {
  after.stages.all_changes(before.stages, (_, old_stage, new_stage) => {
    was = old_stage else return true
    stage = new_stage else return true
    undoes_delivery = was.status is :delivered and stage.status is not :delivered
    undoes_start = was.status is not :waiting and stage.status is :waiting
    title = logged_title(before, was)
    (not undoes_delivery or adds_line(before, after, was.client_id, :reopened(title)))
      and (not undoes_start or adds_line(before, after, was.client_id, :put_back(title)))
  })
}

pub fn fees_leave_a_trail(before: State, after: State) -> Bool {
  claim if every id: Text {
    if before.stages.row(id) is some(was) and after.stages.row(id) is some(stage) {
      was.status is :waiting
        or stage.status is :waiting
        or stage.fee == was.fee
        or logs_new_fee(before, after, was, stage.fee)
    }
  } {
    result
  }

  after.stages.all_changes(before.stages, (_, old_stage, new_stage) => {
    was = old_stage else return true
    stage = new_stage else return true
    if was.status is :waiting or stage.status is :waiting or stage.fee == was.fee { return true }
    logs_new_fee(before, after, was, stage.fee)
  })
}

pub fn logs_new_fee(before: State, after: State, was: Stage, fee: Amount) -> Bool {
  adds_line(before, after, was.client_id, :fee_changed(logged_title(before, was), was.fee, fee))
}

// Another rule refuses a stage that has no commission.
fn logged_title(db: State, stage: Stage) -> Text {
  commission = db.commissions.get(stage.commission_id) else return stage.title
  "{stage.title} ({commission.title})"
}

// ## Finding a new line

pub fn has_new_entry(before: State, after: State, client_id: Str) -> Bool {
  after.history.count_under(client_id) > before.history.count_under(client_id)
}

pub fn adds_line(before: State, after: State, client_id: Str, event: Event) -> Bool {
  claim result == any key: (Text, Text) {
    key.0 == client_id
      and before.history.row(key) is none
      and after.history.row(key) is some(line)
      and says(line, event)
  }

  after.history.all().under(client_id).keys().any(key => {
    not before.history.has(key) and after.history.get(key) is some(stored) and says(stored, event)
  })
}

fn says(stored: Private<Entry>, event: Event) -> Bool {
  opened(stored) is some(entry) and entry.event == event
}
