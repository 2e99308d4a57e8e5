// The edits that keep a client's totals and history in step with their stages and payments.
part of state

pub fn State.totals_of(self, client_id: Str) -> Totals { @totals.get(client_id) else Totals {} }

// Saves a stage, and counts its fee in the client's total for its status.
pub fn State.put_stage(edit self, id: Str, take stage: Stage) {
  if @stages.get(id) is some(was) { @count_fee(was, -was.fee) }
  @count_fee(stage, stage.fee)
  @stages.put(id, stage)
}

fn State.count_fee(edit self, stage: Stage, change: Money) {
  var totals = @totals_of(stage.client_id)
  match stage.status {
    :waiting => return
    :started => totals.in_progress += change
    :delivered => totals.delivered += change
  }

  @totals.put(stage.client_id, totals)
}

pub fn State.add_payment(edit self, client_id: Str, id: Str, take payment: Payment) {
  @count_payment(client_id, payment.credit())
  @payments.insert(id, Private(client_id, payment))
}

pub fn State.replace_payment(
  edit self,
  client_id: Str,
  id: Str,
  was: Payment,
  take payment: Payment,
) {
  // `was` has to be the row that's saved, since only the rules and access.stet can look inside it.
  spec was_saved = identical(old @payments.row(id), some(Private(client_id, was)))
  claim if was_saved and rules.totals_are_sums(old self) { rules.totals_are_sums(self) }
  claim if was_saved { rules.payments_add_up(old self, self) }

  @count_payment(client_id, payment.credit() - was.credit())
  @payments.put(id, Private(client_id, payment))
}

// Voids the payment `was`, and gives `to_id` its successor.
pub fn State.move_payment(
  edit self,
  from_id: Str,
  id: Str,
  was: Payment,
  to_id: Str,
  successor_id: Str,
  successor: Payment,
) {
  proved require identical(@payments.row(id), some(Private(from_id, was)))
  proved require from_id != to_id and not was.is_void and not successor.is_void
  proved require successor.amount == was.amount
  claim identical(self, State { ..old self, payments: @payments, totals: @totals })
  claim old @payments.row(successor_id) is none
  claim identical(
    @payments.row(id),
    some(Private(from_id, Payment { ..was, is_void: true, successor_id })),
  )
  claim identical(@payments.row(successor_id), some(Private(to_id, successor)))
  claim move_specs.other_payments_stay(old self, self, id, successor_id)
  claim if rules.totals_are_sums(old self) { rules.totals_are_sums(self) }
  claim rules.payments_add_up(old self, self)
  claim move_specs.shifts_paid(old self, self, from_id, to_id, was.amount.units)

  @replace_payment(from_id, id, was, Payment { ..was, is_void: true, successor_id })
  @add_payment(to_id, successor_id, successor)
}

fn State.count_payment(edit self, client_id: Str, change: Money) {
  var totals = @totals_of(client_id)
  totals.paid += change
  @totals.put(client_id, totals)
}

pub fn State.add_to_history(
  edit self,
  edit tx: saved_state.Tx,
  client_id: Str,
  take event: Event,
  reason: Note = "",
) {
  entry = Entry { at: tx.now, user_id: tx.user_id, event, reason }
  @history.insert((client_id, tx.new_id()), Private(client_id, entry))
}

// Adds a line for each of a move's two clients. The proof has to take them one at a time.
pub fn State.log_move(
  edit self,
  edit tx: saved_state.Tx,
  from_id: Str,
  went: Event,
  to_id: Str,
  came: Event,
  reason: Note,
) {
  proved require from_id != to_id
  claim identical(self, State { ..old self, history: @history })
  claim rules.adds_line(old self, self, from_id, went)
  claim rules.adds_line(old self, self, to_id, came)
  claim rules.has_new_entry(old self, self, from_id)
  claim rules.has_new_entry(old self, self, to_id)
  claim move_specs.new_lines_give(old self, self, old tx.user_id, old tx.now, reason)
  claim every key: (Text, Text) {
    old @history.row(key) is none or identical(@history.row(key), old @history.row(key))
  }

  @add_to_history(edit tx, from_id, went, reason: reason)
  prove rules.adds_line(old self, self, from_id, went)
  prove rules.has_new_entry(old self, self, from_id)
  prove move_specs.new_lines_give(old self, self, old tx.user_id, old tx.now, reason)
  spec between = self
  @add_to_history(edit tx, to_id, came, reason: reason)
  prove rules.adds_line(between, self, to_id, came)
  prove rules.has_new_entry(between, self, to_id)
  prove move_specs.new_lines_give(between, self, old tx.user_id, old tx.now, reason)
}
