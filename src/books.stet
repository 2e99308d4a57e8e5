// The edits that keep a client's totals and history in step with their stages and payments.
part of state

pub fn State.totals_of(self, client_id: Str) -> Totals { @totals.get(client_id) else Totals {} }

// Saves a stage, and moves its fee among its client's totals to match.
pub fn State.put_stage(edit self, id: Str, take stage: Stage) {
  if @stages.get(id) is some(was) { @count_fee(was, -was.fee) }
  @count_fee(stage, stage.fee)
  @stages.put(id, stage)
}

fn State.count_fee(edit self, stage: Stage, change: Money) {
  var totals = @totals_of(stage.client_id)
  match stage.status {
    :waiting => return
    :started => totals.in_progress += change
    :delivered => totals.delivered += change
  }

  @totals.put(stage.client_id, totals)
}

pub fn State.add_payment(edit self, client_id: Str, id: Str, take payment: Payment) {
  @count_payment(client_id, payment.credit())
  @payments.insert(id, Private(client_id, payment))
}

pub fn State.replace_payment(
  edit self,
  client_id: Str,
  id: Str,
  was: Payment,
  take payment: Payment,
) {
  // `was` has to be the row that's saved, since only the rules and access.stet can look inside it.
  spec was_saved = identical(old @payments.row(id), some(Private(client_id, was)))
  claim if was_saved and rules.totals_are_sums(old self) { rules.totals_are_sums(self) }
  claim if was_saved { rules.payments_add_up(old self, self) }

  @count_payment(client_id, payment.credit() - was.credit())
  @payments.put(id, Private(client_id, payment))
}

fn State.count_payment(edit self, client_id: Str, change: Money) {
  var totals = @totals_of(client_id)
  totals.paid += change
  @totals.put(client_id, totals)
}

pub fn State.add_to_history(
  edit self,
  edit tx: saved_state.Tx,
  client_id: Str,
  take event: Event,
  reason: Note = "",
) {
  entry = Entry { at: tx.now, user_id: tx.user_id, event, reason }
  @history.insert((client_id, tx.new_id()), Private(client_id, entry))
}
