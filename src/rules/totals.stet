// The rules that keep a client's totals right, and each row's client and commission in place.
part of rules

pub fn fees_add_up(before: State, after: State) -> Bool {
  in_progress_adds_up = after.stages.totals_match(
    before.stages,
    key: stage => stage.client_id,
    amount: stage => if stage.status is :started { stage.fee.units } else { 0 },
    totals: after.totals,
    totals_before: before.totals,
    total: totals => totals.in_progress.units,
  )
  delivered_adds_up = after.stages.totals_match(
    before.stages,
    key: stage => stage.client_id,
    amount: stage => if stage.status is :delivered { stage.fee.units } else { 0 },
    totals: after.totals,
    totals_before: before.totals,
    total: totals => totals.delivered.units,
  )

  in_progress_adds_up and delivered_adds_up
}

pub fn payments_add_up(before: State, after: State) -> Bool {
  after.payments.totals_match(
    before.payments,
    key: stored => stored.owner,
    amount: stored => cents_credited(stored),
    totals: after.totals,
    totals_before: before.totals,
    total: totals => totals.paid.units,
  )
}

// A reference can be broken from either end, so each is tested from both.
pub fn has_no_orphans(before: State, after: State) -> Bool {
  State { clients, commissions, stages, payments, .. } = after
  commissions.all_new_values(before.commissions, row => row.client_id, id => clients.has(id))
    and clients.all_changes(before.clients, (id, _, client) => {
      client is not none
        or (commissions.count_by(it => it.client, id) == 0
          and payments.count_by(it => it.client, id) == 0)
    })
    and payments.all_new_values(before.payments, stored => stored.owner, id => clients.has(id))
    and stages.all_new_values(
      before.stages,
      stage => (stage.commission_id, stage.client_id),
      ((commission_id, client_id)) => commissions.get(commission_id)?.client_id == client_id,
    )
    and commissions.all_changes(before.commissions, (id, was, commission) => {
      was is none
        or commission?.client_id == was?.client_id
        or stages.count_by(it => it.commission, id) == 0
    })
}

// ## For the prover alone

// The queue and the limit are worked out from the totals, so they're only right if this is.
pub spec fn totals_are_sums(db: State) -> Bool {
  every client_id: Text {
    totals = db.totals.row(client_id) else Totals {}
    totals.in_progress.units == sum_of_fees(db, client_id, :started)
      and totals.delivered.units == sum_of_fees(db, client_id, :delivered)
      and totals.paid.units == sum_of_payments(db, client_id)
  }
}

pub spec fn sum_of_fees(db: State, client_id: Str, status: Status) -> Int {
  db.stages.sum(stage => if stage.client_id == client_id and stage.status == status {
    stage.fee.units
  } else {
    0
  })
}

pub spec fn sum_of_payments(db: State, client_id: Str) -> Int {
  db.payments.sum(stored => if stored.owner == client_id { cents_credited(stored) } else { 0 })
}

pub proof fn a_new_studio_adds_up() { claim totals_are_sums(State {}) }
