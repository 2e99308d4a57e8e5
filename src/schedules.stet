// The clients' payment schedules. These are all queries, so looking at one changes nothing.
import fields
import time
import server/backend { User }
import ../share/limit { Account }
import ../share/money { Money }
import ../share/schedule { FinishedCommission, Installment, Schedule, WaitingStage }
import ./access
import ./cards { Card }
import ./fee_sums
import ./queue
import ./records { Stage, Totals }
import ./rules
import ./state { State }

export query of_client(user: User, db: State, client_id: Text) -> Schedule {
  claim if db.clients.row(client_id) is not none and queue.can_show_all(db) { succeeds }
  claim if succeeds { has_their_rows(db, client_id, result) }
  claim if succeeds { is_last_due(db, client_id, result.balance_date) }
  claim if succeeds {
    listed = result.all_finished.map(line => line.commission)
    lists_finished(db, client_id, listed) and schedule.finished_are_sorted(listed)
  }

  claim if succeeds {
    schedule.takes_out_each(
      result.all_finished, result.account.paid, result.balance, result.balance_date,
    )
  }

  // It adds up to exactly their fees, less what they've paid.
  claim if succeeds and rules.totals_are_sums(db) {
    schedule.total_cents(result) == all_fees(db, client_id) - rules.sum_of_payments(db, client_id)
  }

  account = access.account(db, user, client_id)
  stages = access.stages_of_client(db, user, client_id)
  finished = finished_commissions(db, user, client_id)
  Schedule(account, waiting_stages(db, user, stages), finished, last_due(stages))
}

fn last_due(stages: [(Text, Stage)]) -> time.Date? { stages.map(((_, stage)) => stage.due).max() }

fn finished_commissions(db: State, user: User, client_id: Str) -> List<FinishedCommission> {
  claim lists_finished(db, client_id, result)
  claim schedule.finished_go_by_id(result)

  access.commissions_of(db, user, client_id)
    .filter_map(((id, commission)) => { as_finished(db, user, id, commission.title) })
}

fn as_finished(db: State, user: User, id: Str, title: Str) -> FinishedCommission? {
  claim (result is not none) == is_finished(db, id)
  claim if result is some(it) { it.id == id and it.title == title and sums_up(db, it) }

  stages = access.stages_of(db, user, id)
  if stages.any(((_, stage)) => stage.status is not :delivered) { return none }
  date = try last_due(stages)
  FinishedCommission {
    id,
    title,
    date,
    fees: Money.units(stages.sum(((_, stage)) => stage.fee.units)),
  }
}

fn waiting_stages(db: State, user: User, stages: [(Text, Stage)]) -> List<WaitingStage> {
  claim if every (_, stage) in stages { cards.can_show(db, stage) } { succeeds }
  claim if succeeds {
    every listed in result {
      any (id, stage) in stages { listed.id == id and describes(listed, stage) }
    }
  }

  claim if succeeds {
    every (id, stage) in stages {
      if stage.status is :waiting {
        any listed in result { listed.id == id }
      }
    }
  }

  claim if succeeds and every j in 0..stages.size {
    every i in 0..j { stages[i].0 < stages[j].0 }
  } {
    schedule.stages_go_by_id(result)
  }

  claim if succeeds {
    result.sum(it => it.fee.units)
      == stages.sum(((_, stage)) => if stage.status is :waiting { stage.fee.units } else { 0 })
  }

  stages
    .filter(((_, stage)) => stage.status is :waiting)
    .map(((id, stage)) => waiting_stage(db, user, id, stage))
}

fn waiting_stage(db: State, user: User, id: Str, stage: Stage) -> WaitingStage {
  WaitingStage {
    id,
    title: stage.title,
    commission: access.commission(db, user, stage.commission_id).title,
    fee: stage.fee,
    due: stage.due,
    planned_start: stage.planned_start,
  }
}

// The queue's held stages, and their clients' schedules by id. They come in one reply, so that each
// stage is in its schedule.
pub data Chase { held: List<Card>, schedules: Map<Text, Schedule> }

export query to_chase(user: User, db: State) -> Chase {
  claim if queue.can_show_all(db) { succeeds }
  claim if succeeds { queue.is_lane(db, :held, result.held) }
  claim if succeeds {
    every card in result.held {
      result.schedules.get(card.client_id) is some(theirs)
        and has_their_rows(db, card.client_id, theirs)
    }
  }

  held = queue.board(user, db).held
  var schedules = Map<Text, Schedule>()
  for done, card in held {
    invariant every i in 0..done { schedules.has(held[i].client_id) }
    invariant every client_id, theirs in schedules { has_their_rows(db, client_id, theirs) }

    if not schedules.has(card.client_id) {
      schedules[card.client_id] = of_client(user, db, card.client_id)
    }
  }

  Chase { held, schedules }
}

pub data Upcoming { client_id: Text, client: Text, installment: Installment }

pub Upcoming is fields.Fields

// By date, then in the order that clients were added, and then in their schedule's order. The page
// groups them, since only it knows the reader's today.
export query coming_up(user: User, db: State) -> List<Upcoming> {
  claim if succeeds {
    every row in result { row.installment.amount > 0 }
  }

  claim if succeeds {
    every i in 1..result.size { result[i - 1].installment.date <= result[i].installment.date }
  }

  var all = List<Upcoming>()
  for client_id, client in access.clients(db, user) {
    to_pay = of_client(user, db, client_id).to_pay()
    all.append(to_pay.map(installment => Upcoming { client_id, client: client.name, installment }))
  }

  all.sorted_by(row => row.installment.date)
}

// ## For the claims above

spec fn has_their_rows(db: State, client_id: Str, theirs: Schedule) -> Bool {
  lists_waiting_stages(db, client_id, theirs.rows.map(row => row.stage))
    and is_their_account(db, client_id, theirs.account)
    and schedule.lets_each_start(theirs.account, theirs.rows)
}

spec fn lists_waiting_stages(db: State, client_id: Str, listed: [WaitingStage]) -> Bool {
  has_no_others = every it in listed {
    db.stages.row(it.id) is some(stage) and stage.client_id == client_id and describes(it, stage)
  }

  misses_none = every id: Text {
    if db.stages.row(id) is some(stage)
        and stage.client_id == client_id
        and stage.status is :waiting {
      any it in listed { it.id == id }
    }
  }

  has_no_others and misses_none and schedule.stages_are_sorted(listed)
}

spec fn describes(listed: WaitingStage, stage: Stage) -> Bool {
  stage.status is :waiting
    and (listed.fee, listed.due, listed.planned_start)
      == (stage.fee, stage.due, stage.planned_start)
    and listed.title == stage.title
}

spec fn lists_finished(db: State, client_id: Str, listed: [FinishedCommission]) -> Bool {
  has_no_others = every it in listed {
    db.commissions.row(it.id) is some(commission)
      and commission.client_id == client_id
      and it.title == commission.title
      and is_finished(db, it.id)
      and sums_up(db, it)
  }

  misses_none = every id: Text {
    if db.commissions.row(id)?.client_id == client_id and is_finished(db, id) {
      any it in listed { it.id == id }
    }
  }

  has_no_others and misses_none
}

spec fn is_finished(db: State, commission_id: Str) -> Bool {
  opaque

  has_stages = any id: Text { db.stages.row(id)?.commission_id == commission_id }
  has_stages and every id: Text {
    if db.stages.row(id) is some(stage) and stage.commission_id == commission_id {
      stage.status is :delivered
    }
  }
}

// It has its stages' fees, and the latest of their due dates.
spec fn sums_up(db: State, it: FinishedCommission) -> Bool {
  opaque

  none_is_later = every id: Text {
    if db.stages.row(id) is some(stage) and stage.commission_id == it.id { stage.due <= it.date }
  }

  is_one_of_its = any id: Text {
    db.stages.row(id) is some(stage) and stage.commission_id == it.id and stage.due == it.date
  }

  none_is_later and is_one_of_its and it.fees.units == fee_sums.of_commission(db, it.id)
}

spec fn is_their_account(db: State, client_id: Str, account: Account) -> Bool {
  totals = db.totals.row(client_id) else Totals {}
  Totals { in_progress, delivered, paid } = totals
  db.clients.row(client_id) is some(client)
    and account == Account { limit: client.limit, in_progress, delivered, paid }
}

spec fn is_last_due(db: State, client_id: Str, date: time.Date?) -> Bool {
  none_is_later = every id: Text {
    if db.stages.row(id) is some(stage) and stage.client_id == client_id {
      date is some(last) and stage.due <= last
    }
  }

  is_one_of_theirs = any id: Text {
    db.stages.row(id) is some(stage) and stage.client_id == client_id and date == stage.due
  }

  none_is_later and (date is none or is_one_of_theirs)
}

spec fn all_fees(db: State, client_id: Str) -> Int {
  fee_sums.waiting(db, client_id)
    + rules.sum_of_fees(db, client_id, :started)
    + rules.sum_of_fees(db, client_id, :delivered)
}
