// A client's payment schedule. It's only a forecast, so it's worked out whenever it's shown, and
// nothing that starts or holds a stage reads it. The page uses this to try out a new commission.
import fields
import time
import ./limit { Account }
import ./money { Amount, Money }

pub data WaitingStage {
  id: Text,
  title: Text,
  commission: Text,
  fee: Amount,
  due: time.Date,
  planned_start: time.Date?,
}

pub WaitingStage is fields.Fields

pub fn WaitingStage.date(self) -> time.Date { @planned_start else @due }

// `payment` lets the stage start once those above it have been paid for and started.
pub data Row { stage: WaitingStage, payment: Money, running_total: Money }

pub Row is fields.Fields

pub data Schedule {
  account: Account,  // as it stands before any of the rows
  rows: List<Row>,
  balance: Money,            // negative for a credit
  balance_date: time.Date?,  // none if the client has no stages
}

// `waiting` is in the order of adding. `last_due` is the latest due date of any of the client's
// stages, including those that have started.
pub fn Schedule.new(account: Account, waiting: [WaitingStage], last_due: time.Date?) -> Schedule {
  claim result.account == account and result.balance_date == last_due
  claim is_permutation(result.rows.map(row => row.stage), waiting)
  claim if are_in_order_of_id(waiting) { are_in_turn(result.rows.map(row => row.stage)) }
  claim lets_each_start(account, result.rows)

  // Nobody is asked for more or less than they owe.
  spec fees = account.in_progress.units + account.delivered.units + waiting.sum(it => it.fee.units)
  claim result.rows.sum(row => row.payment.units) + result.balance.units
    == fees - account.paid.units

  var rows = List<Row>(), so_far = copy account
  in_turn = sorted_by_date(waiting)
  for done, stage in in_turn {
    invariant rows.map(row => row.stage) == in_turn[..done]
    invariant so_far.limit == account.limit and so_far.delivered == account.delivered
    invariant so_far.in_progress.units
      == account.in_progress.units + rows.sum(row => row.stage.fee.units)
    invariant so_far.paid.units == account.paid.units + rows.sum(row => row.payment.units)
    invariant so_far.paid == account.paid
      or (so_far.paid > account.paid
        and so_far.in_progress.units + so_far.delivered.units - so_far.paid.units
          == so_far.limit.units)
    invariant lets_each_start(account, rows)

    payment = so_far.payment_to_release(stage.fee)
    so_far.paid += payment
    so_far.in_progress += stage.fee
    rows.push(Row { stage, payment, running_total: so_far.paid - account.paid })
  }

  prove rows.sum(row => row.stage.fee.units) == in_turn.sum(it => it.fee.units)
  proof permutation_sum(in_turn, waiting, it => it.fee.units)
  Schedule { account, rows, balance: so_far.unpaid(), balance_date: last_due }
}

fn sorted_by_date(waiting: [WaitingStage]) -> List<WaitingStage> {
  claim is_permutation(result, waiting)
  claim if are_in_order_of_id(waiting) { are_in_turn(result) }

  waiting.sorted_by(it => (it.date(), it.due))
}

// The schedule as it would be once these stages had been added, in this order.
pub fn Schedule.after_adding(self, added: [WaitingStage]) -> Schedule {
  var due_dates = added.map(stage => stage.due)
  if @balance_date is some(last_due) { due_dates.push(last_due) }

  // The rows aren't in the order of adding, but those with the same dates are.
  Schedule(@account, @rows.map(row => copy row.stage) + added, due_dates.max())
}

// A sum to ask the client for. It's for a stage, or else it's their balance.
pub data Installment { date: time.Date, amount: Money, stage: WaitingStage? }

pub Installment is fields.Fields

// The payments and the balance that are above zero, in the schedule's order.
pub fn Schedule.to_pay(self) -> List<Installment> {
  claim every it in result { it.amount > 0 }
  claim if every row in @rows { row.payment >= 0 } {
    result.sum(it => it.amount.units)
      == @rows.sum(row => row.payment.units) + max(@balance.units, 0)
  }

  var to_pay = installments(@rows)
  if @balance > 0 {
    date = @balance_date else panic("a client who owes something has a stage")
    to_pay.push(Installment { date, amount: @balance, stage: none })
  }

  to_pay
}

// The payments that make up a waiting stage's running total.
pub fn Schedule.to_pay_through(self, stage_id: Str) -> List<Installment> {
  claim if lets_each_start(@account, @rows) {
    any row in @rows {
      row.stage.id == stage_id and result.sum(it => it.amount.units) == row.running_total.units
    }
  }

  at = @rows.find_where(row => row.stage.id == stage_id) else panic("that stage isn't waiting")
  installments(@rows[..at + 1])
}

fn installments(rows: [Row]) -> List<Installment> {
  claim every it in result { it.amount > 0 }
  claim if every row in rows { row.payment >= 0 } {
    result.sum(it => it.amount.units) == rows.sum(row => row.payment.units)
  }

  rows
    .filter(row => row.payment > 0)
    .map(row => Installment { date: row.stage.date(), amount: row.payment, stage: row.stage })
}

// ## What a schedule has to say
// These come from the rules in NOTES.md, and share nothing with the code above.

// A running total is enough for its stage in its turn, and a cent less isn't.
pub spec fn lets_each_start(account: Account, rows: [Row]) -> Bool {
  every i in 0..rows.size {
    total = rows[i].running_total.units
    rows[i].payment >= 0
      and total == rows[..i + 1].sum(row => row.payment.units)
      and fits_in_turn(account, rows[..i + 1], total)
      and (total == 0 or not fits_in_turn(account, rows[..i + 1], total - 1))
  }
}

// Whether the last of these stages could start after the others, with this much more paid.
spec fn fits_in_turn(account: Account, rows: [Row], more_cents: Int) -> Bool {
  Account { limit, in_progress, delivered, paid } = account
  fees = rows.sum(row => row.stage.fee.units) + in_progress.units + delivered.units
  fees - (paid.units + more_cents) <= limit.units
}

// This is strict, so no stage comes twice. An id sorts after those that were made before it.
pub spec fn are_in_turn(stages: [WaitingStage]) -> Bool {
  every j in 0..stages.size {
    every i in 0..j {
      (a, b) = (stages[i], stages[j])
      (a.planned_start else a.due, a.due, a.id) < (b.planned_start else b.due, b.due, b.id)
    }
  }
}

pub spec fn are_in_order_of_id(stages: [WaitingStage]) -> Bool {
  every j in 0..stages.size {
    every i in 0..j { stages[i].id < stages[j].id }
  }
}

// So a reminder that asks for a running total always asks for enough to release its stage.
pub proof fn running_total_releases_its_stage(account: Account, rows: [Row], at: Int) {
  claim if lets_each_start(account, rows) and 0 <= at < rows.size {
    rows[at].running_total >= account.payment_to_release(rows[at].stage.fee)
  }
}
