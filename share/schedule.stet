// A client's payment schedule. It's only a forecast, so it's worked out whenever it's shown, and
// nothing that starts or holds a stage reads it. The page uses this to try out a new commission.
import fields
import json { Json }
import time
import ./limit { Account }
import ./money { Amount, Money }

pub data WaitingStage {
  id: Text,
  title: Text,
  commission: Text,
  fee: Amount,
  due: time.Date,
  planned_start: time.Date?,
}

pub WaitingStage is fields.Fields

pub fn WaitingStage.date(self) -> time.Date { @planned_start else @due }

// `payment` lets the stage start once those above it have been paid for and started.
pub data Row { stage: WaitingStage, payment: Money, running_total: Money }

pub Row is fields.Fields

// A commission that has stages, all of them delivered. `date` is their latest due date.
pub data FinishedCommission { id: Text, title: Text, date: time.Date, fees: Money }

pub FinishedCommission is fields.Fields

// `amount` is what's taken out of the balance for that commission.
pub data FinishedLine { commission: FinishedCommission, amount: Money }

pub data Schedule {
  account: Account,  // as it stands before any of the rows
  rows: List<Row>,

  // This has every finished commission, even those that get nothing, since `after_adding` needs
  // them all. To show any or ask for them, use `finished_lines`.
  all_finished: List<FinishedLine>,

  balance: Money,            // negative for a credit
  balance_date: time.Date?,  // none if the client has no stages
}

// A tab that was opened before a deploy still knows the field by this name.
pub Schedule is Json { all_finished as "debts" }

pub fn Schedule.finished_lines(self) -> List<FinishedLine> {
  claim every line in result { line.amount > 0 }
  claim if every line in @all_finished { line.amount >= 0 } {
    result.sum(line => line.amount.units) == @all_finished.sum(line => line.amount.units)
  }

  @all_finished.filter(line => line.amount > 0)
}

// `waiting` and `finished` are in the order of adding. `last_due` is the latest due date of any of
// the client's stages, including those that have started.
pub fn Schedule.new(
  account: Account,
  waiting: [WaitingStage],
  finished: [FinishedCommission],
  last_due: time.Date?,
) -> Schedule {
  claim result.account == account and result.balance_date == last_due
  claim is_permutation(result.rows.map(row => row.stage), waiting)
  claim if stages_go_by_id(waiting) { stages_are_sorted(result.rows.map(row => row.stage)) }
  claim lets_each_start(account, result.rows)
  claim is_permutation(result.all_finished.map(line => line.commission), finished)
  claim if finished_go_by_id(finished) {
    finished_are_sorted(result.all_finished.map(line => line.commission))
  }

  claim takes_out_each(result.all_finished, account.paid, result.balance, last_due)

  // Nobody is asked for more or less than they owe.
  spec fees = account.in_progress.units + account.delivered.units + waiting.sum(it => it.fee.units)
  claim total_cents(result) == fees - account.paid.units

  var rows = List<Row>(), so_far = copy account
  in_turn = sorted_stages(waiting)
  for done, stage in in_turn {
    invariant rows.map(row => row.stage) == in_turn[..done]
    invariant so_far.limit == account.limit and so_far.delivered == account.delivered
    invariant so_far.in_progress.units
      == account.in_progress.units + rows.sum(row => row.stage.fee.units)
    invariant so_far.paid.units == account.paid.units + rows.sum(row => row.payment.units)
    invariant so_far.paid == account.paid
      or (so_far.paid > account.paid
        and so_far.in_progress.units + so_far.delivered.units - so_far.paid.units
          == so_far.limit.units)
    invariant lets_each_start(account, rows)

    payment = so_far.payment_to_release(stage.fee)
    so_far.paid += payment
    so_far.in_progress += stage.fee
    rows.push(Row { stage, payment, running_total: so_far.paid - account.paid })
  }

  prove rows.sum(row => row.stage.fee.units) == in_turn.sum(it => it.fee.units)
  proof permutation_sum(in_turn, waiting, it => it.fee.units)
  (lines, balance) =
    take_out_finished(sorted_finished(finished), account.paid, so_far.unpaid(), last_due)
  Schedule { account, rows, all_finished: lines, balance, balance_date: last_due }
}

// Returns a line for each, and what they leave of the balance.
fn take_out_finished(
  finished: [FinishedCommission],
  paid: Money,
  balance: Money,
  balance_date: time.Date?,
) -> (List<FinishedLine>, Money) {
  claim result.0.map(line => line.commission) == finished
  claim result.0.sum(line => line.amount.units) + result.1.units == balance.units
  claim takes_out_each(result.0, paid, result.1, balance_date)

  var lines = List<FinishedLine>(), fees: Money = 0, left = balance
  for done, commission in finished {
    invariant lines.map(line => line.commission) == finished[..done]
    invariant fees.units == lines.sum(line => line.commission.fees.units)
    invariant lines.sum(line => line.amount.units) + left.units == balance.units
    invariant every i in 0..lines.size {
      is_taken_out(lines[i], lines[..i], paid, balance.units, balance_date)
    }

    fees += commission.fees
    var amount: Money = 0
    if balance_date is some(date) and commission.date < date {
      unpaid = min(commission.fees, fees - paid)
      amount = max(min(unpaid, left), 0)
    }

    left -= amount
    lines.push(FinishedLine { commission, amount })
  }

  (lines, left)
}

fn sorted_stages(waiting: [WaitingStage]) -> List<WaitingStage> {
  claim is_permutation(result, waiting)
  claim if stages_go_by_id(waiting) { stages_are_sorted(result) }

  waiting.sorted_by(it => (it.date(), it.due))
}

fn sorted_finished(finished: [FinishedCommission]) -> List<FinishedCommission> {
  claim is_permutation(result, finished)
  claim if finished_go_by_id(finished) { finished_are_sorted(result) }

  finished.sorted_by(it => it.date)
}

// The schedule as it would be once these stages had been added, in this order, as a new commission.
pub fn Schedule.after_adding(self, added: [WaitingStage]) -> Schedule {
  var due_dates = added.map(stage => stage.due)
  if @balance_date is some(last_due) { due_dates.push(last_due) }

  // Neither list is in the order of adding, but items with the same dates are.
  finished = @all_finished.map(line => copy line.commission)
  Schedule(@account, @rows.map(row => copy row.stage) + added, finished, due_dates.max())
}

pub type Purpose = stage(WaitingStage) | finished(FinishedCommission) | balance

// A sum to ask the client for.
pub data Installment { date: time.Date, amount: Money, purpose: Purpose }

pub Installment is fields.Fields

// The stages' payments, finished commissions' lines and balance that are above zero, by date and
// then in the schedule's order.
pub fn Schedule.to_pay(self) -> List<Installment> {
  claim every it in result { it.amount > 0 }
  claim if (every row in @rows { row.payment >= 0 })
      and (every line in @all_finished { line.amount >= 0 }) {
    result.sum(it => it.amount.units) == total_cents(self) - min(@balance.units, 0)
  }

  var to_pay = stage_installments(@rows) + finished_installments(@finished_lines())
  if @balance > 0 {
    date = @balance_date else panic("a client who owes something has a stage")
    to_pay.push(Installment { date, amount: @balance, purpose: :balance })
  }

  spec unsorted = to_pay
  by_date = to_pay.sorted_by(it => it.date)
  proof permutation_sum(by_date, unsorted, it => it.amount.units)
  by_date
}

// The payments that make up a waiting stage's running total.
pub fn Schedule.to_pay_through(self, stage_id: Str) -> List<Installment> {
  claim if lets_each_start(@account, @rows) {
    any row in @rows {
      row.stage.id == stage_id and result.sum(it => it.amount.units) == row.running_total.units
    }
  }

  at = @rows.find_where(row => row.stage.id == stage_id) else panic("that stage isn't waiting")
  stage_installments(@rows[..at + 1])
}

fn stage_installments(rows: [Row]) -> List<Installment> {
  claim every it in result { it.amount > 0 }
  claim if every row in rows { row.payment >= 0 } {
    result.sum(it => it.amount.units) == rows.sum(row => row.payment.units)
  }

  rows.filter(row => row.payment > 0).map(row => Installment {
    date: row.stage.date(),
    amount: row.payment,
    purpose: :stage(row.stage),
  })
}

fn finished_installments(lines: [FinishedLine]) -> List<Installment> {
  lines.map(line => Installment {
    date: line.commission.date,
    amount: line.amount,
    purpose: :finished(line.commission),
  })
}

// ## What a schedule has to say
// These come from the rules in NOTES.md, and share nothing with the code above.

pub spec fn total_cents(schedule: Schedule) -> Int {
  schedule.rows.sum(row => row.payment.units)
    + schedule.all_finished.sum(line => line.amount.units)
    + schedule.balance.units
}

// `balance` is what the lines have left.
pub spec fn takes_out_each(
  lines: [FinishedLine],
  paid: Money,
  balance: Money,
  date: time.Date?,
) -> Bool {
  whole = balance.units + lines.sum(line => line.amount.units)
  every i in 0..lines.size { is_taken_out(lines[i], lines[..i], paid, whole, date) }
}

// Payments go to the earlier commissions first, and so does the whole balance. If this one is dated
// before the balance, it then gets what's unpaid of it, as far as the balance goes.
spec fn is_taken_out(
  line: FinishedLine,
  earlier: [FinishedLine],
  paid: Money,
  whole: Int,
  date: time.Date?,
) -> Bool {
  paid_toward_it = max(paid.units - earlier.sum(it => it.commission.fees.units), 0)
  unpaid = line.commission.fees.units - paid_toward_it
  left = whole - earlier.sum(it => it.amount.units)
  has_line = unpaid > 0 and left > 0 and date is some(last) and line.commission.date < last
  line.amount.units == if has_line { min(unpaid, left) } else { 0 }
}

// A running total is enough for its stage in its turn, and a cent less isn't.
pub spec fn lets_each_start(account: Account, rows: [Row]) -> Bool {
  every i in 0..rows.size {
    total = rows[i].running_total.units
    rows[i].payment >= 0
      and total == rows[..i + 1].sum(row => row.payment.units)
      and fits_in_turn(account, rows[..i + 1], total)
      and (total == 0 or not fits_in_turn(account, rows[..i + 1], total - 1))
  }
}

// Whether the last of these stages could start after the others, with this much more paid.
spec fn fits_in_turn(account: Account, rows: [Row], more_cents: Int) -> Bool {
  Account { limit, in_progress, delivered, paid } = account
  fees = rows.sum(row => row.stage.fee.units) + in_progress.units + delivered.units
  fees - (paid.units + more_cents) <= limit.units
}

// This is strict, so no stage comes twice. An id sorts after those that were made before it.
pub spec fn stages_are_sorted(stages: [WaitingStage]) -> Bool {
  every j in 0..stages.size {
    every i in 0..j {
      (a, b) = (stages[i], stages[j])
      (a.planned_start else a.due, a.due, a.id) < (b.planned_start else b.due, b.due, b.id)
    }
  }
}

// This is strict, so no commission comes twice.
pub spec fn finished_are_sorted(finished: [FinishedCommission]) -> Bool {
  every j in 0..finished.size {
    every i in 0..j {
      (finished[i].date, finished[i].id) < (finished[j].date, finished[j].id)
    }
  }
}

pub spec fn stages_go_by_id(stages: [WaitingStage]) -> Bool {
  every j in 0..stages.size {
    every i in 0..j { stages[i].id < stages[j].id }
  }
}

pub spec fn finished_go_by_id(finished: [FinishedCommission]) -> Bool {
  every j in 0..finished.size {
    every i in 0..j { finished[i].id < finished[j].id }
  }
}

// So a reminder that asks for a running total always asks for enough to release its stage.
pub proof fn running_total_releases_its_stage(account: Account, rows: [Row], at: Int) {
  claim if lets_each_start(account, rows) and 0 <= at < rows.size {
    rows[at].running_total >= account.payment_to_release(rows[at].stage.fee)
  }
}
