// A client's payment schedule. It's only a forecast, so it's worked out whenever it's shown, and
// nothing that starts or holds a stage reads it. The page uses this to try out a new commission.
import fields
import time
import ./limit { Account }
import ./money { Amount, Money }

pub data WaitingStage {
  id: Text,
  title: Text,
  commission: Text,
  fee: Amount,
  due: time.Date,
  planned_start: time.Date?,
}

pub WaitingStage is fields.Fields

pub fn WaitingStage.date(self) -> time.Date { @planned_start else @due }

// `payment` lets the stage start once those above it have been paid for and started.
pub data Row { stage: WaitingStage, payment: Money, running_total: Money }

pub Row is fields.Fields

pub data Schedule {
  account: Account,  // as it stands before any of the rows
  rows: List<Row>,
  balance: Money,            // negative for a credit
  balance_date: time.Date?,  // none if the client has no stages
}

// `waiting` is in the order of adding. `last_due` is the latest due date of any of the client's
// stages, including those that have started.
pub fn Schedule.new(account: Account, waiting: [WaitingStage], last_due: time.Date?) -> Schedule {
  var rows = List<Row>(), so_far = copy account
  for stage in waiting.sorted_by(it => (it.date(), it.due)) {
    payment = so_far.payment_to_release(stage.fee)
    so_far.paid += payment
    so_far.in_progress += stage.fee
    rows.push(Row { stage, payment, running_total: so_far.paid - account.paid })
  }

  Schedule { account, rows, balance: so_far.unpaid(), balance_date: last_due }
}

// The schedule as it would be once these stages had been added, in this order.
pub fn Schedule.after_adding(self, added: [WaitingStage]) -> Schedule {
  var due_dates = added.map(stage => stage.due)
  if @balance_date is some(last_due) { due_dates.push(last_due) }

  // The rows aren't in the order of adding, but those with the same dates are.
  Schedule(@account, @rows.map(row => copy row.stage) + added, due_dates.max())
}

// A sum to ask the client for. It's for a stage, or else it's their balance.
pub data Installment { date: time.Date, amount: Money, stage: WaitingStage? }

pub Installment is fields.Fields

// The payments and the balance that are above zero, in the schedule's order.
pub fn Schedule.to_pay(self) -> List<Installment> {
  var to_pay = installments(@rows)
  if @balance > 0 {
    date = @balance_date else panic("a client who owes something has a stage")
    to_pay.push(Installment { date, amount: @balance, stage: none })
  }

  to_pay
}

// The payments that make up a waiting stage's running total.
pub fn Schedule.to_pay_through(self, stage_id: Str) -> List<Installment> {
  at = @rows.find_where(row => row.stage.id == stage_id) else panic("that stage isn't waiting")
  installments(@rows[..at + 1])
}

fn installments(rows: [Row]) -> List<Installment> {
  rows
    .filter(row => row.payment > 0)
    .map(row => Installment { date: row.stage.date(), amount: row.payment, stage: row.stage })
}
