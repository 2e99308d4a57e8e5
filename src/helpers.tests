// Shorthand for scenes, which call the server as the page would. They start on 2027-03-01.
import calls { Edit, Seen }
import time
import server/scenarios { TestClient }
import ../share/money { Amount }
import ./cards { Card }
import ./clients { ClientDetails }
import ./commissions { NewCommission, NewStage, StageDetails }
import ./history { HistoryRow }
import ./payments { PaymentRow }
import ./queue
import ./receipts { Receipt }
import ./records { Received }
import ./repeats
import ./schedules
import ./work { Hold }

pub fn day(text: Str) -> time.Date { time.Date.parse(text) else panic("that isn't a date") }

// Returns the client's id.
pub fn add_client(ida: TestClient, name: Str, limit: Amount) -> Text {
  ida.send(Server.clients.add(ClientDetails { name, email: none, limit }))
}

pub fn set_limit(person: TestClient, client_id: Str, limit: Amount) {
  edit_client(person, client_id, was => ClientDetails { ..was, limit })
}

pub fn rename_client(person: TestClient, client_id: Str, name: Str) {
  edit_client(person, client_id, was => ClientDetails { ..was, name })
}

fn edit_client(person: TestClient, client_id: Str, change: fn(ClientDetails) -> ClientDetails) {
  was = person.send(Server.clients.one(client_id)).details
  _ = person.send(Server.clients.update(client_id, Edit.of(was, change(was))))
}

pub fn newest_line(person: TestClient, client_id: Str) -> HistoryRow {
  copy person.send(Server.history.list(client_id))[0]
}

pub fn planned(
  title: Str,
  fee: Amount,
  due: Str = "2027-03-15",
  start: Str? = none,
) -> StageDetails {
  StageDetails { title, fee, due: day(due), planned_start: start.map(text => day(text)) }
}

pub fn add_commission(ida: TestClient, client_id: Str, title: Str, plan: [StageDetails]) {
  stages = List.filled_by(plan.size, row => NewStage { row, details: plan[row] })
  ida.send(Server.commissions.add(NewCommission { client_id, title, stages }))
}

pub fn ready_titles(person: TestClient) -> List<Text> {
  person.send(Server.queue.board()).ready.map(card => Text(card.terms.title))
}

// Each held stage's title, and the payment that would release it.
pub fn holds(person: TestClient) -> List<Text> {
  held = person.send(Server.queue.board()).held
  held.map(card => "{card.terms.title} {card.payment_to_release}")
}

// A line for each row of a client's schedule, its finished commissions' lines, and then the
// balance.
pub fn schedule_of(person: TestClient, client_id: Str) -> List<Text> {
  schedule = person.send(Server.schedules.of_client(client_id))
  var lines = schedule.rows.map(row => {
    "{row.stage.date()} {row.stage.title} {row.payment}, total {row.running_total}"
  })

  for line in schedule.finished_lines() {
    lines.push("{line.commission.date} {line.commission.title} {line.amount}")
  }

  date = schedule.balance_date.map(it => "{it}") else "undated"
  lines.push("{date} balance {schedule.balance}")
  lines
}

// Finds a stage that hasn't been delivered.
pub fn card_of(person: TestClient, title: Str) -> Card {
  board = person.send(Server.queue.board())
  open = board.in_progress + board.ready + board.held
  copy open.first_where(card => card.terms.title == title) else panic("that isn't in the queue")
}

// Gives a stage this due date and this planned start, or none.
pub fn set_dates(person: TestClient, title: Str, due: Str, start: Str?) {
  Card { terms, due: was_due, planned_start, .. } = card_of(person, title)
  was = StageDetails { title, fee: terms.fee, due: was_due, planned_start }
  change = Edit.of(was, planned(title, terms.fee, due, start: start))
  _ = person.send(Server.commissions.update_stage(terms.id, change))
}

pub fn start_stage(person: TestClient, title: Str) {
  person.send(Server.work.start(Seen.of(card_of(person, title).terms)))
}

pub fn override_hold(person: TestClient, title: Str, reason: Str = "") {
  card = card_of(person, title)
  hold = Hold { terms: card.terms, over_by: card.payment_to_release }
  person.send(Server.work.start_anyway(Seen.of(hold), reason))
}

pub fn deliver_stage(person: TestClient, title: Str) {
  person.send(Server.work.deliver(Seen.of(card_of(person, title).terms)))
}

pub fn put_back(person: TestClient, title: Str) {
  person.send(Server.work.step_back(Seen.of(card_of(person, title).terms)))
}

pub fn receipt(amount: Received, reference: Str = "", on: Str = "2027-03-01") -> Receipt {
  Receipt { amount, received_on: day(on), reference }
}

// Returns the titles of the stages that the payment released.
pub fn pay(
  person: TestClient,
  client_id: Str,
  amount: Received,
  reference: Str = "",
) -> List<Text> {
  person.send(Server.payments.record(client_id, receipt(amount, reference)))
}

// Records a payment, and confirms that it's separate from any that it resembles.
pub fn pay_separately(person: TestClient, client_id: Str, typed: Receipt) {
  shown = person.send(Server.repeats.lookalikes(client_id, typed, none))
  _ = person.send(Server.payments.record(client_id, typed, confirmed: shown))
}

pub fn last_payment(person: TestClient) -> PaymentRow {
  copy person.send(Server.payments.list(none))[0]
}

pub fn correct_last_payment(person: TestClient, amount: Received, reason: Str = "") {
  row = last_payment(person)
  change = Edit.of(row.receipt, Receipt { ..row.receipt, amount })
  _ = person.send(Server.payments.correct(row.id, change, reason))
}

pub fn void_last_payment(person: TestClient, reason: Str = "") {
  row = last_payment(person)
  person.send(Server.payments.void(row.id, Seen.of(row.receipt), reason))
}

// Returns the titles of the stages that the move released.
pub fn move_last_payment(person: TestClient, to_id: Str, reason: Str = "") -> List<Text> {
  row = last_payment(person)
  person.send(Server.payments.move(row.id, Seen.of(row.receipt), to_id, reason))
}
