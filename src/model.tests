// Plays generated days against the server, and against a plain notebook that keeps no totals and
// finds each payment by counting up a cent at a time.
import calls { Edit, Seen }
import server/scenarios { TestClient }
import ../share/money { Money }
import ./account { signed_in }
import ./cards { Card }
import ./clients { ClientDetails }
import ./commissions
import ./helpers {
  add_client, add_commission, correct_last_payment, pay, planned, void_last_payment,
}
import ./main { play }
import ./queue
import ./records { Status }
import ./work { Hold }

// The amounts are small so that ties, and sums that reach the limit exactly, are common.
type Cents = Int where 0 <= it <= 12
type ClientNumber = Int where 0 <= it <= 1
type StageNumber = Int where 0 <= it <= 5

type Step =
  | start(StageNumber)
  | override(StageNumber)
  | deliver(StageNumber)
  | step_back(StageNumber)
  | set_fee(StageNumber, Cents)
  | set_limit(ClientNumber, Cents)
  | pay(ClientNumber, Cents)
  | correct_last(Cents)
  | void_last

data Job { client: Int, fee: Int, due: Text, status: Status = :waiting }

// A void payment is written down as 0.
data Notebook { limits: List<Int>, jobs: List<Job>, payments: List<(Int, Int)> }

fn Notebook.fits(self, client: Int, fee: Int, further_payment: Int = 0) -> Bool {
  begun = @jobs.filter(job => job.client == client and job.status is not :waiting)
  paid = @payments.filter(payment => payment.0 == client).sum(payment => payment.1)
  fee + begun.sum(job => job.fee) - paid - further_payment <= @limits[client]
}

// Returns whether the step is allowed.
fn Notebook.follow(edit self, step: Step) -> Bool {
  match step {
    :start(n) => @move(n, :waiting, :started, @fits(@jobs[n].client, @jobs[n].fee))
    :override(n) => @move(n, :waiting, :started, not @fits(@jobs[n].client, @jobs[n].fee))
    :deliver(n) => @move(n, :started, :delivered, true)
    :step_back(n) => @move(n, :started, :waiting, true) or @move(n, :delivered, :started, true)
    :set_fee(n, fee) => {
      job = copy @jobs[n]
      is_allowed = job.status is :waiting or fee <= job.fee or @fits(job.client, fee - job.fee)
      if is_allowed { @jobs[n].fee = fee }
      is_allowed
    }
    :set_limit(client, limit) => {
      @limits[client] = limit
      true
    }
    :pay(client, cents) => {
      @payments.push((client, cents + 1))
      true
    }
    :correct_last(cents) => @rewrite_last_payment(cents + 1)
    :void_last => @rewrite_last_payment(0)
  }
}

fn Notebook.move(edit self, n: Int, was: Status, now: Status, is_allowed: Bool) -> Bool {
  if @jobs[n].status != was or not is_allowed { return false }
  @jobs[n].status = now
  true
}

fn Notebook.rewrite_last_payment(edit self, cents: Int) -> Bool {
  last = @payments.size - 1
  if @payments[last].1 == 0 { return false }
  @payments[last].1 = cents
  true
}

// The stages in each lane of the queue, with the payment that each needs.
fn Notebook.lanes(self) -> List<List<Text>> {
  var lanes: List<List<Text>> = [[], [], []]
  for n in List.filled_by(@jobs.size, n => n).sorted_by(n => copy @jobs[n].due) {
    job = @jobs[n]
    var needed = 0
    while job.status is :waiting and not @fits(job.client, job.fee, needed) { needed += 1 }
    match job.status {
      :waiting => lanes[if needed == 0 { 0 } else { 1 }].push("{n}: {needed}")
      :started => lanes[2].push("{n}: 0")
      :delivered => {}
    }
  }

  lanes
}

// ## The same on the server

data Studio { ida: TestClient, client_ids: List<Text> }

fn Studio.card(self, n: Int) -> Card {
  plans = @ida.send(Server.clients.one(@client_ids[n % 2])).commissions
  copy plans.flat_map(plan => plan.stages).first_where(card => card.terms.title == "{n}") else never
}

fn Studio.follow(self, step: Step, reference: Str) {
  match step {
    :start(n) => @ida.send(Server.work.start(Seen.of(@card(n).terms)))
    :override(n) => {
      hold = Hold { terms: @card(n).terms, over_by: @card(n).payment_to_release }
      @ida.send(Server.work.start_anyway(Seen.of(hold), ""))
    }
    :deliver(n) => @ida.send(Server.work.deliver(Seen.of(@card(n).terms)))
    :step_back(n) => @ida.send(Server.work.step_back(Seen.of(@card(n).terms)))
    :set_fee(n, fee) => {
      card = @card(n)
      due = "{card.due}"
      change = Edit.of(planned("{n}", card.terms.fee, due), planned("{n}", Money.units(fee), due))
      _ = @ida.send(Server.commissions.update_stage(card.terms.id, change))
    }
    :set_limit(client, limit) => {
      was = @ida.send(Server.clients.one(@client_ids[client])).details
      change = Edit.of(was, ClientDetails { ..was, limit: Money.units(limit) })
      _ = @ida.send(Server.clients.update(@client_ids[client], change))
    }
    :pay(client, cents) => _ = pay(@ida, @client_ids[client], Money.units(cents + 1), reference)
    :correct_last(cents) => correct_last_payment(@ida, Money.units(cents + 1))
    :void_last => void_last_payment(@ida)
  }
}

fn Studio.lanes(self) -> List<List<Text>> {
  board = @ida.send(Server.queue.board())
  [board.ready, board.held, board.in_progress].map(lane => {
    lane.map(card => "{card.terms.title}: {card.payment_to_release.units}")
  })
}

fn open_studio(notebook: Notebook) -> Studio {
  ida = signed_in("ida")
  client_ids = [0, 1].map(n => add_client(ida, "Client {n}", Money.units(notebook.limits[n])))
  for n, job in notebook.jobs {
    add_commission(ida, client_ids[job.client], "Book", [
      planned("{n}", Money.units(job.fee), job.due),
    ])
  }

  for payment in notebook.payments { _ = pay(ida, client_ids[payment.0], Money.units(payment.1)) }
  Studio { ida, client_ids }
}

const due_dates: List<Text> = [
  "2027-04-01", "9999-12-31", "2027-04-01", "2020-01-01", "2027-03-01", "2027-04-01",
]

test "the server allows and shows just what a notebook would" (fees: [Cents; 6], steps: [Step; 20])
    with scenarios {
  set_time_limit(5m)
  play(() => {
    jobs = List.filled_by(6, n => Job { client: n % 2, fee: fees[n], due: due_dates[n] })
    var notebook = Notebook { limits: [12, 5], jobs, payments: [(0, 1)] }
    studio = open_studio(notebook)
    for i, step in steps {
      is_allowed = notebook.follow(step)
      expect (studio.follow(step, "INV-{i}") fails e and e.kind is :invalid) != is_allowed
      expect studio.lanes() == notebook.lanes()
    }
  })
}
