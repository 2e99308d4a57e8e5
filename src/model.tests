// Plays generated days against the server, and against the plain notebook in notebook.tests.
import calls { CallError, Edit, Seen }
import server/scenarios { TestClient, kill, start }
import ../share/money { Money }
import ../share/schedule { Installment }
import ./account { signed_in }
import ./cards { Card }
import ./clients { CommissionPlan }
import ./commissions { StageDetails }
import ./helpers {
  add_client, add_commission, day, pay_separately, planned, receipt, set_limit, start_stage,
}
import ./history
import ./main { play }
import ./notebook {
  Answer, Book, Cents, Due, Forecast, Job, Notebook, Outcome, Person, Pick, Plan, Slip, Step,
}
import ./payments { PaymentRow }
import ./people { invited }
import ./queue
import ./receipts { Receipt }
import ./repeats { Lookalike }
import ./schedules
import ./work { Hold }

// `people` is in the order of `Person`. The notebook has taken the same steps as the server.
data Studio { people: List<TestClient>, client_ids: List<Text>, notebook: Notebook }

fn open_studio(limits: [Int]) -> Studio {
  ida = signed_in("ida")
  var notebook = Notebook { limits: List.filled(limits.size, -1) }, client_ids = List<Text>()
  for client, limit in limits {
    client_ids.push(add_client(ida, "Client {client}", Money.units(limit)))
    _ = notebook.set_limit(client, limit)
  }

  people: List<TestClient> = [ida, invited("bea", :bookkeeper).0, invited("val", :viewer).0]
  Studio { people, client_ids, notebook }
}

// Everything is read back as the viewer, who sees the same books as the others.
fn Studio.viewer(self) -> read TestClient { @people[Int(Person.viewer)] }

// ## Taking a step

// First everyone who may not take the step tries it.
fn Studio.take_step(edit self, step: Step, prefers_bookkeeper: Bool) {
  if not @notebook.has_target(step) { return }
  for person in Person.all {
    if not notebook.may_take(person, step) { expect @outcome(person, step) == :forbidden }
  }

  is_hers = prefers_bookkeeper and notebook.may_take(:bookkeeper, step)
  person: Person = if is_hers { :bookkeeper } else { :illustrator }
  outcome = @outcome(person, step)
  expect outcome == @notebook.follow(person, step)
}

fn Studio.outcome(self, person: Person, step: Step) -> Outcome {
  @send(@people[Int(person)], step) catch e {
    if e.message.contains("reference") { return :exact_repeat(e.message) }
    if e.kind is :forbidden { return :forbidden }
    expect e.kind is :invalid
    :refused
  }
}

fn Studio.send(self, person: TestClient, step: Step) -> Outcome {
  match step {
    :start(n) => person.send(Server.work.start(Seen.of(@card(n).terms)))
    :override(n) => {
      card = @card(n)
      hold = Hold { terms: card.terms, over_by: card.payment_to_release }
      person.send(Server.work.start_anyway(Seen.of(hold), ""))
    }
    :deliver(n) => person.send(Server.work.deliver(Seen.of(@card(n).terms)))
    :step_back(n) => person.send(Server.work.step_back(Seen.of(@card(n).terms)))
    :edit_stage(n, plan) => {
      (job, id) = (@job(n), @card(n).terms.id)
      change = Edit.of(details(job.title, job.plan), details(job.title, plan))
      _ = person.send(Server.commissions.update_stage(id, change))
    }
    :add_stage(n, plan) => {
      added = details(@notebook.next_title(), plan)
      person.send(Server.commissions.add_stage(@commission(@book(n)).id, added))
    }
    :delete_stage(n) => person.send(Server.commissions.delete_stage(Seen.of(@card(n).terms)))
    :add_commission(n, first, second) => add_commission(
      person,
      @client_id(n),
      @notebook.next_title(),
      [details(@notebook.next_title(1), first), details(@notebook.next_title(2), second)],
    )
    :delete_commission(n) => {
      CommissionPlan { id, stages, .. } = @commission(@book(n))
      person.send(Server.commissions.delete(id, Seen.of(stages.map(card => copy card.terms))))
    }
    :set_limit(n, limit) => set_limit(person, @client_id(n), Money.units(limit))
    :pay(n, slip, answer) => {
      shown = person.send(Server.repeats.lookalikes(@client_id(n), typed(slip), none))
      return save_and_answer(shown, answer, confirmed => {
        person.send(Server.payments.record(@client_id(n), typed(slip), confirmed: confirmed))
      })
    }
    :correct(n, slip, answer) => {
      row = @payment(n)
      shown = person.send(Server.repeats.lookalikes(row.client_id, typed(slip), row.id))
      return save_and_answer(shown, answer, confirmed => {
        change = Edit.of(row.receipt, typed(slip))
        _ = person.send(Server.payments.correct(row.id, change, "", confirmed: confirmed))
        []
      })
    }
    :void(n) => {
      row = @payment(n)
      person.send(Server.payments.void(row.id, Seen.of(row.receipt), ""))
    }
    :move(n, client, answer) => {
      (row, to_id) = (@payment(n), @client_id(client))
      shown = person.send(Server.repeats.lookalikes(to_id, row.receipt, row.id))
      return save_and_answer(shown, answer, confirmed => {
        seen = Seen.of(row.receipt)
        person.send(Server.payments.move(row.id, seen, to_id, "", confirmed: confirmed))
      })
    }
  }

  :done([])
}

// As the form does, this only confirms once it has been asked.
fn save_and_answer(
  shown: List<Lookalike>,
  answer: Answer,
  save: fn(List<Lookalike>) -> List<Text> fails CallError,
) -> Outcome {
  releases = save([]) catch e {
    if e.code != "possible_repeat" { fail e }
    if answer is :back_out {
      return :backed_out(shown.map(it => {
        holder = it.holder else "theirs"
        "{it.receipt.received_on} {it.receipt.reference} {it.recorded_by} {holder}"
      }))
    }

    save(shown)
  }

  :done(releases)
}

fn details(title: Str, plan: Plan) -> StageDetails {
  planned(title, Money.units(plan.fee), plan.due.date, start: plan.start?.date)
}

fn typed(slip: Slip) -> Receipt {
  receipt(Money.units(slip.sum.cents), slip.memo.typed, slip.day.date)
}

fn Studio.client_id(self, n: Int) -> Text { @client_ids[n % @client_ids.size] }

fn Studio.book(self, n: Int) -> Book { @notebook.books[n % @notebook.books.size] }

fn Studio.job(self, n: Int) -> Job { @notebook.jobs[n % @notebook.jobs.size] }

fn Studio.commission(self, book: Book) -> CommissionPlan {
  plans = @viewer().send(Server.clients.one(@client_id(book.client))).commissions
  copy plans.first_where(plan => plan.title == book.title)
    else panic("it isn't on the client's page")
}

fn Studio.card(self, n: Int) -> Card {
  job = @job(n)
  stages = @commission(job.book).stages
  copy stages.first_where(card => card.terms.title == job.title)
    else panic("it isn't in its commission")
}

fn Studio.payment(self, n: Int) -> PaymentRow {
  oldest_first = @viewer().send(Server.payments.list(none)).reversed()
  copy oldest_first[n % oldest_first.size]
}

// ## Reading it all back

fn card_line(card: Card) -> Text {
  start = card.planned_start.map(day => "{day}") else "any time"
  "{card.terms.title} of {card.commission} for {card.client}: {card.terms.fee.units} from {start} by {card.due}, {card.terms.status.name}, needs {card.payment_to_release.units}, overridden: {card.is_overridden}"
}

fn Studio.job_lines(self, is_wanted: fn(Job) -> Bool) -> List<Text> {
  @notebook.by_due_date().filter(is_wanted).map(job => {
    start = job.plan.start?.date else "any time"
    "{job.title} of {job.book.title} for Client {job.book.client}: {job.plan.fee} from {start} by {job.plan.due.date}, {job.progress.name}, needs {@notebook.needed(job)}, overridden: {job.is_overridden}"
  })
}

fn Studio.expect_same_queue(self) {
  board = @viewer().send(Server.queue.board())
  expect board.ready.map(card_line)
    == @job_lines(job => job.progress is :waiting and @notebook.needed(job) == 0)
  expect board.held.map(card_line) == @job_lines(job => @notebook.needed(job) > 0)
  expect board.in_progress.map(card_line) == @job_lines(job => job.progress is :started)
}

fn Studio.expect_same_client(self, client: Int) {
  (page, book) = (@viewer().send(Server.clients.one(@client_id(client))), @notebook)
  account = page.account
  expect account.limit.units == book.limits[client] and account.paid.units == book.paid(client)
  expect account.in_progress.units == book.fees(client, :started)
  expect account.delivered.units == book.fees(client, :delivered)

  newest_first = book.books.filter(it => it.client == client).reversed()
  expect page.commissions.map(plan => plan.stages.map(card_line))
    == newest_first.map(it => @job_lines(job => job.book == it))

  lines = @viewer().send(Server.history.list(@client_id(client))).reversed()
  expect lines.map(row => "{row.who}: {row.what}")
    == book.diary.filter(line => line.0 == client).map(line => copy line.1)
}

fn Studio.expect_same_schedule(self, client: Int) {
  schedule = @viewer().send(Server.schedules.of_client(@client_id(client)))
  rows = schedule.rows.map(row => Forecast {
    client,
    date: "{row.stage.date()}",
    purpose: "{row.stage.title} ({row.stage.commission})",
    cents: row.payment.units,
    running_total: row.running_total.units,
  })

  finished = schedule.finished_lines().map(line => Forecast {
    client,
    date: "{line.commission.date}",
    purpose: line.commission.title,
    cents: line.amount.units,
    running_total: none,
  })

  balance = Forecast {
    client,
    date: schedule.balance_date.map(day => "{day}") else "undated",
    purpose: "balance",
    cents: schedule.balance.units,
    running_total: none,
  }

  expect rows + finished + [balance] == @notebook.schedule(client)
}

fn Studio.expect_same_coming_up(self) {
  lines = @viewer().send(Server.schedules.coming_up()).map(row => {
    Installment { date, amount, .. } = row.installment
    purpose = match row.installment.purpose {
      :stage(it) => "{it.title} ({it.commission})"
      :finished(it) => Text(it.title)
      :balance => "balance"
    }

    "{date}: {amount.units} from {row.client} for {purpose}"
  })

  expect lines == @notebook.coming_up()
    .map(it => "{it.date}: {it.cents} from Client {it.client} for {it.purpose}")
}

// For each held stage, what it takes with the stages before it.
fn Studio.expect_same_chase(self) {
  chase = @viewer().send(Server.schedules.to_chase())
  expect chase.held.map(card_line) == @job_lines(job => @notebook.needed(job) > 0)
  for card in chase.held {
    in_turn = chase.schedules[card.client_id].to_pay_through(card.terms.id)
    client = @client_ids.find(card.client_id) else panic("there's no such client")
    line = @notebook.schedule(client)
      .first_where(it => it.purpose == "{card.terms.title} ({card.commission})")
    expect line?.running_total == in_turn.sum(it => it.amount.units)
  }
}

fn Studio.expect_same_books(self) {
  @expect_same_queue()
  @expect_same_chase()
  @expect_same_coming_up()
  for client in 0..@client_ids.size {
    @expect_same_client(client)
    @expect_same_schedule(client)
  }

  oldest_first = @viewer().send(Server.payments.list(none)).reversed()
  expect oldest_first.map(
    row => (copy row.client_id, copy row.receipt, copy row.recorded_by, row.is_void)
  )
    == @notebook.deposits.map(
      it => (@client_id(it.client), typed(it.slip), Text(it.by.shown_as), it.is_void)
    )
  expect oldest_first.map(row => copy row.moved_to)
    == @notebook.deposits.map(it => it.moved_to.map(client => "Client {client}"))
}

// The client pays just as their schedule says, with the last cent of each payment sent apart. The
// notebook doesn't follow this, so it has to come last.
fn Studio.expect_schedule_works(self, client: Int) {
  (ida, id) = (@people[Int(Person.illustrator)], @client_id(client))
  schedule = ida.send(Server.schedules.of_client(id))
  for row in schedule.rows {
    title = row.stage.title
    if row.payment > 0 {
      if row.payment > 0.01 {
        pay_separately(ida, id, receipt(row.payment - 0.01, "for {title}"))
      }

      expect start_stage(ida, title) fails e and e.message.ends_with("pays $0.01.")
      pay_separately(ida, id, receipt(0.01, "last cent for {title}"))
    }

    start_stage(ida, title)
  }

  left = schedule.all_finished.sum(line => line.amount) + schedule.balance
  expect ida.send(Server.clients.one(id)).account.unpaid() == left
}

test "the server allows and shows just what a notebook would" (
  plans: [Plan; 6],
  slips: [Slip; 4],
  their_slips: [Slip; 2],
  turns: [(Step, Bool); 30],
) with scenarios {
  set_time_limit(5m)
  play(() => {
    var studio = open_studio([12, 5])

    // So that every run begins with six stages. The later steps try dates that are refused too.
    sound =
      plans.map(plan => if plan.starts_too_late() { Plan { ..plan, start: none } } else { plan })
    for n in 0..3 {
      studio.take_step(:add_commission(n, sound[2 * n], sound[2 * n + 1]), false)
    }

    for slip in slips { studio.take_step(:pay(0, slip, :confirm), true) }

    // So that a move often meets a payment that it resembles.
    for slip in their_slips { studio.take_step(:pay(1, slip, :confirm), true) }
    for (step, prefers_bookkeeper) in turns {
      studio.take_step(step, prefers_bookkeeper)
      studio.expect_same_books()
    }

    kill()
    start([])
    studio.expect_same_books()
    for client in 0..studio.client_ids.size { studio.expect_schedule_works(client) }
  })
}

// The first test seldom moves a payment twice, or enters it again. These only handle payments,
// which mostly look alike, and each picks one that still counts.
type Chore = pay | correct | void | move | move_latest
data Errand { chore: Chore, payment: Pick, client: Pick, slip: Pick, answer: Answer }

const close_slips: List<Slip> = [
  Slip { sum: :large, day: :wednesday, memo: :invoice },
  Slip { sum: :large, day: :wednesday, memo: :sloppy },
  Slip { sum: :large, day: :today, memo: :blank },
  Slip { sum: :large, day: :tuesday, memo: :invoice },
  Slip { sum: :small, day: :wednesday, memo: :invoice },
]

fn Errand.step(self, book: Notebook) -> Step {
  slip = close_slips[@slip % close_slips.size]
  counting =
    List.filled_by(book.deposits.size, n => Pick(n)).filter(n => not book.deposits[n].is_void)
  latest = counting.last() else return :pay(@client, slip, @answer)
  picked = counting[@payment % counting.size]
  match @chore {
    :pay => :pay(@client, slip, @answer)
    :correct => :correct(picked, slip, @answer)
    :void => :void(picked)
    :move => :move(picked, @client, @answer)
    :move_latest => :move(latest, @client, @answer)
  }
}

test "the server matches the notebook as payments that look alike are moved among three clients" (
  errands: [Errand; 30],
) with scenarios {
  set_time_limit(5m)
  play(() => {
    var studio = open_studio([0, 0, 0])
    for errand in errands { studio.take_step(errand.step(studio.notebook), true) }
    studio.expect_same_books()
  })
}

// This doesn't look at how a schedule is worked out. Unless the client is in To chase, whatever
// they owe for commissions that were finished and due by some day is in Coming up by that day.
fn Studio.expect_nothing_is_put_off(self, client: Int) {
  id = @client_id(client)
  if @viewer().send(Server.schedules.to_chase()).held.any(card => card.client_id == id) { return }
  page = @viewer().send(Server.clients.one(id))
  upcoming = @viewer().send(Server.schedules.coming_up()).filter(row => row.client_id == id)
  for date in Due.all.map(due => day(due.date)) {
    done = page.commissions.filter(plan => {
      plan.stages.all(card => card.standing is :delivered and card.due <= date)
    })

    owed = done.sum(plan => plan.stages.sum(card => card.terms.fee.units)) - page.account.paid.units
    asked = upcoming.filter(row => row.installment.date <= date)
    expect asked.sum(row => row.installment.amount.units) >= owed
  }
}

// The first test seldom finishes a commission. Here each is mostly finished as it's added.
test "the server matches the notebook as commissions are finished, and later work puts none off" (
  limit: u8,
  commissions: [(Plan, Plan, Pick); 6],
  slips: [Slip; 3],
  lower_limit: Cents,
) with scenarios {
  set_time_limit(5m)
  var steps = List<Step>()
  for n, (first, second, fate) in commissions {
    steps.push(:add_commission(0, Plan { ..first, start: none }, Plan { ..second, start: none }))
    for job in [Pick(2 * n), Pick(2 * n + 1)] {
      steps.append([:override(job), :start(job), :deliver(job)])
    }

    // Its second stage may go back to being in progress, or waiting.
    for _ in 3..fate % 6 { steps.push(:step_back(2 * n + 1)) }
  }

  steps.append(slips.map(slip => Step.pay(0, slip, :confirm)))
  steps.push(:set_limit(0, lower_limit))
  play(() => {
    var studio = open_studio([Int(limit)])
    for step in steps {
      studio.take_step(step, true)
      studio.expect_nothing_is_put_off(0)
      studio.expect_same_schedule(0)
      studio.expect_same_coming_up()
      studio.expect_same_chase()
    }

    studio.expect_schedule_works(0)
  })
}
