// A plain notebook of what the studio should allow and show, written from SPEC.md and NOTES.md. It
// keeps no totals, finds each payment by counting up a cent at a time, and calls nothing of the
// server's. model.tests plays the same steps on both.

// There are few of each value, so that ties, repeats and sums that reach a limit exactly are
// common.
pub type Cents = Int where 0 <= it <= 12

// It picks from a list of any size, by its remainder.
pub type Pick = Int where 0 <= it <= 31

pub table Due | date: Str {
  soon        | "2027-03-01"
  later       | "2027-04-01"
  overdue     | "2020-01-01"
  far_off     | "9999-12-31"
}

pub table Sum | cents: Int {
  small       | 1
  middling    | 4
  large       | 11
}

pub table Day | date: Str    | days_ago: Int {
  today       | "2027-03-01" | 0
  wednesday   | "2027-02-24" | 5
  tuesday     | "2027-02-23" | 6
  last_year   | "2026-12-31" | 60
  next_week   | "2027-03-08" | -7
}

pub table Memo | typed: Str | meant: Str {
  blank        | ""         | ""
  invoice      | "INV-7"    | "INV-7"
  sloppy       | " inv-7"   | "INV-7"
  respelled    | "INV 7"    | "INV 7"
}

pub table Person | shown_as: Str {
  illustrator    | "Illustrator"
  bookkeeper     | "bea"
  viewer         | "val"
}

pub data Plan { fee: Cents, due: Due, start: Due? }

pub fn Plan.starts_too_late(self) -> Bool { @start is some(start) and start.date > @due.date }

pub data Slip { sum: Sum, day: Day, memo: Memo }

// What the person says if they're asked whether a payment is separate.
pub type Answer = confirm | back_out

pub type Step =
  | start(Pick)
  | override(Pick)
  | deliver(Pick)
  | step_back(Pick)
  | edit_stage(Pick, Plan)
  | add_stage(Pick, Plan)
  | delete_stage(Pick)
  | add_commission(Pick, Plan, Plan)
  | delete_commission(Pick)
  | set_limit(Pick, Cents)
  | pay(Pick, Slip, Answer)
  | correct(Pick, Slip, Answer)
  | void(Pick)
  | move(payment: Pick, client: Pick, answer: Answer)

pub fn may_take(person: Person, step: Step) -> Bool {
  is_bookkeeping = step is :pay(_, _, _) | :correct(_, _, _) | :void(_) | :move(_, _, _)
  person is :illustrator or (person is :bookkeeper and is_bookkeeping)
}

// `releases` is what the person is told that a payment lets start, and `shown` is the payments
// that they were asked about.
pub type Outcome =
  | done(releases: List<Text>)
  | backed_out(shown: List<Text>)
  | refused
  | exact_repeat(advice: Text)
  | forbidden

pub type Progress = waiting | started | delivered

pub data Book { title: Text, client: Int }

pub data Job {
  title: Text,
  book: Book,
  plan: Plan,
  progress: Progress = :waiting,
  is_overridden: Bool = false,
}

pub data Deposit {
  client: Int,
  slip: Slip,
  by: Person,
  is_void: Bool = false,
  moved_to: Int? = none,
  earlier_clients: List<Int> = [],
}

// Each list is in the order that it was written, and a client is a position in `limits`.
pub data Notebook {
  limits: List<Int>,
  books: List<Book> = [],
  jobs: List<Job> = [],
  deposits: List<Deposit> = [],
  diary: List<(Int, Text)> = [],
  titles_used: Int = 0,
}

// Whether there's anything for the step to pick from.
pub fn Notebook.has_target(self, step: Step) -> Bool {
  match step {
    :add_commission(_, _, _) | :set_limit(_, _) | :pay(_, _, _) => true
    :add_stage(_, _) | :delete_commission(_) => not @books.is_empty()
    :correct(_, _, _) | :void(_) | :move(_, _, _) => not @deposits.is_empty()
    else => not @jobs.is_empty()
  }
}

pub fn Notebook.follow(edit self, person: Person, step: Step) -> Outcome {
  if not may_take(person, step) { return :forbidden }
  is_done = match step {
    :start(n) => @start(n % @jobs.size)
    :override(n) => @override(n % @jobs.size)
    :deliver(n) => @deliver(n % @jobs.size)
    :step_back(n) => @step_back(n % @jobs.size)
    :edit_stage(n, plan) => @replan(n % @jobs.size, plan)
    :add_stage(n, plan) => @add_jobs(copy @books[n % @books.size], [plan])
    :delete_stage(n) => @delete_job(n % @jobs.size)
    :add_commission(n, first, second) => @add_book(n % @limits.size, [first, second])
    :delete_commission(n) => @delete_book(n % @books.size)
    :set_limit(n, limit) => @set_limit(n % @limits.size, limit)
    :pay(n, slip, answer) =>
      return @pay(Deposit { client: n % @limits.size, slip, by: person }, answer)
    :correct(n, slip, answer) => return @correct(person, n % @deposits.size, slip, answer)
    :void(n) => @void(person, n % @deposits.size)
    :move(n, client, answer) =>
      return @move(person, n % @deposits.size, client % @limits.size, answer)
  }

  if is_done { :done([]) } else { :refused }
}

// ## The limit

pub fn Notebook.fees(self, client: Int, progress: Progress) -> Int {
  @jobs
    .filter(job => job.book.client == client and job.progress == progress)
    .sum(job => job.plan.fee)
}

pub fn Notebook.paid(self, client: Int) -> Int {
  @deposits.filter(it => it.client == client and not it.is_void).sum(it => it.slip.sum.cents)
}

fn Notebook.fits(self, client: Int, fee: Int, further_payment: Int = 0) -> Bool {
  begun = @fees(client, :started) + @fees(client, :delivered)
  fee + begun - @paid(client) - further_payment <= @limits[client]
}

pub fn Notebook.needed(self, job: Job) -> Int {
  var cents = 0
  while job.progress is :waiting and not @fits(job.book.client, job.plan.fee, cents) { cents += 1 }
  cents
}

pub fn Notebook.by_due_date(self) -> List<Job> { @jobs.sorted_by(job => job.plan.due.date) }

pub fn Notebook.set_limit(edit self, client: Int, limit: Int) -> Bool {
  if limit != @limits[client] {
    @write(client, :illustrator, "Set the limit to {dollars(limit)}")
  }

  @limits[client] = limit
  true
}

// ## The schedules

// A line of a client's schedule, which is for a stage, a finished commission or the balance.
pub data Forecast { client: Int, date: Text, purpose: Text, cents: Int, running_total: Int? }

// This acts the schedule out on a copy of the notebook.
pub fn Notebook.schedule(self, client: Int) -> List<Forecast> {
  var future = copy self, lines = List<Forecast>(), total = 0
  while future.next_in_turn(client) is some(n) {
    var cents = 0
    while not future.fits(client, @jobs[n].plan.fee, total + cents) { cents += 1 }
    total += cents
    future.jobs[n].progress = :started
    date = @jobs[n].plan.scheduled().date
    lines.push(Forecast { client, date, purpose: name(@jobs[n]), cents, running_total: total })
  }

  plans = @jobs.filter(job => job.book.client == client).map(job => job.plan)
  var balance = Forecast {
    client,
    date: plans.map(plan => Text(plan.due.date)).max() else "undated",
    purpose: "balance",
    cents: plans.sum(plan => plan.fee) - @paid(client) - total,
    running_total: none,
  }

  var unspent = @paid(client)
  for whole in @finished(client) {
    var line = Forecast { ..whole, cents: 0 }
    for _ in 0..whole.cents {
      if unspent > 0 {
        unspent -= 1
      } else if line.date < balance.date and balance.cents > 0 {
        balance.cents -= 1
        line.cents += 1
      }
    }

    if line.cents > 0 { lines.push(line) }
  }

  lines + [balance]
}

// Each finished commission with all of its fees, in the order that payments count toward them.
fn Notebook.finished(self, client: Int) -> List<Forecast> {
  var found = List<Forecast>()
  for book in @books.filter(it => it.client == client) {
    jobs = @jobs.filter(job => job.book == book)
    date = jobs.map(job => Text(job.plan.due.date)).max() else continue
    if jobs.any(job => job.progress is not :delivered) { continue }
    cents = jobs.sum(job => job.plan.fee)
    found.push(Forecast { client, date, purpose: book.title, cents, running_total: none })
  }

  found.sorted_by(it => it.date[..])
}

pub fn Notebook.coming_up(self) -> List<Forecast> {
  var lines = List<Forecast>()
  for date in Due.all.map(due => Text(due.date)).sorted() {
    for client in 0..@limits.size {
      lines.append(@schedule(client).filter(line => line.date == date and line.cents > 0))
    }
  }

  lines
}

fn Notebook.next_in_turn(self, client: Int) -> Int? {
  var best: Int? = none
  for n, job in @jobs {
    if job.book.client != client or job.progress is not :waiting { continue }
    if best is some(other) and not job.plan.comes_before(@jobs[other].plan) { continue }
    best = n
  }

  best
}

fn Plan.scheduled(self) -> Due { @start else @due }

fn Plan.comes_before(self, other: Plan) -> Bool {
  if @scheduled() == other.scheduled() { return @due.date < other.due.date }
  @scheduled().date < other.scheduled().date
}

// ## The work. Each of these returns whether it's allowed.

fn Notebook.start(edit self, n: Int) -> Bool {
  job = copy @jobs[n]
  if job.progress is not :waiting or @needed(job) > 0 { return false }
  @set_progress(n, :started, "Started {name(job)}, for {dollars(job.plan.fee)}")
}

fn Notebook.override(edit self, n: Int) -> Bool {
  job = copy @jobs[n]
  if @needed(job) == 0 { return false }
  @jobs[n].is_overridden = true
  risk = "going {dollars(@needed(job))} over the limit"
  @set_progress(n, :started, "Started {name(job)}, for {dollars(job.plan.fee)}, {risk}")
}

fn Notebook.deliver(edit self, n: Int) -> Bool {
  @jobs[n].progress is :started and @set_progress(n, :delivered, "Delivered {name(@jobs[n])}")
}

fn Notebook.step_back(edit self, n: Int) -> Bool {
  match @jobs[n].progress {
    :waiting => false
    :started => {
      @jobs[n].is_overridden = false
      @set_progress(n, :waiting, "Put {name(@jobs[n])} back in the queue")
    }
    :delivered => @set_progress(n, :started, "Reopened {name(@jobs[n])}")
  }
}

fn Notebook.set_progress(edit self, n: Int, progress: Progress, line: Str) -> Bool {
  @jobs[n].progress = progress
  @write(@jobs[n].book.client, :illustrator, line)
  true
}

fn Notebook.replan(edit self, n: Int, plan: Plan) -> Bool {
  job = copy @jobs[n]
  if plan.starts_too_late() { return false }
  if job.progress is not :waiting and plan.fee != job.plan.fee {
    if plan.fee > job.plan.fee and not @fits(job.book.client, plan.fee - job.plan.fee) {
      return false
    }

    change = "from {dollars(job.plan.fee)} to {dollars(plan.fee)}"
    @write(job.book.client, :illustrator, "Changed the fee for {name(job)} {change}")
  }

  @jobs[n].plan = plan
  true
}

// The title that a commission or a stage gets, if this many others are added first.
pub fn Notebook.next_title(self, skipped: Int = 0) -> Text { "#{@titles_used + skipped}" }

fn Notebook.add_book(edit self, client: Int, plans: [Plan]) -> Bool {
  if plans.any(plan => plan.starts_too_late()) { return false }
  book = Book { title: @next_title(), client }
  @titles_used += 1
  @books.push(book)
  @add_jobs(book, plans)
}

fn Notebook.add_jobs(edit self, book: Book, plans: [Plan]) -> Bool {
  if plans.any(plan => plan.starts_too_late()) { return false }
  for plan in plans {
    @jobs.push(Job { title: @next_title(), book, plan })
    @titles_used += 1
  }

  true
}

fn Notebook.delete_job(edit self, n: Int) -> Bool {
  if @jobs[n].progress is not :waiting { return false }
  _ = @jobs.remove(n)
  true
}

fn Notebook.delete_book(edit self, n: Int) -> Bool {
  if @jobs.any(job => job.book == @books[n] and job.progress is not :waiting) { return false }
  book = @books.remove(n)
  @jobs.retain(job => job.book != book)
  true
}

// ## The money

fn Notebook.pay(edit self, deposit: Deposit, answer: Answer) -> Outcome {
  if deposit.slip.day is :next_week { return :refused }
  if @deposits.any(other => is_exact_repeat(other, deposit)) {
    return :exact_repeat(advice_for_an_entry)
  }

  shown = question(@deposits, deposit)
  if not shown.is_empty() and answer is :back_out { return :backed_out(shown) }
  held = @by_due_date().filter(job => @needed(job) > 0)
  @deposits.push(deposit)
  @write(
    deposit.client,
    deposit.by,
    "Recorded a payment of {describe(deposit.slip)}{ending(shown)}",
  )
  :done(held.filter(job => @needed(job) == 0).map(job => copy job.title))
}

fn Notebook.correct(edit self, person: Person, n: Int, slip: Slip, answer: Answer) -> Outcome {
  was = copy @deposits[n]
  if was.is_void or slip.day is :next_week { return :refused }
  if slip == was.slip { return :done([]) }
  others = @deposits[..n] + @deposits[n + 1..]
  if others.any(other => is_exact_repeat(other, Deposit { ..was, slip })) {
    return :exact_repeat(advice_for_an_entry)
  }

  is_just_the_memo = Slip { ..slip, memo: was.slip.memo } == was.slip
  shown: List<Text> = if is_just_the_memo { [] } else { question(others, Deposit { ..was, slip }) }
  if not shown.is_empty() and answer is :back_out { return :backed_out(shown) }

  @deposits[n].slip = slip
  @write(
    was.client,
    person,
    "Corrected a payment of {describe(was.slip)} to {describe(slip)}{ending(shown)}",
  )
  :done([])
}

fn Notebook.void(edit self, person: Person, n: Int) -> Bool {
  was = copy @deposits[n]
  if was.is_void { return false }
  @deposits[n].is_void = true
  @write(was.client, person, "Voided a payment of {describe(was.slip)}")
  true
}

fn Notebook.move(edit self, person: Person, n: Int, client: Int, answer: Answer) -> Outcome {
  was = copy @deposits[n]
  if was.is_void or client == was.client { return :refused }
  deposit = Deposit {
    ..was,
    client,
    by: person,
    earlier_clients: was.earlier_clients + [was.client],
  }

  if @deposits.any(other => is_exact_repeat(other, deposit)) {
    return :exact_repeat(advice_for_a_move(client))
  }

  shown = question(@deposits[..n] + @deposits[n + 1..], deposit)
  if not shown.is_empty() and answer is :back_out { return :backed_out(shown) }

  held = @by_due_date().filter(job => @needed(job) > 0)
  @deposits[n] = Deposit { ..was, is_void: true, moved_to: client }
  @deposits.push(deposit)
  moved = "Moved a payment of {describe(was.slip)}"
  @write(was.client, person, "{moved} to Client {client}")
  @write(client, person, "{moved} here from Client {was.client}{ending(shown)}")
  :done(held.filter(job => @needed(job) == 0).map(job => copy job.title))
}

// A form that has a reference can ask for another. A move's has none, and its payment is already in
// the books twice.
const advice_for_an_entry =
  "That payment has already been recorded. If this is a second one, give it a different reference."

fn advice_for_a_move(client: Int) -> Text {
  "Client {client} already has this payment. If it's the same transfer, void this one. Otherwise, correct its reference first."
}

fn is_exact_repeat(a: Deposit, b: Deposit) -> Bool {
  not (a.is_void or b.is_void)
    and (a.client, a.slip.sum, a.slip.day) == (b.client, b.slip.sum, b.slip.day)
    and a.slip.memo.meant == b.slip.memo.meant
}

fn question(others: [Deposit], deposit: Deposit) -> List<Text> {
  others
    .filter(it => it.client == deposit.client or it.earlier_clients.has(deposit.client))
    .filter(it => not it.is_void and it.slip.sum == deposit.slip.sum)
    .filter(it => (it.slip.day.days_ago - deposit.slip.day.days_ago).abs() <= 5)
    .map(it => {
      holder = if it.client == deposit.client { "theirs" } else { "Client {it.client}" }
      "{it.slip.day.date} {it.slip.memo.typed} {it.by.shown_as} {holder}"
    })
}

// ## The history

fn ending(shown: [Text]) -> Text {
  if shown.is_empty() { "" } else { ", confirmed as separate" }
}

fn Notebook.write(edit self, client: Int, person: Person, line: Str) {
  @diary.push((client, "{person.shown_as}: {line}"))
}

fn dollars(cents: Int) -> Text { "${cents / 100}.{(cents % 100).zero_pad(2)}" }

fn name(job: Job) -> Text { "{job.title} ({job.book.title})" }

fn describe(slip: Slip) -> Text {
  memo = if slip.memo is :blank { "" } else { ", {slip.memo.typed}" }
  "{dollars(slip.sum.cents)} ({slip.day.date}{memo})"
}
