// The longer rules that state.stet holds every change to. They judge the mutations, so they share
// no arithmetic with them.
import time
import server/private_rows { Private }
import ../share/money { Amount }
import ./records { Entry, Event, Note, Payment, Stage, Status, Totals }
import ./spelling
import ./state { State }

// Work that starts, or whose fee goes up once it has, leaves the client within their limit. The one
// exception is a start that brings its own override.
pub fn starts_within_limit(before: State, after: State) -> Bool {
  after.stages.all_changes(before.stages, (_, old_stage, new_stage) => {
    stage = new_stage else return true
    if stage.status is :waiting or is_within_limit(after, stage.client_id) { return true }
    if old_stage is some(was) and was.status is not :waiting { return stage.fee <= was.fee }
    stage.override is not none and stage.override != old_stage?.override
  })
}

fn is_within_limit(db: State, client_id: Str) -> Bool {
  client = db.clients.get(client_id) else return false
  totals = db.totals.get(client_id) else return true
  totals.in_progress + totals.delivered - totals.paid <= client.limit
}

// While work stays started or delivered, its override isn't dropped or rewritten, and it gains
// none.
pub fn overrides_stay_as_saved(before: State, after: State) -> Bool {
  after.stages.all_changes(before.stages, (_, old_stage, new_stage) => {
    was = old_stage else return true
    stage = new_stage else return true
    was.status is :waiting or stage.status is :waiting or stage.override == was.override
  })
}

// A new override is for a stage that really was held, and says how far over the limit it went.
pub fn overrides_state_the_risk(before: State, after: State) -> Bool {
  after.stages.all_changes(before.stages, (_, old_stage, new_stage) => {
    stage = new_stage else return true
    override = stage.override else return true
    if stage.override == old_stage?.override { return true }
    client = after.clients.get(stage.client_id) else return false
    totals = after.totals.get(stage.client_id) else Totals {}
    override.over_by > 0
      and override.over_by == totals.in_progress + totals.delivered - totals.paid - client.limit
  })
}

pub fn void_payments_are_final(before: State, after: State) -> Bool {
  after.payments.all_old_rows(before.payments, stored => counted(stored) is not none)
}

// The payment that's moved counted until now, and a new one that's just like it counts for another
// client. So the studio has received what it had before.
pub fn moves_are_whole(before: State, after: State) -> Bool {
  after.payments.all_changes(before.payments, (_, old_row, new_row) => {
    stored = new_row else return true
    left = opened(stored) else return true
    successor_id = left.successor_id else return true
    saved = old_row else return false
    was = counted(saved) else return false
    arrived = after.payments.get(successor_id) else return false
    successor = counted(arrived) else return false
    not before.payments.has(successor_id)
      and arrived.owner != stored.owner
      and has_same_receipt(left, was)
      and has_same_receipt(successor, was)
      and after.payments.total_change(before.payments, row => cents_paid(row)) == 0
  })
}

fn has_same_receipt(a: Payment, b: Payment) -> Bool {
  a.amount == b.amount and a.received_on == b.received_on and a.reference == b.reference
}

// A payment names whoever recorded it, and still does after someone else has corrected it.
pub fn payments_name_their_recorder(before: State, after: State, user_id: Str) -> Bool {
  after.payments.all_changes(before.payments, (_, old_payment, new_payment) => {
    stored = new_payment else return true
    was = old_payment else return opened(stored)?.recorded_by == user_id
    opened(stored)?.recorded_by == opened(was)?.recorded_by
  })
}

// No time zone is more than 14 hours ahead of UTC.
pub fn payments_have_arrived(before: State, after: State, now: Moment) -> Bool {
  after.payments.all_changes(before.payments, (_, _, changed) => {
    stored = changed else return true
    payment = counted(stored) else return true
    payment.received_on <= time.date(now + 14h)
  })
}

pub fn history_is_signed(before: State, after: State, user_id: Str, now: Moment) -> Bool {
  after.history.all_changes(before.history, (_, _, added) => {
    stored = added else return true
    opened(stored) is some(entry) and entry.user_id == user_id and entry.at == now
  })
}

pub fn payments_leave_a_trail(before: State, after: State) -> Bool {
  after.payments.all_changes(before.payments, (_, _, changed) => {
    stored = changed else return true
    has_new_entry(before, after, stored.owner)
  })
}

// Each client's line has the payment, and names the other. Another rule refuses a move that's only
// half made.
pub fn moves_leave_a_trail(before: State, after: State) -> Bool {
  claim if every id: Text {
    if before.payments.row(id) is some(left)
        and after.payments.row(id) is some(stored)
        and opened(stored)?.successor_id is some(successor_id)
        and after.payments.row(successor_id) is some(arrived) {
      left == stored or logs_move(before, after, left, arrived)
    }
  } {
    result
  }

  after.payments.all_changes(before.payments, (_, old_row, new_row) => {
    stored = new_row else return true
    successor_id = opened(stored)?.successor_id else return true
    saved = old_row else return true
    arrived = after.payments.get(successor_id) else return true
    logs_move(before, after, saved, arrived)
  })
}

pub fn logs_move(
  before: State,
  after: State,
  left: Private<Payment>,
  arrived: Private<Payment>,
) -> Bool {
  was = opened(left) else return false
  successor = opened(arrived) else return false
  from = after.clients.get(left.owner) else return false
  to = after.clients.get(arrived.owner) else return false
  adds_line(before, after, left.owner, :payment_moved_out(was, to.name))
    and adds_line(before, after, arrived.owner, :payment_moved_in(successor, from.name))
}

pub fn overrides_leave_a_trail(before: State, after: State) -> Bool {
  after.stages.all_new_values(
    before.stages,
    stage => (stage.override, stage.client_id),
    ((override, client_id)) => override is none or has_new_entry(before, after, client_id),
  )
}

pub fn has_new_entry(before: State, after: State, client_id: Str) -> Bool {
  after.history.count_under(client_id) > before.history.count_under(client_id)
}

// A new client's limit counts as a change.
pub fn limits_leave_a_trail(before: State, after: State) -> Bool {
  after.clients.all_changes(before.clients, (id, was, changed) => {
    client = changed else return true
    was?.limit == client.limit or adds_line(before, after, id, :limit_set(client.limit))
  })
}

// This rule and the next three each ask for a line that names the stage, and says what became of
// it.
pub fn starts_leave_a_trail(before: State, after: State) -> Bool {
  claim if every id: Text {
    if after.stages.row(id) is some(stage) {
      before.stages.row(id) == stage or logs_start(before, after, stage)
    }
  } {
    result
  }

  after.stages.all_changes(before.stages, (_, old_stage, new_stage) => {
    stage = new_stage else return true
    if stage.status is :waiting { return true }
    if old_stage is some(was) and was.status is not :waiting { return true }
    logs_start(before, after, stage)
  })
}

pub fn logs_start(before: State, after: State, stage: Stage) -> Bool {
  title = logged_title(after, stage)
  start: Event = match stage.override {
    some(override) => :overridden(title, stage.fee, override.over_by)
    none => :started(title, stage.fee)
  }

  adds_line(before, after, stage.client_id, start)
}

pub fn deliveries_leave_a_trail(before: State, after: State) -> Bool {
  after.stages.all_changes(before.stages, (_, was, changed) => {
    stage = changed else return true
    if stage.status is not :delivered or was?.status is some(:delivered) { return true }
    adds_line(before, after, stage.client_id, :delivered(logged_title(after, stage)))
  })
}

pub fn undoings_leave_a_trail(before: State, after: State) -> Bool {
  after.stages.all_changes(before.stages, (_, old_stage, new_stage) => {
    was = old_stage else return true
    stage = new_stage else return true
    undoes_delivery = was.status is :delivered and stage.status is not :delivered
    undoes_start = was.status is not :waiting and stage.status is :waiting
    title = logged_title(before, was)
    (not undoes_delivery or adds_line(before, after, was.client_id, :reopened(title)))
      and (not undoes_start or adds_line(before, after, was.client_id, :put_back(title)))
  })
}

pub fn fees_leave_a_trail(before: State, after: State) -> Bool {
  claim if every id: Text {
    if before.stages.row(id) is some(was) and after.stages.row(id) is some(stage) {
      was.status is :waiting
        or stage.status is :waiting
        or stage.fee == was.fee
        or logs_new_fee(before, after, was, stage.fee)
    }
  } {
    result
  }

  after.stages.all_changes(before.stages, (_, old_stage, new_stage) => {
    was = old_stage else return true
    stage = new_stage else return true
    if was.status is :waiting or stage.status is :waiting or stage.fee == was.fee { return true }
    logs_new_fee(before, after, was, stage.fee)
  })
}

pub fn logs_new_fee(before: State, after: State, was: Stage, fee: Amount) -> Bool {
  adds_line(before, after, was.client_id, :fee_changed(logged_title(before, was), was.fee, fee))
}

// Another rule refuses a stage that has no commission.
fn logged_title(db: State, stage: Stage) -> Text {
  commission = db.commissions.get(stage.commission_id) else return stage.title
  "{stage.title} ({commission.title})"
}

pub fn adds_line(before: State, after: State, client_id: Str, event: Event) -> Bool {
  claim result == any key: (Text, Text) {
    key.0 == client_id
      and before.history.row(key) is none
      and after.history.row(key) is some(line)
      and says(line, event)
  }

  after.history.all().under(client_id).keys().any(key => {
    not before.history.has(key) and after.history.get(key) is some(stored) and says(stored, event)
  })
}

fn says(stored: Private<Entry>, event: Event) -> Bool {
  opened(stored) is some(entry) and entry.event == event
}

// The history is read on its client's page, so removing the client would hide it.
pub fn history_stays_readable(before: State, after: State) -> Bool {
  after.clients.all_changes(before.clients, (id, _, client) => {
    client is not none or has_only_limits(after, id)
  })
}

fn has_only_limits(db: State, client_id: Str) -> Bool {
  claim result == every key: (Text, Text) {
    if key.0 == client_id and db.history.row(key) is some(line) { sets_a_limit(line) }
  }

  db.history.all().under(client_id).to_list().all(((_, stored)) => sets_a_limit(stored))
}

fn sets_a_limit(stored: Private<Entry>) -> Bool {
  opened(stored) is some(entry) and entry.event is :limit_set(_)
}

pub fn fees_add_up(before: State, after: State) -> Bool {
  in_progress_adds_up = after.stages.totals_match(
    before.stages,
    key: stage => stage.client_id,
    amount: stage => if stage.status is :started { stage.fee.units } else { 0 },
    totals: after.totals,
    totals_before: before.totals,
    total: totals => totals.in_progress.units,
  )
  delivered_adds_up = after.stages.totals_match(
    before.stages,
    key: stage => stage.client_id,
    amount: stage => if stage.status is :delivered { stage.fee.units } else { 0 },
    totals: after.totals,
    totals_before: before.totals,
    total: totals => totals.delivered.units,
  )

  in_progress_adds_up and delivered_adds_up
}

pub fn payments_add_up(before: State, after: State) -> Bool {
  after.payments.totals_match(
    before.payments,
    key: stored => stored.owner,
    amount: stored => cents_paid(stored),
    totals: after.totals,
    totals_before: before.totals,
    total: totals => totals.paid.units,
  )
}

fn cents_paid(stored: Private<Payment>) -> Int {
  payment = opened(stored) else return 0
  if payment.is_void { 0 } else { payment.amount.units }
}

// The same amount from the same client, on the same day and with the same reference, is taken to be
// two people entering one payment.
pub fn has_no_repeated_payment(before: State, after: State) -> Bool {
  after.payments.all_changes(before.payments, (_, _, changed) => {
    stored = changed else return true
    payment = counted(stored) else return true
    theirs = after.payments.all_with_key(it => it.client, stored.owner).values()
    theirs.count(row => counted(row) is some(other) and is_same_payment(payment, other)) == 1
  })
}

pub const already_recorded: Literal =
  "That payment has already been recorded. If this is a second one, give it a different reference."

fn is_same_payment(a: Payment, b: Payment) -> Bool {
  a.amount == b.amount
    and a.received_on == b.received_on
    and spelling.are_alike(a.reference, b.reference)
}

// A payment that's new, or has a new amount or date, names each of those that it may repeat.
pub fn possible_repeats_are_confirmed(before: State, after: State) -> Bool {
  after.payments.all_changes(before.payments, (id, old_row, new_row) => {
    stored = new_row else return true
    payment = counted(stored) else return true
    if old_row is some(row)
        and counted(row) is some(was)
        and was.amount == payment.amount
        and was.received_on == payment.received_on {
      return true
    }

    is_separate_from_all(after, id, stored.owner, payment)
  })
}

pub fn is_separate_from_all(db: State, id: Str, client_id: Str, payment: Payment) -> Bool {
  claim result == every other_id: Text {
    if other_id != id and db.payments.row(other_id) is some(row) and row.owner == client_id {
      is_separate_from(payment, other_id, row)
    }
  }

  theirs = db.payments.all_with_key(it => it.client, client_id).to_list()
  theirs.all(((other_id, row)) => other_id == id or is_separate_from(payment, other_id, row))
}

fn is_separate_from(payment: Payment, other_id: Str, row: Private<Payment>) -> Bool {
  other = counted(row) else return true
  other.amount != payment.amount
    or time.days_between(other.received_on, payment.received_on).abs() > 5
    or payment.separate_from.has(other_id)
}

// Returns none for a payment that's void.
fn counted(stored: Private<Payment>) -> Payment? {
  payment = try opened(stored)
  if payment.is_void { none } else { payment }
}

fn opened<T>(stored: Private<T>) -> read T? {
  from stored

  stored.read(private_rows.read_as(stored.owner))
}

// If this were on the type, one such name from an earlier release would keep the server from
// starting.
pub fn names_can_be_seen(before: State, after: State) -> Bool {
  after.names.all_new_values(
    before.names,
    name => copy name,
    name => not spelling.looks_blank(name),
  )
    and after.clients.all_new_values(
      before.clients,
      client => client.name,
      name => not spelling.looks_blank(name),
    )
}

pub fn people_are_told_apart(before: State, after: State) -> Bool {
  after.names.all_changes(before.names, (id, _, changed) => {
    name = changed else return true
    everyone = after.names.all().to_list()
    everyone.all(((other_id, other)) => other_id == id or not spelling.are_alike(other, name))
  })
}

// A client who was entered twice would have two limits. An earlier release may have saved two names
// that are alike, so only a new name is compared.
pub fn clients_are_told_apart(before: State, after: State) -> Bool {
  after.clients.all_changes(before.clients, (id, was, changed) => {
    client = changed else return true
    if was is some(saved) and saved.name == client.name { return true }
    is_only_client_called(after, id, client.name)
  })
}

fn is_only_client_called(db: State, id: Str, name: Str) -> Bool {
  claim result == every other_id: Text {
    if other_id != id and db.clients.row(other_id) is some(other) {
      not spelling.are_alike(other.name, name)
    }
  }

  everyone = db.clients.all().to_list()
  everyone.all(((other_id, other)) => other_id == id or not spelling.are_alike(other.name, name))
}

// A reference can be broken from either end, so each is tested from both.
pub fn has_no_orphans(before: State, after: State) -> Bool {
  State { clients, commissions, stages, payments, .. } = after
  commissions.all_new_values(before.commissions, row => row.client_id, id => clients.has(id))
    and clients.all_changes(before.clients, (id, _, client) => {
      client is not none
        or (commissions.count_by(it => it.client, id) == 0
          and payments.count_by(it => it.client, id) == 0)
    })
    and payments.all_new_values(before.payments, stored => stored.owner, id => clients.has(id))
    and stages.all_new_values(
      before.stages,
      stage => (stage.commission_id, stage.client_id),
      ((commission_id, client_id)) => commissions.get(commission_id)?.client_id == client_id,
    )
    and commissions.all_changes(before.commissions, (id, was, commission) => {
      was is none
        or commission?.client_id == was?.client_id
        or stages.count_by(it => it.commission, id) == 0
    })
}

// ## For the prover alone

// The queue and the limit are worked out from the totals, so they're only right if this is.
pub spec fn totals_are_sums(db: State) -> Bool {
  every client_id: Text {
    totals = db.totals.row(client_id) else Totals {}
    totals.in_progress.units == sum_of_fees(db, client_id, :started)
      and totals.delivered.units == sum_of_fees(db, client_id, :delivered)
      and totals.paid.units == sum_of_payments(db, client_id)
  }
}

pub spec fn sum_of_fees(db: State, client_id: Str, status: Status) -> Int {
  db.stages.sum(stage => if stage.client_id == client_id and stage.status == status {
    stage.fee.units
  } else {
    0
  })
}

// No total is kept of these, so they're added up by a walk. A proof can only match that with a sum
// over `entries`.
pub spec fn sum_of_waiting_fees(db: State, client_id: Str) -> Int {
  db.stages.entries()
    .sum(((_, stage)) => if stage.client_id == client_id and stage.status is :waiting {
      stage.fee.units
    } else {
      0
    })
}

pub spec fn fees_of_commission(db: State, id: Str) -> Int {
  db.stages.entries()
    .sum(((_, stage)) => if stage.commission_id == id { stage.fee.units } else { 0 })
}

pub spec fn sum_of_payments(db: State, client_id: Str) -> Int {
  db.payments.sum(stored => if stored.owner == client_id { cents_paid(stored) } else { 0 })
}

pub proof fn a_new_studio_adds_up() { claim totals_are_sums(State {}) }

// Whether this payment is the client's, or was until it was moved, however many times.
pub spec fn was_ever_theirs(db: State, client_id: Str, id: Str) -> Bool {
  opaque

  claim if db.payments.contents().get(id)?.owner == client_id { result }

  prove was_theirs_within(db, client_id, id, Moves { count: 0 })
    == (db.payments.contents().get(id)?.owner == client_id)

  any moves: Moves { was_theirs_within(db, client_id, id, moves) }
}

// Unlike a plain Int's, this count has no limit.
pub spec data Moves { count: Int }

pub spec fn was_theirs_within(db: State, client_id: Str, id: Str, moves: Moves) -> Bool {
  decreases max(moves.count, 0)

  db.payments.contents().get(id)?.owner == client_id
    or (moves.count > 0 and any left_id: Text {
      was_replaced_by(db, left_id, id)
        and was_theirs_within(db, client_id, left_id, Moves { count: moves.count - 1 })
    })
}

pub spec fn was_replaced_by(db: State, left_id: Str, id: Str) -> Bool {
  db.payments.contents().get(left_id) is some(stored) and opened(stored)?.successor_id == id
}

// Whatever a change credits to a client is marked as separate from each payment like it that was
// ever theirs, and that still counted for anyone.
pub spec fn credits_nothing_twice(before: State, after: State) -> Bool {
  every id: Text {
    if after.payments.row(id) is some(stored) and counted(stored) is some(payment) {
      had_amount_and_date(before, id, payment)
        or is_separate_from_earlier(before, after, id, stored.owner, payment)
    }
  }
}

spec fn had_amount_and_date(db: State, id: Str, payment: Payment) -> Bool {
  db.payments.row(id) is some(row)
    and counted(row) is some(was)
    and was.amount == payment.amount
    and was.received_on == payment.received_on
}

pub spec fn is_separate_from_earlier(
  before: State,
  after: State,
  id: Str,
  client_id: Str,
  payment: Payment,
) -> Bool {
  every other_id: Text {
    if before.payments.row(other_id) is some(row) and was_ever_theirs(before, client_id, other_id) {
      is_itself = other_id == id or was_replaced_by(after, other_id, id)
      is_itself or is_separate_from(payment, other_id, row)
    }
  }
}

pub spec fn other_payments_stay(before: State, after: State, id: Str, successor_id: Str) -> Bool {
  every other: Text {
    other == id
      or other == successor_id
      or identical(after.payments.row(other), before.payments.row(other))
  }
}

// One client's total goes down by this much and the other's goes up, and no third one's changes.
pub spec fn shifts_paid(before: State, after: State, from_id: Str, to_id: Str, cents: Int) -> Bool {
  every client_id: Text {
    gain = paid_cents(after, client_id) - paid_cents(before, client_id)
    gain == if client_id == to_id { cents } else if client_id == from_id { -cents } else { 0 }
  }
}

spec fn paid_cents(db: State, client_id: Str) -> Int { db.totals.row(client_id)?.paid.units else 0 }

// Whether each line that a change added has this person, time and reason.
pub spec fn new_lines_give(
  before: State,
  after: State,
  user_id: Str,
  now: Moment,
  reason: Note,
) -> Bool {
  every key: (Text, Text) {
    if before.history.row(key) is none and after.history.row(key) is some(line) {
      opened(line) is some(entry)
        and entry.user_id == user_id
        and entry.at == now
        and entry.reason == reason
    }
  }
}
