// These tests break each rule on purpose. The mutations never do, so nothing else would notice if
// one were weakened.
import email { Email }
import time
import ../share/money { Amount }
import ./helpers { day }
import ./records { Override, Received, Status }

// Fox has a limit of 900, has paid 100, and has sketches in progress for 600. So the finals are
// held by a cent.
fn sample_state() -> State {
  var sample = State {}
  sample.clients.insert("fox", Client { name: "Fox", email: none, limit: 900 })
  sample.commissions.insert("book", Commission { client_id: "fox", title: "Book" })
  sample.stages.insert("sketches", started(600))
  sample.stages.insert("finals", stage(400.01))
  sample.totals.insert("fox", Totals { in_progress: 600 })
  sample.add_payment("fox", "deposit", payment(100))
  entry = Entry { at: Moment.epoch(), user_id: "illustrator", event: :limit_set(900), reason: "" }
  sample.history.insert(("fox", "first"), Private("fox", entry))
  sample
}

fn add_owl(edit db: State) {
  db.clients.insert("owl", Client { name: "Owl", email: none, limit: 900 })
}

fn stage(fee: Amount) -> Stage {
  Stage { client_id: "fox", commission_id: "book", title: "Art", fee, due: day("2027-03-08") }
}

fn started(fee: Amount) -> Stage { Stage { ..stage(fee), status: :started } }

// Each edit is made a second before 10:00 UTC, when March 2 begins in Kiribati.
fn now() -> Moment {
  time.parse("2027-03-01T09:59:59Z") else panic("that isn't a time")
}

fn payment(amount: Received, by: Role = :bookkeeper) -> Payment {
  Payment { amount, received_on: day("2027-03-01"), reference: "", recorded_by: by.name }
}

fn override_by(user_id: Str, over_by: Money = 0.01) -> Override? {
  Override { user_id, over_by, reason: "" }
}

// Returns the name of the rule that this edit breaks, or "" if it's allowed. Each person's id is
// the name of their role.
fn broken_by(role: Role, is_logged: Bool = true, make_edit: fn(edit State)) -> Text {
  broken_from(sample_state(), role, is_logged, make_edit)
}

// The same for an edit that comes after `prepare`, which the rules aren't asked about.
fn broken_after(prepare: fn(edit State), role: Role, make_edit: fn(edit State)) -> Text {
  var before = sample_state()
  prepare(edit before)
  broken_from(before, role, true, make_edit)
}

fn broken_from(before: State, role: Role, is_logged: Bool, make_edit: fn(edit State)) -> Text {
  var after = copy before, tx = saved_state.fake_tx(role.name, now(), role.rank())
  make_edit(edit after)
  if is_logged { after.add_to_history(edit tx, "fox", :delivered("Art")) }
  saved_state.run_rules(before, after, edit tx)
  if tx.broken_rule is some(rule) { "{rule.text()}" } else { "" }
}

// Adds a line by the illustrator to a client's history.
fn log(edit db: State, event: Event, client_id: Str = "fox") {
  entry = Entry { at: now(), user_id: "illustrator", event, reason: "" }
  db.history.insert((client_id, "line {db.history.size()}"), Private(client_id, entry))
}

fn put_and_log(edit db: State, id: Str, changed: Stage, event: Event) {
  db.put_stage(id, changed)
  log(edit db, event)
}

// How the history names either of Fox's stages.
const art = "Art (Book)"

test "only the illustrator gives, changes or removes a name, even if it's one's own" {
  (role, how) = (each(Role.all), each("give", "change", "remove"))
  broken = broken_after(db => db.names.put("viewer", "Val"), role, db => match how {
    "give" => db.names.put("bookkeeper", "Bea")
    "change" => db.names.put("viewer", "Val Ruiz")
    else => db.names.remove("viewer")
  })

  expect if role is :illustrator { broken == "" } else { broken.contains("names anyone") }
}

test "no two people have the same name, and nor do two clients" {
  name = each("Val Ruiz", " val  RUIZ")
  expect broken_after(
    db => db.names.put("viewer", "Val Ruiz"),
    :illustrator,
    db => db.names.put("bookkeeper", name),
  ).contains("another person's name")
  namesake = Client { name: "fox ", email: none, limit: 9000 }
  expect broken_after(add_owl, :illustrator, db => db.clients.put(each("owl", "new"), namesake))
    .contains("another's name")
}

test "saved clients who are alike may keep their names, but not take another that's alike" {
  namesake = Client { name: "FOX", email: none, limit: 900 }
  name = each("Fox", "fox")
  edited = Client { name, email: Email.read("fox@example.com"), limit: 900 }
  broken = broken_after(
    db => db.clients.put("namesake", namesake),
    :illustrator,
    db => db.clients.put("fox", edited),
  )
  expect if name == "Fox" { broken == "" } else { broken.contains("another's name") }
}

test "a name can be seen" {
  name = each("\u{200e}", "\u{ad} \u{2800}", "\u{3164}")
  expect broken_by(:illustrator, db => db.names.put("viewer", name)).contains("can be seen")
  nameless = Client { name, email: none, limit: 900 }
  expect broken_by(:illustrator, db => db.clients.put(each("fox", "new"), nameless))
    .contains("can be seen")
}

test "only the illustrator changes clients, limits, commissions and stages" {
  trusted = Client { name: "Fox", email: none, limit: 9000 }
  renamed = Commission { client_id: "fox", title: "Atlas" }
  (role, table_name) = (each(Role.all), each("clients", "commissions", "stages"))
  broken = broken_by(role, db => match table_name {
    "clients" => {
      db.clients.put("fox", trusted)
      log(edit db, :limit_set(9000))
    }
    "commissions" => db.commissions.put("book", renamed)
    else => db.stages.put("finals", stage(1))
  })

  expect if role is :illustrator { broken == "" } else { broken.contains("changes clients") }
}

test "a client's totals are the sums of their stages' fees" {
  wrong = each(
    Totals { in_progress: 599, paid: 100 },
    Totals { in_progress: 600, delivered: 1, paid: 100 },
  )
  expect broken_by(:illustrator, db => db.totals.put("fox", wrong)).contains("stages' fees")
}

test "each row's client and commission exist" {
  expect broken_by(:illustrator, is_logged: false, db => db.clients.remove("fox")).contains("exist")
  expect broken_by(:illustrator, db => db.commissions.remove("book")).contains("exist")
  stray_payment = broken_by(:bookkeeper, db => {
    db.add_payment("owl", "stray", payment(1))
    var tx = saved_state.fake_tx("bookkeeper", now())
    db.add_to_history(edit tx, "owl", :payment_recorded(payment(1)))
  })

  expect stray_payment.contains("exist")
  stray = each(Stage { ..stage(1), client_id: "owl" }, Stage { ..stage(1), commission_id: "map" })
  expect broken_by(:illustrator, db => db.stages.put("stray", stray)).contains("exist")
}

test "a commission needs its client, and isn't moved away from its stages' client" {
  stray = Commission { client_id: "owl", title: "Map" }
  expect broken_by(:illustrator, db => db.commissions.put("map", stray)).contains("exist")
  expect broken_after(add_owl, :illustrator, db => db.commissions.put("map", stray)) == ""
  expect broken_after(add_owl, :illustrator, db => db.commissions.put("book", stray))
    .contains("exist")
}

test "a client isn't removed while they have a commission, or a payment" {
  expect broken_after(add_owl, :illustrator, db => db.clients.remove("owl")) == ""
  has_paid = each(true, false)
  broken = broken_after(
    db => {
      add_owl(edit db)
      if has_paid {
        db.add_payment("owl", "advance", payment(5))
      } else {
        db.commissions.put("map", Commission { client_id: "owl", title: "Map" })
      }
    },
    :illustrator,
    db => db.clients.remove("owl"),
  )

  expect broken.contains("exist")
}

test "a planned start is never after the due date, whichever of them moves" {
  on_the_day = Stage { ..stage(1), planned_start: day("2027-03-08") }
  expect broken_by(:illustrator, db => db.stages.put("finals", on_the_day)) == ""
  too_late = each(
    Stage { ..on_the_day, planned_start: day("2027-03-09") },
    Stage { ..on_the_day, due: day("2027-03-07") },
  )
  expect broken_after(
    db => db.stages.put("finals", on_the_day),
    :illustrator,
    db => db.stages.put(each("finals", "new"), too_late),
  ).contains("planned start")
}

test "work starts within the client's limit, unless the hold is overridden" {
  expect broken_by(
    :illustrator,
    db => put_and_log(edit db, "finals", started(400), :started(art, 400)),
  ) == ""
  overridden = Stage { ..started(400.01), override: override_by("illustrator") }
  expect broken_by(
    :illustrator,
    db => put_and_log(edit db, "finals", overridden, :overridden(art, 400.01, 0.01)),
  ) == ""

  too_much = Stage { ..stage(400.01), status: each(:started, :delivered) }
  expect broken_by(:illustrator, db => db.put_stage(each("finals", "new"), too_much))
    .contains("within the client's limit")
}

test "the fee of started work is only raised within the limit" {
  expect broken_by(
    :illustrator,
    db => put_and_log(edit db, "sketches", started(1000), :fee_changed(art, 600, 1000)),
  ) == ""
  raised = Stage { ..started(1000.01), override: each(none, override_by("illustrator")) }
  expect broken_by(:illustrator, db => db.put_stage("sketches", raised))
    .contains("within the client's limit")
}

test "only the illustrator overrides a hold, and in her own name" {
  forged = Stage { ..started(400.01), override: override_by("bookkeeper") }
  expect broken_by(:illustrator, db => db.put_stage("finals", forged)).contains("her own name")
  expect broken_by(:bookkeeper, db => db.put_stage("finals", forged)) != ""
}

test "an override stays as it was saved, until its stage is put back" {
  overridden = Stage { ..started(400.01), override: override_by("illustrator") }
  (allowed, event) = each(
    (Stage { ..overridden, status: :delivered }, Event.delivered(art)),
    (Stage { ..overridden, fee: 5 }, Event.fee_changed(art, 400.01, 5)),
    (stage(5), Event.put_back(art)),
  )
  expect broken_after(
    db => db.put_stage("finals", overridden),
    :illustrator,
    db => put_and_log(edit db, "finals", allowed, event),
  ) == ""

  rewritten = Override { user_id: "illustrator", over_by: 0.01, reason: "Another reason" }
  changed = Stage {
    ..overridden,
    status: each(:started, :delivered),
    override: each(none, rewritten),
  }

  expect broken_after(
    db => db.put_stage("finals", overridden),
    :illustrator,
    db => db.put_stage("finals", changed),
  ).contains("stays as it was saved")
}

test "work that started within the limit isn't given an override afterward" {
  backdated = Stage { ..started(600), override: override_by("illustrator") }
  expect broken_by(:illustrator, db => db.put_stage("sketches", backdated))
    .contains("stays as it was saved")
}

test "an override says just how far over the limit it went" {
  (fee, over_by): (Amount, Money) =
    each((400.01, 0), (400.01, 0.02), (500, 99.99), (400, 0), (399, -1))
  misstated = Stage { ..started(fee), override: override_by("illustrator", over_by: over_by) }
  expect broken_by(:illustrator, db => db.put_stage("finals", misstated)).contains("how far over")
}

test "work that has started isn't deleted" {
  expect broken_by(:illustrator, db => db.stages.remove("finals")) == ""
  expect broken_by(:illustrator, db => {
    db.stages.remove("sketches")
    db.totals.put("fox", Totals { paid: 100 })
  }).contains("isn't deleted")
}

test "neither started work nor a payment's row is given to another client" {
  expect broken_after(add_owl, :illustrator, db => {
    db.commissions.put("map", Commission { client_id: "owl", title: "Map" })
    db.put_stage("sketches", Stage { ..started(600), client_id: "owl", commission_id: "map" })
  }).contains("work that has started isn't deleted, or moved")

  expect broken_after(add_owl, :bookkeeper, db => {
    db.payments.put("deposit", Private("owl", payment(100)))
    db.totals.put("fox", Totals { in_progress: 600 })
    db.totals.put("owl", Totals { paid: 100 })
  }).contains("its row stays with its client")
}

test "only the bookkeeper or the illustrator changes a payment" {
  role = each(Role.all)
  broken = broken_by(role, db => db.add_payment("fox", "more", payment(50, by: role)))
  expect if role is :viewer { broken.contains("changes a payment") } else { broken == "" }
}

test "a change to a payment never changes a stage" {
  broken = broken_by(:illustrator, db => {
    db.replace_payment("fox", "deposit", payment(100), payment(10))
    db.put_stage("sketches", stage(600))
  })

  expect broken.contains("never changes a stage")
}

test "a payment isn't deleted" {
  broken = broken_by(:bookkeeper, db => {
    db.payments.remove("deposit")
    db.totals.put("fox", Totals { in_progress: 600 })
  })

  expect broken.contains("payment isn't deleted")
}

test "a void payment is never changed again" {
  void = Payment { ..payment(100), is_void: true }
  expect broken_by(:bookkeeper, db => db.replace_payment("fox", "deposit", payment(100), void))
    == ""

  changed =
    each(payment(100), Payment { ..void, amount: 5 }, Payment { ..void, reference: "INV-1" })
  expect broken_after(
    db => db.replace_payment("fox", "deposit", payment(100), void),
    each(:bookkeeper, :illustrator),
    db => db.replace_payment("fox", "deposit", void, changed),
  ).contains("void payment")
}

// What the illustrator's move of the deposit leaves under Fox, and adds under Owl.
fn left_behind() -> Payment {
  Payment { ..payment(100), is_void: true, successor_id: "moved" }
}

fn successor() -> Payment { payment(100, by: :illustrator) }

// Returns the rule that's broken if Fox's deposit becomes `left`, and these rows are added. Owl
// already has a payment that's just like it.
fn broken_by_move(left: Payment, added: [(Text, Text, Payment)]) -> Text {
  broken_after(
    db => {
      add_owl(edit db)
      db.add_payment("owl", "older", successor())
    },
    :illustrator,
    db => {
      db.replace_payment("fox", "deposit", payment(100), left)
      for (client_id, id, row) in added { db.add_payment(client_id, id, row) }
    },
  )
}

test "a move gives another client a new payment that's just like the first" {
  unlike = each(
    Payment { ..successor(), amount: 99.99 },
    Payment { ..successor(), received_on: day("2027-02-01") },
    Payment { ..successor(), reference: "B" },
    Payment { ..successor(), is_void: true },
  )
  expect broken_by_move(left_behind(), [("owl", "moved", unlike)]).contains("move is whole")
  expect broken_by_move(left_behind(), []).contains("move is whole")
  expect broken_by_move(left_behind(), [("fox", "moved", successor())]).contains("move is whole")
  to_older = Payment { ..left_behind(), successor_id: "older" }
  expect broken_by_move(to_older, [("owl", "moved", successor())]).contains("move is whole")
}

test "a move doesn't alter the row that it leaves, or change the total that was received" {
  arrival: (Text, Text, Payment) = ("owl", "moved", successor())
  expect broken_by_move(Payment { ..left_behind(), amount: 5 }, [arrival]).contains("move is whole")
  extra = each(payment(0.01, by: :illustrator), left_behind())
  expect broken_by_move(left_behind(), [arrival, ("fox", "more", extra)]).contains("move is whole")
}

test "each move is in both clients' histories, with the payment and the other's name" {
  (went, came) =
    (Event.payment_moved_out(payment(100), "Owl"), Event.payment_moved_in(successor(), "Fox"))
  for_fox = each(
    went,
    came,
    :payment_voided(payment(100)),
    :payment_moved_out(payment(100), "Fox"),
    :payment_moved_out(payment(10), "Owl"),
  )
  for_owl = each(came, went, :payment_recorded(successor()), :payment_moved_in(successor(), "Owl"))
  broken = broken_after(add_owl, :illustrator, db => {
    db.replace_payment("fox", "deposit", payment(100), left_behind())
    db.add_payment("owl", "moved", successor())
    log(edit db, for_fox)
    log(edit db, for_owl, client_id: "owl")
  })

  is_right = for_fox == went and for_owl == came
  expect if is_right { broken == "" } else { broken.contains("both clients' histories") }
}

test "a payment names whoever recorded it, even after someone else's correction" {
  expect broken_by(
    :illustrator,
    db => db.replace_payment("fox", "deposit", payment(100), payment(90)),
  ) == ""
  expect broken_by(:illustrator, db => {
    db.replace_payment("fox", "deposit", payment(100), payment(90, by: :illustrator))
  }).contains("whoever recorded it")

  expect broken_by(:illustrator, db => db.add_payment("fox", "more", payment(5, by: :bookkeeper)))
    .contains("whoever recorded it")
}

test "a payment isn't dated in the future, when it's recorded or by a correction" {
  postdated = Payment { ..payment(5), received_on: day(each("2027-03-02", "9999-12-31")) }
  expect broken_by(:bookkeeper, db => db.add_payment("fox", "more", postdated)).contains("future")
  expect broken_by(:bookkeeper, db => db.replace_payment("fox", "deposit", payment(100), postdated))
    .contains("future")
}

test "a payment is only entered once, whether it's new or corrected" {
  exact_repeat = Payment { ..payment(100), reference: each("", " ") }
  expect broken_by(:bookkeeper, db => db.add_payment("fox", "more", exact_repeat))
    .contains("already been recorded")
  expect broken_after(
    db => db.add_payment("fox", "more", payment(5)),
    :bookkeeper,
    db => db.replace_payment("fox", "more", payment(5), exact_repeat),
  ).contains("already been recorded")
}

test "a possible repeat is confirmed against each payment that it resembles, if new or corrected" {
  (date, is_near) = each(("2027-03-01", true), ("2027-02-24", true), ("2027-02-23", false))
  separate_from: List<Text> = each([], ["another"], ["deposit"])
  second = Payment { ..payment(100), received_on: day(date), reference: "B", separate_from }
  was = each(payment(5), Payment { ..payment(100), received_on: day("2026-01-01") })
  broken = broken_after(db => db.add_payment("fox", "more", was), :bookkeeper, db => {
    if each(true, false) {
      db.add_payment("fox", "new", second)
    } else {
      db.replace_payment("fox", "more", was, second)
    }
  })

  is_allowed = not is_near or separate_from == ["deposit"]
  expect if is_allowed { broken == "" } else { broken.contains("possible repeat") }
}

test "what a client has paid is the sum of their payments" {
  broken =
    broken_by(:bookkeeper, db => db.totals.put("fox", Totals { in_progress: 600, paid: 101 }))
  expect broken.contains("sum of their payments")
}

test "the history is never edited" {
  expect broken_by(:illustrator, db => db.history.remove(("fox", "first"))).contains("never edited")
  rewritten = Entry { at: now(), user_id: "illustrator", event: :limit_set(9000), reason: "" }
  expect broken_by(:illustrator, db => db.history.put(("fox", "first"), Private("fox", rewritten)))
    .contains("never edited")
}

test "a client is only deleted if their history has nothing but limits" {
  event: Event = each(:limit_set(5), :started(art, 5), :overridden(art, 5, 1), :put_back(art))
  broken = broken_after(
    db => {
      add_owl(edit db)
      log(edit db, event, client_id: "owl")
      log(edit db, :limit_set(900), client_id: "owl")
    },
    :illustrator,
    db => db.clients.remove("owl"),
  )

  expect if event is :limit_set(_) { broken == "" } else { broken.contains("nothing but limits") }
}

test "a line of history says who made the change, and when" {
  (user_id, at) = each(("illustrator", now()), ("bookkeeper", now() - 24h))
  forged = Entry { at, user_id, event: :payment_recorded(payment(5)), reason: "" }
  expect broken_by(:bookkeeper, db => db.history.insert(("fox", "second"), Private("fox", forged)))
    .contains("who made the change")
}

test "each change to a payment, and each override, adds to the client's history" {
  expect broken_by(:bookkeeper, is_logged: false, db => db.add_payment("fox", "more", payment(5)))
    .contains("adds to the client's history")
  overridden = Stage { ..started(400.01), override: override_by("illustrator") }
  expect broken_by(:illustrator, is_logged: false, db => db.put_stage("finals", overridden))
    .contains("adds to the client's history")
}

test "a correction and a voiding each add to the history, and another client's line won't do" {
  changed = each(payment(90), Payment { ..payment(100), is_void: true })
  expect broken_by(:bookkeeper, is_logged: false, db => {
    db.replace_payment("fox", "deposit", payment(100), changed)
  }).contains("adds to the client's history")

  expect broken_after(add_owl, :bookkeeper, db => db.add_payment("owl", "advance", payment(5)))
    .contains("adds to the client's history")
}

test "lowering a limit, or putting work back, is caught if it adds no line" {
  lowered = Client { name: "Fox", email: none, limit: 50 }
  expect broken_by(:illustrator, is_logged: false, db => db.clients.put("fox", lowered))
    .contains("the client's history")
  expect broken_by(:illustrator, is_logged: false, db => db.put_stage("sketches", stage(600)))
    .contains("the client's history")
}

test "a limit needs a new line of that client's, with that limit" {
  (id, logged_for) = (each("fox", "new"), each("fox", "new"))
  logged: Amount = each(50, 51)
  broken = broken_after(db => log(edit db, :limit_set(50), client_id: id), :illustrator, db => {
    db.clients.put(id, Client { name: id, email: none, limit: 50 })
    log(edit db, :limit_set(logged), client_id: logged_for)
  })

  is_right = logged == 50 and logged_for == id
  expect if is_right { broken == "" } else { broken.contains("each new limit") }
}

test "each step that work takes needs its own line, and no other line will do" {
  (start, put_back) = (Event.started(art, 600), Event.put_back(art))
  (delivery, reopening) = (Event.delivered(art), Event.reopened(art))
  discount = Event.fee_changed(art, 600, 500)
  (from, to, fee, needed): (Status, Status, Amount, List<Event>) = each(
    (:waiting, :waiting, 500, []),
    (:waiting, :started, 600, [start]),
    (:waiting, :delivered, 600, [start, delivery]),
    (:started, :waiting, 600, [put_back]),
    (:started, :started, 500, [discount]),
    (:started, :delivered, 600, [delivery]),
    (:started, :delivered, 500, [discount, delivery]),
    (:delivered, :waiting, 600, [reopening, put_back]),
    (:delivered, :started, 600, [reopening]),
    (:delivered, :delivered, 500, [discount]),
  )
  expect broken_by_step(from, to, fee, needed) == ""

  near_misses: List<Event> = [
    :started(art, 60),
    :put_back("Art (Map)"),
    :fee_changed(art, 500, 600),
  ]
  lines = near_misses + [start, put_back, delivery, reopening, discount]
  for missing in needed {
    expect broken_by_step(from, to, fee, lines.filter(line => line != missing))
      .contains("is in the client's history")
  }
}

fn broken_by_step(from: Status, to: Status, fee: Amount, lines: [Event]) -> Text {
  broken_after(
    db => db.put_stage("sketches", Stage { ..stage(600), status: from }),
    :illustrator,
    db => {
      db.put_stage("sketches", Stage { ..stage(fee), status: to })
      for line in lines { log(edit db, line) }
    },
  )
}

test "a stage that's saved as already started needs a line of history" {
  expect broken_by(:illustrator, db => db.put_stage("new", started(5))).contains("each start")
}

test "the currency isn't changed after the first payment" {
  expect broken_by(each(Role.all), db => db.currency = :eur).contains("changes the currency")
}

test "before the first payment, only the illustrator changes the currency" {
  role = each(Role.all)
  broken = broken_after(db => db.payments.remove("deposit"), role, db => db.currency = :eur)
  expect if role is :illustrator { broken == "" } else { broken.contains("changes the currency") }
}
