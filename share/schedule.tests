fn day(text: Str) -> time.Date {
  time.Date.parse("2027-{text}") else panic("that isn't a date")
}

fn stage(title: Str, fee: Amount, due: Str, start: Str? = none) -> WaitingStage {
  planned_start = start.map(text => day(text))
  WaitingStage { id: title, title, commission: "Book", fee, due: day(due), planned_start }
}

fn fox_stages(cover_start: Str? = none) -> List<WaitingStage> {
  [
    stage("Sketches", 1500, "03-15"),
    stage("Storyboard", 1500, "04-15"),
    stage("Final art", 4000, "06-30"),
    stage("Cover", 1000, "07-15", start: cover_start),
  ]
}

fn fox(account: Account = Account { limit: 2000 }, cover_start: Str? = none) -> Schedule {
  Schedule(account, fox_stages(cover_start: cover_start), [], day("07-15"))
}

fn Schedule.titles(self) -> List<Text> { @rows.map(row => copy row.stage.title) }

fn Schedule.payments(self) -> List<Money> { @rows.map(row => row.payment) }

test "each row supposes that those above have been paid for and started" {
  expect fox().payments() == [0, 1000, 4000, 1000]
  expect fox().rows.map(row => row.running_total) == [0, 1000, 5000, 6000]
  expect fox().balance == 2000
}

test "paying ahead clears the earliest rows, and a higher limit moves them to the balance" {
  paid_ahead = fox(account: Account { limit: 2000, paid: 3000 })
  expect paid_ahead.payments() == [0, 0, 2000, 1000] and paid_ahead.balance == 2000
  trusted = fox(account: Account { limit: 5000 })
  expect trusted.payments() == [0, 0, 2000, 1000] and trusted.balance == 5000
}

test "a planned start moves its stage, and on a tie the one that's due first comes first" {
  early = fox(cover_start: "03-20")
  expect early.titles() == ["Sketches", "Cover", "Storyboard", "Final art"]
  expect early.payments() == [0, 500, 1500, 4000] and early.balance == 2000

  tied =
    Schedule(Account { limit: 2000 }, fox_stages(cover_start: "04-15").reversed(), [], day("07-15"))
  expect tied.titles() == ["Sketches", "Storyboard", "Cover", "Final art"]
  expect tied.payments() == [0, 1000, 1000, 4000]
}

test "stages with the same dates stay in the order of adding" {
  added = [stage("B", 9, "05-01"), stage("C", 1, "05-01", start: "05-01"), stage("A", 5, "05-01")]
  expect Schedule(Account { limit: 0 }, added, [], day("05-01")).titles() == ["B", "C", "A"]
}

test "a free stage needs a payment while its client is over their limit" {
  (owl, tweaks) = (Account { limit: 100, delivered: 500 }, [stage("Tweaks", 0, "03-10")])
  owing = Schedule(owl, tweaks, [], day("03-10"))
  expect owing.payments() == [400] and owing.balance == 100
  overpaid = Schedule(Account { ..owl, paid: 600 }, tweaks, [], day("03-10"))
  expect overpaid.payments() == [0] and overpaid.balance == -100
}

test "with nothing waiting, all that's unpaid is the balance, even if that's over the limit" {
  owl = Schedule(Account { limit: 100, delivered: 500 }, [], [], day("02-01"))
  expect owl.rows.is_empty() and owl.balance == 500
}

// There are few dates, so that ties are common.
type Day = Int where 1 <= it <= 3

test "adding stages to a schedule gives the one that they'd all have made from the start" (
  plans: List<(u8, Day, Day?)>,
  delivered: List<(u8, Day)>,
  saved_count: u8,
  limit: u8,
  paid: u8,
) {
  stages = List.filled_by(plans.size, i => {
    (fee, due, start) = plans[i]
    planned_start = start.map(it => day("05-0{min(it, due)}"))
    WaitingStage { ..stage("{i}", Money.units(fee), "05-0{due}"), planned_start }
  })

  finished = List.filled_by(delivered.size, i => {
    (fees, due) = delivered[i]
    FinishedCommission { id: "{i}", title: "Map", date: day("05-0{due}"), fees: Money.units(fees) }
  })

  account = Account {
    limit: Money.units(limit),
    delivered: finished.sum(it => it.fees) + 1,
    paid: Money.units(paid),
  }

  due_dates = finished.map(it => it.date) + stages.map(it => it.due)
  at = saved_count % (stages.size + 1)
  saved = Schedule(account, stages[..at], finished, due_dates[..finished.size + at].max())
  expect saved.after_adding(stages[at..]) == Schedule(account, stages, finished, due_dates.max())
}
