import tasks
import server/scenarios { TestClient, kill, start, wait }
import ./account { signed_in }
import ./helpers {
  add_client, add_commission, card_of, correct_last_payment, deliver_stage, holds, last_payment,
  pay, pay_separately, planned, ready_titles, receipt, start_stage, void_last_payment,
}
import ./main { play }
import ./people { invited }
import ./work
import ./clients

with scenarios

// Returns the illustrator, the bookkeeper and the client. Cover is held by 100 and Finals by 500.
fn studio_with_holds() -> (TestClient, TestClient, Text) {
  (ida, (bea, _)) = (signed_in("ida"), invited("bea", :bookkeeper))
  fox = add_client(ida, "Fox", 1000)
  plan = [planned("Sketches", 600), planned("Cover", 500), planned("Finals", 900)]
  add_commission(ida, fox, "Book", plan)
  start_stage(ida, "Sketches")
  (ida, bea, fox)
}

test "the payment that's shown releases a stage, and a cent less doesn't" {
  play(() => {
    (ida, bea, fox) = studio_with_holds()
    expect pay(bea, fox, 99.99).is_empty() and holds(bea) == ["Cover 0.01", "Finals 400.01"]
    expect start_stage(ida, "Cover") fails e and e.message.contains("pays $0.01")
    expect pay(bea, fox, 0.01) == ["Cover"] and holds(bea) == ["Finals 400.00"]
    start_stage(ida, "Cover")
  })
}

test "one client's payment doesn't release another's stage" {
  play(() => {
    (ida, bea, _) = studio_with_holds()
    expect pay(bea, add_client(ida, "Owl", 0), 5000).is_empty()
    expect holds(bea) == ["Cover 100.00", "Finals 500.00"]
  })
}

test "correcting or voiding a payment holds what's waiting, and never cancels what has started" {
  play(() => {
    (ida, bea, fox) = studio_with_holds()
    expect pay(bea, fox, 1000) == ["Cover", "Finals"]
    start_stage(ida, "Finals")
    expect ready_titles(ida) == ["Cover"]
    correct_last_payment(bea, 100)
    expect holds(ida) == ["Cover 900.00"] and card_of(ida, "Finals").standing is :in_progress
    void_last_payment(bea)
    expect holds(ida) == ["Cover 1000.00"] and card_of(ida, "Finals").standing is :in_progress
    deliver_stage(ida, "Finals")
    expect void_last_payment(bea) fails e and e.message == "That payment has been voided."
    expect correct_last_payment(bea, 5) fails e and e.message == "That payment has been voided."
  })
}

test "a correction saves the amount, date and reference that were typed, and keeps the recorder" {
  play(() => {
    (ida, bea, fox) = studio_with_holds()
    _ = pay(bea, fox, 500, "INV-7")
    first = last_payment(bea)
    _ = pay(bea, fox, 30, "INV-8")
    typed = each(receipt(50, "INV-7"), receipt(500, "INV-1"), receipt(500, "INV-7", "2027-02-14"))
    expect ida.send(Server.payments.correct(first.id, Edit.of(first.receipt, typed), "")) == typed
    rows = bea.send(Server.payments.list(fox))
    expect rows[0].receipt == receipt(30, "INV-8")
      and rows[1] == PaymentRow { ..first, receipt: typed }
  })
}

test "a start from a screen that's out of date is refused once its payment is corrected" {
  play(() => {
    (ida, bea, fox) = studio_with_holds()
    _ = pay(bea, fox, 500)
    seen = Seen.of(card_of(ida, "Finals").terms)
    correct_last_payment(bea, 50)
    expect ida.send(Server.work.start(seen)) fails e and e.message.contains("pays $450.00")
  })
}

test "a payment isn't corrected or voided over someone else's correction" {
  play(() => {
    (ida, bea, fox) = studio_with_holds()
    _ = pay(bea, fox, 500)
    stale = last_payment(bea)
    correct_last_payment(ida, 550)
    correcting = Server.payments.correct(stale.id, Edit.of(stale.receipt, receipt(50)), "")
    expect bea.send(correcting) fails e and e.code == "changed_elsewhere"
    expect bea.send(Server.payments.void(stale.id, Seen.of(stale.receipt), "")) fails e
      and e.code == "changed_elsewhere"
  })
}

test "a payment can be dated in the past, but not on a day that hasn't begun anywhere" {
  play(() => {
    (_, bea, fox) = studio_with_holds()
    _ = bea.send(Server.payments.record(fox, receipt(1, on: "2026-11-30")))
    tomorrows = Server.payments.record(fox, receipt(1, on: "2027-03-02"))
    expect bea.send(tomorrows) fails e and e.message.contains("in the future")
    wait(1h)
    _ = bea.send(tomorrows)

    row = last_payment(bea)
    postdated = Edit.of(row.receipt, receipt(1, on: "2027-04-01"))
    expect bea.send(Server.payments.correct(row.id, postdated, "")) fails e
      and e.message.contains("in the future")
  })
}

test "a payment that two people enter at once is counted once" {
  play(() => {
    simulate(only: [], () => {
      (ida, bea, fox) = studio_with_holds()
      entries = [(copy ida, "INV-7"), (copy bea, " inv-7")]
      replies = tasks.map_index(entries.size, i => {
        entries[i].0.post_call(Server.payments.record(fox, receipt(200, entries[i].1)))
      })

      expect replies.count(reply => reply.contains("has already been recorded")) == 1
      expect holds(bea) == ["Finals 300.00"]
    })
  })
}

test "a second payment of the same amount needs its own reference, unless the first was voided" {
  play(() => {
    (_, bea, fox) = studio_with_holds()
    for reference in ["INV-7", "INV-8"] { pay_separately(bea, fox, receipt(200, reference)) }
    void_last_payment(bea)
    pay_separately(bea, fox, receipt(200, "INV-8"))
    expect holds(bea) == ["Finals 100.00"]
  })
}

test "a correction can't turn one payment into an exact repeat of another" {
  play(() => {
    (_, bea, fox) = studio_with_holds()
    _ = pay(bea, fox, 200, "INV-7")
    typed = each(receipt(20, "INV-7"), receipt(200, "INV-8"), receipt(200, "INV-7", "2027-02-01"))
    pay_separately(bea, fox, typed)
    change = Edit.of(typed, receipt(200, "inv-7 "))
    expect bea.send(Server.payments.correct(last_payment(bea).id, change, "")) fails e
      and e.message.contains("has already been recorded")
    expect last_payment(bea).receipt == typed
  })
}

test "a reference that only differs in its kind of space or hyphen, or in a blank, is an exact repeat" {
  (first, respelled) = each(
    ("Check 12", "Check\u{a0}12"),  // a no-break space
    ("INV-7", "INV\u{2011}7"),      // a no-break hyphen
    ("INV-7", "INV-7\u{fffc}"),     // what a pasted picture leaves
    ("INV-9", "INV–9"),             // a dash
  )
  play(() => {
    (_, bea, fox) = studio_with_holds()
    _ = pay(bea, fox, 200, first)
    expect pay(bea, fox, 200, respelled) fails e and e.message.contains("has already been recorded")
  })
}

// These are the limits of rule 9 in NOTES.md.
test "a payment that differs in its client, amount, date or reference can be credited" {
  play(() => {
    (ida, bea, fox) = studio_with_holds()
    owl = add_client(ida, "Owl", 0)
    _ = pay(bea, fox, 500, "INV-7")
    (client_id, second) = each(
      (copy owl, receipt(500, "INV-7")),
      (copy fox, receipt(500.01, "INV-7")),
      (copy fox, receipt(500, "INV-7", "2027-02-28")),
      (copy fox, receipt(500, "INV 7")),
      (copy fox, receipt(500)),
    )
    pay_separately(bea, client_id, second)
    expect bea.send(Server.clients.list()).sum(client => client.account.paid) == 500 + second.amount
  })
}

test "a start and a correction that race leave the stage either started or held" {
  play(() => {
    simulate(only: [], () => {
      (ida, bea, fox) = studio_with_holds()
      _ = pay(bea, fox, 500)
      (row, terms) = (last_payment(bea), card_of(ida, "Finals").terms)
      replies = tasks.map_index(2, i => match i {
        0 => ida.post_call(Server.work.start(Seen.of(terms)))
        else =>
          bea.post_call(Server.payments.correct(row.id, Edit.of(row.receipt, receipt(50)), ""))
      })

      has_started = replies[0].status() == 200
      expect replies[1].status() == 200
      expect holds(ida)
        == if has_started { ["Cover 950.00"] } else { ["Cover 50.00", "Finals 450.00"] }
    })
  })
}

test "of a correction and a voiding that race, just one is saved" {
  play(() => {
    (ida, bea, fox) = studio_with_holds()
    _ = pay(bea, fox, 500)
    row = last_payment(bea)
    simulate(only: [], () => {
      replies = tasks.map_index(2, i => match i {
        0 => ida.post_call(Server.payments.void(row.id, Seen.of(row.receipt), ""))
        else =>
          bea.post_call(Server.payments.correct(row.id, Edit.of(row.receipt, receipt(50)), ""))
      })

      is_voided = replies[0].status() == 200
      expect (replies[1].status() == 200) != is_voided and last_payment(bea).is_void == is_voided
      expect holds(ida)
        == if is_voided {
          ["Cover 100.00", "Finals 500.00"]
        } else {
          ["Cover 50.00", "Finals 450.00"]
        }
    })
  })
}

test "a payment is saved once, even if the server crashes or its disk fails, and outlasts a restart" {
  play(() => {
    (_, bea, fox) = studio_with_holds()
    same_call = bea.with_header("idempotency-key", "first-payment")
    _ = simulate(() => same_call.post_call(Server.payments.record(fox, receipt(200))))
    expect pay(same_call, fox, 200) == ["Cover"]
    kill()
    start([])
    expect holds(bea) == ["Finals 300.00"]
  })
}
