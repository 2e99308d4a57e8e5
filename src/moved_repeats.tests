// A payment that was moved is still asked about, if it's entered again for a client whom it left.
import calls { Edit, Seen }
import tasks
import test_tabs { BrowserTab, css }
import server/scenarios { TestClient }
import ../share/money { Money }
import ./clients
import ./helpers {
  correct_last_payment, holds, last_payment, move_last_payment, newest_line, pay, pay_separately,
  receipt, rename_client, void_last_payment,
}
import ./history
import ./main { play }
import ./page_helpers { type_move, type_payment }
import ./payments
import ./receipts { Receipt }
import ./repeats
import ./sample { Mixup, mixed_up_studio }

with scenarios

fn invoice() -> Receipt { receipt(500, "INV-7", "2027-02-24") }

// The only payment is that invoice, which was recorded for Fox and moved to Owl.
fn moved_to_owl() -> Mixup {
  studio = mixed_up_studio()
  _ = move_last_payment(studio.bea, studio.owl)
  studio
}

fn enter(person: TestClient, client_id: Str, typed: Receipt) {
  _ = person.send(Server.payments.record(client_id, typed))
}

fn received(person: TestClient) -> Money {
  person.send(Server.clients.list()).sum(client => client.account.paid)
}

test "a moved payment isn't recorded again for the client it left, unless that's confirmed" {
  play(() => {
    Mixup { bea, fox, .. } = moved_to_owl()
    expect enter(bea, fox, each(invoice(), receipt(500))) fails e and e.code == "possible_repeat"
    expect received(bea) == 500 and holds(bea) == ["Cover 500.00"]
  })
}

test "a near miss of a moved payment is only asked about once it's corrected or moved to match" {
  play(() => {
    Mixup { bea, fox, hare, .. } = moved_to_owl()
    enter(bea, fox, receipt(500, "INV-7", "2027-02-18"))
    enter(bea, fox, Receipt { ..invoice(), amount: 500.01 })
    expect correct_last_payment(bea, 500) fails e and e.code == "possible_repeat"
    enter(bea, hare, invoice())
    expect move_last_payment(bea, fox) fails e and e.code == "possible_repeat"
  })
}

test "a payment is followed through moves and corrections until it's void, and never repeats itself" {
  play(() => {
    Mixup { bea, fox, owl, hare, .. } = moved_to_owl()
    _ = move_last_payment(bea, hare)
    for id in [fox, owl] {
      expect enter(bea, id, invoice()) fails e and e.code == "possible_repeat"
    }

    correct_last_payment(bea, 450)
    expect enter(bea, fox, Receipt { ..invoice(), amount: 450 }) fails e
      and e.code == "possible_repeat"
    expect bea.send(Server.repeats.lookalikes(fox, invoice(), none)) == []

    _ = move_last_payment(bea, fox)
    (row, later) = (last_payment(bea), receipt(450, "INV-7", "2027-02-25"))
    _ = bea.send(Server.payments.correct(row.id, Edit.of(row.receipt, later), ""))
    void_last_payment(bea)
    for id in [fox, owl, hare] { enter(bea, id, later) }
    expect not bea.send(Server.history.list(fox)).any(line => line.what.contains("confirmed"))
  })
}

test "a payment that came back is the client's own again, and one that left twice is listed once" {
  play(() => {
    Mixup { bea, fox, owl, .. } = moved_to_owl()
    for to_id in [fox, owl, fox] {
      _ = move_last_payment(bea, to_id)
      shown = bea.send(Server.repeats.lookalikes(fox, invoice(), none))
      expect shown.map(it => copy it.id) == [last_payment(bea).id]
    }

    expect enter(bea, fox, invoice()) fails e and e.message.contains("has already been recorded")
  })
}

test "a confirmation doesn't outlast a further move of the payment that was shown" {
  play(() => {
    Mixup { ida, bea, fox, hare, .. } = moved_to_owl()
    shown = bea.send(Server.repeats.lookalikes(fox, invoice(), none))
    _ = move_last_payment(ida, hare)
    expect bea.send(Server.payments.record(fox, invoice(), confirmed: shown)) fails e
      and e.code == "possible_repeat"
  })
}

test "a payment counts once if one person enters it again just as another moves it" {
  play(() => {
    Mixup { ida, bea, fox, owl, .. } = mixed_up_studio()
    row = last_payment(bea)
    simulate(only: [], () => {
      replies = tasks.map_index(2, i => if i == 0 {
        ida.post_call(Server.payments.move(row.id, Seen.of(row.receipt), owl, ""))
      } else {
        bea.post_call(Server.payments.record(fox, invoice()))
      })

      expect replies.map(reply => Int(reply.status())) == [200, 400] and received(bea) == 500
    })
  })
}

// ## Through the page

fn question(tab: BrowserTab) -> List<Text> { tab.texts(css("dialog dialog :is(p, li > div)")) }

test "the question says who has a moved payment now, and nothing is saved until it's answered"
    with test_tabs {
  play(() => {
    Mixup { bea, fox, .. } = moved_to_owl()
    tab = type_payment(bea, fox, "500", "INV-7", "2027-02-24")
    tab.click("Save payment")
    expect question(tab) == [
      "This client used to have 1 payment of the same amount, within five days of this one.",
      "INV-7 Feb 24, 2027 · Recorded by bea It was moved, and Owl has it now.",
    ]
    tab.click("Go back")
    expect received(bea) == 500 and holds(bea) == ["Cover 500.00"]

    tab.click("Save payment")
    tab.click("It's separate")
    expect received(bea) == 1000
    expect newest_line(bea, fox).what
      == "Recorded a payment of $500.00 (2027-02-24, INV-7), confirmed as separate"
  })
}

test "the question names the last client that a payment went to, and lists their own apart"
    with test_tabs {
  play(() => {
    Mixup { ida, bea, fox, owl, hare, .. } = moved_to_owl()
    _ = move_last_payment(bea, hare)
    client_id = each(fox, owl)
    pay_separately(ida, client_id, receipt(500, "Check 12"))
    tab = type_payment(bea, client_id, "500", "INV-7", "2027-02-24")
    tab.click("Save payment")
    expect question(tab) == [
      "This client already has 1 payment of the same amount, within five days of this one.",
      "Check 12 Mar 1, 2027 · Recorded by Illustrator",
      "This client used to have 1 payment of the same amount, within five days of this one.",
      "INV-7 Feb 24, 2027 · Recorded by bea It was moved, and Hare has it now.",
    ]
  })
}

test "the question for a move back leaves out the payment that's being moved" with test_tabs {
  play(() => {
    Mixup { bea, fox, .. } = moved_to_owl()
    pay_separately(bea, fox, receipt(500, "Check 12"))
    tab = type_move(bea, "$500.00 from Owl", "Fox")
    tab.click("Move payment")
    expect tab.texts(css("dialog li b")) == ["Check 12"]
  })
}

test "a move that would make an exact repeat says who has the payment, and what to do"
    with test_tabs {
  play(() => {
    Mixup { bea, fox, owl, .. } = moved_to_owl()
    pay_separately(bea, fox, invoice())
    listed = bea.send(Server.payments.list(none))
    tab = type_move(bea, "$500.00 from Fox", "Owl")
    tab.click("Move payment")
    expect tab.texts(css("dialog .form-error")) == [
      "Owl already has this payment. If it's the same transfer, void this one. Otherwise, correct its reference first.",
    ]
    expect enter(bea, owl, invoice()) fails e
      and e.message
        == "That payment has already been recorded. If this is a second one, give it a different reference."
    expect bea.send(Server.payments.list(none)) == listed
  })
}

test "the question has a renamed client's new name, and another amount needs no confirmation"
    with test_tabs {
  play(() => {
    Mixup { ida, bea, fox, owl, .. } = moved_to_owl()
    rename_client(ida, owl, "Owl Press")
    tab = type_payment(bea, fox, "500", "", "2027-03-01")
    tab.click("Save payment")
    expect question(tab)[1..]
      == ["INV-7 Feb 24, 2027 · Recorded by bea It was moved, and Owl Press has it now."]
    expect newest_line(bea, fox).what == "Moved a payment of $500.00 (2027-02-24, INV-7) to Owl"

    tab.click("Go back")
    tab.type("Amount", "450")
    tab.click("Save payment")
    expect tab.count(css("dialog")) == 0
    expect newest_line(bea, fox).what == "Recorded a payment of $450.00 (2027-03-01)"
  })
}

fn correct_amount(person: TestClient, payment: Str, amount: Str) -> BrowserTab {
  tab = person.open_tab("/payments")
  tab.click("Change {payment}")
  tab.click("Correct")
  tab.type("Amount", amount)
  tab.type("Why (optional)", "A typo")
  tab.click("Save correction")
  tab
}

test "a correction is asked about a payment that left, and Escape goes back to what was typed"
    with test_tabs {
  play(() => {
    Mixup { bea, fox, .. } = moved_to_owl()
    _ = pay(bea, fox, 450)
    tab = correct_amount(bea, "$450.00 from Fox", "500")
    expect tab.texts(css("dialog li b")) == ["INV-7"]
    tab.press("escape")
    expect question(tab) == []
    expect tab.value("Amount") == "500" and tab.value("Why (optional)") == "A typo"

    tab.click("Save correction")
    tab.click("It's separate")
    expect newest_line(bea, fox).what
      == "Corrected a payment of $450.00 (2027-03-01) to $500.00 (2027-03-01), confirmed as separate"
    expect newest_line(bea, fox).reason == "A typo"
  })
}

test "correcting a moved payment doesn't compare it with those of the client it left"
    with test_tabs {
  play(() => {
    Mixup { bea, fox, owl, .. } = moved_to_owl()
    _ = pay(bea, fox, 450)
    expect correct_amount(bea, "$500.00 from Owl", "450").count(css("dialog")) == 0
    expect newest_line(bea, owl).what
      == "Corrected a payment of $500.00 (2027-02-24, INV-7) to $450.00 (2027-02-24, INV-7)"
  })
}

test "going back from a move's question and choosing another client confirms nothing"
    with test_tabs {
  play(() => {
    Mixup { bea, fox, hare, .. } = moved_to_owl()
    _ = pay(bea, hare, 500, "Check 12")
    tab = type_move(bea, "$500.00 from Owl", "Hare")
    tab.click("Move payment")
    expect tab.texts(css("dialog li b")) == ["Check 12"]
    tab.click("Go back")
    tab.type("Client", "Fox")
    expect tab.texts(css("dialog .alert")) == ["It lets Cover start."]
    tab.click("Move payment")
    expect tab.count(css("dialog")) == 0
    expect newest_line(bea, fox).what
      == "Moved a payment of $500.00 (2027-02-24, INV-7) here from Owl"
  })
}
