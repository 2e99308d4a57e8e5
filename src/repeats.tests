import calls { Edit }
import tasks
import test_tabs { BrowserTab, css }
import server/scenarios { TestClient, wait }
import ./account { signed_in }
import ./clients
import ./helpers {
  add_client, add_commission, correct_last_payment, holds, last_payment, newest_line,
  pay_separately, planned, receipt, void_last_payment,
}
import ./history
import ./main { play }
import ./page_helpers { type_payment }
import ./people { invited }
import ./payments

with scenarios

// Returns the illustrator, the bookkeeper and Fox, who has paid "INV-9". Cover still needs 300.
fn fox_has_paid_once() -> (TestClient, TestClient, Text) {
  (ida, (bea, _)) = (signed_in("ida"), invited("bea", :bookkeeper))
  fox = add_client(ida, "Fox", 100)
  add_commission(ida, fox, "Book", [planned("Cover", 500)])
  _ = ida.send(Server.payments.record(fox, receipt(100, "INV-9", "2026-12-01")))
  (ida, bea, fox)
}

test "one transfer isn't credited again under another reference, or none" {
  play(() => {
    (_, bea, fox) = fox_has_paid_once()
    again = receipt(100, each("INV 9", ""), "2026-12-01")
    expect bea.send(Server.payments.record(fox, again)) fails e and e.code == "possible_repeat"
    expect holds(bea) == ["Cover 300.00"] and bea.send(Server.history.list(fox)).size == 2
  })
}

test "the same amount is asked about for five days on either side" {
  play(() => {
    (_, bea, fox) = fox_has_paid_once()
    near = receipt(100, "INV-9", each("2026-11-26", "2026-12-06"))
    expect bea.send(Server.payments.record(fox, near)) fails e and e.code == "possible_repeat"
  })
}

test "a sixth day, another amount, another client or a void payment brings no question" {
  play(() => {
    (ida, bea, fox) = fox_has_paid_once()
    owl = add_client(ida, "Owl", 0)
    (client_id, typed, is_first_void) = each(
      (copy fox, receipt(100, "B", "2026-11-25"), false),
      (copy fox, receipt(100, "B", "2026-12-07"), false),
      (copy fox, receipt(100.01, "B", "2026-12-01"), false),
      (copy owl, receipt(100, "B", "2026-12-01"), false),
      (copy fox, receipt(100, "B", "2026-12-01"), true),
    )
    if is_first_void { void_last_payment(bea) }
    _ = bea.send(Server.payments.record(client_id, typed))
    expect newest_line(bea, client_id).what.ends_with(", B)")
  })
}

test "a confirmation doesn't get an exact repeat saved" {
  play(() => {
    (_, bea, fox) = fox_has_paid_once()
    expect pay_separately(bea, fox, receipt(100, "INV–9", "2026-12-01")) fails e
      and e.message.contains("has already been recorded")
  })
}

test "a confirmation outlasts the voiding of a payment that was shown, but not its correction" {
  play(() => {
    (ida, bea, fox) = fox_has_paid_once()
    (first, typed) = (last_payment(ida), receipt(100, "B", "2026-12-02"))
    shown = bea.send(Server.repeats.lookalikes(fox, typed, none))
    confirming = Server.payments.record(fox, typed, confirmed: shown)
    change = Edit.of(first.receipt, receipt(100, "B", "2026-12-01"))
    _ = ida.send(Server.payments.correct(first.id, change, ""))
    expect bea.send(confirming) fails e and e.code == "possible_repeat"
    void_last_payment(ida)
    _ = bea.send(confirming)
    expect newest_line(bea, fox).what == "Recorded a payment of $100.00 (2026-12-02, B)"
  })
}

test "of two people who confirm at once, one is asked again" {
  play(() => {
    (ida, bea, fox) = fox_has_paid_once()
    entries = [(ida, receipt(100, "A", "2026-12-01")), (copy bea, receipt(100, "B", "2026-12-01"))]
    shown = bea.send(Server.repeats.lookalikes(fox, entries[0].1, none))
    simulate(only: [], () => {
      replies = tasks.map_index(entries.size, i => {
        entries[i].0.post_call(Server.payments.record(fox, entries[i].1, confirmed: shown))
      })

      expect replies.count(reply => reply.contains("possible_repeat")) == 1
      expect holds(bea) == ["Cover 200.00"]
    })
  })
}

// ## Through the page

fn asked_about(tab: BrowserTab) -> List<Text> { tab.texts(css("dialog li > div")) }

test "the form lists what a payment resembles, and saves nothing until that's confirmed"
    with test_tabs {
  play(() => {
    (_, bea, fox) = fox_has_paid_once()
    tab = type_payment(bea, fox, "100", "INV–9", "2026-12-01")
    tab.click("Save payment")
    expect tab.has_text(css("dialog"), "has already been recorded") and asked_about(tab) == []

    for reference in ["", "INV 9"] {
      tab.type("Reference (optional)", reference)
      tab.click("Save payment")
      expect asked_about(tab) == ["INV-9 Dec 1, 2026 · Recorded by Illustrator"]
      expect tab.is_focused("Go back")
      if each(true, false) { tab.click("Go back") } else { tab.press("escape") }
      expect asked_about(tab) == []
      expect ["Amount", "Received on", "Reference (optional)"].map(field => tab.value(field))
        == ["100", "2026-12-01", reference]
      expect holds(bea) == ["Cover 300.00"] and bea.send(Server.history.list(fox)).size == 2
    }

    tab.click("Save payment")
    tab.click("It's separate")
    expect holds(bea) == ["Cover 200.00"] and tab.count(css("dialog")) == 0
    expect newest_line(bea, fox).what
      == "Recorded a payment of $100.00 (2026-12-01, INV 9), confirmed as separate"
  })
}

test "the question comes again if another payment arrives, and a confirmed save is made once"
    with test_tabs {
  play(() => {
    (ida, (bea, _)) = (signed_in("ida"), invited("bea", :bookkeeper))
    fox = add_client(ida, "Fox", 100)
    hers = type_payment(ida, fox, "100", "A", "2026-12-01")
    tab = type_payment(bea, fox, "100", "B", "2026-12-01")
    hers.click("Save payment")
    tab.click("Save payment")
    pay_separately(ida, fox, receipt(100, "C", "2026-12-01"))
    wait(15s)
    expect tab.texts(css("dialog li b")) == ["A"]
    tab.click("It's separate")
    expect tab.texts(css("dialog li b")) == ["A", "C"] and tab.is_focused("Go back")
    expect bea.send(Server.clients.one(fox)).account.paid == 200

    tab.set_network(each(:ok, :lost_request(1), :lost_reply(1), :repeat(5s)))
    tab.click("It's separate")
    wait(45s)
    expect bea.send(Server.clients.one(fox)).account.paid == 300 and tab.count(css("dialog")) == 0
  })
}

fn correct_in_form(tab: BrowserTab, field: Str, text: Str) {
  tab.click(css("tbody tr:first-child button"))
  tab.click("Correct")
  tab.type(field, text)
  tab.type("Why (optional)", "A typo")
  tab.click("Save correction")
}

test "a correction is asked about if it changes the amount or the date" with test_tabs {
  play(() => {
    (_, bea, fox) = fox_has_paid_once()
    _ = bea.send(Server.payments.record(fox, receipt(90, on: "2026-12-02")))
    tab = bea.open_tab("/payments")
    correct_in_form(tab, "Amount", "100")
    expect asked_about(tab) == ["INV-9 Dec 1, 2026 · Recorded by Illustrator"]
    tab.click("Go back")
    expect tab.value("Amount") == "100" and holds(bea) == ["Cover 210.00"]
    tab.click("Save correction")
    tab.click("It's separate")
    expect newest_line(bea, fox).what
      == "Corrected a payment of $90.00 (2026-12-02) to $100.00 (2026-12-02), confirmed as separate"
    expect newest_line(bea, fox).reason == "A typo"

    correct_in_form(tab, "Reference (optional)", "B")
    expect newest_line(bea, fox).what
      == "Corrected a payment of $100.00 (2026-12-02) to $100.00 (2026-12-02, B)"
    correct_in_form(tab, "Received on", "2026-12-03")
    expect tab.texts(css("dialog li b")) == ["INV-9"]
  })
}

test "a confirmed correction doesn't overwrite one that was made during the question"
    with test_tabs {
  play(() => {
    (ida, bea, fox) = fox_has_paid_once()
    _ = bea.send(Server.payments.record(fox, receipt(90, on: "2026-12-02")))
    tab = bea.open_tab("/payments")
    correct_in_form(tab, "Amount", "100")
    correct_last_payment(ida, 95)
    wait(each(0s, 15s))
    tab.click("It's separate")
    expect asked_about(tab) == [] and tab.has_text(css("dialog"), "while you were editing")
    expect last_payment(bea).receipt.amount == 95
  })
}
