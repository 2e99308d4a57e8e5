import calls { Edit }
import test_tabs { css }
import server/scenarios { becomes_true, wait }
import ./account { signed_in }
import ./commissions
import ./helpers {
  add_client, add_commission, card_of, holds, last_payment, override_hold, pay, planned, receipt,
  set_dates, void_last_payment,
}
import ./main { play }
import ./payments
import ./people { invited }
import ./sample { add_fox, add_owl, busy_studio }

with scenarios, test_tabs

test "the bookkeeper starts on the held stages, with the smallest payment for each, soonest first" {
  play(() => {
    tab = busy_studio().bea.open_tab("/")
    expect tab.address() == "/chase"
    expect tab.texts(css("td:nth-child(1) b"))
      == ["Poster", "Cover art", "Card art", "Interior spreads"]
    expect tab.texts(css("td:nth-child(2)"))
      == ["Tidewater Brewing", "Larkspur Press", "Juniper Games", "Larkspur Press"]
    expect tab.texts(css("td:nth-child(3)"))
      == ["3 days late", "Due in 4 days", "Due May 14", "Due Jan 14, 2028"]
    expect tab.texts(css("td:nth-child(4)")) == ["$600.00", "$1,200.00", "$2,400.00", "$4,800.00"]
    expect tab.texts(css("td:nth-child(5) b")) == ["$800.00", "$100.00", "$1,900.00", "$3,700.00"]
    expect tab.texts(css("td:nth-child(5) small"))
      == ["$1,900.00 of it in advance", "$2,300.00 of it in advance"]
    expect tab.texts(css(".in-turn"))
      == ["$2,280.00 with the stages before it", "$4,900.00 with the stages before it"]
    expect tab.texts(css(".stats dd")) == ["4", "$9,000.00", "3", "1"]
  })
}

test "the bookkeeper records the payment that's asked for, once, whatever the network does" {
  play(() => {
    bea = busy_studio().bea
    tab = bea.open_tab("/chase")
    tab.click("Record a payment for Cover art")
    expect tab.value("Amount") == "100.00" and tab.is_visible("It lets Cover art start.")
    tab.type("Reference (optional)", "INV-042")
    tab.set_network(each(:ok, :lost_request(1), :lost_reply(1), :repeat(5s)))
    tab.click("Save payment")
    expect becomes_true(
      45s,
      () => tab.is_visible("The payment is recorded. It lets Cover art start."),
    )
    wait(10s)
    expect tab.texts(css("td:nth-child(5) b")) == ["$800.00", "$1,900.00", "$3,600.00"]
    expect last_payment(bea).receipt == receipt(100, "INV-042")
  })
}

test "a payment's form says what an amount would release, and explains a mistake" {
  play(() => {
    tab = busy_studio().bea.open_tab("/chase")
    tab.click("Record a payment for Cover art")
    tab.type("Amount", "99.99")
    expect tab.is_visible("It doesn't release a stage.")
    tab.type("Amount", "3700")
    expect tab.is_visible("It lets Cover art or Interior spreads start.")
    tab.type("Amount", "0")
    tab.click("Save payment")
    expect tab.is_visible("Enter an amount from 0.01 to 999,999,999.99.")

    tab.type("Amount", "900")
    tab.type("Received on", "2027-02-10")
    tab.type("Reference (optional)", "INV-041")
    tab.click("Save payment")
    expect tab.has_text(css("dialog"), "That payment has already been recorded.")
  })
}

test "a reminder asks the client for that payment, and doesn't tell them their limit" {
  play(() => {
    tab = busy_studio().bea.open_tab("/chase")
    tab.click("Write a reminder for Cover art")
    message = tab.value("Message")
    expect message.contains("“Cover art”, for The Fox Who Kept Bees, is due on March 5, 2027.")
    expect message.contains("a payment of $100.00") and message.ends_with("Bea Okafor")
    expect not message.contains("2,500") and not message.contains("stages before it")

    tab.type("Message", "Please pay & thanks")
    expect tab.attribute("Open in email", "href")
      == "mailto:accounts@larkspur.example?subject=Payment%20for%20The%20Fox%20Who%20Kept%20Bees&body=Please%20pay%20%26%20thanks"
    tab.click("Copy")
    expect tab.is_visible("The reminder has been copied.")
  })
}

test "a reminder follows its stage until she edits it, and then she's told what has changed" {
  play(() => {
    sample = busy_studio()
    tab = sample.bea.open_tab("/chase")
    tab.click("Write a reminder for Cover art")
    later =
      Edit.of(planned("Cover art", 1200, "2027-03-05"), planned("Cover art", 1200, "2027-04-09"))
    _ = sample.ida.send(
      Server.commissions.update_stage(card_of(sample.ida, "Cover art").terms.id, later)
    )
    expect becomes_true(15s, () => tab.value("Message").contains("is due on April 9, 2027"))
    _ = pay(sample.ida, sample.larkspur, 10)
    expect becomes_true(15s, () => tab.value("Message").contains("a payment of $90.00"))

    warning = css("dialog .alert")
    tab.type("Message", "Dear Sam, it's just $90")
    expect tab.count(warning) == 0
    _ = pay(sample.ida, sample.larkspur, 20)
    expect becomes_true(15s, () => tab.count(warning) == 1)
    expect tab.has_text(warning, "now needs a payment of $70.00, and its due date is April 9, 2027")
    expect tab.value("Message") == "Dear Sam, it's just $90"
  })
}

test "a reminder closes once its stage is released, and doesn't come back if that's held again" {
  play(() => {
    sample = busy_studio()
    tab = sample.bea.open_tab("/chase")
    tab.click("Write a reminder for Cover art")
    _ = pay(sample.ida, sample.larkspur, 100)
    expect becomes_true(15s, () => tab.count(css("dialog")) == 0)
    void_last_payment(sample.ida)
    expect becomes_true(15s, () => tab.is_visible("Cover art"))
    expect tab.count(css("dialog")) == 0
  })
}

test "a stage that takes more in its turn shows that too, and its reminder asks for it" {
  play(() => {
    ida = signed_in("ida")
    _ = (add_fox(ida), add_owl(ida))
    tab = ida.open_tab("/chase")
    expect tab.texts(css("td:nth-child(1) b")) == ["Final art"]
    expect tab.texts(css(".needed")) == ["$2,000.00"]
    expect tab.texts(css(".in-turn")) == ["$5,000.00 with the stages before it"]
    tab.click("Write a reminder for Final art")
    expect tab.value("Message") == """
      Hello,

      “Final art”, for Book, is due on June 30, 2027. Work on it can begin as soon as we've received a payment of $5,000.00 toward your account. That allows for the stages before it, and is made up of:

      - April 15, 2027: $1,000.00 to begin “Storyboard”, for Book
      - June 30, 2027: $4,000.00 to begin “Final art”, for Book

      If that's already on its way, thank you, and please let me know.

      Illustrator
      """

    tab.type("Message", "Dear Fox, it's $5,000")
    set_dates(ida, "Cover", "2027-07-15", "2027-03-20")
    warning = css("dialog .alert")
    expect becomes_true(15s, () => tab.count(warning) == 1)
    expect tab.has_text(warning, "now needs a payment of $6,000.00 with the stages before it")
    tab.click("Close")
    expect tab.texts(css(".needed")) == ["$2,000.00"]
    expect tab.texts(css(".in-turn")) == ["$6,000.00 with the stages before it"]
    tab.click("Record a payment for Final art")
    expect tab.value("Amount") == "2000.00"
  })
}

test "a row and its reminder go quietly when the stage starts, or its client has no more holds" {
  play(() => {
    ida = signed_in("ida")
    fox = add_fox(ida)
    add_commission(ida, add_client(ida, "Hare", 0), "Shop", [planned("Logo", 300)])
    tab = ida.open_tab("/chase")
    tab.click("Write a reminder for Final art")
    if each(true, false) { override_hold(ida, "Final art") } else { _ = pay(ida, fox, 2000) }
    expect becomes_true(15s, () => tab.count(css("dialog")) == 0)
    expect tab.texts(css("td:nth-child(1) b")) == holds(ida).map(line => Text(line.cut(' ').0))
  })
}

test "a viewer can't record a payment in To chase" {
  play(() => {
    (sample, (val, _)) = (busy_studio(), invited("val", :viewer))
    expect val.open_tab("/chase").count(css("tbody button")) == 0
    expect val.send(Server.payments.record(sample.larkspur, receipt(100))) fails e
      and e.message.starts_with("Only the bookkeeper or the illustrator")
  })
}

test "To chase says so when nothing is on hold" {
  play(() => {
    tab = signed_in("ida").open_tab("/chase")
    expect tab.is_visible("Nothing is on hold, so there's nobody to chase.")
  })
}

test "a long list is in pages, which keep its order, and the totals cover all of them" {
  play(() => {
    ida = signed_in("ida")
    latest_first =
      List.filled_by(30, i => planned("May {30 - i}", 10, "2027-05-{(30 - i).zero_pad(2)}"))
    add_commission(ida, add_client(ida, "Fox", 0), "Calendar", latest_first)
    tab = ida.open_tab("/chase")
    expect tab.texts(css(".stats dd")) == ["30", "$300.00", "1", "0"]
    expect tab.texts(css("td:nth-child(1) b")) == List.filled_by(25, i => "May {i + 1}")
    tab.click(css("nav button", text: "2"))
    expect tab.texts(css("td:nth-child(1) b")) == List.filled_by(5, i => "May {i + 26}")
  })
}

test "a stage that's due today isn't late yet" {
  play(() => {
    ida = signed_in("ida")
    add_commission(ida, add_client(ida, "Fox", 0), "Book", [planned("Art", 5, "2027-03-01")])
    expect ida.open_tab("/chase").texts(css(".stats dd")) == ["1", "$5.00", "1", "0"]
  })
}
