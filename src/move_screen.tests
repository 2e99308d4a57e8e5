// Moving a payment, as it's done on the page.
import test_tabs { BrowserTab, css }
import server/scenarios { becomes_true, wait }
import ./helpers {
  correct_last_payment, last_payment, move_last_payment, newest_line, pay, receipt, rename_client,
}
import ./history
import ./main { play }
import ./page_helpers { type_move }
import ./sample { Mixup, mixed_up_studio }

with scenarios, test_tabs

fn amounts(tab: BrowserTab) -> List<Text> { tab.texts(css("tbody td:nth-last-child(2)")) }

test "the bookkeeper moves a payment, is told what it releases, and sees both rows" {
  play(() => {
    Mixup { ida, bea, owl, .. } = mixed_up_studio()
    tab = type_move(bea, "$500.00 from Fox", "Owl")
    expect tab.texts(css("dialog option")) == ["Choose a client", "Hare", "Owl"]
    expect tab.texts(css("dialog .alert")) == ["It lets Map start."]
    tab.click("Move payment")
    expect tab.is_visible("The payment is moved. It lets Map start.")
    expect tab.texts(css("tbody td:not(:last-child)")) == [
      "Feb 24, 2027", "Owl", "INV-7", "bea", "$500.00",
      "Feb 24, 2027", "Fox", "INV-7", "bea", "Moved to Owl $500.00",
    ]
    expect tab.is_visible("Total $500.00") and tab.count(css("dialog")) == 0

    tab.type("Search", "moved")
    expect becomes_true(2s, () => amounts(tab) == ["Moved to Owl $500.00"])
    expect tab.is_visible("Total $0.00") and tab.count(css("tbody button")) == 0
    rename_client(ida, owl, "Owl Press")
    expect becomes_true(15s, () => amounts(tab) == ["Moved to Owl Press $500.00"])
  })
}

test "a payment can be moved from its client's page, and both histories show the reason" {
  play(() => {
    Mixup { bea, fox, hare, .. } = mixed_up_studio()
    tab = type_move(bea, "$500.00 from Fox", "Hare", address: "/clients/{fox}?show=payments")
    tab.type("Why (optional)", "Hare's parent company")
    tab.click("Move payment")
    expect tab.is_visible("The payment is moved. It doesn't release a stage.")
    expect amounts(tab) == ["Moved to Hare $500.00"]
    for (id, ending) in [(fox, "to Hare"), (hare, "here from Fox")] {
      tab.visit("/clients/{id}?show=history")
      expect tab.texts(css("tbody tr:first-child td")) == [
        "Moved a payment of $500.00 (2027-02-24, INV-7) {ending} “Hare's parent company”",
        "bea",
        "Mar 1, 2027, 9:00 AM",
      ]
    }
  })
}

test "To chase and Coming up follow a move" {
  play(() => {
    Mixup { ida, bea, owl, .. } = mixed_up_studio()
    (chase, upcoming) = (ida.open_tab("/chase"), ida.open_tab("/coming-up"))
    expect chase.texts(css(".needed")) == ["$400.00"]
    _ = move_last_payment(bea, owl)
    expect becomes_true(15s, () => chase.texts(css(".needed")) == ["$500.00"])
    expect becomes_true(
      15s,
      () => upcoming.texts(css("tbody td:nth-child(4)")) == ["$400.00", "$500.00", "$1,000.00"],
    )
  })
}

test "a move is made once, and she's told so, whatever the network does" {
  play(() => {
    Mixup { bea, owl, .. } = mixed_up_studio()
    tab = type_move(bea, "$500.00 from Fox", "Owl")
    tab.set_network(each(:lost_request(1), :lost_reply(1), :repeat(5s)))
    tab.click("Move payment")
    expect becomes_true(30s, () => tab.is_visible("The payment is moved. It lets Map start."))
    wait(45s)
    expect amounts(tab) == ["$500.00", "Moved to Owl $500.00"] and tab.count(css("dialog")) == 0
    expect bea.send(Server.history.list(owl)).size == 2
  })
}

test "if someone else's move gets there first, she's told that hers wasn't made" {
  play(() => {
    Mixup { ida, bea, hare, .. } = mixed_up_studio()
    tab = type_move(bea, "$500.00 from Fox", "Owl")
    tab.set_network(:late_request(each(1s, 20s)), only: "move")
    tab.click("Move payment")
    _ = move_last_payment(ida, hare)
    expect becomes_true(30s, () => tab.screen().contains("has been moved to another client"))
    wait(45s)
    expect amounts(tab) == ["$500.00", "Moved to Hare $500.00"]
  })
}

test "a move's form asks about a possible repeat, and keeps the client and the reason" {
  play(() => {
    Mixup { ida, bea, owl, .. } = mixed_up_studio()
    _ = pay(ida, owl, 500, "Check 12")
    tab = type_move(bea, "$500.00 from Fox", "Owl")
    tab.type("Why (optional)", "Theirs")
    tab.click("Move payment")
    expect tab.texts(css("dialog li > div")) == ["Check 12 Mar 1, 2027 · Recorded by Illustrator"]
    tab.click("Go back")
    expect amounts(tab) == ["$500.00", "$500.00"]
    tab.click("Move payment")
    tab.click("It's separate")
    line = newest_line(bea, owl)
    expect line.what.ends_with("here from Fox, confirmed as separate") and line.reason == "Theirs"
  })
}

test "a move is stopped once if the payment was corrected while its form was open" {
  play(() => {
    Mixup { ida, bea, .. } = mixed_up_studio()
    tab = type_move(bea, "$500.00 from Fox", "Owl")
    correct_last_payment(ida, 50)
    wait(each(0s, 15s))
    tab.click("Move payment")
    expect last_payment(bea).client == "Fox" and tab.is_visible("Move $50.00 to another client")
    tab.click("Move payment")
    expect last_payment(bea).client == "Owl"
    expect last_payment(bea).receipt == receipt(50, "INV-7", on: "2027-02-24")
  })
}
