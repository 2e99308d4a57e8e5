import test_tabs { css }
import server/scenarios { becomes_true }
import ./account { signed_in }
import ./helpers { add_client, pay, void_last_payment }
import ./main { play }
import ./sample { busy_studio }

with scenarios, test_tabs

test "a client's page lays out their sum, and their stages in the order that they're due" {
  play(() => {
    tab = busy_studio().ida.open_tab("/clients")
    tab.click("Larkspur Press")
    expect tab.texts(css(".standing dd"))
      == ["$2,300.00", "$0.00", "$900.00", "$1,400.00", "$2,500.00"]
    expect tab.texts(css(".standing p")) == ["$1,100.00 of room"]
    expect tab.is_visible("$8,300.00 · 2 of 4 delivered")
    expect tab.texts(css(".commission b"))
      == ["Character sketches", "Storyboard", "Cover art", "Interior spreads"]
    expect tab.texts(css(".commission .status")) == ["Delivered", "Delivered", "On hold", "On hold"]
    expect tab.texts(css(".commission .fee")) == ["$900.00", "$1,400.00", "$1,200.00", "$4,800.00"]
    expect tab.texts(css(".commission .held"))
      == ["Needs a payment of $100.00.", "Needs a payment of $3,700.00."]

    tab.click(css("[role=tab]", text: "Payments"))
    expect tab.texts(css("tbody td:not(:last-child)"))
      == ["Feb 10, 2027", "INV-041", "Bea Okafor", "$900.00"]
  })
}

test "a client's page says when they're over their limit or have paid ahead" {
  play(() => {
    sample = busy_studio()
    tab = sample.bea.open_tab("/clients/{sample.tidewater}")
    expect tab.texts(css(".standing dd"))
      == ["$450.00", "$750.00", "$0.00", "$1,200.00", "$1,000.00"]
    expect tab.texts(css(".standing p")) == ["$200.00 over the limit"]
    expect tab.texts(css(".commission h2")) == ["Taproom opening", "Summer cans"]
    tab.visit("/clients/{sample.juniper}")
    expect tab.texts(css(".standing p")) == ["$500.00 of room, since they've paid $500.00 ahead"]
  })
}

test "the bookkeeper can read why a hold was overridden, and her only button records a payment" {
  play(() => {
    sample = busy_studio()
    tab = sample.bea.open_tab("/clients/{sample.tidewater}")
    expect tab.texts(css("main button:not([role=tab])")) == ["Record payment"]
    tab.click("History")
    newest = css("tbody tr:first-child")
    expect tab.has_text(
      newest,
      "Override Started Label art (Summer cans), for $750.00, going $200.00 over",
    )
    expect tab.has_text(newest, "“The cannery is booked for Friday”")
      and tab.has_text(newest, "Ida Lindqvist")
    expect tab.count(css("tbody tr")) == 4 and tab.count(css("tbody .badge")) == 1
  })
}

test "raising a limit releases a stage, and reopening a delivery moves its fee" {
  play(() => {
    sample = busy_studio()
    tab = sample.ida.open_tab("/clients/{sample.larkspur}")
    tab.click("Edit client")
    tab.type("Limit", "2600")
    tab.click("Save client")
    tab.click("More for Storyboard")
    tab.click("Reopen")
    expect tab.texts(css(".commission .status"))
      == ["Delivered", "In progress", "Ready to start", "On hold"]
    expect tab.texts(css(".standing dd"))
      == ["$900.00", "$1,400.00", "$900.00", "$1,400.00", "$2,600.00"]
    tab.click("History")
    expect tab.texts(css("tbody td:first-child"))[..2]
      == ["Reopened Storyboard (The Fox Who Kept Bees)", "Set the limit to $2,600.00"]
  })
}

test "a client who was added by mistake is deleted, and their address then says so" {
  play(() => {
    ida = signed_in("ida")
    address = "/clients/{add_client(ida, "Fox", 5)}"
    tab = ida.open_tab(address)
    expect tab.is_visible("There are no commissions yet.")
    tab.click("Delete client")
    tab.click("Delete")
    expect tab.address() == "/clients" and tab.is_visible("There are no clients yet.")
    tab.visit(address)
    expect tab.is_visible("That client doesn't exist, or has been deleted.")
  })
}

test "the illustrator adds a stage to a commission, renames it, and deletes it" {
  play(() => {
    sample = busy_studio()
    tab = sample.ida.open_tab("/clients/{sample.tidewater}")
    tab.click("Add a stage to Taproom opening")
    tab.type("Stage", "Coasters")
    tab.type("Fee", "150")
    tab.type("Due", "2027-02-01")
    tab.click("Save stage")
    expect tab.texts(css(".commission b")) == ["Coasters", "Poster", "Concepts", "Label art"]

    tab.click("More for Taproom opening")
    tab.click("Rename")
    tab.type("Title", "Taproom")
    tab.click("Save title")
    tab.click("More for Taproom")
    tab.click("Delete commission")
    expect tab.is_visible("Delete Taproom, with its 2 stages?")
    tab.click("Delete")
    expect tab.texts(css(".commission h2")) == ["Summer cans"]
    tab.click("More for Summer cans")
    expect not tab.is_visible("Delete commission")
  })
}

test "the override's dialog doesn't come back by itself when a stage is held again" {
  play(() => {
    sample = busy_studio()
    tab = sample.ida.open_tab("/clients/{sample.larkspur}")
    tab.click("Start Cover art anyway")
    if each(true, false) {
      tab.click("Override and start")
      tab.click("More for Cover art")
      tab.click("Put back in the queue")
    } else {
      _ = pay(sample.bea, sample.larkspur, 100)
      expect becomes_true(15s, () => tab.is_visible("Ready to start"))
      void_last_payment(sample.bea)
    }

    expect becomes_true(15s, () => tab.is_visible("Needs a payment of $100.00."))
    expect not tab.is_visible("Override and start")
  })
}
