import test_tabs { BrowserTab, css, open_blank_tab }
import server/scenarios { anonymous, becomes_true, wait }
import ./account { sign_in_by_form, signed_in }
import ./helpers { correct_last_payment, day, holds, last_payment, pay, receipt, void_last_payment }
import ./history
import ./main { play }
import ./payments
import ./people { invited }
import ./sample { busy_studio }

with scenarios, test_tabs

test "payments are listed by when they came, and the total follows the search and skips void ones" {
  play(() => {
    sample = busy_studio()
    _ = pay(sample.ida, sample.larkspur, 70, "Check 12")
    void_last_payment(sample.bea)
    tab = sample.bea.open_tab("/payments")
    expect tab.texts(css("tbody td:not(:last-child)")) == [
      "Mar 1, 2027", "Larkspur Press", "Check 12", "Ida Lindqvist", "Void $70.00",
      "Feb 24, 2027", "Juniper Games", "Deposit", "Bea Okafor", "$500.00",
      "Feb 10, 2027", "Larkspur Press", "INV-041", "Bea Okafor", "$900.00",
    ]
    expect tab.is_visible("Total $1,400.00") and tab.count(css("tbody button")) == 2
    tab.type("Search", "larkspur")
    expect becomes_true(2s, () => tab.is_visible("Total $900.00"))
  })
}

test "a payment is found by its amount, as that's shown" {
  play(() => {
    tab = busy_studio().bea.open_tab("/payments")
    tab.type("Search", "$900.00")
    wait(2s)
    expect tab.texts(css("tbody td:nth-child(3)")) == ["INV-041"]
  })
}

test "the bookkeeper records a payment, corrects it and voids it" {
  play(() => {
    sample = busy_studio()
    tab = sample.bea.open_tab("/payments")
    tab.click("Record payment")
    tab.type("Client", "Tidewater Brewing")
    tab.type("Amount", "8000")
    tab.click("Save payment")
    expect not holds(sample.ida).any(hold => hold.starts_with("Poster"))

    tab.click("Change $8,000.00 from Tidewater Brewing")
    tab.click("Correct")
    tab.type("Amount", "80")
    tab.type("Why (optional)", "Two zeros too many")
    tab.click("Save correction")
    expect tab.is_visible("Total $1,480.00") and holds(sample.ida)[0] == "Poster 720.00"

    tab.click("Change $80.00 from Tidewater Brewing")
    tab.click("Void")
    tab.type("Why (optional)", "It bounced")
    tab.click("Void payment")
    expect tab.is_visible("Total $1,400.00") and holds(sample.ida)[0] == "Poster 800.00"
    history = sample.ida.send(Server.history.list(sample.tidewater))
    expect history[0].reason == "It bounced" and history[1].reason == "Two zeros too many"
  })
}

test "a correction doesn't overwrite one that was made while its form was open" {
  play(() => {
    sample = busy_studio()
    tab = sample.bea.open_tab("/payments")
    tab.click("Change $900.00 from Larkspur Press")
    tab.click("Correct")
    tab.type("Amount", "950")
    correct_last_payment(sample.ida, 990)
    tab.click("Save correction")
    expect tab.has_text(css("dialog"), "while you were editing")
    expect holds(sample.ida)[1] == "Cover art 10.00"
  })
}

fn payments_in(zone: Str) -> BrowserTab {
  tab = open_blank_tab()
  tab.set_time_zone(zone)
  tab.visit("/payments")
  sign_in_by_form(tab, "ida", "a-password")
  tab
}

test "a payment from March 1 can be corrected in Honolulu, where it's still February 28" {
  play(() => {
    sample = busy_studio()
    _ = pay(sample.bea, sample.tidewater, 8000)
    tab = payments_in("Pacific/Honolulu")
    tab.click("Change $8,000.00 from Tidewater Brewing")
    tab.click("Correct")
    tab.type("Amount", "80")
    tab.click("Save correction")
    expect last_payment(sample.bea).receipt == receipt(80)
  })
}

test "any payment that the server accepts can be corrected in any time zone, but not postdated" {
  // This is the date in each zone at 10:30 UTC.
  (zone, today) = each(
    ("Pacific/Pago_Pago", "2027-02-28"),
    ("Europe/London", "2027-03-01"),
    ("Pacific/Kiritimati", "2027-03-02"),
  )
  saved = each("2026-12-31", "2027-03-01", "2027-03-02")
  too_late = day(if saved > today { saved } else { today }).plus_days(1) else panic("it's 2027")
  play(() => {
    sample = busy_studio()
    wait(90m)
    _ = sample.bea.send(Server.payments.record(sample.tidewater, receipt(8000, on: saved)))
    tab = payments_in(zone)
    tab.click("Change $8,000.00 from Tidewater Brewing")
    tab.click("Correct")
    tab.type("Amount", "80")
    tab.type("Received on", "{too_late}")
    tab.click("Save correction")
    expect last_payment(sample.bea).receipt == receipt(8000, on: saved)

    typed = each(saved, today)
    tab.type("Received on", typed)
    tab.click("Save correction")
    expect last_payment(sample.bea).receipt == receipt(80, on: typed)
  })
}

test "a viewer has no buttons, and the server refuses their corrections" {
  play(() => {
    (_, (val, _)) = (busy_studio(), invited("val", :viewer))
    tab = val.open_tab("/payments")
    expect tab.count(css("tbody button")) == 0 and not tab.is_visible("Record payment")
    expect correct_last_payment(val, 5) fails e and e.kind is :forbidden
    expect void_last_payment(val) fails e and e.kind is :forbidden
  })
}

test "Payments says so when there are none" {
  play(() => {
    expect signed_in("ida").open_tab("/payments").is_visible("No payments have been recorded yet.")
  })
}

test "the spreadsheet has every payment, runs no formula, and isn't for visitors" {
  play(() => {
    sample = busy_studio()
    _ = pay(sample.ida, sample.tidewater, 70, "=1+1")
    void_last_payment(sample.bea)
    expect sample.bea.get("/payments.csv").body.lines()[1..] == [
      "2027-02-10,Larkspur Press,INV-041,900.00,,Bea Okafor",
      "2027-02-24,Juniper Games,Deposit,500.00,,Bea Okafor",
      `"2027-03-01","Tidewater Brewing","'=1+1","","70.00","Ida Lindqvist"`,
    ]
    expect anonymous().get("/payments.csv").status() == 401
  })
}
