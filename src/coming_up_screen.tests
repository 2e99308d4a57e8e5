import test_tabs { BrowserTab, css, open_blank_tab }
import server/scenarios { TestClient, becomes_true, wait }
import ./account { signed_in }
import ./helpers { add_client, add_commission, last_payment, override_hold, pay, planned, receipt }
import ./main { play }
import ./page_helpers { column }
import ./people { invited }
import ./sample { add_fox, add_owl }

with scenarios, test_tabs

// Returns the illustrator, and Fox's id.
fn three_clients() -> (TestClient, Text) {
  ida = signed_in("ida")
  fox = add_fox(ida)
  _ = add_owl(ida)
  logo = planned("Logo", 300, "2027-04-30", start: "2027-04-15")
  add_commission(ida, add_client(ida, "Hare", 0), "Shop", [logo])
  (ida, fox)
}

// Each group's name and total.
fn groups(tab: BrowserTab) -> List<Text> {
  totals = tab.texts(css(".group > header b"))
  names = tab.texts(css(".group h2"))
  List.filled_by(names.size, i => "{names[i]} {totals[i]}")
}

test "a viewer sees what's overdue and each month's payments, and can't record one" {
  play(() => {
    (_, fox) = three_clients()
    tab = invited("val", :viewer).0.open_tab("/queue")
    tab.click("Coming up")
    expect groups(tab)
      == ["Overdue $500.00", "April 2027 $1,300.00", "June 2027 $4,000.00", "July 2027 $3,000.00"]
    expect column(tab, 1) == ["Owl", "Fox", "Hare", "Fox", "Fox", "Fox"]
    expect column(tab, 2, "span")
      == ["Balance", "Storyboard", "Logo", "Final art", "Cover", "Balance"]
    expect column(tab, 3) == [
      "Feb 1, 2027", "Apr 15, 2027", "Apr 15, 2027", "Jun 30, 2027", "Jul 15, 2027", "Jul 15, 2027",
    ]
    expect column(tab, 4)
      == ["$500.00", "$1,000.00", "$300.00", "$4,000.00", "$1,000.00", "$2,000.00"]
    expect tab.texts(css(".whole")) == ["Total $8,800.00"]
    expect tab.count(css("main button")) == 0

    tab.click(css("table[aria-label='June 2027'] a"))
    expect tab.address() == "/clients/{fox}?show=schedule"
  })
}

test "a row is overdue from the day after its date, where the reader is" {
  play(() => {
    _ = three_clients()
    wait(24h * 45)  // It's April 15, at 09:00 UTC.
    tab = signed_in("ida").open_tab("/coming-up", browser: "laptop")
    on_the_day: List<Text> = ["Overdue $500.00", "April 2027 $1,300.00"]
    expect groups(tab)[..2] == on_the_day

    wait(15h + 2m)
    expect groups(tab) == ["Overdue $1,800.00", "June 2027 $4,000.00", "July 2027 $3,000.00"]
    out_west = open_blank_tab(browser: "laptop")
    out_west.set_time_zone("America/Los_Angeles")
    out_west.visit("/coming-up")
    expect groups(out_west)[..2] == on_the_day
  })
}

test "the same month of another year is another group, and this month can be partly overdue" {
  play(() => {
    ida = signed_in("ida")
    add_commission(ida, add_client(ida, "Hare", 0), "Shop", [
      planned("Sign", 1, "2028-03-02"),
      planned("Logo", 2, "2027-03-02"),
      planned("Menu", 4, "2027-03-01"),
      planned("Bags", 8, "2026-03-31"),
    ])
    wait(24h)
    expect groups(signed_in("ida").open_tab("/coming-up"))
      == ["Overdue $12.00", "March 2027 $2.00", "March 2028 $1.00"]
  })
}

test "the bookkeeper records a row's amount, and is asked about a possible repeat" {
  play(() => {
    (ida, _) = three_clients()
    tab = invited("bea", :bookkeeper).0.open_tab("/coming-up")
    tab.click("Record payment from Fox for Storyboard")
    expect tab.value("Amount") == "1000.00"
    tab.click("Save payment")
    expect (last_payment(ida).client, last_payment(ida).receipt) == ("Fox", receipt(1000))
    expect groups(tab)[1] == "April 2027 $300.00" and tab.is_visible("Total $7,800.00")

    // This goes toward Final art, which comes before it.
    tab.click("Record payment from Fox for Cover")
    tab.type("Reference (optional)", "INV-2")
    tab.click("Save payment")
    expect tab.is_visible("Total $7,800.00")
    tab.click("It's separate")
    expect groups(tab)[2..] == ["June 2027 $3,000.00", "July 2027 $3,000.00"]
  })
}

test "a client who has paid everything, or more, isn't in Coming up" {
  play(() => {
    ida = signed_in("ida")
    owl = add_owl(ida)
    add_commission(ida, owl, "Extras", [planned("Tweaks", 0, "2027-03-10")])
    tab = ida.open_tab("/coming-up")
    expect column(tab, 4) == ["$100.00", "$400.00"]
    _ = pay(ida, owl, each(500, 600))
    expect becomes_true(15s, () => tab.is_visible("No client has anything left to pay."))
    expect groups(tab) == []
  })
}

test "a long month is in pages, and its total covers all of them" {
  play(() => {
    ida = signed_in("ida")
    days = List.filled_by(30, i => planned("May {i + 1}", 10, "2027-05-{(i + 1).zero_pad(2)}"))
    add_commission(ida, add_client(ida, "Fox", 0), "Calendar", days)
    tab = ida.open_tab("/coming-up")
    expect groups(tab) == ["May 2027 $300.00"] and column(tab, 2).size == 25
    tab.click(css("nav button", text: "2"))
    expect column(tab, 2, "span") == List.filled_by(5, i => "May {i + 26}")
  })
}

test "a row that's over the largest amount opens a payment's form with the amount blank" {
  play(() => {
    ida = signed_in("ida")
    plan = [planned("Front", 999_999_999.99), planned("Back", 999_999_999.99)]
    add_commission(ida, add_client(ida, "Whale", 0), "Mural", plan)
    for stage in plan { override_hold(ida, stage.title) }
    tab = ida.open_tab("/coming-up")
    expect column(tab, 4) == ["$1,999,999,999.98"]
    tab.click("Record payment from Whale for Balance")
    expect tab.value("Amount") == "" and tab.value("Received on") == "2027-03-01"
    tab.press("escape")
    expect tab.count(css("dialog")) == 0
  })
}
