import test_tabs { BrowserTab, css }
import server/scenarios { becomes_true }
import ./account { signed_in }
import ./helpers { add_client, add_commission, pay, planned, set_dates }
import ./main { play }
import ./people { invited }
import ./sample { add_fox, add_owl }

with scenarios, test_tabs

fn column(tab: BrowserTab, number: Int, part: Str = "") -> List<Text> {
  tab.texts(css(".schedule tbody td:nth-child({number}) {part}"))
}

fn balance(tab: BrowserTab) -> List<Text> { tab.texts(css(".balance :is(b, small)")) }

test "a client's page has their schedule, which says what each row is dated by" {
  play(() => {
    ida = signed_in("ida")
    fox = add_fox(ida)
    tab = invited("val", :viewer).0.open_tab("/clients/{fox}")
    tab.click("Schedule")
    expect column(tab, 1, "b") == ["Sketches", "Storyboard", "Final art", "Cover"]
    expect column(tab, 1, "small") == ["Book", "Book", "Book", "Book"]
    expect column(tab, 3) == ["$0.00", "$1,000.00", "$4,000.00", "$1,000.00"]
    expect column(tab, 4) == ["$0.00", "$1,000.00", "$5,000.00", "$6,000.00"]
    expect balance(tab) == ["Balance", "Jul 15, 2027", "$2,000.00"]

    set_dates(ida, "Cover", "2027-07-15", "2027-03-20")
    expect becomes_true(15s, () => column(tab, 1, "b")[1] == "Cover")
    expect column(tab, 2, "span")
      == ["Mar 15, 2027", "Mar 20, 2027", "Apr 15, 2027", "Jun 30, 2027"]
    expect column(tab, 2, "small") == ["Due date", "Planned start", "Due date", "Due date"]
    expect column(tab, 3) == ["$0.00", "$500.00", "$1,500.00", "$4,000.00"]
    expect balance(tab) == ["Balance", "Jul 15, 2027", "$2,000.00"]
  })
}

test "it may be just a balance, and one that's negative is shown as a credit" {
  play(() => {
    ida = signed_in("ida")
    owl = add_owl(ida)
    tab = ida.open_tab("/clients/{owl}?show=schedule")
    expect tab.is_visible("No stages are waiting.")
    expect balance(tab) == ["Balance", "Feb 1, 2027", "$500.00"]

    add_commission(ida, owl, "Extras", [planned("Tweaks", 0, "2027-03-10")])
    _ = pay(ida, owl, 600)
    expect becomes_true(15s, () => balance(tab) == ["Credit", "Mar 10, 2027", "$100.00"])
    expect column(tab, 3) == ["$0.00"]
  })
}

test "a client with no stages has a balance with no date" {
  play(() => {
    ida = signed_in("ida")
    hare = add_client(ida, "Hare", 0)
    tab = ida.open_tab("/clients/{hare}?show=schedule")
    expect balance(tab) == ["Balance", "$0.00"]
    _ = pay(ida, hare, 50)
    expect becomes_true(15s, () => balance(tab) == ["Credit", "$50.00"])
  })
}
