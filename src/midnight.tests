// A page may have been open since before the date changed.
import test_tabs { BrowserTab }
import time
import server/scenarios { wait }
import ./helpers { day, last_payment }
import ./main { play }
import ./sample { mixed_up_studio }

with scenarios, test_tabs

// Waits until this long before March 2 begins.
fn wait_until_before_midnight(left: Duration) {
  midnight = time.parse("2027-03-02T00:00:00Z") else panic("that isn't a time")
  wait(midnight - Clock.now() - left)
}

fn fill_in(tab: BrowserTab) {
  tab.type("Client", "Owl")
  tab.type("Amount", "70")
}

test "a payment's form that's opened just after midnight has the new date, and saves it" {
  play(() => {
    bea = mixed_up_studio().bea
    wait_until_before_midnight(10s)
    tab = bea.open_tab("/payments")
    wait(20s)
    tab.click("Record payment")
    expect tab.value("Received on") == "2027-03-02"
    fill_in(tab)
    tab.click("Save payment")
    expect last_payment(bea).receipt.received_on == day("2027-03-02")
  })
}

test "one that was already open keeps its date, whether or not she had begun" {
  play(() => {
    bea = mixed_up_studio().bea
    wait_until_before_midnight(10s)
    tab = bea.open_tab("/payments")
    tab.click("Record payment")
    if each(true, false) { fill_in(tab) }
    wait(each(20s, 3m))
    expect tab.value("Received on") == "2027-03-01"
    fill_in(tab)
    tab.click("Save payment")
    expect last_payment(bea).receipt.received_on == day("2027-03-01")
  })
}
