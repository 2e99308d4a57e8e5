// A page may have been open since before the date changed.
import test_tabs { BrowserTab }
import time
import server/scenarios { move_clock, wait }
import ./forms { Form }
import ./helpers { day, last_payment }
import ./main { play }
import ./sample { busy_studio }

with scenarios, test_tabs

// Waits until this long before March 2 begins.
fn wait_until_before_midnight(left: Duration) {
  midnight = time.parse("2027-03-02T00:00:00Z") else panic("that isn't a time")
  wait(midnight - Clock.now() - left)
}

fn fill_in(tab: BrowserTab) {
  tab.type("Client", "Juniper Games")
  tab.type("Amount", "70")
}

test "a payment's form that's opened just after midnight has the new date, and saves it" {
  play(() => {
    bea = busy_studio().bea
    wait_until_before_midnight(10s)
    tab = bea.open_tab("/payments")
    wait(20s)
    tab.click("Record payment")
    expect tab.value("Received on") == "2027-03-02"
    fill_in(tab)
    tab.click("Save payment")
    expect last_payment(bea).receipt.received_on == day("2027-03-02")
  })
}

test "a payment's form that's open at midnight keeps its date, whether or not it was touched" {
  play(() => {
    bea = busy_studio().bea
    wait_until_before_midnight(10s)
    tab = bea.open_tab("/payments")
    tab.click("Record payment")
    if each(true, false) { fill_in(tab) }
    wait(each(20s, 3m))
    expect tab.value("Received on") == "2027-03-01"
    fill_in(tab)
    tab.click("Save payment")
    expect last_payment(bea).receipt.received_on == day("2027-03-01")
  })
}

// Those that have a payment's date.
const dated_forms: List<Form> = [
  :payment, :client_payment, :chase_payment, :upcoming_payment, :correction,
]

// Each of these comes ten seconds before midnight.
table ClockChange | today: Str   | tomorrow: Str {
  ticks_on        | "2027-03-02" | "2027-03-03"
  jumps_ahead     | "2027-03-04" | "2027-03-05"
  jumps_back      | "2027-02-28" | "2027-03-01"
}

fn ClockChange.make(self) {
  match self {
    :ticks_on => wait(20s)
    :jumps_ahead => move_clock(71h)
    :jumps_back => move_clock(-25h)
  }
}

test "every payment's form starts from the day it's opened, and takes today but not tomorrow" {
  set_time_limit(2m)
  (form, change, is_open_first) = (each(dated_forms), each(ClockChange.all), each(false, true))
  play(() => {
    sample = busy_studio()
    bea = sample.bea
    wait_until_before_midnight(10s)
    tab = bea.open_tab(form.address(sample))
    if not is_open_first { change.make() }
    form.open_in(tab)
    if is_open_first { change.make() }
    if form is not :correction {
      expect tab.value("Received on") == if is_open_first { "2027-03-01" } else { change.today }
      fill_in(tab)
    }

    save = if form is :correction { "Save correction" } else { "Save payment" }

    // A form still accepts the date that it started from, if the clock has gone back since.
    is_its_own = tab.value("Received on") == change.tomorrow
    tab.type("Received on", if is_its_own { "2027-03-02" } else { change.tomorrow })
    tab.click(save)
    expect last_payment(bea).receipt.received_on == day("2027-02-10")
    tab.type("Received on", change.today)
    tab.click(save)
    expect last_payment(bea).receipt.received_on == day(change.today)
  })
}
