// The longer rules that state.stet holds every change to, with a part for each subject. They judge
// the mutations, so they share no arithmetic with them. This file has what the parts have in
// common.
part rules/names, rules/work, rules/payments, rules/repeats, rules/history, rules/totals

import time
import server/private_rows { Private }
import ../share/money { Amount }
import ./records { Entry, Event, Payment, Stage, Status, Totals }
import ./spelling
import ./state { State }

fn cents_credited(stored: Private<Payment>) -> Int {
  payment = opened(stored) else return 0
  if payment.is_void { 0 } else { payment.amount.units }
}

// Returns none for a payment that's void.
fn counted(stored: Private<Payment>) -> Payment? {
  payment = try opened(stored)
  if payment.is_void { none } else { payment }
}

fn opened<T>(stored: Private<T>) -> read T? {
  from stored

  stored.read(private_rows.read_as(stored.owner))
}
