// A bar of a client's unpaid work, with a mark at their limit.
import ../../share/limit { Account }
import ../../share/money { Currency, Money, at_least_zero }

// With a `fee`, it also shows where starting that stage would take them. If they've paid ahead,
// that moves the mark out by as much.
pub view Meter(account: Account, currency: Currency, fee: Money = 0) {
  live unpaid = at_least_zero(account.unpaid())
  live with_fee = @unpaid + fee
  live allowed = @unpaid + account.room()
  live whole = if @with_fee > @allowed { @with_fee } else { @allowed }
  live mark = percent(@allowed, @whole)

  <div class="meter" role="img" aria-label={room_label(account.room() - fee, currency)}>
    <span class="fee" style.width="{percent(@with_fee, @whole)}%"></span>
    <span class="unpaid" style.width="{percent(@unpaid, @whole)}%"></span>
    if @with_fee > @allowed { <span class="over" style.left="{@mark}%"></span> }
    <span class="limit" style.left="{@mark}%"></span>
  </div>
}

pub fn room_label(room: Money, currency: Currency) -> Text {
  if room < 0 {
    "{currency.format(-room)} over the limit"
  } else {
    "{currency.format(room)} of room"
  }
}

// Says what a Meter's colors mean.
pub view MeterKey() {
  <p class="meter-key" aria-hidden="true">
    <span><i class="unpaid"></i>"Unpaid so far"</span>
    <span><i class="fee"></i>"This stage"</span>
    <span><i class="over"></i>"Over the limit"</span>
  </p>
}

fn percent(part: Money, whole: Money) -> Int {
  if whole == 0 { 0 } else { part.units * 100 / whole.units }
}
