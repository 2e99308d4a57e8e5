// The rule that the app is named for. The server enforces it, and the page uses it to show what a
// payment or a start would do.
import fields
import ./money { Amount, Money }

// A client's limit, the fees of their stages that are in progress and that are delivered, and what
// they've paid.
pub data Account { limit: Amount, in_progress: Money = 0, delivered: Money = 0, paid: Money = 0 }

pub Account is fields.Fields

// This is negative if the client has paid ahead.
pub fn Account.unpaid(self) -> Money { @in_progress + @delivered - @paid }

// The largest fee that could start now. It's negative if the client is over their limit.
pub fn Account.room(self) -> Money { @limit - @unpaid() }

// The smallest payment that would let a stage with this fee start, which is 0 if it already can.
pub fn Account.payment_to_release(self, fee: Money) -> Money {
  claim (result == 0) == fits(self, fee, 0)
  claim result >= 0 and fits(self, fee, result.units)

  // No client is asked for more than it takes.
  claim every cents in 0..result.units { not fits(self, fee, cents) }

  if fee > @room() { fee - @room() } else { 0 }
}

pub fn Account.can_start(self, fee: Money) -> Bool {
  claim result == fits(self, fee, 0)

  @payment_to_release(fee) == 0
}

// The brief's rule, word for word, as it would stand after a further payment.
spec fn fits(account: Account, fee: Money, more_cents: Int) -> Bool {
  Account { limit, in_progress, delivered, paid } = account
  fee.units + in_progress.units + delivered.units - (paid.units + more_cents) <= limit.units
}

// Neither paying nor delivering can count against a client.
pub proof fn good_news_never_holds_a_stage(before: Account, after: Account, fee: Money) {
  spec same_work = after.in_progress.units + after.delivered.units
    == before.in_progress.units + before.delivered.units
  claim if same_work and after.limit == before.limit and after.paid >= before.paid {
    after.payment_to_release(fee) <= before.payment_to_release(fee)
  }
}
