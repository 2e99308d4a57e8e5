// The rows that the server saves. A form shows the message that follows each `where`.
import email { Email }
import time
import server/private_rows { Private }
import server/store
import ../share/money { Amount, Money }

pub type Name = Text
  where not it.is_blank() and it.char_count() <= 100, "Enter a name of up to 100 characters."

pub type Title = Text
  where not it.is_blank() and it.char_count() <= 120, "Enter a title of up to 120 characters."

pub type Note = Text where it.char_count() <= 300, "Keep this to 300 characters."

// `limit` is how much of their work the illustrator will have started and not been paid for.
pub data Client { name: Name, email: Email?, limit: Amount }

// What a client's stages and payments add up to. An invariant keeps these right.
pub data Totals { in_progress: Money = 0, delivered: Money = 0, paid: Money = 0 }

pub data Commission { client_id: Text, title: Title }

pub data CommissionIndexes { client: store.Index<Text> }

pub CommissionIndexes is store.Indexes<Text, Commission> {
  fn add_keys(edit self, _id: Text, commission: Commission) { @client.add(commission.client_id) }
}

// A hold isn't saved. It's worked out from the client's account whenever a waiting stage is shown,
// so it can't go out of date.
pub type Status = waiting | started | delivered

// `over_by` is how far over their limit the start took the client.
pub data Override { user_id: Text, over_by: Money, reason: Note }

pub data Stage {
  client_id: Text,
  commission_id: Text,
  title: Title,
  fee: Amount,
  due: time.Date,
  status: Status = :waiting,
  override: Override? = none,
  planned_start: time.Date? = none,  // It only places the stage in its client's schedule.
}
  // An override can't be kept for later, when the client may owe more.
  where status is not :waiting or override is none

pub data StageIndexes {
  client: store.Index<Text>,
  commission: store.Index<Text>,
  is_delivered: store.Index<Bool>,
}

pub StageIndexes is store.Indexes<Text, Stage> {
  fn add_keys(edit self, _id: Text, stage: Stage) {
    @client.add(stage.client_id)
    @commission.add(stage.commission_id)
    @is_delivered.add(stage.status is :delivered)
  }
}

pub type Received = Money
  where 0 < it <= 999_999_999.99, "Enter an amount from 0.01 to 999,999,999.99."

pub type Reference = Text where it.char_count() <= 100, "Keep this to 100 characters."

// It's saved as a Private, whose owner is the client who paid. One that's void doesn't count.
pub data Payment {
  amount: Received,
  received_on: time.Date,
  reference: Reference,
  recorded_by: Text,
  is_void: Bool = false,

  // The ids of the payments that it resembled when it was given its amount and date. Someone was
  // shown those, and confirmed that this is another.
  separate_from: List<Text> = [],

  // If it was moved, the id of the payment that took its place under another client.
  successor_id: Text? = none,
}
  // Otherwise it would count for both of them.
  where is_void or successor_id is none

// A form shows this if its payment would be an exact repeat.
pub const already_recorded: Literal =
  "That payment has already been recorded. If this is a second one, give it a different reference."

pub fn Payment.credit(self) -> Money {
  if @is_void { 0 } else { @amount }
}

pub data PaymentIndexes { client: store.Index<Text> }

pub PaymentIndexes is store.Indexes<Text, Private<Payment>> {
  fn add_keys(edit self, _id: Text, payment: Private<Payment>) { @client.add(payment.owner) }
}

// An event has its own copy of what it's about, so that it reads the same after later edits.
pub type Event =
  | limit_set(limit: Amount)
  | started(stage: Text, fee: Amount)
  | overridden(stage: Text, fee: Amount, over_by: Money)
  | fee_changed(stage: Text, was: Amount, now: Amount)
  | delivered(stage: Text)
  | reopened(stage: Text)
  | put_back(stage: Text)
  | payment_recorded(payment: Payment)
  | payment_corrected(was: Payment, now: Payment)
  | payment_voided(payment: Payment)
  | payment_moved_out(payment: Payment, to: Name)
  | payment_moved_in(payment: Payment, from: Name)

// One line of a client's history. It's saved as a Private, whose owner is that client.
pub data Entry { at: Moment, user_id: Text, event: Event, reason: Note }
