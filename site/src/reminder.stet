// The messages that ask a client for money. None mentions the limit, which is the illustrator's own
// business.
import locale
import ../../share/money { Currency }
import ../../share/schedule { Installment, Schedule }
import ../../src/cards { Card }
import ../../src/clients { ClientDetails }
import ../../src/studio { Studio }
import ./dates
import ./message_dialog { MessageDialog }

// Asks for a held stage's running total, which `in_turn` adds up to. That's never less than its
// smallest payment.
pub view ReminderDialog(card: Card, in_turn: List<Installment>, studio: Studio, on.close) {
  live total = in_turn.sum(it => it.amount)
  live along = if @total > card.payment_to_release { " with the stages before it" } else { "" }

  <MessageDialog
    kind="Reminder"
    heading="Remind {card.client}"
    email={card.client_email}
    subject="Payment for {card.commission}"
    suggested={reminder(card, in_turn, studio)}
    on.close={on.close()}
  >
    "{card.terms.title} now needs a payment of {studio.currency.format(@total)}{@along}, and its due date is {locale.date(card.due, :long)}."
  </MessageDialog>
}

fn reminder(card: Card, in_turn: [Installment], studio: Studio) -> Text {
  total = in_turn.sum(it => it.amount)
  amount = studio.currency.format(total)
  breakdown = if total > card.payment_to_release {
    " That allows for the stages before it, and is made up of:\n\n{listed(in_turn, studio.currency)}"
  } else {
    ""
  }

  due = locale.date(card.due, :long)
  tense = if card.due < dates.today { "was" } else { "is" }
  """
    Hello,

    “{card.terms.title}”, for {card.commission}, {tense} due on {due}. Work on it can begin as soon as we've received a payment of {amount} toward your account.{breakdown}

    If that's already on its way, thank you, and please let me know.

    {studio.my_name}
    """
}

// Lists all that a client has yet to pay.
pub view ScheduleMessageDialog(
  client: ClientDetails,
  schedule: Schedule,
  studio: Studio,
  on.close,
) {
  live to_pay = schedule.to_pay()

  <MessageDialog
    kind="Payment schedule"
    heading="Write to {client.name}"
    email={client.email.map(email => "{email}") else ""}
    subject="Your payment schedule"
    suggested={schedule_message(@to_pay, studio)}
    on.close={on.close()}
  >
    "The schedule now has {@to_pay.size.with_noun("payment", "payments")}, for {studio.currency.format(@to_pay.sum(it => it.amount))} in all."
  </MessageDialog>
}

fn schedule_message(to_pay: [Installment], studio: Studio) -> Text {
  if to_pay.is_empty() {
    return "Hello,\n\nThere's nothing to pay for the work that we've planned. Thank you.\n\n{studio.my_name}"
  }

  """
    Hello,

    Here is the payment schedule for the work that we've planned.

    {listed(to_pay, studio.currency)}

    If any of that is already on its way, thank you, and please let me know.

    {studio.my_name}
    """
}

fn listed(to_pay: [Installment], currency: Currency) -> Text {
  lines = to_pay.map(it => {
    purpose = match it.purpose {
      :stage(stage) => "to begin “{stage.title}”, for {stage.commission}"
      :finished(commission) => "for {commission.title}, which has been delivered"
      :balance => "for the balance of your account"
    }

    "- {locale.date(it.date, :long)}: {currency.format(it.amount)} {purpose}"
  })

  lines.join("\n")
}
