// The message that asks a client for a held stage's running total.
import locale
import ../../src/cards { Card }
import ../../src/studio { Studio }
import ./dates
import ./message_dialog { MessageDialog, list_of_payments }
import ./running_total { RunningTotal }

pub view ReminderDialog(card: Card, total: RunningTotal, studio: Studio, on.close) {
  live along = if total.is_over_smallest { " with the stages before it" } else { "" }

  <MessageDialog
    kind="Reminder"
    heading="Remind {card.client}"
    email={card.client_email}
    subject="Payment for {card.commission}"
    suggested={reminder(card, total, studio)}
    on.close={on.close()}
  >
    "{card.terms.title} now needs a payment of {studio.currency.format(total.amount)}{@along}, and its due date is {locale.date(card.due, :long)}."
  </MessageDialog>
}

fn reminder(card: Card, total: RunningTotal, studio: Studio) -> Text {
  amount = studio.currency.format(total.amount)
  breakdown = if total.is_over_smallest {
    " That allows for the stages before it, and is made up of:\n\n{list_of_payments(total.payments, studio.currency)}"
  } else {
    ""
  }

  due = locale.date(card.due, :long)
  tense = if card.due < dates.today { "was" } else { "is" }
  """
    Hello,

    “{card.terms.title}”, for {card.commission}, {tense} due on {due}. Work on it can begin as soon as we've received a payment of {amount} toward your account.{breakdown}

    If that's already on its way, thank you, and please let me know.

    {studio.my_name}
    """
}
