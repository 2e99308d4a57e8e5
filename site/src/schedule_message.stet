// The message that gives a client their whole schedule.
import ../../share/schedule { Installment, Schedule }
import ../../src/clients { ClientDetails }
import ../../src/studio { Studio }
import ./message_dialog { MessageDialog, list_of_payments }

// Lists all that a client has yet to pay.
pub view ScheduleMessageDialog(
  client: ClientDetails,
  schedule: Schedule,
  studio: Studio,
  on.close,
) {
  live to_pay = schedule.to_pay()

  <MessageDialog
    kind="Payment schedule"
    heading="Write to {client.name}"
    email={client.email.map(email => "{email}") else ""}
    subject="Your payment schedule"
    suggested={schedule_message(@to_pay, studio)}
    on.close={on.close()}
  >
    "The schedule now has {@to_pay.size.with_noun("payment", "payments")}, for {studio.currency.format(@to_pay.sum(it => it.amount))} in all."
  </MessageDialog>
}

fn schedule_message(to_pay: [Installment], studio: Studio) -> Text {
  if to_pay.is_empty() {
    return "Hello,\n\nThere's nothing to pay for the work that we've planned. Thank you.\n\n{studio.my_name}"
  }

  """
    Hello,

    Here is the payment schedule for the work that we've planned.

    {list_of_payments(to_pay, studio.currency)}

    If any of that is already on its way, thank you, and please let me know.

    {studio.my_name}
    """
}
