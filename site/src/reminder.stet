// A message that asks a client for the payment that would release a stage. The app sends nothing
// itself: the bookkeeper edits this, and sends it from her own mail.
import icons { Icon }
import locale
import widgets/dialog { Dialog }
import widgets/toasts
import ../../src/cards { Card }
import ../../src/studio { Studio }
import ./dates

// What she has made of the message, and what it said when she began.
data Rewrite { text: Text, began_as: Text }

// The message follows the stage until she edits it. After that it's hers, and she's told of a
// change.
pub view ReminderDialog(card: Card, studio: Studio, on.close) {
  var rewrite: Rewrite? = none
  live suggested = reminder(card, studio)
  live message = @rewrite?.text else @suggested
  live began_as = @rewrite?.began_as else @suggested
  live subject = "Payment for {card.commission}"

  fn copy_message() {
    if await Clipboard.write(@message) {
      toasts.show("The reminder has been copied.", kind: :success)
    } else {
      toasts.show("The browser wouldn't copy it. Select the text instead.", kind: :error)
    }
  }

  <Dialog class="roomy" aria-label="Reminder" on.close={on.close()}>
    <form on.submit={await copy_message()}>
      <h2>"Remind {card.client}"</h2>
      <label>
        "Message"
        <textarea
          value={@message}
          on.input={@rewrite = Rewrite { text: value, began_as: @began_as }}
          data-never-store=""
        ></textarea>
      </label>
      if @began_as != @suggested {
        <p class="alert warning" role="alert">
          "Check your message, since this has changed. {card.terms.title} now needs a payment of {studio.currency.format(card.payment_to_release)}, and its due date is {locale.date(card.due, :long)}."
        </p>
      }
      <footer>
        <button type="button" on.click={on.close()}>"Close"</button>
        <button><Icon name={icons.clipboard}/>"Copy"</button>
        <a
          class="button primary"
          href="mailto:{card.client_email}?subject={@subject}&body={@message}"
        >
          <Icon name={icons.mail}/>"Open in email"
        </a>
      </footer>
    </form>
  </Dialog>
}

// This leaves out the limit, which is the illustrator's own business.
fn reminder(card: Card, studio: Studio) -> Text {
  amount = studio.currency.format(card.payment_to_release)
  due = locale.date(card.due, :long)
  tense = if card.due < dates.today { "was" } else { "is" }
  """
    Hello,

    “{card.terms.title}”, for {card.commission}, {tense} due on {due}. Work on it can begin as soon as we've received a payment of {amount} toward your account.

    If that's already on its way, thank you, and please let me know.

    {studio.my_name}
    """
}
