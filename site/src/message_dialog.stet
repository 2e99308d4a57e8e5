// A message to a client. The app sends nothing itself: the bookkeeper edits this, and sends it from
// her own mail. None mentions the limit, which is the illustrator's own business.
import icons { Icon }
import locale
import widgets/toasts
import ../../share/money { Currency }
import ../../share/schedule { Installment }
import ./form_dialog { FormDialog }

// What she has made of the message, and what it said when she began.
data Rewrite { text: Text, began_as: Text }

// The message follows `suggested` until she edits it. After that it's hers, and `children` tells
// her of a change. `kind` is what the message is called.
pub view MessageDialog(
  kind: Str,
  heading: Str,
  email: Str,
  subject: Str,
  suggested: Text,
  children: view(),
  on.close,
) {
  var rewrite: Rewrite? = none
  live message = @rewrite?.text else suggested
  live began_as = @rewrite?.began_as else suggested

  fn copy_message() {
    if await Clipboard.write(@message) {
      toasts.show("The {kind.lower_ascii()} has been copied.", kind: :success)
    } else {
      toasts.show("The browser wouldn't copy it. Select the text instead.", kind: :error)
    }
  }

  <FormDialog label={kind} is_roomy on.close={on.close()}>
    <form on.submit={await copy_message()}>
      <h2>{heading}</h2>
      <label>
        "Message"
        <textarea
          value={@message}
          on.input={@rewrite = Rewrite { text: value, began_as: @began_as }}
          data-never-store=""
        ></textarea>
      </label>
      if @began_as != suggested {
        <p class="alert warning" role="alert">
          "Check your message, since this has changed. " children()
        </p>
      }
      <footer>
        <button type="button" on.click={on.close()}>"Close"</button>
        <button><Icon name={icons.clipboard}/>"Copy"</button>
        <a class="button primary" href="mailto:{email}?subject={subject}&body={@message}">
          <Icon name={icons.mail}/>"Open in email"
        </a>
      </footer>
    </form>
  </FormDialog>
}

pub fn list_of_payments(to_pay: [Installment], currency: Currency) -> Text {
  lines = to_pay.map(it => {
    purpose = match it.purpose {
      :stage(stage) => "to begin “{stage.title}”, for {stage.commission}"
      :finished(commission) => "for {commission.title}, which has been delivered"
      :balance => "for the balance of your account"
    }

    "- {locale.date(it.date, :long)}: {currency.format(it.amount)} {purpose}"
  })

  lines.join("\n")
}
