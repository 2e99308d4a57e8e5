// The buttons that start, deliver, edit and undo a stage, wherever it's shown.
import calls
import icons { Icon }
import widgets/dialog
import widgets/menus { Menu, MenuItem }
import widgets/toasts
import ../../share/money { Currency }
import ../../src/cards { Card }
import ../../src/commissions
import ../../src/studio { Studio }
import ../../src/work { Hold }
import ./form_dialog { FormDialog }
import ./layout { DialogButtons, Field }
import ./meter { Meter }

pub view StageActions(card: Card, studio: Studio, on.revise) {
  live title = card.terms.title
  live decision = calls.deciding_on(card.terms)
  var is_overriding = false

  // Otherwise the dialog would open by itself if the stage were held again.
  task end_override_with_the_hold {
    run while card.standing is not :held

    @is_overriding = false
  }

  fn start() {
    message = "{@title} is in progress."
    await Server.work.start(@decision.seen)
    toasts.show(message, kind: :success)
  }

  fn deliver() {
    message = "{@title} is delivered."
    await Server.work.deliver(@decision.seen)
    toasts.show(message, kind: :success)
  }

  fn delete() {
    if await dialog.confirm("Delete {@title}?", accept: "Delete", is_destructive: true) {
      await Server.commissions.delete_stage(@decision.seen)
    }
  }

  if not studio.allowed.has(:work) { return }
  <div class="actions">
    match card.standing {
      :ready => <button class="small primary" aria-label="Start {@title}" on.click={await start()}>
        "Start"
      </button>
      :held => <button
        class="small"
        aria-label="Start {@title} anyway"
        on.click={@is_overriding = true}
      >
        "Start anyway…"
      </button>
      :in_progress => <button
        class="small"
        aria-label="Mark {@title} delivered"
        on.click={await deliver()}
      >
        <Icon name={icons.check}/>"Mark delivered"
      </button>
      :delivered => {}
    }
    <Menu class="ghost icon small" aria-label="More for {@title}">
      view label() { <Icon name={icons.ellipsis}/> }
      <MenuItem on.click={on.revise()}>"Edit"</MenuItem>
      if card.terms.status is :waiting {
        <MenuItem on.click={await delete()}>"Delete stage"</MenuItem>
      } else {
        <MenuItem on.click={await Server.work.step_back(@decision.seen)}>
          if card.standing is :delivered { "Reopen" } else { "Put back in the queue" }
        </MenuItem>
      }
    </Menu>
  </div>
  if @is_overriding and card.standing is :held {
    <OverrideDialog card={card} currency={studio.currency} on.close={@is_overriding = false}/>
  }
}

// This shows the amount that she's agreeing to risk, so it's where the decision is declared.
view OverrideDialog(card: Card, currency: Currency, on.close) {
  live decision = calls.deciding_on(Hold { terms: card.terms, over_by: card.payment_to_release })

  <FormDialog label="Override the hold" on.close={on.close()}>
    <form
      on.submit={
        await Server.work.start_anyway(@decision.seen, form)
        on.close()
      }
    >
      <h2>"Start {card.terms.title} anyway?"</h2>
      <p>
        "{card.client} would have {currency.format(card.account.unpaid() + card.terms.fee)} of your work unpaid, which is "
        <strong>"{currency.format(card.payment_to_release)} over"</strong>
        " their limit of {currency.format(card.account.limit)}."
      </p>
      <Meter account={card.account} fee={card.terms.fee} currency={currency}/>
      <Field label="Why (optional)" name="reason" autocomplete="off"/>
      <p class="hint">
        "This is for one stage only, and goes in the client's history. Their limit doesn't change."
      </p>
      <DialogButtons save="Override and start" on.cancel={on.close()}/>
    </form>
  </FormDialog>
}
