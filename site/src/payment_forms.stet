// The dialogs that record, correct, void and move a payment.
import calls
import editing { Draft }
import locale
import time
import widgets/toasts
import ../../share/money { Currency, Money }
import ../../src/payments { PaymentRow }
import ../../src/queue
import ../../src/receipts { Receipt }
import ../../src/records { Received }
import ./client_forms { ClientSelect }
import ./dates
import ./form_dialog { FormDialog }
import ./layout { DialogButtons, Field, MoneyField }
import ./repeat_question { RepeatQuestion, repeat_question }

// It starts from `client_id` and `amount` if they're given, though either can be changed.
pub view RecordPaymentDialog(currency: Currency, client_id: Str = "", amount: Money = 0, on.close) {
  var payer: Text = client_id
  var opened_on = dates.current_day()
  var draft = Draft<Receipt>.blank().preset((edit new) => {
    if Received.of(amount) is some(suggested) { new.amount.set(suggested) }
    new.received_on.set(@opened_on)
  })

  live question = repeat_question(@payer, @draft.value(), none)

  <FormDialog label="Record a payment" on.close={on.close()}>
    <form
      edits={edit @draft}
      key={1}
      on.submit={
        shown = @question.close()
        released = await Server.payments.record(@payer, form, confirmed: shown) catch e {
          return await @question.ask_about(e)
        }
        toasts.show("The payment is recorded. {describe_release(released)}", kind: :success)
        on.close()
      }
    >
      <h2>"Record a payment"</h2>
      <ClientSelect value={edit @payer}/>
      <ReceiptFields receipt={edit @draft} currency={currency} first_date={@opened_on}/>
      if @draft.amount.value() is some(typed) {
        <ReleasePreview client_id={@payer} amount={typed}/>
      }
      <DialogButtons save="Save payment" on.cancel={on.close()}/>
      <RepeatQuestion question={@question} currency={currency}/>
    </form>
  </FormDialog>
}

view ReleasePreview(client_id: Str, amount: Money) {
  live board = Server.queue.board()
  live held = (@board?.held else []).filter(card => card.client_id == client_id)
  live released = @held.filter(card => card.payment_to_release <= amount)

  if not @held.is_empty() {
    <p class="alert" class.success={not @released.is_empty()} role="status">
      {describe_release(@released.map(card => Text(card.terms.title)))}
    </p>
  }
}

// Starting one of several stages may hold the others again, so this doesn't promise them all.
fn describe_release(titles: [Text]) -> Text {
  if titles.is_empty() { return "It doesn't release a stage." }
  "It lets {locale.list(titles, :disjunction)} start."
}

pub view CorrectPaymentDialog(row: PaymentRow, currency: Currency, on.close) {
  var draft = Draft.of(row.receipt)
  live question = repeat_question(row.client_id, @draft.value(), row.id)

  <FormDialog label="Correct a payment" on.close={on.close()}>
    <form
      edits={edit @draft}
      key={row.id}
      on.submit={
        shown = @question.close()
        await Server.payments.correct(row.id, form, confirmed: shown) catch e {
          return await @question.ask_about(e)
        }
        on.close()
      }
    >
      <h2>"Correct a payment from {row.client}"</h2>
      <ReceiptFields
        receipt={edit @draft}
        currency={currency}
        first_date={row.receipt.received_on}
      />
      <ReasonField/>
      <DialogButtons save="Save correction" on.cancel={on.close()}/>
      <RepeatQuestion question={@question} currency={currency}/>
    </form>
  </FormDialog>
}

pub view VoidPaymentDialog(row: PaymentRow, currency: Currency, on.close) {
  live decision = calls.deciding_on(row.receipt)

  <FormDialog label="Void a payment" on.close={on.close()}>
    <form
      on.submit={
        await Server.payments.void(row.id, @decision.seen, form)
        on.close()
      }
    >
      <h2>"Void {currency.format(row.receipt.amount)} from {row.client}?"</h2>
      <p>
        "It was received on {locale.date(row.receipt.received_on)}. It will stay in the books, but no longer count."
      </p>
      <ReasonField/>
      <DialogButtons save="Void payment" on.cancel={on.close()}/>
    </form>
  </FormDialog>
}

pub view MovePaymentDialog(row: PaymentRow, currency: Currency, on.close) {
  live decision = calls.deciding_on(row.receipt)
  var payer: Text = ""
  live question = repeat_question(@payer, row.receipt, row.id)

  <FormDialog label="Move a payment" on.close={on.close()}>
    <form
      on.submit={
        shown = @question.close()
        released = await Server.payments.move(
          row.id,
          @decision.seen,
          @payer,
          form,
          confirmed: shown,
        ) catch e {
          return await @question.ask_about(e)
        }
        toasts.show("The payment is moved. {describe_release(released)}", kind: :success)
        on.close()
      }
    >
      <h2>"Move {currency.format(row.receipt.amount)} to another client"</h2>
      <p>
        "It was received on {locale.date(row.receipt.received_on)}. It will stay in the books under {row.client}, but count for the client you choose."
      </p>
      <ClientSelect except_id={row.client_id} value={edit @payer}/>
      <ReleasePreview client_id={@payer} amount={row.receipt.amount}/>
      <ReasonField/>
      <DialogButtons save="Move payment" on.cancel={on.close()}/>
      <RepeatQuestion question={@question} currency={currency}/>
    </form>
  </FormDialog>
}

view ReasonField() {
  <Field label="Why (optional)" name="reason" autocomplete="off"/>
  <p class="hint">
    "This may put stages that are waiting on hold. It never cancels work that has started."
  </p>
}

// The date that the form began with is accepted even if it's after today, since whoever recorded it
// may be in a time zone where it's already tomorrow.
view ReceiptFields(edit receipt: Draft<Receipt>, currency: Currency, first_date: time.Date) {
  live latest = if first_date > dates.today { first_date } else { dates.today }

  // `dates.today` can be a minute behind, and would then refuse today's date.
  task bring_today_up_to_date { dates.check_the_clock() }

  <div class="pair">
    <MoneyField label="Amount" currency={currency} value={edit @receipt.amount}/>
    <Field
      label="Received on"
      type="date"
      value={edit @receipt.received_on}
      max="{@latest}"
      on.input={dates.check_the_clock()}
      required
    />
  </div>
  <Field label="Reference (optional)" value={edit @receipt.reference} autocomplete="off"/>
}
