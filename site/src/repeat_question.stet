// What a payment's form asks before it saves a possible repeat.
import calls { CallError }
import locale
import widgets/dialog { AlertDialog }
import ../../share/money { Currency }
import ../../src/receipts { Receipt }
import ../../src/repeats { Lookalike }

// `typed` is the payment as the form has it, and `own_id` is the one that it corrects or moves.
pub helper repeat_question(client_id: Text, typed: Receipt?, own_id: Text?) {
  pub var lookalikes: List<Lookalike> = []  // empty unless the question is open

  // Returns the payments that were shown. If the form is being submitted, they've been confirmed.
  pub fn close() -> List<Lookalike> { replace(edit @lookalikes, []) }

  // Opens the question if a save was refused as a possible repeat, and otherwise fails again. The
  // payments are fetched just once, so that a later arrival can't slip in while it's being
  // answered.
  pub fn ask_about(refusal: CallError) {
    if refusal.code != "possible_repeat" { fail refusal }
    receipt = typed else fail refusal
    found = await Server.repeats.lookalikes(client_id, receipt, own_id)
    if found.is_empty() {
      fail calls.invalid("Their payments have just changed, so nothing was saved. Try again.")
    }

    @lookalikes = found
  }
}

// This goes inside the form, which it submits again.
pub view RepeatQuestion(question: repeat_question, currency: Currency) {
  if question.lookalikes.is_empty() { return }
  <AlertDialog aria-label="Possible repeat" on.close={_ = question.close()}>
    <div class="stack">
      <h2>"Is this a separate payment?"</h2>
      <Lookalikes
        verb="already has"
        listed={question.lookalikes.filter(it => it.holder is none)}
        currency={currency}
      />
      <Lookalikes
        verb="used to have"
        listed={question.lookalikes.filter(it => it.holder is not none)}
        currency={currency}
      />
      <footer class="actions">
        // This has the focus, so that a second Enter confirms nothing.
        <button type="button" autofocus on.click={_ = question.close()}>"Go back"</button>
        <button class="primary">"It's separate"</button>
      </footer>
    </div>
  </AlertDialog>
}

view Lookalikes(verb: Str, listed: List<Lookalike>, currency: Currency) {
  if listed.is_empty() { return }
  <p>
    "This client {verb} {listed.size.with_noun("payment", "payments")} of the same amount, within five days of this one."
  </p>
  <ul class="list">
    for other in listed {
      <li>
        <div>
          if other.receipt.reference.is_blank() {
            <i>"No reference"</i>
          } else {
            <b>{other.receipt.reference}</b>
          }
          <small>
            "{locale.date(other.receipt.received_on)} · Recorded by {other.recorded_by}"
          </small>
          if other.holder is some(name) { <div>"It was moved, and {name} has it now."</div> }
        </div>
        <span class="number">{currency.format(other.receipt.amount)}</span>
      </li>
    }
  </ul>
}
