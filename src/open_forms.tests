// The page follows other people's changes, which move its rows about. None of that may close a form
// or lose what's typed in it, for as long as the form's own record is there to be changed.
import calls { Edit }
import test_tabs { BrowserTab, css }
import server/scenarios { wait }
import ./clients { ClientDetails }
import ./commissions
import ./helpers {
  add_commission, card_of, override_hold, pay, pay_separately, planned, put_back, receipt,
  void_last_payment,
}
import ./main { play }
import ./sample { Sample, busy_studio }

// `clicks` opens the form, with a comma between its buttons. Most are about Larkspur Press.
table Form     | screen: Str  | clicks: Str                                        | field: Str {
  queued_stage | "/queue"     | "More for Cover art, Edit"                         | "Stage"
  override     | "/queue"     | "Start Interior spreads anyway"                    | "Why (optional)"
  commission   | "/queue"     | "New commission"                                   | "Title"
  reminder     | "/chase"     | "Write a reminder for Interior spreads"            | "Message"
  payment      | "/chase"     | "Record a payment for Cover art"                   | "Reference (optional)"
  upcoming     | "/coming-up" | "Record payment from Larkspur Press for Cover art" | "Reference (optional)"
  correction   | "/payments"  | "Change $900.00 from Larkspur Press, Correct"      | "Reference (optional)"
  voiding      | "/payments"  | "Change $900.00 from Larkspur Press, Void"         | "Why (optional)"
  moving       | "/payments"  | "Change $900.00 from Larkspur Press, Move to another client" | "Why (optional)"
  new_client   | "/clients"   | "Add client"                                       | "Name"
  client       | "client"     | "Edit client"                                      | "Name"
  listed_stage | "client"     | "More for Cover art, Edit"                         | "Stage"
  new_stage    | "client"     | "Add a stage to The Fox Who Kept Bees"             | "Stage"
  title        | "client"     | "More for The Fox Who Kept Bees, Rename"           | "Title"
  schedule     | "client"     | "Schedule, Draft a message"                        | "Message"
  person       | "/studio"    | "Change bea@example.com, Rename"                   | "Name"
}

fn Form.open(self, sample: Sample) -> BrowserTab {
  address = if @screen == "client" { "/clients/{sample.larkspur}" } else { Text(@screen) }
  tab = sample.ida.open_tab(address)
  for button in @clicks.split_text(", ") { tab.click(button) }
  tab
}

// Each way that a row can move: to another lane, to another place in its list, or to another page.
type Change =
  | released
  | held_again
  | started
  | put_back
  | postponed
  | limit_lowered
  | page_of_holds
  | page_of_payments

// The illustrator makes hers on another device.
fn Change.make(self, sample: Sample) {
  Sample { ida, bea, larkspur, juniper, .. } = sample
  match self {
    :released => _ = pay(bea, larkspur, 100)
    :held_again => void_last_payment(bea)
    :started => override_hold(ida, "Cover art")
    :put_back => put_back(ida, "Cover art")
    :postponed => {
      later =
        Edit.of(planned("Cover art", 1200, "2027-03-05"), planned("Cover art", 1200, "2029-01-01"))
      _ = ida.send(Server.commissions.update_stage(card_of(ida, "Cover art").terms.id, later))
    }
    :limit_lowered => {
      was = ida.send(Server.clients.one(larkspur)).details
      _ = ida.send(Server.clients.update(larkspur, Edit.of(was, ClientDetails { ..was, limit: 0 })))
    }
    :page_of_holds =>
      add_commission(ida, juniper, "Deck", List.filled_by(25, i => planned("Card {i}", 9000)))
    :page_of_payments => {
      for i in 0..25 { pay_separately(bea, juniper, receipt(1, "Card {i}")) }
    }
  }
}

test "a form keeps what's typed in it, whatever others do meanwhile" with scenarios, test_tabs {
  set_time_limit(5m)
  form = each(Form.all)
  play(() => {
    sample = busy_studio()
    tab = form.open(sample)
    tab.type(form.field, "Half a thought")
    for change in Change.all {
      change.make(sample)
      wait(15s)
      expect (change, tab.count(css("dialog"))) == (change, 1)
      expect (change, tab.value(form.field)) == (change, "Half a thought")
    }
  })
}
