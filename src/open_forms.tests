// The page follows other people's changes, which move its rows about. None of that may close a form
// or lose what's typed in it, for as long as the form's own record is there to be changed. Nor may
// a slip of the person's own.
import calls { Edit }
import test_tabs { css, role }
import server/scenarios { wait }
import ./commissions
import ./forms { Form }
import ./helpers {
  add_commission, card_of, override_hold, pay, pay_separately, planned, put_back, receipt,
  set_limit, void_last_payment,
}
import ./main { play }
import ./page_helpers { click_outside }
import ./sample { Sample, busy_studio }

// Each way that a row can move: to another lane, to another place in its list, or to another page.
type Change =
  | released
  | held_again
  | started
  | put_back
  | postponed
  | limit_lowered
  | page_of_holds
  | page_of_payments

// The illustrator makes hers on another device.
fn Change.make(self, sample: Sample) {
  Sample { ida, bea, larkspur, juniper, .. } = sample
  match self {
    :released => _ = pay(bea, larkspur, 100)
    :held_again => void_last_payment(bea)
    :started => override_hold(ida, "Cover art")
    :put_back => put_back(ida, "Cover art")
    :postponed => {
      later =
        Edit.of(planned("Cover art", 1200, "2027-03-05"), planned("Cover art", 1200, "2029-01-01"))
      _ = ida.send(Server.commissions.update_stage(card_of(ida, "Cover art").terms.id, later))
    }
    :limit_lowered => set_limit(ida, larkspur, 0)
    :page_of_holds =>
      add_commission(ida, juniper, "Deck", List.filled_by(25, i => planned("Card {i}", 9000)))
    :page_of_payments => {
      for i in 0..25 { pay_separately(bea, juniper, receipt(1, "Card {i}")) }
    }
  }
}

test "a form keeps what's typed in it, whatever others do meanwhile" with scenarios, test_tabs {
  set_time_limit(5m)
  form = each(Form.all)
  play(() => {
    sample = busy_studio()
    tab = form.open(sample)
    tab.type(form.field, "Half a thought")
    for change in Change.all {
      change.make(sample)
      wait(15s)
      expect (change, tab.count(css("dialog"))) == (change, 1)
      expect (change, tab.value(form.field)) == (change, "Half a thought")
    }
  })
}

// Every field that a dialog has, and something to enter in it.
const entries: List<(Text, Text)> = [
  ("Client", "Juniper Games"),
  ("Title", "A"),
  ("Stage", "A"),
  ("Fee", "1x"),
  ("Due", "2029-01-01"),
  ("Planned start (optional)", "2027-01-01"),
  ("Amount", "7"),
  ("Received on", "2027-01-01"),
  ("Reference (optional)", "A"),
  ("Why (optional)", "A"),
  ("Message", ""),
  ("Name", "A"),
  ("Email for reminders (optional)", "a"),
  ("Limit", "7"),
]

test "Escape closes an untouched form, and asks once any field is changed"
    with scenarios, test_tabs {
  set_time_limit(5m)
  form = each(Form.all)
  play(() => {
    tab = form.open(busy_studio())
    untouched = tab.screen()
    its_entries = entries.filter(((field, _)) => tab.count(role(:field, field)) == 1)
    expect its_entries.any(((field, _)) => field == form.field)
    for (field, text) in its_entries {
      tab.type(field, text)
      entered = tab.value(field)
      for key in ["enter", "escape"] {
        tab.press("escape")
        expect (field, tab.count(css("dialog"))) == (field, 2)
        tab.press(key)
        expect tab.count(css("dialog")) == 1 and tab.value(field) == entered
      }

      tab.press("escape")
      tab.click("Discard")
      expect tab.count(css("dialog")) == 0
      form.open_in(tab)
      expect tab.screen() == untouched
    }

    tab.press("escape")
    expect tab.count(css("dialog")) == 0
    form.open_in(tab)
    tab.type(form.field, "Half a thought")
    tab.click(if form.field == "Message" { "Close" } else { "Cancel" })
    expect tab.count(css("dialog")) == 0
  })
}

test "a changed form isn't lost by clicks outside it, or by Escape again and again"
    with scenarios, test_tabs {
  set_time_limit(5m)
  play(() => {
    sample = busy_studio()
    for form in Form.all {
      tab = form.open(sample)
      tab.type(form.field, "Half a thought")
      for _ in 0..6 { tab.press("escape") }
      expect (form, tab.count(css("dialog"))) == (form, 1)
      click_outside(tab)

      // A new commission takes no notice of that.
      if form is not :commission {
        click_outside(tab, "dialog:not(:has(form))")
        tab.click("Keep editing")
      }

      expect (form, tab.value(form.field)) == (form, "Half a thought")
      tab.press("escape")
      tab.click("Discard")
      tab.close()
    }
  })
}
