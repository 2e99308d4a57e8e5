// Escape and a click outside ask before they throw away what was typed.
import test_tabs { BrowserTab, css }
import server/scenarios
import ./helpers { add_commission, planned }
import ./main { play }
import ./page_helpers { click_outside }
import ./sample { Mixup, mixed_up_studio }

with scenarios, test_tabs

fn is_asking(tab: BrowserTab) -> Bool { tab.is_visible("Discard your changes?") }

fn is_closed(tab: BrowserTab) -> Bool { tab.count(css("dialog")) == 0 }

test "a click outside an edited reminder asks, and one that's discarded opens afresh" {
  play(() => {
    tab = mixed_up_studio().bea.open_tab("/chase")
    tab.click("Write a reminder for Map")
    suggested = tab.value("Message")
    tab.type("Message", "Dear Owl")
    click_outside(tab)
    expect is_asking(tab)
    tab.click("Keep editing")
    expect tab.value("Message") == "Dear Owl"

    click_outside(tab)
    tab.click("Discard")
    expect is_closed(tab)
    tab.click("Write a reminder for Map")
    expect tab.value("Message") == suggested
    click_outside(tab)
    expect is_closed(tab)
  })
}

test "Escape in a half-typed commission asks, Enter keeps it, and Cancel closes it at once" {
  play(() => {
    tab = mixed_up_studio().ida.open_tab("/queue")
    tab.click("New commission")
    tab.type("Title", "Card")
    tab.press("escape")
    expect is_asking(tab)
    tab.press("enter")
    expect not is_asking(tab) and tab.value("Title") == "Card" and tab.is_focused("Title")
    tab.click("Cancel")
    expect is_closed(tab)
  })
}

test "an untouched commission is an alert dialog, which Escape closes and a click outside doesn't" {
  play(() => {
    tab = mixed_up_studio().ida.open_tab("/queue")
    tab.click("New commission")
    expect tab.attribute(css("dialog"), "role") == "alertdialog"
    click_outside(tab)
    expect tab.count(css("dialog")) == 1
    tab.press("escape")
    expect is_closed(tab)
  })
}

test "a payment's form only asks once she has changed what was filled in for her" {
  play(() => {
    tab = mixed_up_studio().bea.open_tab("/chase")
    tab.click("Record a payment for Map")
    click_outside(tab)
    expect is_closed(tab)

    tab.click("Record a payment for Map")
    tab.type("Amount", "399")
    click_outside(tab)
    expect is_asking(tab)
    tab.press("enter")
    expect not is_asking(tab) and tab.value("Amount") == "399"
  })
}

test "adding or removing a stage is a change, and so is a date that's only half typed" {
  play(() => {
    tab = mixed_up_studio().ida.open_tab("/queue")
    tab.click("New commission")
    click_outside(tab)
    expect not is_closed(tab)
    match each(0..3) {
      0 => tab.click("Add a stage")
      1 => tab.click("Remove stage 2")
      else => tab.press_in(css("fieldset:first-of-type input[type=date][required]"), "4")
    }

    tab.press("escape")
    expect is_asking(tab)
  })
}

test "looking through the schedule in a new commission doesn't count as a change" {
  play(() => {
    Mixup { ida, fox, .. } = mixed_up_studio()
    add_commission(ida, fox, "Deck", List.filled_by(30, i => planned("Card {i}", 10)))
    tab = ida.open_tab("/clients/{fox}")
    tab.click("New commission")
    tab.press("tab")
    tab.click(css("dialog nav button", text: "2"))
    tab.type(css("dialog select"), "10")
    tab.press("escape")
    expect is_closed(tab)
  })
}

test "Escape at the question about repeats only goes back, and the form still asks after that" {
  play(() => {
    Mixup { bea, fox, .. } = mixed_up_studio()
    tab = bea.open_tab("/clients/{fox}")
    tab.click("Record payment")
    tab.type("Amount", "500")
    tab.click("Save payment")
    click_outside(tab, "dialog dialog")
    tab.press("escape")
    expect tab.count(css("dialog")) == 1 and tab.value("Amount") == "500"
    tab.press("escape")
    expect is_asking(tab)
  })
}
