import test_tabs { css }
import server/scenarios { becomes_true }
import ./account { signed_in }
import ./helpers { add_client, add_commission, pay, planned, start_stage, void_last_payment }
import ./main { play }

test "the currency is used everywhere, and is fixed by the first payment"
    with scenarios, test_tabs {
  play(() => {
    ida = signed_in("ida")
    tab = ida.open_tab("/studio")
    tab.type("Currency", "gbp")
    tab.click("Save currency")
    fox = add_client(ida, "Fox", 100)
    add_commission(ida, fox, "Book", [planned("Art", 1350)])
    expect start_stage(ida, "Art") fails e and e.message.contains("£1,250.00")
    expect ida.open_tab("/clients").has_text(css("tbody"), "£100.00")

    _ = pay(ida, fox, 5)
    expect ida.send(Server.studio.set_currency(Edit.of(Currency.gbp, Currency.eur))) fails e
      and e.message == "The currency can't be changed once a payment has been recorded."
  })
}

test "after a payment, Studio says that the currency is fixed, and stops offering to change it"
    with scenarios, test_tabs {
  play(() => {
    ida = signed_in("ida")
    fox = add_client(ida, "Fox", 100)
    (tab, fixed) = (ida.open_tab("/studio"), "It's fixed, since a payment has been recorded.")
    expect tab.is_visible("Save currency") and not tab.is_visible(fixed)

    _ = pay(ida, fox, 5)
    if each(false, true) { void_last_payment(ida) }
    expect becomes_true(15s, () => tab.is_visible(fixed))
    expect tab.is_visible("US dollar") and not tab.is_visible("Save currency")
    expect tab.count(css("option", text: "Euro")) == 0
  })
}
