import test_tabs { css }
import server/scenarios
import ./account { signed_in }
import ./helpers { add_client, add_commission, pay, planned, start_stage }
import ./main { play }

test "the currency is used everywhere, and is fixed by the first payment"
    with scenarios, test_tabs {
  play(() => {
    ida = signed_in("ida")
    tab = ida.open_tab("/studio")
    tab.type("Currency", "gbp")
    tab.click("Save currency")
    fox = add_client(ida, "Fox", 100)
    add_commission(ida, fox, "Book", [planned("Art", 1350)])
    expect start_stage(ida, "Art") fails e and e.message.contains("£1,250.00")
    expect ida.open_tab("/clients").has_text(css("tbody"), "£100.00")

    _ = pay(ida, fox, 5)
    tab.type("Currency", "eur")
    tab.click("Save currency")
    expect tab.is_visible("The currency can't be changed once a payment has been recorded.")
  })
}
