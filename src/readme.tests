// The example in README.md, a step to a paragraph.
import test_tabs { css, open_tab }
import server/scenarios
import ./account { sign_in_by_form }
import ./main { play }
import ./page_helpers { type_stage }

test "a newcomer holds a stage, records its smallest payment and starts it"
    with scenarios, test_tabs {
  play(() => {
    tab = open_tab("/")
    sign_in_by_form(tab, "ida", "a-password")

    tab.click("Clients")
    tab.click("Add client")
    tab.type("Name", "Fox")
    tab.type("Limit", "1000")
    tab.click("Save client")

    tab.click("New commission")
    tab.type("Title", "Book")
    type_stage(tab, 1, "600", "2027-04-01")
    type_stage(tab, 2, "900", "2027-05-01")
    tab.click("Save commission")

    tab.click("Queue")
    expect tab.is_visible("Start Sketches") and tab.is_visible("Start Final art")
    tab.click("Start Sketches")
    expect tab.is_visible("Start Final art anyway") and not tab.is_visible("Start Final art")

    tab.click("To chase")
    expect tab.texts(css(".needed")) == ["$500.00"]
    tab.click("Record a payment for Final art")
    expect tab.value("Amount") == "500.00" and tab.is_visible("It lets Final art start.")
    tab.click("Save payment")

    tab.click("Queue")
    tab.click("Start Final art")
    expect tab.is_visible("Mark Sketches delivered") and tab.is_visible("Mark Final art delivered")
  })
}
