import test_tabs { css, open_blank_tab }
import server/scenarios { becomes_true, wait }
import ./account { sign_in_by_form }
import ./helpers { correct_last_payment, pay }
import ./main { play }
import ./sample { busy_studio }

with scenarios, test_tabs

test "each lane has its stages by due date, with their count and their fees" {
  play(() => {
    tab = busy_studio().ida.open_tab("/queue")
    expect tab.texts(css(".ready h3")) == ["Style frames", "Opening spread", "Spot drawings"]
    expect tab.texts(css(".held h3")) == ["Poster", "Cover art", "Card art", "Interior spreads"]
    expect tab.texts(css(".started h3")) == ["Roughs", "Label art"]
    expect tab.texts(css(".lane > header p"))
      == ["3 stages · $1,730.00", "4 stages · $9,000.00", "2 stages · $1,050.00"]
    expect tab.texts(css(".started .heading b")) == ["$300.00", "$750.00"]
    expect tab.texts(css(".started .for"))
      == ["The Marlowe Review · Spring issue", "Tidewater Brewing · Summer cans"]
  })
}

test "a card says what it's waiting for, or what starting it would do" {
  play(() => {
    expect busy_studio().ida.open_tab("/queue").texts(css(".outlook")) == [
      "Leaves $120.00 of room.",
      "Starting this puts Spot drawings on hold.",
      "Starting this puts Opening spread on hold.",
      "Needs a payment of $800.00.",
      "Needs a payment of $100.00.",
      "Needs a payment of $1,900.00.",
      "Needs a payment of $3,700.00.",
      "Started by overriding a hold.",
    ]
  })
}

test "due dates are counted from today, even in a tab that's left open" {
  play(() => {
    tab = busy_studio().ida.open_tab("/queue")
    expect tab.texts(css(".held .badge"))
      == ["3 days late", "Due in 4 days", "Due May 14", "Due Jan 14, 2028"]
    expect tab.texts(css(".started .badge")) == ["Due today", "Due tomorrow"]
    expect tab.texts(css(".badge.danger")) == ["3 days late"]
    expect tab.texts(css(".badge.warning"))
      == ["Due in 7 days", "Due in 4 days", "Due today", "Due tomorrow"]
    tab.hide()
    wait(15h + 2m)
    tab.show()
    expect tab.texts(css(".started .badge")) == ["1 day late", "Due today"]
  })
}

test "today is the reader's own, which in Honolulu is still February 28" {
  play(() => {
    _ = busy_studio()
    tab = open_blank_tab()
    tab.set_time_zone("Pacific/Honolulu")
    tab.visit("/queue")
    sign_in_by_form(tab, "ida", "a-password")
    expect tab.texts(css(".started .badge")) == ["Due tomorrow", "Due in 2 days"]
  })
}

test "a held stage's bar shows what's unpaid, its fee and the limit" {
  play(() => {
    tab = busy_studio().ida.open_tab("/queue")

    // The poster would bring Tidewater from 1,200 to 1,800, against a limit of 1,000.
    styles = ["unpaid", "fee", "limit", "over"].map(part => {
      tab.attribute(css(".held li:first-child .meter .{part}"), "style") else ""
    })

    expect styles == ["width: 66%;", "width: 100%;", "left: 55%;", "left: 55%;"]
    expect tab.count(css(".ready .meter .over")) == 0

    // Juniper's limit is 0, and the style frames would use 380 of the 500 that they've paid ahead.
    expect tab.attribute(css(".ready li:first-child .meter .fee"), "style") == "width: 76%;"
  })
}

test "the illustrator starts a stage, puts it back, starts another and delivers it" {
  play(() => {
    tab = busy_studio().ida.open_tab("/queue")
    tab.click("Start Opening spread")
    expect tab.texts(css(".ready h3")) == ["Style frames"]
    expect tab.is_visible("Needs a payment of $150.00.")
    tab.click("More for Opening spread")
    tab.click("Put back in the queue")
    tab.click("Start Spot drawings")
    tab.click("Mark Spot drawings delivered")
    expect tab.texts(css(".started h3")) == ["Roughs", "Label art"]
    expect tab.has_text(css(".held"), "Opening spread")
  })
}

test "the illustrator is told what an override risks, and asked again if that changes" {
  play(() => {
    sample = busy_studio()
    tab = sample.ida.open_tab("/queue")
    tab.click("Start Cover art anyway")
    expect tab.has_text(
      css("dialog"),
      "Larkspur Press would have $2,600.00 of your work unpaid, which is $100.00 over their limit of $2,500.00.",
    )

    correct_last_payment(sample.bea, 90)
    expect becomes_true(15s, () => tab.has_text(css("dialog"), "$910.00 over"))
    tab.click("Override and start")
    expect tab.has_text(css("dialog"), "has changed since")
    tab.click("Override and start")
    expect tab.texts(css(".started h3")) == ["Roughs", "Label art", "Cover art"]
  })
}

test "a payment releases a stage on her screen, with no reload" {
  play(() => {
    sample = busy_studio()
    tab = sample.ida.open_tab("/queue")
    _ = pay(sample.bea, sample.larkspur, 100)
    expect becomes_true(15s, () => tab.has_text(css(".ready"), "Cover art"))
  })
}

test "the illustrator can finish editing a stage that a payment releases meanwhile" {
  play(() => {
    sample = busy_studio()
    tab = sample.ida.open_tab("/queue")
    tab.click("More for Cover art")
    tab.click("Edit")
    tab.type("Stage", "Jacket")
    _ = pay(sample.bea, sample.larkspur, 100)
    expect becomes_true(15s, () => tab.has_text(css(".ready"), "Cover art"))
    expect tab.is_visible("Save stage")
    tab.click("Save stage")
    expect tab.texts(css(".ready h3"))[0] == "Jacket"
  })
}

test "a start that's overtaken by a correction is refused, and she's told why" {
  play(() => {
    sample = busy_studio()
    _ = pay(sample.bea, sample.larkspur, 100)
    tab = sample.ida.open_tab("/queue")
    tab.set_network(:late_request(2s))
    tab.click("Start Cover art")
    correct_last_payment(sample.bea, 10)
    expect becomes_true(15s, () => {
      tab.has_text(css("body"), "Cover art is on hold until Larkspur Press pays $90.00.")
    })
  })
}

test "the bookkeeper sees the queue, with no buttons" {
  play(() => {
    tab = busy_studio().bea.open_tab("/queue")
    expect tab.count(css(".stage")) == 9 and tab.count(css("main button")) == 0
  })
}
