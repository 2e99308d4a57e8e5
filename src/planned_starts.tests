import test_tabs { css }
import server/scenarios { TestClient, wait }
import ./account { signed_in }
import ./commissions
import ./helpers {
  add_client, add_commission, card_of, day, override_hold, planned, put_back, ready_titles,
  set_dates, start_stage,
}
import ./main { play }
import ./people { invited }

with scenarios, test_tabs

const too_late = "The planned start can't be after the due date."

// Returns the illustrator and the client, whose Cover is planned for March 20 and due on July 15.
fn cover_planned() -> (TestClient, Text) {
  ida = signed_in("ida")
  fox = add_client(ida, "Fox", 2000)
  add_commission(ida, fox, "Book", [planned("Cover", 1000, "2027-07-15", start: "2027-03-20")])
  (ida, fox)
}

test "a planned start may be in the past or on the due date, and can be cleared" {
  play(() => {
    (ida, _) = cover_planned()
    for start in ["2020-01-01", "2027-07-15"] {
      set_dates(ida, "Cover", "2027-07-15", start)
      expect card_of(ida, "Cover").planned_start == day(start)
    }

    set_dates(ida, "Cover", "2027-07-15", none)
    expect card_of(ida, "Cover").planned_start is none
  })
}

test "a planned start is never after the due date, wherever either is set" {
  play(() => {
    (ida, fox) = cover_planned()
    expect set_dates(ida, "Cover", "2027-07-15", "2027-07-16") fails e and e.message == too_late
    expect set_dates(ida, "Cover", "2027-03-19", "2027-03-20") fails e and e.message == too_late

    backwards = planned("Ink", 1, "2027-04-01", start: "2027-04-02")
    book = card_of(ida, "Cover").commission_id
    expect ida.send(Server.commissions.add_stage(book, backwards)) fails e and e.message == too_late
    expect add_commission(ida, fox, "Map", [planned("Roughs", 1), backwards]) fails e
      and e.message == too_late
    expect ready_titles(ida) == ["Cover"]
  })
}

test "only the illustrator changes or clears a planned start" {
  play(() => {
    (ida, _) = cover_planned()
    (other, _) = invited("bea", each(:bookkeeper, :viewer))
    expect set_dates(other, "Cover", "2027-07-15", "2027-03-21") fails e and e.kind is :forbidden
    expect set_dates(other, "Cover", "2027-07-15", none) fails e and e.kind is :forbidden
    expect card_of(ida, "Cover").planned_start == day("2027-03-20")
  })
}

test "a stage can start before its planned start, and keeps that when it's put back" {
  play(() => {
    (ida, _) = cover_planned()
    start_stage(ida, "Cover")
    put_back(ida, "Cover")
    expect card_of(ida, "Cover").planned_start == day("2027-03-20")
  })
}

test "a planned start shows on a stage just while that's waiting" {
  play(() => {
    (ida, fox) = cover_planned()
    add_commission(ida, fox, "Map", [
      planned("Ink", 5000, "2028-02-01", start: "2028-01-05"),
      planned("Key", 1),
    ])
    tabs = ["/queue", "/clients/{fox}", "/chase"].map(address => ida.open_tab(address))
    (cover, ink) = ("Planned start Mar 20", "Planned start Jan 5, 2028")
    shown = css(".planned-start")
    expect tabs.map(tab => tab.texts(shown)) == [[cover, ink], [ink, cover], [ink]]

    override_hold(ida, "Ink")
    wait(15s)
    expect tabs.map(tab => tab.texts(shown)) == [[cover], [cover], [cover]]
    put_back(ida, "Ink")
    wait(15s)
    expect tabs.map(tab => tab.texts(shown)) == [[cover, ink], [ink, cover], [ink]]
  })
}

test "a stage's form changes and clears its planned start, and an edit of its fee keeps that" {
  play(() => {
    (ida, _) = cover_planned()
    tab = ida.open_tab("/queue")
    edits: List<(Text, Text, Text?)> = [
      ("Fee", "900", "2027-03-20"),
      ("Planned start (optional)", "2027-04-15", "2027-04-15"),
      ("Planned start (optional)", "", none),
    ]
    for (field, typed, saved) in edits {
      tab.click("More for Cover")
      tab.click("Edit")
      tab.type(field, typed)
      tab.click("Save stage")
      expect card_of(ida, "Cover").planned_start == saved.map(text => day(text))
    }
  })
}

test "a new stage can be given a planned start" {
  play(() => {
    (ida, fox) = cover_planned()
    tab = ida.open_tab("/clients/{fox}")
    tab.click("Add a stage to Book")
    tab.type("Stage", "Ink")
    tab.type("Fee", "5")
    tab.type("Due", "2027-04-01")
    tab.type("Planned start (optional)", "2027-04-02")
    tab.click("Save stage")
    expect tab.is_visible(too_late)
    tab.type("Planned start (optional)", "2027-03-10")
    tab.click("Save stage")
    expect card_of(ida, "Ink").planned_start == day("2027-03-10")
  })
}

test "the form for a new commission says which stage would start too late" {
  play(() => {
    (ida, fox) = cover_planned()
    tab = ida.open_tab("/clients/{fox}")
    tab.click("New commission")
    tab.type("Title", "Map")
    rows = [1, 2].map(number => "fieldset[aria-label='Stage {number}']")
    for row in rows {
      tab.type(css("{row} input[inputmode=decimal]"), "5")
      tab.type(css("{row} input[type=date][required]"), "2027-04-01")
    }

    second_start = css("{rows[1]} input[type=date]:not([required])")
    tab.type(second_start, "2027-04-02")
    tab.click("Save commission")
    expect rows.map(row => tab.has_text(css(row), too_late)) == [false, true]
    tab.type(second_start, "2027-03-10")
    tab.click("Save commission")
    expect card_of(ida, "Sketches").planned_start is none
    expect card_of(ida, "Final art").planned_start == day("2027-03-10")
  })
}
