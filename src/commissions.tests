import test_tabs { BrowserTab, css }
import server/scenarios { TestClient, wait }
import ./account { signed_in }
import ./helpers {
  add_client, add_commission, card_of, holds, newest_line, override_hold, planned, ready_titles,
  start_stage,
}
import ./main { play }
import ./page_helpers { type_stage }

with scenarios

// Returns the illustrator and the client. Sketches has started, and Cover just fits.
fn book_in_progress() -> (TestClient, Text) {
  ida = signed_in("ida")
  fox = add_client(ida, "Fox", 1000)
  add_commission(ida, fox, "Book", [planned("Sketches", 600), planned("Cover", 400)])
  start_stage(ida, "Sketches")
  (ida, fox)
}

fn set_fee(ida: TestClient, title: Str, fee: Amount) {
  terms = card_of(ida, title).terms
  change = Edit.of(planned(title, terms.fee), planned(title, fee))
  _ = ida.send(Server.commissions.update_stage(terms.id, change))
}

test "a waiting stage's fee can be anything, and decides whether it's held" {
  play(() => {
    (ida, _) = book_in_progress()
    set_fee(ida, "Cover", 5000)
    expect holds(ida) == ["Cover 4600.00"]
  })
}

test "a started stage's fee is only raised as far as the limit" {
  play(() => {
    (ida, fox) = book_in_progress()
    expect set_fee(ida, "Sketches", 1000.01) fails e and e.message.contains("$0.01 over the limit")
    set_fee(ida, "Sketches", 1000)
    expect holds(ida) == ["Cover 400.00"]
    expect newest_line(ida, fox).what
      == "Changed the fee for Sketches (Book) from $600.00 to $1,000.00"
  })
}

test "an override doesn't cover a higher fee, though the fee can be lowered while over the limit" {
  play(() => {
    (ida, _) = book_in_progress()
    set_fee(ida, "Cover", 900)
    override_hold(ida, "Cover")
    expect set_fee(ida, "Cover", 901) fails e and e.message.contains("$501.00 over the limit")
    set_fee(ida, "Cover", 800)
  })
}

test "a stage is only deleted if it's waiting" {
  play(() => {
    (ida, _) = book_in_progress()
    (sketches, cover) = (card_of(ida, "Sketches").terms, card_of(ida, "Cover").terms)
    expect ida.send(Server.commissions.delete_stage(Seen.of(sketches))) fails e
      and e.message == "Sketches has been started, so it can't be deleted."
    ida.send(Server.commissions.delete_stage(Seen.of(cover)))
    expect ready_titles(ida).is_empty()
    expect ida.send(Server.commissions.delete_stage(Seen.of(cover))) fails e
      and e.message == "That stage has been deleted."
  })
}

test "a commission is only deleted if none of it has started, and she has seen all of its stages" {
  play(() => {
    (ida, fox) = book_in_progress()
    book = card_of(ida, "Cover").commission_id
    all_of_it = Seen.of(["Sketches", "Cover"].map(title => card_of(ida, title).terms))
    expect ida.send(Server.commissions.delete(book, all_of_it)) fails e
      and e.message.contains("has been started")

    add_commission(ida, fox, "Map", [planned("Ink", 1)])
    ink = card_of(ida, "Ink")
    ida.send(Server.commissions.add_stage(ink.commission_id, planned("Color", 2)))
    expect ida.send(Server.commissions.delete(ink.commission_id, Seen.of([ink.terms]))) fails e
      and e.code == "changed_elsewhere"
    both = Seen.of(["Ink", "Color"].map(title => card_of(ida, title).terms))
    ida.send(Server.commissions.delete(ink.commission_id, both))
    expect ready_titles(ida) == ["Cover"]
  })
}

// ## Through the page

test "a new studio is shown where to begin, and then plans its first commission" with test_tabs {
  play(() => {
    ida = signed_in("ida")
    tab = ida.open_tab("/")
    expect tab.is_visible("Add a client") and not tab.is_visible("New commission")
    expect tab.is_visible("Nothing is ready to start.")
    _ = (add_client(ida, "Owl", 5), add_client(ida, "Fox", 1000))
    tab.reload()

    tab.click("New commission")
    tab.type("Client", "Fox")
    tab.type("Title", "Book")
    type_stage(tab, 1, "300", "2027-03-10")
    tab.click("Remove stage 2")
    tab.click("Add a stage")
    type_stage(tab, 2, "-5", "2027-04-01", title: "Cover")
    tab.click("Save commission")
    expect tab.is_visible("Enter an amount from 0 to 999,999,999.99.")
    type_stage(tab, 2, "1200.50", "2027-04-01")
    expect tab.is_visible("Total $1,500.50")

    tab.set_network(each(:ok, :lost_reply(1)))
    tab.click("Save commission")
    wait(45s)
    expect tab.texts(css(".stage .for")) == ["Fox · Book", "Fox · Book"]
    expect ready_titles(ida) == ["Sketches"] and holds(ida) == ["Cover 200.50"]
  })
}

test "the illustrator edits a stage from its card, and deletes one once she has confirmed"
    with test_tabs {
  play(() => {
    (ida, _) = book_in_progress()
    tab = ida.open_tab("/queue")
    tab.click("More for Sketches")
    tab.click("Edit")
    tab.type("Fee", "1100")
    tab.click("Save stage")
    expect tab.has_text(css("dialog"), "That would go $100.00 over the limit.")
    tab.type("Fee", "700")
    tab.type("Due", "2027-03-02")
    tab.click("Save stage")
    expect tab.is_visible("Due tomorrow") and tab.is_visible("Needs a payment of $100.00.")

    tab.click("More for Cover")
    tab.click("Delete stage")
    tab.click("Delete")
    expect tab.texts(css(".stage h3")) == ["Sketches"]
  })
}
