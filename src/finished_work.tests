// What's owed for a finished commission keeps its own date when the client has later work.
import calls { Edit, Seen }
import test_tabs { BrowserTab, css }
import server/scenarios { TestClient }
import ../share/money { Amount }
import ./account { signed_in }
import ./clients
import ./commissions
import ./helpers {
  add_client, add_commission, card_of, deliver_stage, holds, pay, planned, set_limit, start_stage,
  void_last_payment,
}
import ./main { play }
import ./work

with scenarios, test_tabs

fn add_finished(ida: TestClient, client_id: Str, title: Str, fee: Amount, due: Str) {
  add_commission(ida, client_id, title, [planned("Art", fee, due)])
  start_stage(ida, "Art")
  deliver_stage(ida, "Art")
}

// Returns the illustrator, and Elk, who hasn't paid for Poster.
fn elk_owes() -> (TestClient, Text) {
  ida = signed_in("ida")
  elk = add_client(ida, "Elk", 1000)
  add_finished(ida, elk, "Poster", 800, "2026-10-01")
  (ida, elk)
}

fn add_card(ida: TestClient, elk: Str, fee: Amount = 50) {
  add_commission(ida, elk, "Card", [planned("Sketches", fee, "2027-12-01")])
}

fn lines(tab: BrowserTab) -> List<Text> { tab.texts(css(".schedule tbody tr")) }

fn schedule(person: TestClient, client_id: Str) -> List<Text> {
  tab = person.open_tab("/clients/{client_id}?show=schedule")
  shown = lines(tab)
  tab.close()
  shown
}

const card_needs_nothing = "Sketches Card Dec 1, 2027 Due date $0.00 $0.00"
const card_needs_300 = "Sketches Card Dec 1, 2027 Due date $300.00 $300.00"

// Elk's schedule once Card has a fee of 500.
fn with_large_card(poster: Str) -> List<Text> {
  [card_needs_300, "{poster} Finished Oct 1, 2026 $800.00", "Balance Dec 1, 2027 $200.00"]
}

test "a new commission leaves a finished one on its own date, in the form and once it's saved" {
  play(() => {
    (ida, elk) = elk_owes()
    expect schedule(ida, elk) == ["Balance Oct 1, 2026 $800.00"]
    tab = ida.open_tab("/clients/{elk}")
    tab.click("New commission")
    tab.type("Title", "Card")
    tab.click("Remove stage 2")
    tab.type("Fee", "50")
    tab.type("Due", "2027-12-01")
    shown = lines(tab)
    expect shown
      == [card_needs_nothing, "Poster Finished Oct 1, 2026 $800.00", "Balance Dec 1, 2027 $50.00"]
    tab.click("Save commission")
    expect schedule(ida, elk) == shown
  })
}

test "a finished commission stays overdue in Coming up, where it can be paid" {
  play(() => {
    (ida, elk) = elk_owes()
    add_card(ida, elk)
    tab = ida.open_tab("/coming-up")
    groups = css(".group > header > *")
    expect tab.texts(groups) == ["Overdue", "$800.00", "December 2027", "$50.00"]
    expect tab.texts(css("tbody td:nth-child(2) span")) == ["Poster", "Balance"]
    tab.click("Record payment from Elk for Poster")
    tab.click("Save payment")
    expect tab.texts(groups) == ["December 2027", "$50.00"]
  })
}

test "delivering later work leaves a finished commission's line, and payments go to that first" {
  play(() => {
    (ida, elk) = elk_owes()
    add_card(ida, elk)
    unpaid: List<Text> = ["Poster Finished Oct 1, 2026 $800.00", "Balance Dec 1, 2027 $50.00"]
    start_stage(ida, "Sketches")
    expect schedule(ida, elk) == unpaid
    deliver_stage(ida, "Sketches")
    expect schedule(ida, elk) == unpaid
    _ = pay(ida, elk, 300)
    expect schedule(ida, elk)
      == ["Poster Finished Oct 1, 2026 $500.00", "Balance Dec 1, 2027 $50.00"]
    _ = pay(ida, elk, 520)
    expect schedule(ida, elk) == ["Balance Dec 1, 2027 $30.00"]
  })
}

test "a finished commission's line leaves a stage's payment alone, and the message goes by date" {
  play(() => {
    (ida, elk) = elk_owes()
    add_card(ida, elk, fee: 500)
    tab = ida.open_tab("/clients/{elk}?show=schedule")
    expect lines(tab) == with_large_card("Poster")
    tab.click("Draft a message")
    expect tab.value("Message").lines().filter(line => line.starts_with("- ")) == [
      "- October 1, 2026: $800.00 for Poster, which has been delivered",
      "- December 1, 2027: $300.00 to begin “Sketches”, for Card",
      "- December 1, 2027: $200.00 for the balance of your account",
    ]
  })
}

test "a finished commission's line only takes as much as the balance has" {
  play(() => {
    (ida, elk) = elk_owes()
    add_finished(ida, elk, "Free flyer", 0, "2026-09-01")
    add_card(ida, elk)
    set_limit(ida, elk, 100)
    expect schedule(ida, elk) == [
      "Sketches Card Dec 1, 2027 Due date $750.00 $750.00",
      "Poster Finished Oct 1, 2026 $100.00",
      "Balance Dec 1, 2027 $0.00",
    ]
    expect holds(ida) == ["Sketches 750.00"]
    expect ida.open_tab("/chase").texts(css(".needed, .in-turn")) == ["$750.00"]
  })
}

test "a commission with a stage to come isn't finished" {
  play(() => {
    (ida, elk) = elk_owes()
    poster = ida.send(Server.clients.one(elk)).commissions[0].id
    ida.send(Server.commissions.add_stage(poster, planned("Reprint", 50, "2027-12-01")))
    expect schedule(ida, elk)[1..] == ["Balance Dec 1, 2027 $850.00"]
  })
}

test "payments count toward finished commissions by date, and then in the order of adding" {
  play(() => {
    (ida, elk) = elk_owes()
    add_finished(ida, elk, "Flyer", 100, "2026-11-01")
    add_card(ida, elk)
    balance = "Balance Dec 1, 2027 $50.00"
    expect schedule(ida, elk)[1..]
      == ["Poster Finished Oct 1, 2026 $800.00", "Flyer Finished Nov 1, 2026 $100.00", balance]
    _ = pay(ida, elk, 850)
    expect schedule(ida, elk)[1..] == ["Flyer Finished Nov 1, 2026 $50.00", balance]

    add_finished(ida, elk, "Badge", 10, "2026-11-01")
    add_finished(ida, elk, "Menu", 20, "2026-09-01")
    expect schedule(ida, elk)[1..]
      == ["Flyer Finished Nov 1, 2026 $70.00", "Badge Finished Nov 1, 2026 $10.00", balance]
  })
}

test "a commission has no line while it's reopened, and its line follows a new title" {
  play(() => {
    (ida, elk) = elk_owes()
    add_card(ida, elk, fee: 500)
    poster = copy ida.send(Server.clients.one(elk)).commissions[1]
    ida.send(Server.work.step_back(Seen.of(poster.stages[0].terms)))
    expect schedule(ida, elk) == [card_needs_300, "Balance Dec 1, 2027 $1,000.00"]

    deliver_stage(ida, "Art")
    _ = ida.send(Server.commissions.rename(poster.id, Edit.of("Poster", "Gig poster")))
    tab = ida.open_tab("/clients/{elk}?show=schedule")
    expect lines(tab) == with_large_card("Gig poster")
    tab.click("Draft a message")
    expect tab.value("Message").contains("$800.00 for Gig poster, which has been delivered")
    expect ida.open_tab("/coming-up").texts(css(".overdue td:nth-child(2) span")) == ["Gig poster"]
  })
}

test "a reminder leaves out a finished commission, and paying its line can release the stage" {
  play(() => {
    (ida, elk) = elk_owes()
    add_card(ida, elk, fee: 500)
    chase = ida.open_tab("/chase")
    chase.click("Write a reminder for Sketches")
    reminder = chase.value("Message")
    expect reminder.contains("a payment of $300.00") and not reminder.contains("Poster")

    tab = ida.open_tab("/coming-up")
    tab.click("Record payment from Elk for Poster")
    expect tab.value("Amount") == "800.00"
    expect tab.texts(css("dialog .alert")) == ["It lets Sketches start."]
    tab.click("Save payment")
    expect schedule(ida, elk) == [card_needs_nothing, "Balance Dec 1, 2027 $500.00"]
    void_last_payment(ida)
    expect schedule(ida, elk) == with_large_card("Poster")
  })
}

test "a finished commission has no line if no stage is due after it" {
  play(() => {
    (ida, elk) = elk_owes()
    add_card(ida, elk, fee: 500)
    ida.send(Server.commissions.delete_stage(Seen.of(card_of(ida, "Sketches").terms)))
    plans = ida.send(Server.clients.one(elk)).commissions
    expect plans.map(plan => "{plan.title} {plan.stages.size}") == ["Card 0", "Poster 1"]
    expect schedule(ida, elk) == ["Balance Oct 1, 2026 $800.00"]
    add_finished(ida, elk, "Flyer", 100, "2026-10-01")
    expect schedule(ida, elk) == ["Balance Oct 1, 2026 $900.00"]
  })
}
