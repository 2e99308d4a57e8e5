// Moving a payment to the client who really paid it.
import calls { Edit, Seen }
import tasks
import server/scenarios { TestClient, anonymous, kill, start, wait }
import ../share/money { Money }
import ./clients { ClientDetails }
import ./helpers {
  card_of, correct_last_payment, holds, last_payment, move_last_payment, newest_line,
  pay_separately, ready_titles, receipt, rename_client, schedule_of, start_stage, void_last_payment,
}
import ./history
import ./main { play }
import ./payments
import ./people { invited }
import ./repeats
import ./sample { Mixup, mixed_up_studio }
import ./schedules

with scenarios

// What Fox, Owl and Hare have paid.
fn paid(person: TestClient) -> List<Money> {
  person.send(Server.clients.list()).map(client => client.account.paid)
}

// The first to be recorded is first.
fn rows(person: TestClient) -> List<Text> {
  person.send(Server.payments.list(none)).reversed().map(row => {
    ending = row.moved_to.map(name => ", moved to {name}") else ""
    "{row.client} by {row.recorded_by}{if row.is_void { ", void" } else { "" }}{ending}"
  })
}

// How many lines of history Fox, Owl and Hare have.
fn line_counts(person: TestClient) -> List<Int> {
  listed = person.send(Server.clients.list())
  listed.map(client => Int(person.send(Server.history.list(client.id)).size))
}

test "a payment that's moved counts for the other client, on every list" {
  play(() => {
    Mixup { bea, fox, owl, .. } = mixed_up_studio()
    expect ready_titles(bea) == ["Cover"] and holds(bea) == ["Map 400.00"]
    expect move_last_payment(bea, owl, "Paid by Owl's parent company") == ["Map"]
    expect paid(bea) == [0, 500, 0] and ready_titles(bea) == ["Map"]
    expect bea.send(Server.schedules.to_chase()).held
        .map(card => "{card.terms.title} {card.payment_to_release}")
      == ["Cover 500.00"]
    expect schedule_of(bea, fox)
      == ["2027-03-15 Cover 500.00, total 500.00", "2027-03-15 balance 1000.00"]
    upcoming = bea.send(Server.schedules.coming_up()).map(row => {
      purpose = match row.installment.purpose {
        :stage(it) => Text(it.title)
        :finished(it) => Text(it.title)
        :balance => "balance"
      }

      "{row.installment.date} {row.client} {purpose} {row.installment.amount}"
    })

    expect upcoming == [
      "2027-03-10 Owl balance 400.00",
      "2027-03-15 Fox Cover 500.00",
      "2027-03-15 Fox balance 1000.00",
    ]
  })
}

test "both histories say who moved a payment and when, and the spreadsheet counts it once" {
  play(() => {
    Mixup { ida, bea, fox, owl, .. } = mixed_up_studio()
    wait(2h)
    began = Clock.now()
    _ = move_last_payment(bea, owl, "Paid by Owl's parent company")
    expect bea.get("/payments.csv").body.lines()[1..]
      == ["2027-02-24,Fox,INV-7,,500.00,bea", "2027-02-24,Owl,INV-7,500.00,,bea"]
    for id in [fox, owl] { expect began <= newest_line(bea, id).at <= Clock.now() }

    // The row follows a new name, and the history doesn't.
    rename_client(ida, owl, "Owl Press")
    expect rows(bea) == ["Fox by bea, void, moved to Owl Press", "Owl Press by bea"]
    expect line_counts(bea) == [3, 2, 1]
    for (id, ending) in [(fox, "to Owl"), (owl, "here from Fox")] {
      line = newest_line(bea, id)
      expect line.what == "Moved a payment of $500.00 (2027-02-24, INV-7) {ending}"
      expect line.who == "bea" and line.reason == "Paid by Owl's parent company"
    }
  })
}

test "a moved payment can be moved on and corrected, and is listed under whoever moved it" {
  play(() => {
    Mixup { ida, bea, owl, hare, .. } = mixed_up_studio()
    expect move_last_payment(bea, hare) == [] and holds(bea) == ["Map 400.00", "Cover 500.00"]
    expect schedule_of(bea, hare) == ["undated balance -500.00"]
    expect move_last_payment(ida, owl) == ["Map"] and paid(bea) == [0, 500, 0]
    expect rows(bea) == [
      "Fox by bea, void, moved to Hare",
      "Hare by bea, void, moved to Owl",
      "Owl by Illustrator",
    ]
    correct_last_payment(bea, 399.99)
    expect holds(bea) == ["Map 0.01", "Cover 500.00"]
  })
}

test "moving a payment back never cancels work that it let start" {
  play(() => {
    Mixup { ida, bea, fox, owl, .. } = mixed_up_studio()
    _ = move_last_payment(bea, owl)
    start_stage(ida, "Map")
    expect move_last_payment(bea, fox) == ["Cover"] and paid(bea) == [500, 0, 0]
    expect card_of(ida, "Map").standing is :in_progress
    expect rows(bea)
      == ["Fox by bea, void, moved to Owl", "Owl by bea, void, moved to Fox", "Fox by bea"]
  })
}

test "a move to the same client or a deleted one is refused, as is a viewer's or a visitor's" {
  play(() => {
    Mixup { ida, bea, fox, owl, .. } = mixed_up_studio()
    details = ClientDetails { name: "Mole", email: none, limit: 0 }
    mole = ida.send(Server.clients.add(details))
    ida.send(Server.clients.delete(mole, Seen.of(details)))
    row = last_payment(bea)
    (person, to_id, status) = match each(0..4) {
      0 => (copy bea, fox, 400)
      1 => (copy bea, mole, 404)
      2 => (invited("val", :viewer).0, owl, 403)
      else => (anonymous(), owl, 401)
    }

    moving = Server.payments.move(row.id, Seen.of(row.receipt), to_id, "")
    expect person.post_call(moving).status() == status
    expect paid(bea) == [500, 0, 0] and line_counts(bea) == [2, 1, 1]
  })
}

test "the row that a move leaves can't be changed, and neither client can be deleted" {
  play(() => {
    Mixup { ida, bea, owl, hare, .. } = mixed_up_studio()
    _ = move_last_payment(bea, hare)
    left = last_payment(bea)
    _ = move_last_payment(bea, owl)
    (seen, change) = (Seen.of(left.receipt), Edit.of(left.receipt, receipt(5)))
    moved = "That payment has been moved to another client."
    expect bea.send(Server.payments.move(left.id, seen, owl, "")) fails e and e.message == moved
    expect bea.send(Server.payments.void(left.id, seen, "")) fails e and e.message == moved
    expect bea.send(Server.payments.correct(left.id, change, "")) fails e and e.message == moved
    details = ida.send(Server.clients.one(hare)).details
    expect ida.send(Server.clients.delete(hare, Seen.of(details))) fails e
      and e.message.contains("has commissions or payments")
  })
}

test "a payment isn't moved once it's void, or over someone else's correction" {
  play(() => {
    Mixup { ida, bea, owl, .. } = mixed_up_studio()
    stale = last_payment(bea)
    correct_last_payment(ida, 50)
    expect bea.send(Server.payments.move(stale.id, Seen.of(stale.receipt), owl, "")) fails e
      and e.code == "changed_elsewhere"
    void_last_payment(ida)
    expect move_last_payment(bea, owl) fails e and e.message == "That payment has been voided."
  })
}

// ## Repeats

test "a move that would make an exact repeat is refused, even if it's confirmed" {
  play(() => {
    Mixup { bea, owl, .. } = mixed_up_studio()
    row = last_payment(bea)
    pay_separately(bea, owl, receipt(500, each("INV-7", " inv–7"), "2027-02-24"))
    confirmed = bea.send(Server.repeats.lookalikes(owl, row.receipt, none))
    moving = Server.payments.move(row.id, Seen.of(row.receipt), owl, "", confirmed: confirmed)
    expect bea.send(moving) fails e and e.message.starts_with("Owl already has this payment.")
    expect paid(bea) == [500, 500, 0] and line_counts(bea) == [2, 2, 1]
  })
}

test "a move that makes a possible repeat has to be confirmed, and only one line says so" {
  play(() => {
    Mixup { bea, fox, owl, hare, .. } = mixed_up_studio()
    pay_separately(bea, owl, receipt(500, "A"))
    pay_separately(bea, fox, receipt(500, "B"))
    expect move_last_payment(bea, owl) fails e and e.code == "possible_repeat"
    expect paid(bea) == [1000, 500, 0]

    row = last_payment(bea)
    confirmed = bea.send(Server.repeats.lookalikes(owl, row.receipt, none))
    _ = bea.send(Server.payments.move(row.id, Seen.of(row.receipt), owl, "", confirmed: confirmed))
    expect newest_line(bea, fox).what.ends_with("B) to Owl")
    expect newest_line(bea, owl).what.ends_with("B) here from Fox, confirmed as separate")
    expect [fox, owl].all(id => newest_line(bea, id).reason == "")
    _ = move_last_payment(bea, hare)
    expect newest_line(bea, hare).what.ends_with("B) here from Owl")
      and newest_line(bea, hare).reason == ""
  })
}

// ## Races and crashes

test "of two people who move a payment at once, just one does" {
  play(() => {
    Mixup { ida, bea, owl, hare, .. } = mixed_up_studio()
    row = last_payment(bea)
    movers = [(copy bea, owl), (ida, hare)]
    simulate(only: [], () => {
      replies = tasks.map_index(movers.size, i => {
        movers[i].0.post_call(Server.payments.move(row.id, Seen.of(row.receipt), movers[i].1, ""))
      })

      statuses = replies.map(reply => Int(reply.status()))
      if statuses[0] == 200 {
        expect statuses[1] == 400 and paid(bea) == [0, 500, 0] and line_counts(bea) == [3, 2, 1]
      } else {
        expect statuses == [400, 200] and paid(bea) == [0, 0, 500] and line_counts(bea) == [3, 1, 2]
      }
    })
  })
}

test "a move is whole or not made, even if the server crashes or its disk fails, and is made once" {
  play(() => {
    Mixup { bea, owl, .. } = mixed_up_studio()
    row = last_payment(bea)
    moving = Server.payments.move(row.id, Seen.of(row.receipt), owl, "")
    same_call = bea.with_header("idempotency-key", "first-move")
    _ = simulate(() => same_call.post_call(moving))
    is_made = rows(bea).size == 2
    expect paid(bea) == if is_made { [0, 500, 0] } else { [500, 0, 0] }
    expect line_counts(bea) == if is_made { [3, 2, 1] } else { [2, 1, 1] }

    expect same_call.send(moving) == ["Map"]
    kill()
    start([])
    expect rows(bea) == ["Fox by bea, void, moved to Owl", "Owl by bea"]
    expect paid(bea) == [0, 500, 0] and line_counts(bea) == [3, 2, 1]
  })
}
