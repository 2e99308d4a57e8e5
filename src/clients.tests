import test_tabs { css }
import server/saved_state
import server/scenarios { TestClient }
import ./account { signed_in }
import ./commissions
import ./helpers {
  add_client, add_commission, card_of, holds, override_hold, pay, planned, put_back, rename_client,
  set_limit, start_stage,
}
import ./history
import ./main { play }
import ./people { invited }
import ./sample { busy_studio }

with scenarios

test "the illustrator adds a client, but not the same one twice" with test_tabs {
  play(() => {
    tab = signed_in("ida").open_tab("/clients")
    for name in ["Fox Press", " fox  PRESS"] {
      tab.visit("/clients")
      tab.click("Add client")
      tab.type("Name", name)
      tab.type("Limit", "1500.5")
      tab.click("Save client")
    }

    expect tab.is_visible("You already have a client called Fox Press.")
    tab.click("Cancel")
    expect tab.texts(css("tbody td"))
      == ["Fox Press", "None", "$0.00", "$1,500.50", "$1,500.50 of room"]
  })
}

test "the list has each client's holds, unpaid work, limit and room" with test_tabs {
  play(() => {
    tab = busy_studio().bea.open_tab("/clients")
    expect tab.texts(css("tbody td")).chunks(5).map(row => row.join(" | ")) == [
      "Juniper Games | 1 stage | −$500.00 | $0.00 | $500.00 of room",
      "Larkspur Press | 2 stages | $1,400.00 | $2,500.00 | $1,100.00 of room",
      "The Marlowe Review | None | $300.00 | $1,500.00 | $1,200.00 of room",
      "Tidewater Brewing | 1 stage | $1,200.00 | $1,000.00 | $200.00 over the limit",
    ]
    expect tab.texts(css(".stats dd")) == ["$2,900.00", "$500.00", "1"]
  })
}

test "a client who is exactly at their limit isn't over it" with test_tabs {
  play(() => {
    ida = signed_in("ida")
    add_commission(ida, add_client(ida, "Fox", 50), "Book", [planned("Art", 50)])
    start_stage(ida, "Art")
    tab = ida.open_tab("/clients")
    expect tab.texts(css(".stats dd")) == ["$50.00", "$0.00", "0"]
      and tab.is_visible("$0.00 of room")
  })
}

test "a bookkeeper can't add a client" with test_tabs {
  play(() => {
    (bea, _) = invited("bea", :bookkeeper)
    expect not bea.open_tab("/clients").is_visible("Add client")
    adding = Server.clients.add(ClientDetails { name: "Fox", email: none, limit: 100 })
    expect bea.send(adding) fails e and e.message.starts_with("Only the illustrator")
  })
}

fn named_fox(limit: Amount) -> ClientDetails { ClientDetails { name: "Fox", email: none, limit } }

test "a lower limit holds what's waiting but not what has started, and only she can set it" {
  play(() => {
    (ida, (bea, _)) = (signed_in("ida"), invited("bea", :bookkeeper))
    fox = add_client(ida, "Fox", 1000)
    add_commission(ida, fox, "Book", [planned("Sketches", 600), planned("Cover", 400)])
    start_stage(ida, "Sketches")
    lowering = Server.clients.update(fox, Edit.of(named_fox(1000), named_fox(100)))
    expect bea.send(lowering) fails e and e.kind is :forbidden
    _ = ida.send(lowering)
    expect holds(ida) == ["Cover 900.00"] and card_of(ida, "Sketches").standing is :in_progress

    from_old_screen = Server.clients.update(fox, Edit.of(named_fox(1000), named_fox(2000)))
    expect ida.send(from_old_screen) fails e and e.code == "changed_elsewhere"
  })
}

test "a client can't be given another's name" {
  play(() => {
    ida = signed_in("ida")
    (fox, _) = (add_client(ida, "Fox", 5), add_client(ida, "Owl", 5))
    expect rename_client(ida, fox, "owl") fails e
      and e.message == "You already have a client called Owl."
  })
}

test "a curly apostrophe or a dash doesn't make a second client, but leaving one out does" {
  play(() => {
    ida = signed_in("ida")
    (saved, typed) = each(("O'Neil", "O’Neil"), ("Hart-Lee", "Hart–Lee"))
    _ = (add_client(ida, "O'Neil", 5), add_client(ida, "Hart-Lee", 5))
    expect add_client(ida, typed, 5) fails e
      and e.message == "You already have a client called {saved}."
    _ = add_client(ida, "ONeil", 5)
  })
}

// No call can save these two now, so this starts from rows like an earlier release's.
test "of two saved clients who now count as alike, either can have their limit lowered" {
  var before = State {}
  for name in ["O'Neil", "O’Neil"] {
    before.clients.insert(name, Client { name, email: none, limit: 100 })
  }

  id = each("O'Neil", "O’Neil")
  was = ClientDetails { name: id, email: none, limit: 100 }
  lowering = Edit.of(was, ClientDetails { ..was, limit: 50 })
  var db = copy before, tx = saved_state.fake_tx("ida", Clock.now(), Role.illustrator.rank())
  _ = update(backend.fake_user("ida"), edit db, edit tx, id, lowering)
  saved_state.run_rules(before, db, edit tx)
  expect tx.broken_rule is none and db.clients.get(id)?.limit == 50
}

test "a client can't be given a name that can't be seen" {
  play(() => {
    expect add_client(signed_in("ida"), "\u{ad}", 5) fails e
      and e.message == "Enter a name that can be seen."
  })
}

test "a client is only deleted if they have no commissions and no payments" {
  play(() => {
    ida = signed_in("ida")
    fox = add_client(ida, "Fox", 5)
    deleting = Server.clients.delete(fox, Seen.of(named_fox(5)))
    match each("nothing", "commission", "payment") {
      "nothing" => {
        ida.send(deleting)
        expect ida.send(Server.clients.list()).is_empty()
        return
      }
      "commission" => add_commission(ida, fox, "Book", [planned("Art", 1)])
      else => _ = pay(ida, fox, 1)
    }

    expect ida.send(deleting) fails e and e.message.contains("can't be deleted")
  })
}

fn delete_commission_of(ida: TestClient, title: Str) {
  card = card_of(ida, title)
  ida.send(Server.commissions.delete(card.commission_id, Seen.of([card.terms])))
}

test "a client isn't deleted once work has started, even if that's put back and deleted"
    with test_tabs {
  play(() => {
    (ida, (bea, _)) = (signed_in("ida"), invited("bea", :bookkeeper))
    is_held = each(true, false)
    owl = add_client(ida, "Owl", if is_held { 100 } else { 500 })
    add_commission(ida, owl, "Book", [planned("Cover", 500)])
    if is_held { override_hold(ida, "Cover") } else { start_stage(ida, "Cover") }
    put_back(ida, "Cover")
    delete_commission_of(ida, "Cover")

    tab = ida.open_tab("/clients/{owl}")
    tab.click("Delete client")
    tab.click("Delete")
    expect tab.has_text(
      css("body"),
      "Owl can't be deleted, since work for them has started before, and its history has to stay.",
    )
    risk = if is_held { ", going $400.00 over the limit" } else { "" }
    expect bea.send(Server.history.list(owl))[1].what == "Started Cover (Book), for $500.00{risk}"
  })
}

test "a client with two limits, and a commission that was deleted before it started, can be deleted" {
  play(() => {
    ida = signed_in("ida")
    hare = add_client(ida, "Hare", 100)
    set_limit(ida, hare, 50)
    add_commission(ida, hare, "Book", [planned("Cover", 500)])
    delete_commission_of(ida, "Cover")
    ida.send(Server.clients.delete(hare, Seen.of(ida.send(Server.clients.one(hare)).details)))
    expect ida.send(Server.clients.list()).is_empty()
  })
}
