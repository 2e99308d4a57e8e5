import calls { Edit }
import tasks
import server/scenarios { TestClient }
import ./account { signed_in }
import ./helpers {
  add_client, add_commission, card_of, deliver_stage, holds, override_hold, planned, put_back,
  ready_titles, start_stage,
}
import ./main { play }
import ./people { invited }
import ./queue
import ./commissions
import ./clients

with scenarios

// Fox has a limit of 1,000, so any one of these stages fits, but Sketches and Finals don't
// together.
fn ida_with_a_book() -> TestClient {
  ida = signed_in("ida")
  plan = [planned("Sketches", 600), planned("Cover", 400), planned("Finals", 900)]
  add_commission(ida, add_client(ida, "Fox", 1000), "Book", plan)
  ida
}

test "started and delivered fees both count against the limit, which may be reached exactly" {
  play(() => {
    ida = ida_with_a_book()
    start_stage(ida, "Sketches")
    expect ready_titles(ida) == ["Cover"] and holds(ida) == ["Finals 500.00"]
    deliver_stage(ida, "Sketches")
    expect ready_titles(ida) == ["Cover"] and holds(ida) == ["Finals 500.00"]
    start_stage(ida, "Cover")
    expect start_stage(ida, "Finals") fails e
      and e.message == "Finals is on hold until Fox pays $900.00."
  })
}

test "an override starts one stage, whose fee then holds the others" {
  play(() => {
    ida = ida_with_a_book()
    start_stage(ida, "Sketches")
    override_hold(ida, "Finals")
    expect card_of(ida, "Finals").is_overridden and not card_of(ida, "Sketches").is_overridden
    expect holds(ida) == ["Cover 900.00"]
    deliver_stage(ida, "Finals")
  })
}

test "only the illustrator can start, deliver, put back or override" {
  play(() => {
    ida = ida_with_a_book()
    start_stage(ida, "Sketches")
    (other, _) = invited("bo", each(:bookkeeper, :viewer))
    expect override_hold(other, "Finals") fails e
      and e.message == "Only the illustrator can override a hold."
    expect start_stage(other, "Cover") fails e and e.kind is :forbidden
    expect deliver_stage(other, "Sketches") fails e and e.kind is :forbidden
    expect put_back(other, "Sketches") fails e and e.kind is :forbidden
  })
}

test "a stage that's put back loses its override, and is held again" {
  play(() => {
    ida = ida_with_a_book()
    start_stage(ida, "Sketches")
    override_hold(ida, "Finals")
    put_back(ida, "Finals")
    expect holds(ida) == ["Finals 500.00"] and not card_of(ida, "Finals").is_overridden
    expect start_stage(ida, "Finals") fails e and e.message.contains("on hold")
  })
}

test "a stage keeps its override when it's edited, delivered and reopened" {
  play(() => {
    ida = ida_with_a_book()
    start_stage(ida, "Sketches")
    override_hold(ida, "Finals")
    card = card_of(ida, "Finals")
    change = Edit.of(planned("Finals", 900), planned("Finals", 850, "2027-05-01"))
    _ = ida.send(Server.commissions.update_stage(card.terms.id, change))
    expect card_of(ida, "Finals").is_overridden

    deliver_stage(ida, "Finals")
    delivered = ida.send(Server.clients.one(card.client_id)).commissions[0].stages[2]
    expect delivered.standing is :delivered and delivered.is_overridden
    ida.send(Server.work.step_back(Seen.of(delivered.terms)))
    expect card_of(ida, "Finals").is_overridden
  })
}

test "a step that's out of order is explained" {
  play(() => {
    ida = ida_with_a_book()
    expect deliver_stage(ida, "Cover") fails e and e.message == "Cover isn't in progress."
    expect put_back(ida, "Cover") fails e and e.message == "Cover hasn't been started."
    expect override_hold(ida, "Cover") fails e and e.message.contains("no longer on hold")
    start_stage(ida, "Cover")
    expect start_stage(ida, "Cover") fails e and e.message == "Cover has already been started."
  })
}

test "an override is refused if the risk has grown since she saw it" {
  play(() => {
    ida = ida_with_a_book()
    start_stage(ida, "Sketches")
    seen = Seen.of(Hold { terms: card_of(ida, "Finals").terms, over_by: 500 })
    start_stage(ida, "Cover")
    expect ida.send(Server.work.start_anyway(seen, "")) fails e and e.code == "changed_elsewhere"
  })
}

test "putting a stage back from an old screen doesn't reopen it, once it has been delivered" {
  play(() => {
    ida = ida_with_a_book()
    start_stage(ida, "Sketches")
    in_progress = Seen.of(card_of(ida, "Sketches").terms)
    deliver_stage(ida, "Sketches")
    expect ida.send(Server.work.step_back(in_progress)) fails e and e.code == "changed_elsewhere"
  })
}

test "of two stages that each fit but don't together, started at once, only one starts" {
  play(() => {
    simulate(only: [], () => {
      ida = ida_with_a_book()
      starts =
        ["Sketches", "Finals"].map(title => Server.work.start(Seen.of(card_of(ida, title).terms)))
      replies = tasks.map_index(starts.size, i => ida.post_call(starts[i]))
      expect replies.count(reply => reply.status() == 200) == 1
      expect ida.send(Server.queue.board()).in_progress.size == 1
    })
  })
}
