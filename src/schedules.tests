import server/scenarios { anonymous }
import ./account { signed_in }
import ./helpers {
  add_client, add_commission, card_of, holds, override_hold, pay, planned, put_back, ready_titles,
  schedule_of, set_dates, set_limit, start_stage, void_last_payment,
}
import ./main { play }
import ./people { invited }
import ./sample { add_fox, add_owl, fox_schedule }
import ./commissions

with scenarios

test "a schedule has every waiting stage, and leaves the queue as it was" {
  play(() => {
    ida = signed_in("ida")
    fox = add_fox(ida)
    _ = add_owl(ida)
    expect schedule_of(ida, fox) == fox_schedule
    expect ready_titles(ida) == ["Sketches", "Storyboard", "Cover"]
    expect holds(ida) == ["Final art 2000.00"]
  })
}

test "a cent less than the running total leaves the stage on hold" {
  play(() => {
    ida = signed_in("ida")
    fox = add_fox(ida)
    _ = pay(ida, fox, 999.99)
    start_stage(ida, "Sketches")
    expect start_stage(ida, "Storyboard") fails e and e.message.contains("is on hold")
    expect schedule_of(ida, fox)[0] == "2027-04-15 Storyboard 0.01, total 0.01"
    _ = pay(ida, fox, 0.01)
    start_stage(ida, "Storyboard")
  })
}

test "a payment ahead clears the earliest rows, until it's voided" {
  play(() => {
    ida = signed_in("ida")
    fox = add_fox(ida)
    _ = pay(ida, fox, 3000)
    expect schedule_of(ida, fox) == [
      "2027-03-15 Sketches 0.00, total 0.00",
      "2027-04-15 Storyboard 0.00, total 0.00",
      "2027-06-30 Final art 2000.00, total 2000.00",
      "2027-07-15 Cover 1000.00, total 3000.00",
      "2027-07-15 balance 2000.00",
    ]
    void_last_payment(ida)
    expect schedule_of(ida, fox) == fox_schedule
  })
}

test "a planned start moves a stage in the schedule, and neither holds nor releases any" {
  play(() => {
    ida = signed_in("ida")
    fox = add_fox(ida)
    set_dates(ida, "Cover", "2027-07-15", "2027-04-15")
    expect schedule_of(ida, fox)[1..3]
      == ["2027-04-15 Storyboard 1000.00, total 1000.00", "2027-04-15 Cover 1000.00, total 2000.00"]

    set_dates(ida, "Cover", "2027-07-15", "2027-03-20")
    expect schedule_of(ida, fox) == [
      "2027-03-15 Sketches 0.00, total 0.00",
      "2027-03-20 Cover 500.00, total 500.00",
      "2027-04-15 Storyboard 1500.00, total 2000.00",
      "2027-06-30 Final art 4000.00, total 6000.00",
      "2027-07-15 balance 2000.00",
    ]
    expect holds(ida) == ["Final art 2000.00"]
    start_stage(ida, "Cover")
  })
}

test "an override counts against the other stages until it's put back, and a new limit counts too" {
  play(() => {
    ida = signed_in("ida")
    fox = add_fox(ida)
    override_hold(ida, "Final art")
    expect schedule_of(ida, fox) == [
      "2027-03-15 Sketches 3500.00, total 3500.00",
      "2027-04-15 Storyboard 1500.00, total 5000.00",
      "2027-07-15 Cover 1000.00, total 6000.00",
      "2027-07-15 balance 2000.00",
    ]
    put_back(ida, "Final art")
    expect schedule_of(ida, fox) == fox_schedule

    set_limit(ida, fox, 5000)
    expect schedule_of(ida, fox) == [
      "2027-03-15 Sketches 0.00, total 0.00",
      "2027-04-15 Storyboard 0.00, total 0.00",
      "2027-06-30 Final art 2000.00, total 2000.00",
      "2027-07-15 Cover 1000.00, total 3000.00",
      "2027-07-15 balance 5000.00",
    ]
  })
}

test "the balance is dated by the latest due date, even a delivered stage's, and can be a credit" {
  play(() => {
    ida = signed_in("ida")
    owl = add_owl(ida)
    expect holds(ida) == [] and schedule_of(ida, owl) == ["2027-02-01 balance 500.00"]
    add_commission(ida, owl, "Extras", [planned("Tweaks", 0, "2027-03-10")])
    expect schedule_of(ida, owl) == [
      "2027-03-10 Tweaks 400.00, total 400.00",
      "2027-02-01 Atlas 100.00",
      "2027-03-10 balance 0.00",
    ]
    _ = pay(ida, owl, 600)
    expect schedule_of(ida, owl)
      == ["2027-03-10 Tweaks 0.00, total 0.00", "2027-03-10 balance -100.00"]
    set_dates(ida, "Tweaks", "2027-01-10", none)
    expect schedule_of(ida, owl)[1] == "2027-02-01 balance -100.00"
  })
}

test "stages with the same dates go in the order of adding, whatever their commissions" {
  play(() => {
    ida = signed_in("ida")
    hare = add_client(ida, "Hare", 0)
    add_commission(ida, hare, "Book", [planned("C", 3), planned("A", 1)])
    add_commission(ida, hare, "Map", [planned("D", 4)])
    ida.send(Server.commissions.add_stage(card_of(ida, "A").commission_id, planned("B", 2)))
    rows = ida.send(Server.schedules.of_client(hare)).rows
    expect rows.map(row => "{row.stage.title} of {row.stage.commission}")
      == ["C of Book", "A of Book", "D of Map", "B of Book"]
  })
}

test "what's coming up on one day goes by client, in the order of adding, and then by schedule" {
  play(() => {
    ida = signed_in("ida")
    (wren, ant) = (add_client(ida, "Wren", 5), add_client(ida, "Ant", 0))
    add_commission(ida, ant, "Map", [planned("Ink", 7), planned("Roughs", 1, start: "2027-03-14")])
    add_commission(ida, wren, "Book", [planned("Z", 2), planned("Y", 9), planned("X", 3)])
    rows = ida.send(Server.schedules.coming_up())
    expect rows.map(row => "{row.client} {row.installment.amount}")
      == ["Ant 1.00", "Wren 6.00", "Wren 3.00", "Wren 5.00", "Ant 7.00"]
  })
}

test "everyone in the studio can read schedules and Coming up, and a visitor can't" {
  play(() => {
    fox = add_fox(signed_in("ida"))
    (reader, _) = invited("val", each(:viewer, :bookkeeper))
    expect schedule_of(reader, fox) == fox_schedule
    expect schedule_of(reader, "nobody") fails e and e.kind is :not_found
    expect reader.send(Server.schedules.coming_up()).size == 4
    expect schedule_of(anonymous(), fox) fails e and e.kind is :signed_out
    expect anonymous().send(Server.schedules.coming_up()) fails e and e.kind is :signed_out
    expect anonymous().send(Server.schedules.to_chase()) fails e and e.kind is :signed_out
  })
}
