import server/scenarios
import ./account { signed_in }
import ./helpers {
  add_client, add_commission, correct_last_payment, deliver_stage, override_hold, pay, planned,
  put_back, set_limit, start_stage, void_last_payment,
}
import ./main { play }
import ./people { invited }

test "a client's history says who did what and why, and has nothing of another's" with scenarios {
  play(() => {
    (ida, (bea, _)) = (signed_in("ida"), invited("bea", :bookkeeper))
    fox = add_client(ida, "Fox", 1000)
    _ = pay(bea, add_client(ida, "Owl", 5), 7)
    add_commission(ida, fox, "Book", [planned("Sketches", 600), planned("Finals", 900)])
    start_stage(ida, "Sketches")
    deliver_stage(ida, "Sketches")
    override_hold(ida, "Finals", "The printer is waiting")
    put_back(ida, "Finals")
    _ = pay(bea, fox, 600, "INV-1")
    correct_last_payment(bea, 600, "No change")
    correct_last_payment(bea, 60, "A typo")
    void_last_payment(bea, "It bounced")

    rows = bea.send(Server.history.list(fox))
    expect rows.map(row => "{row.who}: {row.what}. {row.reason}") == [
      "bea: Voided a payment of $60.00 (2027-03-01, INV-1). It bounced",
      "bea: Corrected a payment of $600.00 (2027-03-01, INV-1) to $60.00 (2027-03-01, INV-1). A typo",
      "bea: Recorded a payment of $600.00 (2027-03-01, INV-1). ",
      "Illustrator: Put Finals (Book) back in the queue. ",
      "Illustrator: Started Finals (Book), for $900.00, going $500.00 over the limit. The printer is waiting",
      "Illustrator: Delivered Sketches (Book). ",
      "Illustrator: Started Sketches (Book), for $600.00. ",
      "Illustrator: Set the limit to $1,000.00. ",
    ]
  })
}

test "lowering a limit adds one line, and so does putting a stage back" with scenarios {
  play(() => {
    ida = signed_in("ida")
    fox = add_client(ida, "Fox", 100)
    add_commission(ida, fox, "Book", [planned("Cover", 80)])
    start_stage(ida, "Cover")
    set_limit(ida, fox, 50)
    put_back(ida, "Cover")
    expect ida.send(Server.history.list(fox)).map(row => copy row.what) == [
      "Put Cover (Book) back in the queue",
      "Set the limit to $50.00",
      "Started Cover (Book), for $80.00",
      "Set the limit to $100.00",
    ]
  })
}
