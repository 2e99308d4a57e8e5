// One transfer that's entered twice, and two payments that only look like one.
import server/scenarios { TestClient }
import ./account { signed_in }
import ./helpers { add_client, add_commission, holds, planned, receipt }
import ./history
import ./main { play }
import ./payments
import ./people { invited }

with scenarios

// Returns the illustrator, the bookkeeper and Fox, who has paid "INV-9". Cover still needs 300.
pub fn fox_has_paid_once() -> (TestClient, TestClient, Text) {
  (ida, (bea, _)) = (signed_in("ida"), invited("bea", :bookkeeper))
  fox = add_client(ida, "Fox", 100)
  add_commission(ida, fox, "Book", [planned("Cover", 500)])
  _ = ida.send(Server.payments.record(fox, receipt(100, "INV-9", "2026-12-01")))
  (ida, bea, fox)
}

test "one transfer isn't credited again under another reference, or none" {
  play(() => {
    (_, bea, fox) = fox_has_paid_once()
    again = receipt(100, each("INV 9", ""), "2026-12-01")
    expect bea.send(Server.payments.record(fox, again)) fails e and e.code == "possible_repeat"
    expect holds(bea) == ["Cover 300.00"] and bea.send(Server.history.list(fox)).size == 2
  })
}
