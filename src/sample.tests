// A studio for the page's tests and for screenshots. Today is 2027-03-01.
//
//   Client               Limit   In progress   Delivered   Paid   Unpaid    Room
//   Larkspur Press       2,500             0       2,300    900    1,400   1,100
//   Tidewater Brewing    1,000           750         450      0    1,200    -200
//   The Marlowe Review   1,500           300           0      0      300   1,200
//   Juniper Games            0             0           0    500     -500     500
import calls { Edit }
import email { Email }
import server/scenarios { TestClient }
import ./account { signed_in }
import ./clients { ClientDetails }
import ./helpers {
  add_client, add_commission, deliver_stage, override_hold, planned, receipt, start_stage,
}
import ./payments
import ./people { invited }

pub data Sample { ida: TestClient, bea: TestClient, larkspur: Text, tidewater: Text, juniper: Text }

pub fn busy_studio() -> Sample {
  (ida, (bea, _)) = (signed_in("ida"), invited("bea", :bookkeeper, called: "Bea Okafor"))
  _ = ida.send(Server.account.rename(Edit.of("Illustrator", "Ida Lindqvist")))
  (larkspur, tidewater, juniper) = (add_larkspur(ida), add_tidewater(ida), add_juniper(ida))
  add_marlowe(ida)
  _ = bea.send(Server.payments.record(juniper, receipt(500, "Deposit", on: "2027-02-24")))
  _ = bea.send(Server.payments.record(larkspur, receipt(900, "INV-041", on: "2027-02-10")))
  Sample { ida, bea, larkspur, tidewater, juniper }
}

fn add_larkspur(ida: TestClient) -> Text {
  email = Email.read("accounts@larkspur.example")
  id = ida.send(Server.clients.add(ClientDetails { name: "Larkspur Press", email, limit: 2500 }))
  add_commission(ida, id, "The Fox Who Kept Bees", [
    planned("Character sketches", 900, "2027-01-22"),
    planned("Storyboard", 1400, "2027-02-19"),
    planned("Interior spreads", 4800, "2028-01-14"),
    planned("Cover art", 1200, "2027-03-05"),
  ])
  for title in ["Character sketches", "Storyboard"] {
    start_stage(ida, title)
    deliver_stage(ida, title)
  }

  id
}

fn add_tidewater(ida: TestClient) -> Text {
  id = add_client(ida, "Tidewater Brewing", 1000)
  add_commission(ida, id, "Summer cans", [
    planned("Concepts", 450, "2027-02-05"),
    planned("Label art", 750, "2027-03-02"),
  ])
  add_commission(ida, id, "Taproom opening", [planned("Poster", 600, "2027-02-26")])
  start_stage(ida, "Concepts")
  deliver_stage(ida, "Concepts")
  override_hold(ida, "Label art", "The cannery is booked for Friday")
  id
}

fn add_marlowe(ida: TestClient) {
  add_commission(ida, add_client(ida, "The Marlowe Review", 1500), "Spring issue", [
    planned("Roughs", 300, "2027-03-01"),
    planned("Opening spread", 950, "2027-03-12"),
    planned("Spot drawings", 400, "2027-03-19"),
  ])
  start_stage(ida, "Roughs")
}

fn add_juniper(ida: TestClient) -> Text {
  id = add_client(ida, "Juniper Games", 0)
  add_commission(ida, id, "Orchard card game", [
    planned("Style frames", 380, "2027-03-08"),
    planned("Card art", 2400, "2027-05-14"),
  ])
  id
}

// ## Clients for the tests of schedules. Each of these returns the client's id.

pub fn add_fox(ida: TestClient) -> Text {
  email = Email.read("fox@example.com")
  id = ida.send(Server.clients.add(ClientDetails { name: "Fox", email, limit: 2000 }))
  add_commission(ida, id, "Book", [
    planned("Sketches", 1500, "2027-03-15"),
    planned("Storyboard", 1500, "2027-04-15"),
    planned("Final art", 4000, "2027-06-30"),
    planned("Cover", 1000, "2027-07-15"),
  ])
  id
}

// What `schedule_of` gives for Fox, until something changes.
pub const fox_schedule: List<Text> = [
  "2027-03-15 Sketches 0.00, total 0.00",
  "2027-04-15 Storyboard 1000.00, total 1000.00",
  "2027-06-30 Final art 4000.00, total 5000.00",
  "2027-07-15 Cover 1000.00, total 6000.00",
  "2027-07-15 balance 2000.00",
]

pub fn add_owl(ida: TestClient) -> Text {
  id = add_client(ida, "Owl", 100)
  add_commission(ida, id, "Atlas", [planned("Map", 500, "2027-02-01")])
  override_hold(ida, "Map")
  deliver_stage(ida, "Map")
  id
}

// ## A studio for the tests of moves

pub data Mixup { ida: TestClient, bea: TestClient, fox: Text, owl: Text, hare: Text }

// The only payment is 500, under Fox. So Fox's Cover is ready, and Owl's Map is held for 400.
pub fn mixed_up_studio() -> Mixup {
  (ida, (bea, _)) = (signed_in("ida"), invited("bea", :bookkeeper))
  (fox, owl) = (add_client(ida, "Fox", 1000), add_client(ida, "Owl", 500))
  hare = add_client(ida, "Hare", 0)
  add_commission(ida, fox, "Book", [planned("Cover", 1500, "2027-03-15")])
  add_commission(ida, owl, "Atlas", [planned("Map", 900, "2027-03-10")])
  _ = bea.send(Server.payments.record(fox, receipt(500, "INV-7", on: "2027-02-24")))
  Mixup { ida, bea, fox, owl, hare }
}
