// Shorthand for scenes, which call the server as the page would. They start on 2027-03-01.
import time
import server/scenarios { TestClient }
import ../share/money { Amount }
import ./clients { ClientDetails }
import ./commissions { NewCommission, NewStage, StageDetails }
import ./queue

pub fn day(text: Str) -> time.Date { time.Date.parse(text) else panic("that isn't a date") }

// Returns the client's id.
pub fn add_client(ida: TestClient, name: Str, limit: Amount) -> Text {
  ida.send(Server.clients.add(ClientDetails { name, email: none, limit }))
}

pub fn planned(title: Str, fee: Amount, due: Str = "2027-03-15") -> StageDetails {
  StageDetails { title, fee, due: day(due) }
}

pub fn add_commission(ida: TestClient, client_id: Str, title: Str, plan: [StageDetails]) {
  stages = List.filled_by(plan.size, row => NewStage { row, details: plan[row] })
  ida.send(Server.commissions.add(NewCommission { client_id, title, stages }))
}

pub fn ready_titles(person: TestClient) -> List<Text> {
  person.send(Server.queue.board()).ready.map(card => Text(card.terms.title))
}

// Each held stage's title, and the payment that would release it.
pub fn holds(person: TestClient) -> List<Text> {
  held = person.send(Server.queue.board()).held
  held.map(card => "{card.terms.title} {card.payment_to_release}")
}
