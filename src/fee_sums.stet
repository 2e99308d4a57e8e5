// The sums of fees that a schedule's claims are about. No total is kept of these, so the code adds
// them up by a walk, and a proof can only match that with a sum over `entries`.
import ./state { State }

pub spec fn waiting(db: State, client_id: Str) -> Int {
  db.stages.entries()
    .sum(((_, stage)) => if stage.client_id == client_id and stage.status is :waiting {
      stage.fee.units
    } else {
      0
    })
}

pub spec fn of_commission(db: State, id: Str) -> Int {
  db.stages.entries()
    .sum(((_, stage)) => if stage.commission_id == id { stage.fee.units } else { 0 })
}
