// Planning: commissions, and the stages that they're divided into.
import calls
import time
import server/backend { Tx, User }
import ../share/money { Amount }
import ./access
import ./records { Commission, Stage, Title }
import ./state { State }

pub data StageDetails { title: Title, fee: Amount, due: time.Date }

// `row` only tells the form's rows apart.
pub data NewStage { key row: Int, details: StageDetails }
pub data NewCommission { client_id: Text, title: Title, stages: List<NewStage> }

export mutation add(user: User, edit db: State, edit tx: Tx, commission: NewCommission) {
  access.permit(tx, :plan)
  NewCommission { client_id, title, stages } = commission
  _ = access.client(db, user, client_id)
  if stages.is_empty() { fail calls.invalid("A commission needs at least one stage.") }

  id = tx.new_id()
  db.commissions.insert(id, Commission { client_id, title })
  for stage in stages {
    // A stage that's added has no override, so it needs no entry in the history.
    invariant every stage_id: Text {
      db.stages.row(stage_id)?.override is none
        or db.stages.row(stage_id) == (old db).stages.row(stage_id)
    }

    db.stages.insert(tx.new_id(), waiting_stage(client_id, id, stage.details))
  }
}

fn waiting_stage(client_id: Str, commission_id: Str, details: StageDetails) -> Stage {
  Stage { client_id, commission_id, title: details.title, fee: details.fee, due: details.due }
}
