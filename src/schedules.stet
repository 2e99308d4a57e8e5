// The clients' payment schedules. These are all queries, so looking at one changes nothing.
import fields
import server/backend { User }
import ../share/schedule { Installment, Schedule, WaitingStage }
import ./access
import ./cards { Card }
import ./queue
import ./records { Stage }
import ./state { State }

export query of_client(user: User, db: State, client_id: Text) -> Schedule {
  account = access.account(db, user, client_id)
  stages = access.stages_of_client(db, user, client_id)
  waiting = stages
    .filter(((_, stage)) => stage.status is :waiting)
    .map(((id, stage)) => waiting_stage(db, user, id, stage))
  Schedule(account, waiting, stages.map(((_, stage)) => stage.due).max())
}

fn waiting_stage(db: State, user: User, id: Str, stage: Stage) -> WaitingStage {
  WaitingStage {
    id,
    title: stage.title,
    commission: access.commission(db, user, stage.commission_id).title,
    fee: stage.fee,
    due: stage.due,
    planned_start: stage.planned_start,
  }
}

// The queue's held stages, and their clients' schedules by id. They come in one reply, so that each
// stage is in its schedule.
pub data Chase { held: List<Card>, schedules: Map<Text, Schedule> }

export query to_chase(user: User, db: State) -> Chase {
  held = queue.board(user, db).held
  var schedules = Map<Text, Schedule>()
  for card in held {
    if not schedules.has(card.client_id) {
      schedules[card.client_id] = of_client(user, db, card.client_id)
    }
  }

  Chase { held, schedules }
}

pub data Upcoming { client_id: Text, client: Text, installment: Installment }

pub Upcoming is fields.Fields

// By date, then in the order that clients were added, and then in their schedule's order. The page
// groups them, since only it knows the reader's today.
export query coming_up(user: User, db: State) -> List<Upcoming> {
  var all = List<Upcoming>()
  for client_id, client in access.clients(db, user) {
    to_pay = of_client(user, db, client_id).to_pay()
    all.append(to_pay.map(installment => Upcoming { client_id, client: client.name, installment }))
  }

  all.sorted_by(row => row.installment.date)
}
