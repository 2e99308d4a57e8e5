// Planning: commissions, and the stages that they're divided into.
import calls { Edit, Seen }
import time
import server/backend { Tx, User }
import ../share/money { Amount }
import ./access
import ./cards { Terms }
import ./records { Commission, Event, Stage, Title }
import ./rules
import ./state { State }

pub data StageDetails { title: Title, fee: Amount, due: time.Date, planned_start: time.Date? }

fn StageDetails.new(stage: Stage) -> StageDetails {
  StageDetails {
    title: stage.title,
    fee: stage.fee,
    due: stage.due,
    planned_start: stage.planned_start,
  }
}

// `row` only tells the form's rows apart.
pub data NewStage { key row: Int, details: StageDetails }
pub data NewCommission { client_id: Text, title: Title, stages: List<NewStage> }

export mutation add(user: User, edit db: State, edit tx: Tx, commission: NewCommission) {
  access.permit(tx, :plan)
  NewCommission { client_id, title, stages } = commission
  _ = access.client(db, user, client_id)
  if stages.is_empty() { fail calls.invalid("A commission needs at least one stage.") }
  for i, stage in stages {
    check_dates(stage.details, "stages[{i}].details.planned_start")
  }

  id = tx.new_id()
  db.commissions.insert(id, Commission { client_id, title })
  for stage in stages {
    invariant keeps_started_work(old db, db)

    db.stages.insert(tx.new_id(), waiting_stage(client_id, id, stage.details))
  }
}

export mutation rename(
  user: User,
  edit db: State,
  edit tx: Tx,
  id: Text,
  change: Edit<Title>,
) -> Title {
  access.permit(tx, :plan)
  commission = access.commission(db, user, id)
  title = change.over(commission.title)
  db.commissions.put(id, Commission { ..commission, title })
  title
}

// `seen` is the stages that she was told would go with it.
export mutation delete(user: User, edit db: State, edit tx: Tx, id: Text, seen: Seen<List<Terms>>) {
  access.permit(tx, :plan)
  _ = access.commission(db, user, id)
  stages = access.stages_of(db, user, id).map(((stage_id, stage)) => Terms(stage_id, stage))
  seen.check_unchanged(stages)
  for done, stage in stages {
    invariant keeps_started_work(old db, db)
    invariant every stage_id: Text {
      if db.stages.row(stage_id)?.commission_id == id {
        any i in done..stages.size { stages[i].id == stage_id }
      }
    }

    delete_waiting_stage(edit db, user, stage.id)
  }

  db.commissions.remove(id)
}

// This is why the loops above need add nothing to the history.
spec fn keeps_started_work(before: State, after: State) -> Bool {
  every id: Text {
    (was, now) = (before.stages.row(id), after.stages.row(id))
    now == was or (was?.status is none | some(:waiting) and now?.status is none | some(:waiting))
  }
}

// ## Stages

export mutation add_stage(
  user: User,
  edit db: State,
  edit tx: Tx,
  commission_id: Text,
  details: StageDetails,
) {
  access.permit(tx, :plan)
  client_id = access.commission(db, user, commission_id).client_id
  check_dates(details, "planned_start")
  db.stages.insert(tx.new_id(), waiting_stage(client_id, commission_id, details))
}

export mutation update_stage(
  user: User,
  edit db: State,
  edit tx: Tx,
  id: Text,
  change: Edit<StageDetails>,
) -> StageDetails {
  // It saves what was typed, and the stage keeps its client, its status and its override.
  claim if succeeds and old db.stages.row(id) is some(was) {
    StageDetails { title, fee, due, planned_start } = result
    result == change.over(StageDetails {
      title: was.title,
      fee: was.fee,
      due: was.due,
      planned_start: was.planned_start,
    }) and db.stages.row(id) == Stage { ..was, title, fee, due, planned_start }
  }

  claim db.stages.differs_only_at(old db.stages, id)

  // New dates never start, hold or release any stage.
  claim if succeeds and old db.stages.row(id)?.fee == result.fee {
    every stage_id: Text {
      if old db.stages.row(stage_id) is some(was) {
        db.stages.row(stage_id) is some(now)
          and cards.true_standing(db, now) == cards.true_standing(old db, was)
      }
    }
  }

  access.permit(tx, :plan)
  stage = access.stage(db, user, id)
  details = change.over(StageDetails(stage))
  check_dates(details, "planned_start")
  if stage.status is not :waiting and details.fee != stage.fee {
    check_new_fee_fits(db, user, stage, details.fee)
    event = Event.fee_changed(cards.full_title(db, user, stage), stage.fee, details.fee)
    db.add_to_history(edit tx, stage.client_id, event)
  }

  StageDetails { title, fee, due, planned_start } = details
  spec before = stage
  db.put_stage(id, Stage { ..stage, title, fee, due, planned_start })
  prove before.status is :waiting
    or fee == before.fee
    or rules.logs_new_fee(old db, db, before, fee)
  details
}

// `field` is where the form has the planned start.
fn check_dates(details: StageDetails, field: Str) {
  if details.planned_start is some(start) and start > details.due {
    fail calls.invalid("The planned start can't be after the due date.", field: field)
  }
}

// Otherwise a stage could be started for a cent, and given its real fee afterward.
fn check_new_fee_fits(db: State, user: User, stage: Stage, fee: Amount) {
  if fee <= stage.fee { return }
  over_by = access.account(db, user, stage.client_id).payment_to_release(fee - stage.fee)
  if over_by > 0 {
    fail calls.invalid(
      "That would go {db.currency.format(over_by)} over the limit. Add the extra work as a stage of its own.",
      field: "fee",
    )
  }
}

export mutation delete_stage(user: User, edit db: State, edit tx: Tx, seen: Seen<Terms>) {
  access.permit(tx, :plan)
  id = seen.value.id
  seen.check_unchanged(Terms(id, access.stage(db, user, id)))
  delete_waiting_stage(edit db, user, id)
}

fn delete_waiting_stage(edit db: State, user: User, id: Str) {
  stage = access.stage(db, user, id)
  if stage.status is not :waiting {
    fail calls.invalid("{stage.title} has been started, so it can't be deleted.")
  }

  db.stages.remove(id)
}

fn waiting_stage(client_id: Str, commission_id: Str, details: StageDetails) -> Stage {
  StageDetails { title, fee, due, planned_start } = details
  Stage { client_id, commission_id, title, fee, due, planned_start }
}
