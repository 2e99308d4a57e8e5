// Doing the work: starting a stage, overriding its hold, delivering it, and taking any of those
// back.
import calls { Seen }
import server/backend { Tx, User }
import ../share/money { Money }
import ./access
import ./cards { Terms, full_title }
import ./records { Event, Note, Override, Stage }
import ./state { State }

// What the illustrator is agreeing to when she overrides a hold.
pub data Hold { terms: Terms, over_by: Money }

// The limit is tested as it stands now, whatever her screen showed.
export mutation start(user: User, edit db: State, edit tx: Tx, seen: Seen<Terms>) {
  access.permit(tx, :work)
  id = seen.value.id
  stage = stage_as_seen(db, user, seen)
  check_is_waiting(stage)
  needed = access.account(db, user, stage.client_id).payment_to_release(stage.fee)
  if needed > 0 {
    client = access.client(db, user, stage.client_id)
    fail calls.invalid(
      "{stage.title} is on hold until {client.name} pays {db.currency.format(needed)}."
    )
  }

  db.put_stage(id, Stage { ..stage, status: :started })
  db.add_to_history(edit tx, stage.client_id, :started(full_title(db, user, stage), stage.fee))
}

// An override starts this one stage. The limit stays as it was for the client's other stages.
export mutation start_anyway(
  user: User,
  edit db: State,
  edit tx: Tx,
  seen: Seen<Hold>,
  reason: Note,
) {
  access.permit(tx, :override)
  id = seen.value.terms.id
  stage = access.stage(db, user, id)
  check_is_waiting(stage)
  over_by = access.account(db, user, stage.client_id).payment_to_release(stage.fee)
  if over_by == 0 {
    fail calls.invalid("{stage.title} is no longer on hold, so you can just start it.")
  }

  seen.check_unchanged(Hold { terms: Terms(id, stage), over_by })

  override = Override { user_id: tx.user_id, over_by, reason }
  db.put_stage(id, Stage { ..stage, status: :started, override })
  event = Event.overridden(full_title(db, user, stage), stage.fee, over_by)
  db.add_to_history(edit tx, stage.client_id, event, reason: reason)
}

// Work that has started can always be finished, even if the client is now over their limit.
export mutation deliver(user: User, edit db: State, edit tx: Tx, seen: Seen<Terms>) {
  access.permit(tx, :work)
  stage = stage_as_seen(db, user, seen)
  if stage.status is not :started { fail calls.invalid("{stage.title} isn't in progress.") }
  db.put_stage(seen.value.id, Stage { ..stage, status: :delivered })
  db.add_to_history(edit tx, stage.client_id, :delivered(full_title(db, user, stage)))
}

// Undoes a delivery or a start. A stage that's waiting again has to fit the limit again.
export mutation step_back(user: User, edit db: State, edit tx: Tx, seen: Seen<Terms>) {
  access.permit(tx, :work)
  id = seen.value.id
  stage = stage_as_seen(db, user, seen)
  match stage.status {
    :waiting => fail calls.invalid("{stage.title} hasn't been started.")
    :started => {
      db.put_stage(id, Stage { ..stage, status: :waiting, override: none })
      db.add_to_history(edit tx, stage.client_id, :put_back(full_title(db, user, stage)))
    }
    :delivered => {
      db.put_stage(id, Stage { ..stage, status: :started })
      db.add_to_history(edit tx, stage.client_id, :reopened(full_title(db, user, stage)))
    }
  }
}

fn stage_as_seen(db: State, user: User, seen: Seen<Terms>) -> Stage {
  stage = access.stage(db, user, seen.value.id)
  seen.check_unchanged(Terms(seen.value.id, stage))
  stage
}

fn check_is_waiting(stage: Stage) {
  if stage.status is not :waiting {
    fail calls.invalid("{stage.title} has already been started.")
  }
}
