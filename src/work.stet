// Doing the work: starting a stage, overriding its hold, delivering it, and taking any of those
// back.
import calls { Seen }
import server/backend { Tx, User }
import ../share/money { Money }
import ./access
import ./cards { Standing, Terms, full_title }
import ./history
import ./queue
import ./records { Event, Note, Override, Stage, Status }
import ./roles { Role }
import ./rules
import ./state { State }

// What the illustrator is agreeing to when she overrides a hold.
pub data Hold { terms: Terms, over_by: Money }

// The limit is tested as it stands now, whatever her screen showed.
export mutation start(user: User, edit db: State, edit tx: Tx, seen: Seen<Terms>) {
  // Whatever the queue shows as ready can be started, and nothing else.
  spec is_allowed = may_decide(old db, old tx, seen) and stands(old db, seen.value.id, :ready)
  claim if queue.can_show_all(old db) { succeeds == is_allowed }
  claim if succeeds { only_sets_status(old db, db, seen.value.id, :started) }

  access.permit(tx, :work)
  id = seen.value.id
  stage = stage_as_seen(db, user, seen)
  check_is_waiting(stage)
  needed = access.account(db, user, stage.client_id).payment_to_release(stage.fee)
  if needed > 0 {
    client = access.client(db, user, stage.client_id)
    fail calls.invalid(
      "{stage.title} is on hold until {client.name} pays {db.currency.format(needed)}."
    )
  }

  db.put_stage(id, Stage { ..stage, status: :started })
  db.add_to_history(edit tx, stage.client_id, :started(full_title(db, user, stage), stage.fee))
  prove db.stages.row(id) is some(saved) and rules.logs_start(old db, db, saved)
}

// An override starts this one stage. The limit stays as it was for the client's other stages.
export mutation start_anyway(
  user: User,
  edit db: State,
  edit tx: Tx,
  seen: Seen<Hold>,
  reason: Note,
) {
  claim if is_illustrator(old tx) and is_held_as_seen(old db, seen) and queue.can_show_all(old db) {
    succeeds
  }

  // The risk that's saved is the one that she was shown.
  spec agreed = Override { user_id: old tx.user_id, over_by: seen.value.over_by, reason }
  claim if succeeds and old db.stages.row(seen.value.terms.id) is some(was) {
    db.stages.row(seen.value.terms.id) == Stage { ..was, status: :started, override: agreed }
  }

  claim db.stages.differs_only_at(old db.stages, seen.value.terms.id)

  claim if succeeds and old db.stages.row(seen.value.terms.id) is some(was) {
    full_title(old db, user, was) returns title
      and history.has_new_line(
        old db,
        db,
        old tx,
        was.client_id,
        :overridden(title, was.fee, agreed.over_by),
        reason,
      )
  }

  access.permit(tx, :override)
  id = seen.value.terms.id
  stage = access.stage(db, user, id)
  check_is_waiting(stage)
  over_by = access.account(db, user, stage.client_id).payment_to_release(stage.fee)
  if over_by == 0 {
    fail calls.invalid("{stage.title} is no longer on hold, so you can just start it.")
  }

  seen.check_unchanged(Hold { terms: Terms(id, stage), over_by })

  override = Override { user_id: tx.user_id, over_by, reason }
  db.put_stage(id, Stage { ..stage, status: :started, override })
  event = Event.overridden(full_title(db, user, stage), stage.fee, over_by)
  db.add_to_history(edit tx, stage.client_id, event, reason: reason)
  prove db.stages.row(id) is some(saved) and rules.logs_start(old db, db, saved)
}

// Work that has started can always be finished, even if the client is now over their limit.
export mutation deliver(user: User, edit db: State, edit tx: Tx, seen: Seen<Terms>) {
  spec is_allowed = may_decide(old db, old tx, seen) and stands(old db, seen.value.id, :in_progress)
  claim if queue.can_show_all(old db) { succeeds == is_allowed }
  claim if succeeds { only_sets_status(old db, db, seen.value.id, :delivered) }

  access.permit(tx, :work)
  stage = stage_as_seen(db, user, seen)
  if stage.status is not :started { fail calls.invalid("{stage.title} isn't in progress.") }
  db.put_stage(seen.value.id, Stage { ..stage, status: :delivered })
  db.add_to_history(edit tx, stage.client_id, :delivered(full_title(db, user, stage)))
}

// Undoes a delivery or a start. A stage that's waiting again has to fit the limit again.
export mutation step_back(user: User, edit db: State, edit tx: Tx, seen: Seen<Terms>) {
  access.permit(tx, :work)
  id = seen.value.id
  stage = stage_as_seen(db, user, seen)
  match stage.status {
    :waiting => fail calls.invalid("{stage.title} hasn't been started.")
    :started => {
      db.put_stage(id, Stage { ..stage, status: :waiting, override: none })
      db.add_to_history(edit tx, stage.client_id, :put_back(full_title(db, user, stage)))
    }
    :delivered => {
      db.put_stage(id, Stage { ..stage, status: :started })
      db.add_to_history(edit tx, stage.client_id, :reopened(full_title(db, user, stage)))
    }
  }
}

fn stage_as_seen(db: State, user: User, seen: Seen<Terms>) -> Stage {
  stage = access.stage(db, user, seen.value.id)
  seen.check_unchanged(Terms(seen.value.id, stage))
  stage
}

fn check_is_waiting(stage: Stage) {
  if stage.status is not :waiting {
    fail calls.invalid("{stage.title} has already been started.")
  }
}

// ## For the claims above

spec fn is_illustrator(tx: Tx) -> Bool { tx.role >= Role.illustrator.rank() }

// She's the one who is asking, and her screen isn't out of date.
spec fn may_decide(db: State, tx: Tx, seen: Seen<Terms>) -> Bool {
  is_illustrator(tx)
    and db.stages.row(seen.value.id) is some(stage)
    and seen.check_unchanged(Terms(seen.value.id, stage)) returns _
}

spec fn is_held_as_seen(db: State, seen: Seen<Hold>) -> Bool {
  Hold { terms, over_by } = seen.value
  stage = db.stages.row(terms.id) else return false
  stands(db, terms.id, :held)
    and cards.is_smallest_release(db, stage, over_by)
    and seen.check_unchanged(Hold { terms: Terms(terms.id, stage), over_by }) returns _
}

spec fn stands(db: State, id: Str, standing: Standing) -> Bool {
  db.stages.row(id) is some(stage) and cards.true_standing(db, stage) == standing
}

spec fn only_sets_status(before: State, after: State, id: Str, status: Status) -> Bool {
  before.stages.row(id) is some(was)
    and after.stages.row(id) == Stage { ..was, status }
    and after.stages.differs_only_at(before.stages, id)
}
