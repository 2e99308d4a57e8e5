// The rules about starting work, and overriding a hold.
part of rules

// Work that starts, or whose fee goes up once it has, leaves the client within their limit. The one
// exception is a start that brings its own override.
pub fn starts_within_limit(before: State, after: State) -> Bool {
  after.stages.all_changes(before.stages, (_, old_stage, new_stage) => {
    stage = new_stage else return true
    if stage.status is :waiting or is_within_limit(after, stage.client_id) { return true }
    if old_stage is some(was) and was.status is not :waiting { return stage.fee <= was.fee }
    stage.override is not none and stage.override != old_stage?.override
  })
}

fn is_within_limit(db: State, client_id: Str) -> Bool {
  client = db.clients.get(client_id) else return false
  totals = db.totals.get(client_id) else return true
  totals.in_progress + totals.delivered - totals.paid <= client.limit
}

// While work stays started or delivered, its override isn't dropped or rewritten, and it gains
// none.
pub fn overrides_stay_as_saved(before: State, after: State) -> Bool {
  after.stages.all_changes(before.stages, (_, old_stage, new_stage) => {
    was = old_stage else return true
    stage = new_stage else return true
    was.status is :waiting or stage.status is :waiting or stage.override == was.override
  })
}

// A new override is for a stage that really was held, and says how far over the limit it went.
pub fn overrides_state_the_risk(before: State, after: State) -> Bool {
  after.stages.all_changes(before.stages, (_, old_stage, new_stage) => {
    stage = new_stage else return true
    override = stage.override else return true
    if stage.override == old_stage?.override { return true }
    client = after.clients.get(stage.client_id) else return false
    totals = after.totals.get(stage.client_id) else Totals {}
    override.over_by > 0
      and override.over_by == totals.in_progress + totals.delivered - totals.paid - client.limit
  })
}
