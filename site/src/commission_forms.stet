// The dialogs that plan a commission and its stages.
import editing { Draft }
import form_state
import icons { Icon }
import ../../share/money { Currency }
import ../../share/schedule { WaitingStage }
import ../../src/cards { Card }
import ../../src/clients { CommissionPlan }
import ../../src/commissions { NewCommission, NewStage, StageDetails }
import ../../src/schedules
import ./client_forms { ClientSelect }
import ./form_dialog { FormDialog }
import ./layout { DialogButtons, Field, MoneyField }
import ./schedule_table { ScheduleTable }

// Most commissions have these, so the form starts with them.
const usual_stages: List<Text> = ["Sketches", "Final art"]

fn add_usual_stages(edit commission: Draft<NewCommission>) {
  for row, title in usual_stages {
    edit stage = commission.stages.add()
    stage.row.set(row)
    stage.details.title.set(title)
  }
}

// With no `client_id`, it asks who the commission is for.
pub view NewCommissionDialog(currency: Currency, client_id: Str = "", on.close) {
  var draft = Draft<NewCommission>.blank().preset((edit new) => {
    new.client_id.set(client_id)
    add_usual_stages(edit new)
  })

  live total = @draft.stages.sum(stage => stage.details.fee.value() else 0)

  <FormDialog
    label="New commission"
    is_roomy
    is_long
    is_changed={form_state.is_dirty("new-commission")}
    on.close={on.close()}
  >
    <form
      id="new-commission"
      class="long-form"
      edits={edit @draft}
      key={1}
      on.submit={
        await Server.commissions.add(form)
        on.close()
      }
    >
      <h2>"New commission"</h2>
      if client_id.is_empty() { <ClientSelect value={edit @draft.client_id}/> }
      <Field label="Title" value={edit @draft.title} required autocomplete="off"/>
      for i, stage in @draft.stages {
        <fieldset class="stage-row" aria-label="Stage {i + 1}">
          <StageFields stage={edit @draft.stages[i].details} currency={currency}/>
          <button
            type="button"
            class="ghost icon"
            aria-label="Remove stage {i + 1}"
            disabled={@draft.stages.size == 1}
            on.click={_ = @draft.stages.remove(i)}
          >
            <Icon name={icons.x}/>
          </button>
        </fieldset>
      }
      <div class="row">
        <button type="button" on.click={@draft.stages.add().row.set(Random.below(1 << 50))}>
          <Icon name={icons.plus}/>"Add a stage"
        </button>
        <output class="end">"Total {currency.format(@total)}"</output>
      </div>
      if @draft.client_id.value() is some(id) and not id.is_empty() {
        <SchedulePreview client_id={id} added={filled_in(@draft)} currency={currency}/>
      }
      <DialogButtons save="Save commission" on.cancel={on.close()}/>
    </form>
  </FormDialog>
}

// The stages that could be saved as they stand.
fn filled_in(commission: Draft<NewCommission>) -> List<WaitingStage> {
  commission.stages.filter_map(stage => {
    NewStage { row, details } = try stage.value()
    StageDetails { title, fee, due, planned_start } = details
    if planned_start is some(start) and start > due { return none }
    WaitingStage {
      id: "new {row}",
      title,
      commission: commission.title.text(),
      fee,
      due,
      planned_start,
    }
  })
}

// This is worked out on the page, so what she types isn't sent until she saves.
view SchedulePreview(client_id: Str, added: List<WaitingStage>, currency: Currency) {
  live saved = Server.schedules.of_client(client_id)

  if @saved is some(schedule) {
    <hgroup>
      <h3>"Their schedule with this commission"</h3>
      <p class="hint">
        "A stage counts once it has a title, a fee and a due date, and isn't planned to start after that."
      </p>
    </hgroup>

    // Choosing how many rows to see doesn't change the form.
    <div on.input={event.stop_propagation()}>
      <ScheduleTable schedule={schedule.after_adding(added)} currency={currency}/>
    </div>
  }
}

pub view RenameCommissionDialog(commission: CommissionPlan, on.close) {
  var draft = Draft.of(commission.title)

  <FormDialog label="Rename commission" on.close={on.close()}>
    <form
      edits={edit @draft}
      key={commission.id}
      on.submit={
        await Server.commissions.rename(commission.id, form)
        on.close()
      }
    >
      <h2>"Rename commission"</h2>
      <Field label="Title" value={edit @draft} required autocomplete="off"/>
      <DialogButtons save="Save title" on.cancel={on.close()}/>
    </form>
  </FormDialog>
}

pub view NewStageDialog(commission: CommissionPlan, currency: Currency, on.close) {
  var draft = Draft<StageDetails>.blank()

  <FormDialog label="New stage" on.close={on.close()}>
    <form
      edits={edit @draft}
      key={commission.id}
      on.submit={
        await Server.commissions.add_stage(commission.id, form)
        on.close()
      }
    >
      <h2>"Add a stage to {commission.title}"</h2>
      <StageFields stage={edit @draft} currency={currency}/>
      <DialogButtons save="Save stage" on.cancel={on.close()}/>
    </form>
  </FormDialog>
}

pub view EditStageDialog(card: Card, currency: Currency, on.close) {
  var draft = Draft.of(StageDetails {
    title: card.terms.title,
    fee: card.terms.fee,
    due: card.due,
    planned_start: card.planned_start,
  })

  <FormDialog label="Edit stage" on.close={on.close()}>
    <form
      edits={edit @draft}
      key={card.terms.id}
      on.submit={
        await Server.commissions.update_stage(card.terms.id, form)
        on.close()
      }
    >
      <h2>"Edit stage"</h2>
      <StageFields stage={edit @draft} currency={currency}/>
      <DialogButtons save="Save stage" on.cancel={on.close()}/>
    </form>
  </FormDialog>
}

view StageFields(edit stage: Draft<StageDetails>, currency: Currency) {
  <Field label="Stage" value={edit @stage.title} required autocomplete="off"/>
  <MoneyField label="Fee" currency={currency} value={edit @stage.fee}/>
  <Field label="Due" type="date" value={edit @stage.due} required/>
  <Field label="Planned start (optional)" type="date" value={edit @stage.planned_start}/>
}
