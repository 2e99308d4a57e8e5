// A client's commissions, each with its stages.
import calls
import icons { Icon }
import widgets/dialog
import widgets/menus { Menu, MenuItem }
import ../../share/money { Currency }
import ../../src/cards { Card, Standing }
import ../../src/clients { CommissionPlan }
import ../../src/commissions
import ../../src/studio { Studio }
import ./commission_forms { EditStageDialog, NewStageDialog, RenameCommissionDialog }
import ./dates { DueBadge, PlannedStart, short_date }
import ./stage_actions { StageActions }

pub view CommissionList(commissions: List<CommissionPlan>, studio: Studio) {
  if commissions.is_empty() { <p class="empty">"There are no commissions yet."</p> }
  for commission in commissions {
    <CommissionCard commission={commission} studio={studio}/>
  }
}

view CommissionCard(commission: CommissionPlan, studio: Studio) {
  live delivered = commission.stages.count(card => card.standing is :delivered)
  live fees = studio.currency.format(commission.stages.sum(card => card.terms.fee))

  <article class="card commission" aria-label={commission.title}>
    <header>
      <hgroup>
        <h2>{commission.title}</h2>
        <p>"{@fees} · {@delivered} of {commission.stages.size} delivered"</p>
      </hgroup>
      if studio.allowed.has(:plan) {
        <CommissionActions commission={commission} currency={studio.currency}/>
      }
    </header>
    <ol tabindex="-1">
      for card in commission.stages key card.terms.id { <StageRow card={card} studio={studio}/> }
    </ol>
  </article>
}

view CommissionActions(commission: CommissionPlan, currency: Currency) {
  live decision = calls.deciding_on(commission.stages.map(card => card.terms))
  var is_adding = false
  var is_renaming = false

  fn delete() {
    question =
      "Delete {commission.title}, with its {commission.stages.size.with_noun("stage", "stages")}?"
    if await dialog.confirm(question, accept: "Delete", is_destructive: true) {
      await Server.commissions.delete(commission.id, @decision.seen)
    }
  }

  <div class="actions">
    <button
      class="small ghost"
      aria-label="Add a stage to {commission.title}"
      on.click={@is_adding = true}
    >
      <Icon name={icons.plus}/>"Add stage"
    </button>
    <Menu class="ghost icon small" aria-label="More for {commission.title}">
      view label() { <Icon name={icons.ellipsis}/> }
      <MenuItem on.click={@is_renaming = true}>"Rename"</MenuItem>
      if commission.stages.all(card => card.terms.status is :waiting) {
        <MenuItem on.click={await delete()}>"Delete commission"</MenuItem>
      }
    </Menu>
  </div>
  if @is_adding {
    <NewStageDialog commission={commission} currency={currency} on.close={@is_adding = false}/>
  }
  if @is_renaming {
    <RenameCommissionDialog commission={commission} on.close={@is_renaming = false}/>
  }
}

view StageRow(card: Card, studio: Studio) {
  var is_editing = false

  <li>
    <div class="two-lines">
      <b>{card.terms.title}</b>
      <PlannedStart card={card}/>
      if card.standing is :held {
        <small class="held">
          "Needs a payment of {studio.currency.format(card.payment_to_release)}."
        </small>
      }
      if card.is_overridden { <small>"Started by overriding a hold."</small> }
    </div>
    <span class="status {tone(card.standing)}">{standing_label(card.standing)}</span>
    <span>
      if card.standing is :delivered {
        <small class="muted">"Was due {short_date(card.due)}"</small>
      } else {
        <DueBadge due={card.due}/>
      }
    </span>
    <span class="fee number">{studio.currency.format(card.terms.fee)}</span>
    <StageActions card={card} studio={studio} on.revise={@is_editing = true}/>
    if @is_editing {
      <EditStageDialog card={card} currency={studio.currency} on.close={@is_editing = false}/>
    }
  </li>
}

table standing_label(standing: Standing) -> Str {
  :ready       => "Ready to start"
  :held        => "On hold"
  :in_progress => "In progress"
  :delivered   => "Delivered"
}

table tone(standing: Standing) -> Literal {
  :ready       => "success"
  :held        => "danger"
  :in_progress => "warning"
  :delivered   => "muted"
}
