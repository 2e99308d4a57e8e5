// The bookkeeper's list: each held stage, and the smallest payment that would release it.
import icons { Icon }
import extra/data_table
import ../../share/money { Currency, Money, at_least_zero }
import ../../src/cards { Card }
import ../../src/schedules
import ../../src/studio { Studio }
import ./dates { DueBadge, PlannedStart }
import ./layout { Pager, Shell }
import ./open_row { open_row }
import ./payment_forms { RecordPaymentDialog }
import ./reminder { ReminderDialog }
import ./running_total { RunningTotal }

// The rows come in the order that they're due, and stay in it.
const columns = [
  data_table.column("terms.title", "Stage", sortable: false, cell_class: "wrap"),
  data_table.column("client", "Client", sortable: false, cell_class: "wrap"),
  data_table.column("due", "Due", sortable: false),
  data_table.column("terms.fee", "Fee", sortable: false),
  data_table.column("payment_to_release", "Smallest payment", sortable: false),
  data_table.Column { ..data_table.actions_column("Actions"), width: none },
]

view ChaseScreen() at "/chase" in Shell {
  live studio = await Server.studio.current()
  live chase = await Server.schedules.to_chase()
  live table = data_table.table(@chase.held, card => card.terms.id, columns)
  live reminding = open_row(@chase.held, card => card.terms.id)

  // This is kept here since the payment takes its row away.
  var paying_for: Card? = none

  <title>"To chase"</title>
  <main class="flow">
    <header>
      <hgroup>
        <h1>"To chase"</h1>
        <p>"The smallest payment that would release each held stage, soonest due first."</p>
      </hgroup>
    </header>
    if @chase.held.is_empty() {
      <p class="empty">
        <Icon name={icons.party_popper}/>"Nothing is on hold, so there's nobody to chase."
      </p>
    } else {
      <HoldStats held={@chase.held} currency={@studio.currency}/>
      <div class="card ledger">
        <data_table.Table table={@table} label="Held stages">
          view cell(card, field) {
            <HoldCell
              card={card}
              total={RunningTotal(@chase, card)}
              field={field}
              studio={@studio}
              on.remind={@reminding.open(card.terms.id)}
              on.pay={@paying_for = card}
            />
          }
        </data_table.Table>
        <Pager table={@table}/>
      </div>
      <p class="hint">
        "Each smallest payment is for that stage by itself, so don't add up a client's rows. Once one of their stages starts, its fee counts against the rest, as their schedule shows."
      </p>
    }
  </main>
  if @reminding.row is some(card) {
    <ReminderDialog
      card={card}
      total={RunningTotal(@chase, card)}
      studio={@studio}
      on.close={@reminding.close()}
    />
  }
  if @paying_for is some(card) {
    <RecordPaymentDialog
      currency={@studio.currency}
      client_id={card.client_id}
      amount={card.payment_to_release}
      on.close={@paying_for = none}
    />
  }
}

view HoldStats(held: List<Card>, currency: Currency) {
  <dl class="stats">
    <div><dt>"Stages on hold"</dt><dd>"{held.size}"</dd></div>
    <div><dt>"Their fees"</dt><dd>{currency.format(held.sum(card => card.terms.fee))}</dd></div>
    <div><dt>"Clients to chase"</dt><dd>"{Set.of(held.map(card => card.client_id)).size}"</dd></div>
    <div><dt>"Already late"</dt><dd>"{held.count(card => card.due < dates.today)}"</dd></div>
  </dl>
}

view HoldCell(card: Card, total: RunningTotal, field: Str, studio: Studio, on.remind, on.pay) {
  match field {
    "terms.title" => <div class="two-lines">
      <b>{card.terms.title}</b><small>{card.commission}</small>
      <PlannedStart card={card}/>
    </div>
    "client" => <a href="/clients/{card.client_id}">{card.client}</a>
    "due" => <DueBadge due={card.due}/>
    "terms.fee" => "{studio.currency.format(card.terms.fee)}"
    "payment_to_release" => <div class="two-lines">
      <b class="needed">{studio.currency.format(card.payment_to_release)}</b>
      if advance(card) > 0 {
        <small>"{studio.currency.format(advance(card))} of it in advance"</small>
      }
      if total.is_over_smallest {
        <p class="in-turn">
          <span class="number">{studio.currency.format(total.amount)}</span>
          " with the stages before it"
        </p>
      }
    </div>
    else => <div class="actions">
      if studio.allowed.has(:record) {
        <button
          class="small ghost"
          aria-label="Write a reminder for {card.terms.title}"
          on.click={on.remind()}
        >
          <Icon name={icons.mail}/><span class="laptop-only">"Remind"</span>
        </button>
        <button
          class="small"
          aria-label="Record a payment for {card.terms.title}"
          on.click={on.pay()}
        >
          "Record payment"
        </button>
      }
    </div>
  }
}

// The part of the payment that's beyond all of the work that has been started.
fn advance(card: Card) -> Money {
  at_least_zero(card.payment_to_release - at_least_zero(card.account.unpaid()))
}
