// One client: where they stand against their limit, and their commissions, schedule, payments
// and history.
import calls
import icons { Icon }
import router
import widgets/dialog
import widgets/tabs
import ../../share/limit { Account }
import ../../share/money { Currency }
import ../../share/schedule { Schedule }
import ../../src/clients { ClientPage }
import ../../src/history
import ../../src/payments
import ../../src/schedules
import ../../src/studio { Studio }
import ./client_forms { EditClientDialog }
import ./commission_forms { NewCommissionDialog }
import ./commission_list { CommissionList }
import ./history_table { HistoryTable }
import ./layout { Shell }
import ./meter { Meter, room_label }
import ./payment_forms { RecordPaymentDialog }
import ./payments_table { PaymentsTable }
import ./schedule_message { ScheduleMessageDialog }
import ./schedule_table { ScheduleTable }

table Tab     | label: Str {
  commissions | "Commissions"
  schedule    | "Schedule"
  payments    | "Payments"
  history     | "History"
}

view ClientScreen(id: Text, edit show: Tab = :commissions) at "/clients/{id}" in Shell {
  live studio = await Server.studio.current()
  live client = await Server.clients.one(id)
  live schedule = await Server.schedules.of_client(id)
  live recorded = await Server.payments.list(id)
  live entries = await Server.history.list(id)

  <title>{@client.details.name}</title>
  <main class="flow">
    <header>
      <hgroup>
        <h1>{@client.details.name}</h1>
        if @client.details.email is some(email) { <p>"{email}"</p> }
      </hgroup>
      <ClientButtons client={@client} studio={@studio}/>
    </header>
    <Standing account={@client.account} currency={@studio.currency}/>
    <tabs.Tabs
      id="client"
      aria-label="Records"
      items={Tab.all}
      selected={@show}
      on.select={@show = value}
    >
      view label(tab) { "{tab.label}" }
    </tabs.Tabs>
    <tabs.Panel id="client" class="stack">
      match @show {
        :commissions => <CommissionList commissions={@client.commissions} studio={@studio}/>
        :schedule => <SchedulePanel client={@client} schedule={@schedule} studio={@studio}/>
        :payments => <PaymentsTable payments={@recorded} studio={@studio} shows_client={false}/>
        :history => <HistoryTable entries={@entries}/>
      }
    </tabs.Panel>
  </main>
}

// This lays out the sum that decides whether their stages are held.
view Standing(account: Account, currency: Currency) {
  <div class="card standing">
    <dl>
      <div><dt>"Delivered"</dt><dd>{currency.format(account.delivered)}</dd></div>
      <div data-sign="+"><dt>"In progress"</dt><dd>{currency.format(account.in_progress)}</dd></div>
      <div data-sign="−"><dt>"Paid"</dt><dd>{currency.format(account.paid)}</dd></div>
      <div data-sign="="><dt>"Unpaid"</dt><dd>{currency.format(account.unpaid())}</dd></div>
      <div class="limit"><dt>"Limit"</dt><dd>{currency.format(account.limit)}</dd></div>
    </dl>
    <Meter account={account} currency={currency}/>
    <p class.danger={account.room() < 0}>
      {room_label(account.room(), currency)}
      if account.unpaid() < 0 {
        ", since they've paid {currency.format(-account.unpaid())} ahead"
      }
    </p>
  </div>
}

view SchedulePanel(client: ClientPage, schedule: Schedule, studio: Studio) {
  var is_writing = false

  <div class="row">
    <p class="hint">
      "Each payment lets its stage start, once those above it have been paid and started."
    </p>
    if studio.allowed.has(:record) {
      <button class="end" on.click={@is_writing = true}>
        <Icon name={icons.mail}/>"Draft a message"
      </button>
    }
  </div>
  <ScheduleTable schedule={schedule} currency={studio.currency}/>
  if @is_writing {
    <ScheduleMessageDialog
      client={client.details}
      schedule={schedule}
      studio={studio}
      on.close={@is_writing = false}
    />
  }
}

type OpenForm = editing | paying | planning

view ClientButtons(client: ClientPage, studio: Studio) {
  live decision = calls.deciding_on(client.details)
  var open: OpenForm? = none

  fn delete() {
    if await dialog.confirm(
      "Delete {client.details.name}?",
      accept: "Delete",
      is_destructive: true,
    ) {
      await Server.clients.delete(client.id, @decision.seen)
      router.push("/clients")
    }
  }

  <div class="row">
    if studio.allowed.has(:plan) {
      if not client.has_records {
        <button class="ghost" on.click={await delete()}>"Delete client"</button>
      }
      <button class="ghost" on.click={@open = :editing}>
        <Icon name={icons.pencil}/>"Edit client"
      </button>
    }
    if studio.allowed.has(:record) {
      <button on.click={@open = :paying}>"Record payment"</button>
    }
    if studio.allowed.has(:plan) {
      <button class="primary" on.click={@open = :planning}>
        <Icon name={icons.plus}/>"New commission"
      </button>
    }
  </div>
  match @open {
    some(:editing) => <EditClientDialog
      client={client}
      currency={studio.currency}
      on.close={@open = none}
    />
    some(:paying) => <RecordPaymentDialog
      client_id={client.id}
      currency={studio.currency}
      on.close={@open = none}
    />
    some(:planning) => <NewCommissionDialog
      client_id={client.id}
      currency={studio.currency}
      on.close={@open = none}
    />
    none => {}
  }
}
