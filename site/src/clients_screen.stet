// The list of clients.
import icons { Icon }
import extra/data_table
import ../../share/money { Currency }
import ../../src/clients { ListedClient }
import ./client_forms { NewClientDialog }
import ./layout { Pager, Shell }
import ./meter { Meter, at_least_zero, room_label }
import ../../src/studio

const columns = [
  data_table.column("name", "Client", cell_class: "wrap"),
  data_table.column("held_count", "On hold"),
  data_table.column("unpaid", "Unpaid"),
  data_table.column("account.limit", "Limit"),
  data_table.column("room", "Room left", width: 280),
]

view ClientsScreen() at "/clients" in Shell {
  live studio = await Server.studio.current()
  live listed = await Server.clients.list()
  live table = data_table.table(@listed, client => client.id, columns, default_sort: "name")
  var is_adding = false

  <title>"Clients"</title>
  <main class="flow">
    <header>
      <hgroup>
        <h1>"Clients"</h1><p>"How much unpaid work each has, against their limit."</p>
      </hgroup>
      if @studio.allowed.has(:plan) {
        <button class="primary" on.click={@is_adding = true}>
          <Icon name={icons.plus}/>"Add client"
        </button>
      }
    </header>
    if not @listed.is_empty() {
      <ClientStats listed={@listed} currency={@studio.currency}/>
      <div class="row"><data_table.Search table={@table}/></div>
    }
    <div class="card ledger">
      <data_table.Table table={@table} label="Clients" empty="There are no clients yet.">
        view cell(client, field) {
          <ClientCell client={client} field={field} currency={@studio.currency}/>
        }
      </data_table.Table>
      <Pager table={@table}/>
    </div>
  </main>
  if @is_adding {
    <NewClientDialog currency={@studio.currency} on.close={@is_adding = false}/>
  }
}

// One client's credit doesn't cover another's debt, so the two are added up apart.
view ClientStats(listed: List<ListedClient>, currency: Currency) {
  <dl class="stats">
    <div>
      <dt>"Unpaid work"</dt>
      <dd>{currency.format(listed.sum(client => at_least_zero(client.unpaid)))}</dd>
    </div>
    <div>
      <dt>"Paid ahead"</dt>
      <dd>{currency.format(listed.sum(client => at_least_zero(-client.unpaid)))}</dd>
    </div>
    <div>
      <dt>"Clients over their limit"</dt><dd>"{listed.count(client => client.room < 0)}"</dd>
    </div>
  </dl>
}

view ClientCell(client: ListedClient, field: Str, currency: Currency) {
  match field {
    "name" => <a class="row-link" href="/clients/{client.id}"><b>{client.name}</b></a>
    "held_count" => if client.held_count > 0 {
      <span class="badge danger">{client.held_count.with_noun("stage", "stages")}</span>
    } else {
      <span class="muted">"None"</span>
    }
    "unpaid" => "{currency.format(client.unpaid)}"
    "account.limit" => "{currency.format(client.account.limit)}"
    else => <div class="two-lines room">
      <Meter account={client.account} currency={currency}/>
      <small>{room_label(client.room, currency)}</small>
    </div>
  }
}
