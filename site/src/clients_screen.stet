// The list of clients.
import fields
import icons { Icon }
import extra/data_table
import ../../share/money { Currency, at_least_zero }
import ../../src/clients { ListedClient }
import ./client_forms { NewClientDialog }
import ./layout { Pager, Shell }
import ./meter { Meter, room_label }
import ../../src/studio

// The table searches fields, so this has one for what each figure's cell says.
data Line { client: ListedClient, holds: Text, unpaid: Text, limit: Text, room: Text }

Line is fields.Fields

fn Line.new(client: ListedClient, currency: Currency) -> Line {
  Line {
    client,
    holds: if client.held_count > 0 {
      client.held_count.with_noun("stage", "stages")
    } else {
      "None"
    },
    unpaid: currency.format(client.unpaid),
    limit: currency.format(client.account.limit),
    room: room_label(client.room, currency),
  }
}

const columns = [
  data_table.column("client.name", "Client", cell_class: "wrap"),
  data_table.column("client.held_count", "On hold", also_shows: ["holds"]),
  data_table.column("client.unpaid", "Unpaid", also_shows: ["unpaid"]),
  data_table.column("client.account.limit", "Limit", also_shows: ["limit"]),
  data_table.column("client.room", "Room left", width: 280, also_shows: ["room"]),
]

view ClientsScreen() at "/clients" in Shell {
  live studio = await Server.studio.current()
  live listed = await Server.clients.list()
  live lines = @listed.map(client => Line(client, @studio.currency))
  live table =
    data_table.table(@lines, line => line.client.id, columns, default_sort: "client.name")
  var is_adding = false

  <title>"Clients"</title>
  <main class="flow">
    <header>
      <hgroup>
        <h1>"Clients"</h1><p>"How much unpaid work each has, against their limit."</p>
      </hgroup>
      if @studio.allowed.has(:plan) {
        <button class="primary" on.click={@is_adding = true}>
          <Icon name={icons.plus}/>"Add client"
        </button>
      }
    </header>
    if not @listed.is_empty() {
      <ClientStats listed={@listed} currency={@studio.currency}/>
      <div class="row"><data_table.Search table={@table}/></div>
    }
    <div class="card ledger">
      <data_table.Table table={@table} label="Clients" empty="There are no clients yet.">
        view cell(line, field) {
          <ClientCell line={line} field={field} currency={@studio.currency}/>
        }
      </data_table.Table>
      <Pager table={@table}/>
    </div>
  </main>
  if @is_adding {
    <NewClientDialog currency={@studio.currency} on.close={@is_adding = false}/>
  }
}

// One client's credit doesn't cover another's debt, so the two are added up apart.
view ClientStats(listed: List<ListedClient>, currency: Currency) {
  <dl class="stats">
    <div>
      <dt>"Unpaid work"</dt>
      <dd>{currency.format(listed.sum(client => at_least_zero(client.unpaid)))}</dd>
    </div>
    <div>
      <dt>"Paid ahead"</dt>
      <dd>{currency.format(listed.sum(client => at_least_zero(-client.unpaid)))}</dd>
    </div>
    <div>
      <dt>"Clients over their limit"</dt><dd>"{listed.count(client => client.room < 0)}"</dd>
    </div>
  </dl>
}

view ClientCell(line: Line, field: Str, currency: Currency) {
  live client = line.client

  match field {
    "client.name" => <a class="row-link" href="/clients/{@client.id}"><b>{@client.name}</b></a>
    "client.held_count" => <span
      class={if @client.held_count > 0 { "badge danger" } else { "muted" }}
    >
      {line.holds}
    </span>
    "client.unpaid" => "{line.unpaid}"
    "client.account.limit" => "{line.limit}"
    else => <div class="two-lines room">
      <Meter account={@client.account} currency={currency}/>
      <small>{line.room}</small>
    </div>
  }
}
