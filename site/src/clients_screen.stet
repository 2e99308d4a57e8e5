// The list of clients.
import icons { Icon }
import extra/data_table
import ../../src/clients { ListedClient }
import ./client_forms { NewClientDialog }
import ./layout { Shell }
import ../../src/studio

const columns = [data_table.column("name", "Client"), data_table.column("limit", "Limit")]

view ClientsScreen() at "/clients" in Shell {
  live studio = await Server.studio.current()
  live listed = await Server.clients.list()
  live table = data_table.table(@listed, client => client.id, columns, default_sort: "name")
  var is_adding = false

  <title>"Clients"</title>
  <main class="flow">
    <header>
      <hgroup>
        <h1>"Clients"</h1><p>"How much unpaid work each has, against their limit."</p>
      </hgroup>
      if @studio.allowed.has(:plan) {
        <button class="primary" on.click={@is_adding = true}>
          <Icon name={icons.plus}/>"Add client"
        </button>
      }
    </header>
    <data_table.Table table={@table} label="Clients" empty="There are no clients yet.">
      view cell(client, field) {
        match field {
          "name" => <a class="row-link" href="/clients/{client.id}">{client.name}</a>
          else => "{@studio.currency.format(client.limit)}"
        }
      }
    </data_table.Table>
    <data_table.Footer table={@table}/>
  </main>
  if @is_adding {
    <NewClientDialog currency={@studio.currency} on.close={@is_adding = false}/>
  }
}
