// The dialogs that add and edit a client, and a field for choosing one.
import editing { Draft }
import locale
import router
import ../../share/money { Currency }
import ../../src/clients { ClientDetails, ClientPage, ListedClient }
import ./form_dialog { FormDialog }
import ./layout { DialogButtons, Field, MoneyField }

pub view NewClientDialog(currency: Currency, on.close) {
  var draft = Draft<ClientDetails>.blank()

  <FormDialog label="New client" on.close={on.close()}>
    <form
      edits={edit @draft}
      key={1}
      on.submit={
        id = await Server.clients.add(form)
        router.push("/clients/{id}")
      }
    >
      <h2>"New client"</h2>
      <ClientFields client={edit @draft} currency={currency}/>
      <DialogButtons save="Save client" on.cancel={on.close()}/>
    </form>
  </FormDialog>
}

pub view EditClientDialog(client: ClientPage, currency: Currency, on.close) {
  var draft = Draft.of(client.details)

  <FormDialog label="Edit client" on.close={on.close()}>
    <form
      edits={edit @draft}
      key={client.id}
      on.submit={
        await Server.clients.update(client.id, form)
        on.close()
      }
    >
      <h2>"Edit client"</h2>
      <ClientFields client={edit @draft} currency={currency}/>
      <DialogButtons save="Save client" on.cancel={on.close()}/>
    </form>
  </FormDialog>
}

view ClientFields(edit client: Draft<ClientDetails>, currency: Currency) {
  <Field label="Name" value={edit @client.name} required autocomplete="off"/>
  <Field label="Email for reminders (optional)" type="email" value={edit @client.email}/>
  <MoneyField label="Limit" currency={currency} value={edit @client.limit}/>
  <p class="hint">
    "The most unpaid work that you'll risk for them. With 0, they pay for each stage before it starts."
  </p>
}

// It offers every client but `except_id`.
pub view ClientSelect(except_id: Str = "", ...select) {
  live listed = Server.clients.list()

  <div>
    <label>
      "Client"
      if @listed is some(loaded) {
        <select required ...>
          <option value="">"Choose a client"</option>
          for client in by_name(loaded) if client.id != except_id {
            <option value={client.id}>{client.name}</option>
          }
        </select>
      } else {
        <select disabled><option>"Loading…"</option></select>
      }
    </label>
  </div>
}

fn by_name(take listed: List<ListedClient>) -> List<ListedClient> {
  locale.sort_by(edit listed, client => client.name)
  listed
}
