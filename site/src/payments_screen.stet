// Every payment that has been recorded.
import icons { Icon }
import ../../src/clients
import ../../src/payments
import ../../src/studio
import ./layout { Shell }
import ./payment_forms { RecordPaymentDialog }
import ./payments_table { PaymentsTable }

view PaymentsScreen() at "/payments" in Shell {
  live studio = await Server.studio.current()
  live recorded = await Server.payments.list(none)
  live clients = await Server.clients.list()
  var is_recording = false

  <title>"Payments"</title>
  <main class="flow">
    <header>
      <hgroup><h1>"Payments"</h1><p>"Money received, from every client."</p></hgroup>
      if not @recorded.is_empty() {
        <a class="button ghost" href="/payments.csv" rel="external" download="payments.csv">
          <Icon name={icons.download}/>"Download CSV"
        </a>
      }
      if @studio.allowed.has(:record) and not @clients.is_empty() {
        <button class="primary" on.click={@is_recording = true}>
          <Icon name={icons.plus}/>"Record payment"
        </button>
      }
    </header>
    <PaymentsTable payments={@recorded} studio={@studio} shows_client={true}/>
  </main>
  if @is_recording {
    <RecordPaymentDialog currency={@studio.currency} on.close={@is_recording = false}/>
  }
}
