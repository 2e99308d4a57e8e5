// A table of payments, for all clients or for one, with the buttons that correct them.
import icons { Icon }
import locale
import extra/data_table
import widgets/menus { Menu, MenuItem }
import ../../src/payments { PaymentRow }
import ../../src/studio { Studio }
import ./layout { Pager }
import ./open_row { open_row }
import ./payment_forms { CorrectPaymentDialog, VoidPaymentDialog }

pub view PaymentsTable(payments: List<PaymentRow>, studio: Studio, shows_client: Bool) {
  live columns = [
    data_table.column("receipt.received_on", "Received"),
    data_table.column("client", "Client", hidden: not shows_client, cell_class: "wrap"),
    data_table.column("receipt.reference", "Reference", cell_class: "wrap"),
    data_table.column("recorded_by", "Recorded by"),
    data_table.column("receipt.amount", "Amount"),
    data_table.actions_column("Actions"),
  ]
  live table =
    data_table.table(payments, row => row.id, @columns, default_sort: "-receipt.received_on")
  live total = @table.matching_rows().filter(row => not row.is_void).sum(row => row.receipt.amount)
  live changeable = payments.filter(row => not row.is_void)
  live correcting = open_row(@changeable, row => row.id)
  live voiding = open_row(@changeable, row => row.id)

  if not payments.is_empty() {
    <div class="row">
      <data_table.Search table={@table}/>
      <p class="end total">"Total " <b>{studio.currency.format(@total)}</b></p>
    </div>
  }
  <div class="card ledger">
    <data_table.Table table={@table} label="Payments" empty="No payments have been recorded yet.">
      view cell(row, field) {
        <PaymentCell
          row={row}
          field={field}
          studio={studio}
          on.correct={@correcting.open(row.id)}
          on.void={@voiding.open(row.id)}
        />
      }
    </data_table.Table>
    <Pager table={@table}/>
  </div>
  if @correcting.row is some(row) {
    <CorrectPaymentDialog row={row} currency={studio.currency} on.close={@correcting.close()}/>
  }
  if @voiding.row is some(row) {
    <VoidPaymentDialog row={row} currency={studio.currency} on.close={@voiding.close()}/>
  }
}

view PaymentCell(row: PaymentRow, field: Str, studio: Studio, on.correct, on.void) {
  live amount = studio.currency.format(row.receipt.amount)

  match field {
    "receipt.received_on" => "{locale.date(row.receipt.received_on)}"
    "client" => <a href="/clients/{row.client_id}">{row.client}</a>
    "receipt.reference" => "{row.receipt.reference}"
    "recorded_by" => "{row.recorded_by}"
    "receipt.amount" => if row.is_void {
      <span class="badge danger">"Void"</span>" "<del>{@amount}</del>
    } else {
      "{@amount}"
    }
    else => if studio.allowed.has(:record) and not row.is_void {
      <Menu class="ghost icon small" aria-label="Change {@amount} from {row.client}">
        view label() { <Icon name={icons.ellipsis}/> }
        <MenuItem on.click={on.correct()}>"Correct"</MenuItem>
        <MenuItem on.click={on.void()}>"Void"</MenuItem>
      </Menu>
    }
  }
}
