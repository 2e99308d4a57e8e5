// A table of payments, for all clients or for one, with the buttons that correct them.
import fields
import icons { Icon }
import locale
import extra/data_table
import widgets/menus { Menu, MenuItem }
import ../../share/money { Currency }
import ../../src/payments { PaymentRow }
import ../../src/studio { Studio }
import ./layout { Pager }
import ./open_row { open_row }
import ./payment_forms { CorrectPaymentDialog, MovePaymentDialog, VoidPaymentDialog }

// The table searches fields, so this has one for what the amount's cell says.
data Line { row: PaymentRow, shown_amount: Text }

Line is fields.Fields

fn Line.new(row: PaymentRow, currency: Currency) -> Line {
  amount = currency.format(row.receipt.amount)
  Line { row, shown_amount: if row.is_void { "{void_label(row)} {amount}" } else { amount } }
}

fn void_label(row: PaymentRow) -> Text {
  if row.moved_to is some(name) { "Moved to {name}" } else { "Void" }
}

pub view PaymentsTable(payments: List<PaymentRow>, studio: Studio, shows_client: Bool) {
  live columns = [
    data_table.column("row.receipt.received_on", "Received"),
    data_table.column("row.client", "Client", hidden: not shows_client, cell_class: "wrap"),
    data_table.column("row.receipt.reference", "Reference", cell_class: "wrap"),
    data_table.column("row.recorded_by", "Recorded by", cell_class: "wrap"),
    data_table.column("row.receipt.amount", "Amount", also_shows: ["shown_amount"]),
    data_table.actions_column("Actions"),
  ]
  live lines = payments.map(row => Line(row, studio.currency))
  live table = data_table.table(
    @lines,
    line => line.row.id,
    @columns,
    default_sort: "-row.receipt.received_on",
  )
  live total =
    @table.matching_rows().filter(line => not line.row.is_void).sum(line => line.row.receipt.amount)
  live changeable = payments.filter(row => not row.is_void)
  live correcting = open_row(@changeable, row => row.id)
  live voiding = open_row(@changeable, row => row.id)
  live moving = open_row(@changeable, row => row.id)

  if not payments.is_empty() {
    <div class="row">
      <data_table.Search table={@table}/>
      <p class="end total">"Total " <b>{studio.currency.format(@total)}</b></p>
    </div>
  }
  <div class="card ledger">
    <data_table.Table table={@table} label="Payments" empty="No payments have been recorded yet.">
      view cell(line, field) {
        <PaymentCell
          row={line.row}
          field={field}
          studio={studio}
          on.correct={@correcting.open(line.row.id)}
          on.void={@voiding.open(line.row.id)}
          on.move={@moving.open(line.row.id)}
        />
      }
    </data_table.Table>
    <Pager table={@table}/>
  </div>
  if @correcting.row is some(row) {
    <CorrectPaymentDialog row={row} currency={studio.currency} on.close={@correcting.close()}/>
  }
  if @voiding.row is some(row) {
    <VoidPaymentDialog row={row} currency={studio.currency} on.close={@voiding.close()}/>
  }
  if @moving.row is some(row) {
    <MovePaymentDialog row={row} currency={studio.currency} on.close={@moving.close()}/>
  }
}

view PaymentCell(row: PaymentRow, field: Str, studio: Studio, on.correct, on.void, on.move) {
  live amount = studio.currency.format(row.receipt.amount)

  match field {
    "row.receipt.received_on" => "{locale.date(row.receipt.received_on)}"
    "row.client" => <a href="/clients/{row.client_id}">{row.client}</a>
    "row.receipt.reference" => "{row.receipt.reference}"
    "row.recorded_by" => "{row.recorded_by}"
    "row.receipt.amount" => if row.moved_to is not none {
      <span class="moved"><span class="badge">{void_label(row)}</span>" "<del>{@amount}</del></span>
    } else if row.is_void {
      <span class="badge danger">{void_label(row)}</span>" "<del>{@amount}</del>
    } else {
      "{@amount}"
    }
    else => if studio.allowed.has(:record) and not row.is_void {
      <Menu class="ghost icon small" aria-label="Change {@amount} from {row.client}">
        view label() { <Icon name={icons.ellipsis}/> }
        <MenuItem on.click={on.correct()}>"Correct"</MenuItem>
        <MenuItem on.click={on.void()}>"Void"</MenuItem>
        <MenuItem on.click={on.move()}>"Move to another client"</MenuItem>
      </Menu>
    }
  }
}
