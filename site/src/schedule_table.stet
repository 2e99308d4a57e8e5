// A client's schedule: a row for each waiting stage, the finished commissions' lines, and then
// the balance.
import locale
import extra/data_table
import ../../share/money { Currency }
import ../../share/schedule { FinishedLine, Row, Schedule }
import ./layout { Pager }

// Each row supposes those above it, so they can't be sorted.
const columns = [
  data_table.column("stage.title", "Stage", sortable: false, cell_class: "wrap"),
  data_table.column("date", "Date", has_data: false),
  data_table.column("payment", "Payment", sortable: false),
  data_table.column("running_total", "Running total", sortable: false),
]

pub view ScheduleTable(schedule: Schedule, currency: Currency) {
  live table = data_table.table(schedule.rows, row => row.stage.id, columns)
  live lines = schedule.finished_lines()

  <div class="card ledger schedule">
    <data_table.Table table={@table} label="Schedule" empty="No stages are waiting.">
      view body() {
        <data_table.Rows table={@table}>
          view row(index, row) {
            <data_table.TableRow table={@table} index={index} row={row}>
              view cell(record, field) {
                <ScheduleCell row={record} field={field} currency={currency}/>
              }
            </data_table.TableRow>
          }
        </data_table.Rows>
        for line in @lines key line.commission.id { <FinishedRow line={line} currency={currency}/> }
        <BalanceRow schedule={schedule} currency={currency}/>
      }
    </data_table.Table>
    <Pager table={@table}/>
  </div>
}

// These two kinds of row end each page of the table, and aren't part of the running total.
view FinishedRow(line: FinishedLine, currency: Currency) {
  <tr class="finished">
    <td class="wrap">
      <div class="two-lines"><b>{line.commission.title}</b><small>"Finished"</small></div>
    </td>
    <td>{locale.date(line.commission.date)}</td>
    <td class="numeric"><span class="number payment">{currency.format(line.amount)}</span></td>
    <td></td>
  </tr>
}

view BalanceRow(schedule: Schedule, currency: Currency) {
  <tr class="balance">
    <td>
      <b>
        if schedule.balance < 0 { "Credit" } else { "Balance" }
      </b>
    </td>
    <td>
      if schedule.balance_date is some(day) { <span>{locale.date(day)}</span> }
    </td>
    <td class="numeric"><b class="number">{currency.format(schedule.balance.abs())}</b></td>
    <td></td>
  </tr>
}

view ScheduleCell(row: Row, field: Str, currency: Currency) {
  match field {
    "stage.title" => <div class="two-lines">
      <b>{row.stage.title}</b><small>{row.stage.commission}</small>
    </div>
    "date" => <div class="two-lines">
      <span>{locale.date(row.stage.date())}</span>
      <small>
        if row.stage.planned_start is none { "Due date" } else { "Planned start" }
      </small>
    </div>
    "payment" => <span class={if row.payment > 0 { "payment" } else { "muted" }}>
      {currency.format(row.payment)}
    </span>
    else => "{currency.format(row.running_total)}"
  }
}
