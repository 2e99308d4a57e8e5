// Every client's scheduled payments and balances: those that are overdue, and then each month's.
import icons { Icon }
import locale
import time
import extra/data_table
import ../../share/money { Money }
import ../../src/schedules { Upcoming }
import ../../src/studio { Studio }
import ./dates
import ./layout { Pager, Shell }
import ./payment_forms { RecordPaymentDialog }

// `month` is none for the rows that are overdue.
data Group { month: time.YearMonth?, rows: List<Upcoming> }

fn Group.label(self) -> Text {
  @month.map(month => locale.date(month.first_day(), :month_and_year)) else "Overdue"
}

// The rows come in order of date, so each group's are next to each other.
fn grouped(rows: [Upcoming], today: time.Date) -> List<Group> {
  var groups = List<Group>()
  for row in rows {
    date = row.installment.date
    month: time.YearMonth? = if date < today { none } else { date.year_month() }
    if groups.is_empty() or groups[groups.size - 1].month != month {
      groups.push(Group { month, rows: [] })
    }

    groups[groups.size - 1].rows.push(row)
  }

  groups
}

fn total(rows: [Upcoming]) -> Money { rows.sum(row => row.installment.amount) }

view ComingUpScreen() at "/coming-up" in Shell {
  live studio = await Server.studio.current()
  live upcoming = await Server.schedules.coming_up()
  live groups = grouped(@upcoming, dates.today)

  // This is kept here since the payment takes its row away.
  var paying: Upcoming? = none

  <title>"Coming up"</title>
  <main class="flow">
    <header>
      <hgroup>
        <h1>"Coming up"</h1><p>"The payments and balances in every client's schedule."</p>
      </hgroup>
      if not @upcoming.is_empty() {
        <p class="whole">
          "Total " <b class="number">{@studio.currency.format(total(@upcoming))}</b>
        </p>
      }
    </header>
    for group in @groups key group.label() {
      <GroupTable group={group} studio={@studio} on.pay={@paying = value}/>
    }
    if @upcoming.is_empty() {
      <p class="empty"><Icon name={icons.calendar_check}/>"No client has anything left to pay."</p>
    } else {
      <p class="hint">
        "A payment is credited to its client, and not to one row, so it may lower another of theirs first."
      </p>
    }
  </main>
  if @paying is some(row) {
    <RecordPaymentDialog
      currency={@studio.currency}
      client_id={row.client_id}
      amount={row.installment.amount}
      on.close={@paying = none}
    />
  }
}

const columns = [
  data_table.column("client", "Client", sortable: false, cell_class: "wrap"),
  data_table.column("purpose", "For", cell_class: "wrap", has_data: false),
  data_table.column("installment.date", "Date", sortable: false),
  data_table.column("installment.amount", "Amount", sortable: false),
  data_table.Column { ..data_table.actions_column("Actions"), width: none },
]

// What a row is for.
data Subject { id: Text, title: Text, detail: Text? }

fn Subject.new(row: Upcoming) -> Subject {
  match row.installment.purpose {
    :stage(it) => Subject { id: it.id, title: it.title, detail: it.commission }
    :finished(it) => Subject { id: it.id, title: it.title, detail: "Finished" }
    :balance => Subject { id: row.client_id, title: "Balance", detail: none }
  }
}

view GroupTable(group: Group, studio: Studio, on.pay: Upcoming) {
  live table = data_table.table(group.rows, row => Subject(row).id, columns)

  <div class="group" class.overdue={group.month is none}>
    <header>
      <h2>{group.label()}</h2><b class="number">{studio.currency.format(total(group.rows))}</b>
    </header>
    <div class="card ledger">
      <data_table.Table table={@table} label={group.label()}>
        view cell(row, field) {
          <UpcomingCell row={row} field={field} studio={studio} on.pay={on.pay(row)}/>
        }
      </data_table.Table>
      <Pager table={@table}/>
    </div>
  </div>
}

view UpcomingCell(row: Upcoming, field: Str, studio: Studio, on.pay) {
  live subject = Subject(row)

  match field {
    "client" => <a href="/clients/{row.client_id}?show=schedule">{row.client}</a>
    "purpose" => <div class="two-lines">
      <span>{@subject.title}</span>
      if @subject.detail is some(detail) { <small>{detail}</small> }
    </div>
    "installment.date" => "{locale.date(row.installment.date)}"
    "installment.amount" => <b>{studio.currency.format(row.installment.amount)}</b>
    else => <div class="actions">
      if studio.allowed.has(:record) {
        <button
          class="small"
          aria-label="Record payment from {row.client} for {@subject.title}"
          on.click={on.pay()}
        >
          "Record payment"
        </button>
      }
    </div>
  }
}
