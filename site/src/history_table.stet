// A client's history, newest first.
import locale
import extra/data_table
import ../../src/history { HistoryRow }
import ./layout { Pager }

const columns = [
  data_table.column("what", "What happened", sortable: false, cell_class: "wrap"),
  data_table.column("who", "Who", sortable: false, cell_class: "wrap"),
  data_table.column("at", "When", sortable: false),
]

pub view HistoryTable(entries: List<HistoryRow>) {
  live table = data_table.table(entries, entry => entry.id, columns)

  <div class="card ledger">
    <data_table.Table table={@table} label="History">
      view cell(entry, field) {
        match field {
          "what" => <div class="two-lines">
            if entry.is_override { <span class="badge warning">"Override"</span>" " }
            {entry.what}
            if not entry.reason.is_blank() { <small>"“{entry.reason}”"</small> }
          </div>
          "who" => "{entry.who}"
          else => "{locale.date_time(entry.at)}"
        }
      }
    </data_table.Table>
    <Pager table={@table}/>
  </div>
}
