import test_tabs { css }
import server/scenarios { wait }
import ./helpers { move_last_payment, pay, void_last_payment }
import ./main { play }
import ./sample { busy_studio }

test "a search for what any cell says finds its row" with scenarios, test_tabs {
  set_time_limit(2m)
  play(() => {
    sample = busy_studio()
    _ = pay(sample.ida, sample.larkspur, 12345.6, "Check 12")
    _ = move_last_payment(sample.bea, sample.tidewater)
    void_last_payment(sample.bea)
    tab = sample.bea.open_tab(each("/payments", "/clients"))
    rows = tab.texts(css("tbody tr"))
    cells = List.filled_by(rows.size, i => tab.texts(css("tbody tr:nth-child({i + 1}) td")))
    expect rows.size >= 3
    for i, row in rows {
      for shown in cells[i] {
        tab.type("Search", shown)
        wait(2s)
        expect (shown, tab.texts(css("tbody tr")).has(row)) == (shown, true)
      }
    }
  })
}
