// Every title, name and reference here is as long as it may be, with no space to break at. These
// tests need a layout, so they run in Chromium.
import calls { Edit }
import test_tabs { BrowserTab, css }
import server/scenarios { TestClient }
import ./account { signed_in }
import ./helpers { add_client, add_commission, override_hold, pay, planned }
import ./main { play }
import ./people { invited }

with scenarios, test_tabs

const title = "W".repeat(120)
const name = "W".repeat(100)

// Returns the illustrator, the bookkeeper and the client, who has a stage in each lane.
fn wordy_studio() -> (TestClient, TestClient, Text) {
  (ida, (bea, _)) = (signed_in("ida"), invited("bea", :bookkeeper, called: name))
  _ = ida.send(Server.account.rename(Edit.of("Illustrator", "M".repeat(100))))
  client_id = add_client(ida, name, 100)
  plan = [planned(title, 5000), planned("M".repeat(120), 200), planned("O".repeat(120), 1)]
  add_commission(ida, client_id, "Q".repeat(120), plan)
  override_hold(ida, "M".repeat(120), "W".repeat(300))
  _ = pay(bea, client_id, 1000, name)
  (ida, bea, client_id)
}

test "a long title leaves the smallest payment in view" {
  set_time_limit(2m)
  play(() => {
    needed = wordy_studio().1.open_tab("/chase").bounding_box(css(".needed"))
    expect needed.x + needed.width <= 1280.0
  })
}
