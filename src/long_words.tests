// Every title, name and reference here is as long as it may be, with no space to break at. These
// tests need a layout, so they run in Chromium.
import calls { Edit }
import test_tabs { BrowserTab, css }
import server/scenarios { TestClient }
import ./account { signed_in }
import ./helpers {
  add_client, add_commission, deliver_stage, move_last_payment, override_hold, pay, planned,
}
import ./main { play }
import ./people { invited }

with scenarios, test_tabs

const title = "W".repeat(120)
const name = "W".repeat(100)

// Returns the illustrator, the bookkeeper and the client, who has a stage in each lane, and a
// payment that was moved from another.
fn wordy_studio() -> (TestClient, TestClient, Text) {
  (ida, (bea, _)) = (signed_in("ida"), invited("bea", :bookkeeper, called: name))
  _ = ida.send(Server.account.rename(Edit.of("Illustrator", "M".repeat(100))))
  client_id = add_client(ida, name, 100)
  plan = [planned(title, 5000), planned("M".repeat(120), 200), planned("O".repeat(120), 1)]
  add_commission(ida, client_id, "Q".repeat(120), plan)
  override_hold(ida, "M".repeat(120), "W".repeat(300))
  _ = pay(bea, add_client(ida, "N".repeat(100), 0), 1000, name)
  _ = move_last_payment(bea, client_id, "W".repeat(300))
  (ida, bea, client_id)
}

test "a long title leaves the smallest payment in view" {
  set_time_limit(2m)
  play(() => {
    needed = wordy_studio().1.open_tab("/chase").bounding_box(css(".needed"))
    expect needed.x + needed.width <= 1280.0
  })
}

// The window, and each kind of box that has words in it or could scroll. On a phone, a row's menu
// button overhangs its cell by design.
const boxes: List<Text> = [
  "html", "header", "main", ".card", ":has(> table)", "td:not(:has(button))", "li", "dialog",
]

fn overflowing(tab: BrowserTab) -> List<Text> {
  boxes.filter(box => tab.count(css(box)) > 0 and tab.overflows_horizontally(css(box)))
}

test "no screen scrolls sideways or cuts anything off, on a laptop or a phone" {
  set_time_limit(5m)
  play(() => {
    (ida, bea, id) = wordy_studio()
    addresses: List<Text> = [
      "/queue", "/chase", "/coming-up", "/clients", "/payments", "/studio", "/account",
      "/clients/{id}", "/clients/{id}?show=payments", "/clients/{id}?show=history",
      "/clients/{id}?show=schedule",
    ]
    var too_wide = List<Text>()
    tab = each(ida, bea).open_tab("/queue")
    for address in addresses {
      tab.visit(address)
      for width in [1280, 390] {
        tab.resize(width, 800)
        for box in overflowing(tab) { too_wide.push("{box} on {address} at {width}") }
      }
    }

    expect too_wide == []
  })
}

test "no dialog that quotes a title, a name or a reference cuts anything off" {
  set_time_limit(5m)
  play(() => {
    (ida, _, id) = wordy_studio()
    changing = "Change $1,000.00 from {name}"
    dialogs: List<(Text, List<Text>)> = [
      ("/queue", ["New commission"]),
      ("/clients/{id}", ["New commission"]),
      ("/clients/{id}?show=schedule", ["Draft a message"]),
      ("/queue", ["Start {title} anyway"]),
      ("/chase", ["Write a reminder for {title}"]),
      ("/payments", [changing, "Correct"]),
      ("/payments", [changing, "Void"]),
      ("/payments", [changing, "Move to another client"]),
      ("/studio", ["Change bea@example.com", "Rename"]),
      ("/chase", ["Record a payment for {title}"]),
    ]
    tab = ida.open_tab("/queue")
    tab.resize(each(1280, 390), 800)
    for (address, buttons) in dialogs {
      tab.visit(address)
      for button in buttons { tab.click(button) }
      expect (buttons, overflowing(tab)) == (buttons, [])
    }

    tab.type("Amount", "1000")
    for payer in [name, "N".repeat(100)] {
      tab.type("Client", payer)
      tab.click("Save payment")
      expect tab.is_visible("It's separate") and overflowing(tab) == []
      tab.click("Go back")
    }
  })
}

test "a schedule of the largest fees, with planned starts, isn't cut off wherever it's shown" {
  set_time_limit(5m)
  play(() => {
    (ida, _, id) = wordy_studio()
    largest = planned("K".repeat(120), 999_999_999.99, "2028-09-30", start: "2028-09-28")
    add_commission(ida, id, title, List.filled(12, largest))
    add_commission(ida, id, title, [planned("Poster", 999_999_999.99, "2026-09-30")])
    override_hold(ida, "Poster")
    deliver_stage(ida, "Poster")
    tab = ida.open_tab("/queue")
    tab.resize(each(1280, 390), 800)
    addresses: List<Text> = ["/chase", "/coming-up", "/clients/{id}?show=schedule"]
    for address in addresses {
      tab.visit(address)
      expect (address, overflowing(tab)) == (address, [])
    }

    line_height = tab.bounding_box(css(".balance .number")).height
    expect tab.bounding_boxes(css(".payment")).all(box => box.height <= line_height)
    tab.click("New commission")
    expect tab.count(css("dialog .schedule .finished")) == 1 and overflowing(tab) == []
  })
}

test "on a tablet, the top bar has room for every link" {
  set_time_limit(2m)
  play(() => {
    tab = wordy_studio().0.open_tab("/coming-up")
    for width in [769, 864, 1056, 1152] {
      tab.resize(width, 800)
      last_link = tab.bounding_box(css("header nav a:last-child"))
      expect (width, last_link.x + last_link.width <= tab.bounding_box(css(".me")).x)
        == (width, true)
      expect not tab.overflows_horizontally(css(".shell > header"))
    }
  })
}
