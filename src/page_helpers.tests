// Shorthand for scenes that go through the page.
import test_tabs { BrowserTab, css }
import server/scenarios { TestClient }

// The cells in a column of a table, or a part of each. It leaves out the rows that end a schedule.
pub fn column(tab: BrowserTab, number: Int, part: Str = "") -> List<Text> {
  tab.texts(css("tbody tr:not(.finished, .balance) td:nth-child({number}) {part}"))
}

// Fills in a stage of a new commission. With no `title`, it keeps the one that it has.
pub fn type_stage(tab: BrowserTab, number: Int, fee: Str, due: Str, title: Str? = none) {
  row = "fieldset[aria-label='Stage {number}']"
  if title is some(text) { tab.type(css("{row} > :first-child input"), text) }
  tab.type(css("{row} input[inputmode=decimal]"), fee)
  tab.type(css("{row} input[type=date][required]"), due)
}

// Opens a client's page and fills in a payment, but doesn't save it.
pub fn type_payment(
  person: TestClient,
  client_id: Str,
  amount: Str,
  reference: Str,
  date: Str,
) -> BrowserTab {
  tab = person.open_tab("/clients/{client_id}")
  tab.click("Record payment")
  tab.type("Amount", amount)
  tab.type("Received on", date)
  tab.type("Reference (optional)", reference)
  tab
}

// Opens the form that moves a listed payment, such as "$500.00 from Fox", and chooses a client.
pub fn type_move(
  person: TestClient,
  payment: Str,
  client: Str,
  address: Str = "/payments",
) -> BrowserTab {
  tab = person.open_tab(address)
  tab.click("Change {payment}")
  tab.click("Move to another client")
  tab.type("Client", client)
  tab
}

// Clicks just outside the dialog that's open. That needs a layout, so the test runs in Chromium.
pub fn click_outside(tab: BrowserTab, dialog: Str = "dialog") {
  tab.point_at(css(dialog), -8.0, 40.0)
  tab.pointer_down()
  tab.pointer_up()
}
