// Every dialog that has a form or a message in it, and how to open it in `busy_studio`.
import test_tabs { BrowserTab }
import ./sample { Sample }

// `clicks` opens the form, with a comma between its buttons. Most are about Larkspur Press.
pub table Form     | screen: Str  | clicks: Str                                        | field: Str {
  queued_stage     | "/queue"     | "More for Cover art, Edit"                         | "Stage"
  override         | "/queue"     | "Start Interior spreads anyway"                    | "Why (optional)"
  commission       | "/queue"     | "New commission"                                   | "Title"
  reminder         | "/chase"     | "Write a reminder for Interior spreads"            | "Message"
  chase_payment    | "/chase"     | "Record a payment for Cover art"                   | "Reference (optional)"
  upcoming_payment | "/coming-up" | "Record payment from Larkspur Press for Cover art" | "Reference (optional)"
  payment          | "/payments"  | "Record payment"                                   | "Reference (optional)"
  client_payment   | "client"     | "Record payment"                                   | "Reference (optional)"
  correction       | "/payments"  | "Change $900.00 from Larkspur Press, Correct"      | "Reference (optional)"
  voiding          | "/payments"  | "Change $900.00 from Larkspur Press, Void"         | "Why (optional)"
  moving           | "/payments"  | "Change $900.00 from Larkspur Press, Move to another client" | "Why (optional)"
  new_client       | "/clients"   | "Add client"                                       | "Name"
  client           | "client"     | "Edit client"                                      | "Name"
  listed_stage     | "client"     | "More for Cover art, Edit"                         | "Stage"
  new_stage        | "client"     | "Add a stage to The Fox Who Kept Bees"             | "Stage"
  title            | "client"     | "More for The Fox Who Kept Bees, Rename"           | "Title"
  schedule         | "client"     | "Schedule, Draft a message"                        | "Message"
  person           | "/studio"    | "Change bea@example.com, Rename"                   | "Name"
}

pub fn Form.address(self, sample: Sample) -> Text {
  if @screen == "client" { "/clients/{sample.larkspur}" } else { Text(@screen) }
}

pub fn Form.open(self, sample: Sample) -> BrowserTab {
  tab = sample.ida.open_tab(@address(sample))
  @open_in(tab)
  tab
}

pub fn Form.open_in(self, tab: BrowserTab) {
  for button in @clicks.split_text(", ") { tab.click(button) }
}
