import test_tabs { css }
import server/scenarios
import ./account { signed_in }
import ./main { play }
import ./people { invited }

with scenarios

test "the illustrator adds a client, but not the same one twice" with test_tabs {
  play(() => {
    tab = signed_in("ida").open_tab("/clients")
    for name in ["Fox Press", " fox  PRESS"] {
      tab.visit("/clients")
      tab.click("Add client")
      tab.type("Name", name)
      tab.type("Limit", "1500.5")
      tab.click("Save client")
    }

    expect tab.is_visible("You already have a client called Fox Press.")
    tab.click("Cancel")
    expect tab.texts(css("tbody td")) == ["Fox Press", "$1,500.50"]
  })
}

test "a bookkeeper can't add a client" with test_tabs {
  play(() => {
    (bea, _) = invited("bea", :bookkeeper)
    expect not bea.open_tab("/clients").is_visible("Add client")
    adding = Server.clients.add(ClientDetails { name: "Fox", email: none, limit: 100 })
    expect bea.send(adding) fails e and e.message.starts_with("Only the illustrator")
  })
}
