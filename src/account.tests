// Scenes get their people from `signed_in`, and from `invited` in people.tests.
import test_tabs { BrowserTab, css, open_tab }
import server/scenarios { Checkpoint, TestClient, anonymous, as_user, becomes_true, last_as_reply }
import ./main { play }
import ./people { invited }

// Returns the code at the end of the link that starts the newest mail to them.
pub fn mailed_code(name: Str, since: Checkpoint) -> Text {
  to_them: Text = "MAIL {name.lower_ascii()}@example.com"
  expect becomes_true(20s, () => not since.outgoing_calls(to_them).is_empty())
  line = copy last_as_reply(since.outgoing_calls(to_them)).body.lines()[0]
  Text(line.cut('#').1 else line)
}

// The settings in `play` add the illustrator, who is `signed_in("ida")`.
pub fn signed_in(name: Str) -> TestClient {
  signing_in = Server.account.sign_in("{name}@example.com", "a-password")
  as_user(name).with_login(anonymous().post_call(signing_in))
}

pub fn sign_in_by_form(tab: BrowserTab, name: Str, password: Str) {
  tab.type("Email", "{name}@example.com")
  tab.type("Password", password)
  tab.click("Sign in")
}

test "signing in takes the right password, which its owner can change" with scenarios, test_tabs {
  play(() => {
    (_, tab) = (invited("ann", :bookkeeper), open_tab("/"))
    sign_in_by_form(tab, "ann", "a-wrong-one")
    expect tab.is_visible("Those details don't match an account.")
    sign_in_by_form(tab, "ann", "a-password")
    tab.visit("/account")
    tab.type("Current password", "a-password")
    tab.type("New password", "another-password")
    tab.click("Change password")
    expect tab.is_visible("Your password has been changed.")
  })
}

test "a person changes the name that the others see" with scenarios, test_tabs {
  play(() => {
    tab = signed_in("ida").open_tab("/account")
    tab.type("Your name", "Ida Lindqvist")
    tab.click("Save name")
    tab.visit("/studio")
    expect tab.has_text(css("main"), "Ida Lindqvist")
  })
}

test "a bookkeeper or a viewer can't change their own name" with scenarios, test_tabs {
  play(() => {
    (bea, _) = invited("bea", each(:bookkeeper, :viewer))
    expect bea.send(Server.account.rename(Edit.of("bea", "lllustrator"))) fails e
      and e.kind is :forbidden
    expect bea.send(Server.account.my_name()) == "bea"
    tab = bea.open_tab("/account")
    expect tab.is_visible("Your name is bea.") and not tab.is_visible("Save name")
  })
}

test "signing out clears every tab" with scenarios, test_tabs {
  play(() => {
    tab = open_tab("/account")
    sign_in_by_form(tab, "ida", "a-password")
    open_tab("/account").click("Sign out")
    expect tab.is_visible("Sign in") and not tab.is_visible("Your account")
  })
}

test "nobody takes a name that someone else has" with scenarios {
  play(() => {
    (ida, _) = (signed_in("ida"), invited("bea", :bookkeeper))
    expect ida.send(Server.account.rename(Edit.of("Illustrator", "BEA "))) fails e
      and e.message == "Someone else in the studio has that name."
    expect ida.send(Server.account.rename(Edit.of("Illustrator", "b\u{200b}ea"))) fails e
      and e.message == "Someone else in the studio has that name."
    expect ida.send(Server.account.rename(Edit.of("Illustrator", "ILLUSTRATOR"))) == "ILLUSTRATOR"
    inviting = Server.people.invite("Bea", "other@example.com", :viewer)
    expect ida.send(inviting) fails e and e.message.contains("has that name")
  })
}

test "nobody takes a name that can't be seen" with scenarios {
  play(() => {
    expect signed_in("ida").send(Server.account.rename(Edit.of("Illustrator", "\u{200e}"))) fails e
      and e.message == "Enter a name that can be seen."
  })
}
