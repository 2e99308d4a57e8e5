import test_tabs { css, open_tab }
import server/scenarios { TestClient, anonymous, checkpoint, start }
import ./account { mailed_code, signed_in }
import ./helpers { add_client, pay }
import ./history
import ./main { play }
import ./people
import ./reset
import ./roles { Role }
import ./studio

// Returns someone whom the illustrator has invited, and their account's id.
pub fn invited(name: Str, role: Role, called: Str? = none) -> (TestClient, Text) {
  (ida, since) = (signed_in("ida"), checkpoint())
  ida.send(Server.people.invite(called else name, "{name}@example.com", role))
  anonymous().send(Server.reset.set_password(mailed_code(name, since), "a-password"))
  (signed_in(name), id_of(ida, name))
}

fn id_of(illustrator: TestClient, name: Str) -> Text {
  everyone = illustrator.send(Server.people.list())
  copy (everyone.first_where(it => it.email == "{name}@example.com") else panic("not listed")).id
}

test "the illustrator invites a bookkeeper, demotes them, and disables them"
    with scenarios, test_tabs {
  play(() => {
    (tab, since) = (signed_in("ida").open_tab("/studio"), checkpoint())
    tab.type("Their name", "Ann")
    tab.type("Their email", "ann@example.com")
    tab.click("Invite")
    anonymous().send(Server.reset.set_password(mailed_code("ann", since), "a-password"))

    ann = signed_in("ann")
    expect ann.send(Server.studio.current()).allowed == [:record]
    tab.click("Change ann@example.com")
    tab.click("Make viewer")
    expect ann.send(Server.studio.current()).allowed.is_empty()
    tab.click("Change ann@example.com")
    tab.click("Disable")
    expect ann.send(Server.studio.current()) fails e and e.kind is :signed_out
  })
}

test "a bookkeeper can't invite anyone, give a role or disable someone" with scenarios {
  play(() => {
    ((ann, ann_id), (_, bo_id)) = (invited("ann", :bookkeeper), invited("bo", :viewer))
    inviting = Server.people.invite("cy", "cy@example.com", :viewer)
    expect ann.send(inviting) fails e and e.kind is :forbidden
    expect ann.send(Server.people.set_role(ann_id, :illustrator)) fails e and e.kind is :forbidden
    expect ann.send(Server.people.set_disabled(bo_id, true)) fails e and e.kind is :forbidden
  })
}

test "the illustrator renames anyone in Studio, and their history follows"
    with scenarios, test_tabs {
  play(() => {
    (ida, (bea, _)) = (signed_in("ida"), invited("bea", :bookkeeper, called: "Bea"))
    fox = add_client(ida, "Fox", 100)
    _ = pay(bea, fox, 5)
    tab = ida.open_tab("/studio")
    for (who, name) in [("bea", "Bea Okafor"), ("ida", "Ida"), ("bea", "Ida")] {
      tab.click("Change {who}@example.com")
      tab.click("Rename")
      tab.type("Name", name)
      tab.click("Save name")
    }

    expect tab.has_text(css("dialog"), "Someone else in the studio has that name.")
    expect bea.send(Server.history.list(fox)).map(row => copy row.who) == ["Bea Okafor", "Ida"]
    tab.click("Cancel")
    tab.click("Change ida@example.com")
    expect tab.texts(css("[role=menuitem]")) == ["Rename"]
  })
}

test "a renaming takes her role, someone in the studio, a visible name and a current screen"
    with scenarios {
  play(() => {
    (ida, (bea, id)) = (signed_in("ida"), invited("bea", each(:bookkeeper, :viewer)))
    change: Edit<Name> = Edit.of("bea", "Bea Okafor")
    expect bea.send(Server.people.rename(id, change)) fails e and e.kind is :forbidden
    expect ida.send(Server.people.rename("nobody", change)) fails e and e.kind is :not_found
    expect ida.send(Server.people.rename(id, Edit.of("bea", "\u{200e}"))) fails e
      and e.message == "Enter a name that can be seen."
    _ = ida.send(Server.people.rename(id, Edit.of("bea", "B. Okafor")))
    expect ida.send(Server.people.rename(id, change)) fails e and e.code == "changed_elsewhere"
  })
}

test "an illustrator can disable another, even the first, but not herself" with scenarios {
  play(() => {
    ((ann, ann_id), first) = (invited("ann", :illustrator), signed_in("ida"))
    ann.send(Server.people.set_disabled(id_of(ann, "ida"), true))
    expect first.send(Server.people.list()) fails e and e.kind is :signed_out
    expect ann.send(Server.people.set_disabled(ann_id, true)) fails e and e.kind is :forbidden
  })
}

test "a new ADMIN_EMAIL adds an illustrator whose name isn't the first one's" with scenarios {
  play(() => {
    for name in ["ada", "eve"] { start(["ADMIN_EMAIL={name}@example.com"]) }
    names = signed_in("eve").send(Server.people.list()).map(person => copy person.name)
    expect names.sorted() == ["Illustrator", "Illustrator 2", "Illustrator 3"]
  })
}
