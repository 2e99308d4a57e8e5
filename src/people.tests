import test_tabs { open_tab }
import server/scenarios { TestClient, anonymous, checkpoint, start }
import ./account { mailed_code, signed_in }
import ./main { play }
import ./people
import ./reset
import ./roles { Role }
import ./studio

// Returns someone whom the illustrator has invited, and their account's id.
pub fn invited(name: Str, role: Role, called: Str? = none) -> (TestClient, Text) {
  (ida, since) = (signed_in("ida"), checkpoint())
  ida.send(Server.people.invite(called else name, "{name}@example.com", role))
  anonymous().send(Server.reset.set_password(mailed_code(name, since), "a-password"))
  (signed_in(name), id_of(ida, name))
}

fn id_of(illustrator: TestClient, name: Str) -> Text {
  everyone = illustrator.send(Server.people.list())
  copy (everyone.first_where(it => it.email == "{name}@example.com") else panic("not listed")).id
}

test "the illustrator invites a bookkeeper, demotes them, and disables them"
    with scenarios, test_tabs {
  play(() => {
    (tab, since) = (signed_in("ida").open_tab("/studio"), checkpoint())
    tab.type("Their name", "Ann")
    tab.type("Their email", "ann@example.com")
    tab.click("Invite")
    anonymous().send(Server.reset.set_password(mailed_code("ann", since), "a-password"))

    ann = signed_in("ann")
    expect ann.send(Server.studio.current()).allowed == [:record]
    tab.click("Change ann@example.com")
    tab.click("Make viewer")
    expect ann.send(Server.studio.current()).allowed.is_empty()
    tab.click("Change ann@example.com")
    tab.click("Disable")
    expect ann.send(Server.studio.current()) fails e and e.kind is :signed_out
  })
}

test "a bookkeeper can't invite anyone, give a role or disable someone" with scenarios {
  play(() => {
    ((ann, ann_id), (_, bo_id)) = (invited("ann", :bookkeeper), invited("bo", :viewer))
    inviting = Server.people.invite("cy", "cy@example.com", :viewer)
    expect ann.send(inviting) fails e and e.kind is :forbidden
    expect ann.send(Server.people.set_role(ann_id, :illustrator)) fails e and e.kind is :forbidden
    expect ann.send(Server.people.set_disabled(bo_id, true)) fails e and e.kind is :forbidden
  })
}

test "an illustrator can disable another, even the first, but not herself" with scenarios {
  play(() => {
    ((ann, ann_id), first) = (invited("ann", :illustrator), signed_in("ida"))
    ann.send(Server.people.set_disabled(id_of(ann, "ida"), true))
    expect first.send(Server.people.list()) fails e and e.kind is :signed_out
    expect ann.send(Server.people.set_disabled(ann_id, true)) fails e and e.kind is :forbidden
  })
}

test "a new ADMIN_EMAIL adds an illustrator whose name isn't the first one's" with scenarios {
  play(() => {
    for name in ["ada", "eve"] { start(["ADMIN_EMAIL={name}@example.com"]) }
    names = signed_in("eve").send(Server.people.list()).map(person => copy person.name)
    expect names.sorted() == ["Illustrator", "Illustrator 2", "Illustrator 3"]
  })
}
