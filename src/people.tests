import test_tabs { open_tab }
import server/scenarios { TestClient, anonymous, checkpoint }
import ./account { mailed_code, signed_in }
import ./main { play }
import ./people
import ./reset
import ./roles { Role }

// Returns someone whom the chief has invited, and their account's id.
pub fn invited(name: Str, role: Role = :engineer) -> (TestClient, Text) {
  (chief, since) = (signed_in("chief"), checkpoint())
  chief.send(Server.people.invite(name, "{name.lower_ascii()}@example.com", role))
  anonymous().send(Server.reset.set_password(mailed_code(name, since), "a-password"))
  (signed_in(name), id_of(chief, name))
}

pub fn id_of(chief: TestClient, name: Str) -> Text {
  everyone = chief.send(Server.people.list())
  copy (everyone.first_where(it => it.email == "{name.lower_ascii()}@example.com")
    else panic("not listed")).id
}

test "the chief invites a technician, makes them an engineer, and disables them"
    with scenarios, test_tabs {
  play(() => {
    (office, since) = (signed_in("chief").open_tab("/people"), checkpoint())
    office.type("Their name", "ann")
    office.type("Their email", "ann@example.com")
    office.type("Their role", "technician")
    office.click("Invite")
    anonymous().send(Server.reset.set_password(mailed_code("ann", since), "a-password"))

    ann = signed_in("ann")
    expect ann.send(Server.account.me()).role is :technician
    office.click("Change ann@example.com")
    office.click("Make site engineer")
    expect ann.send(Server.account.me()).role is :engineer
    office.click("Change ann@example.com")
    office.click("Disable")
    expect ann.send(Server.account.me()) fails e and e.kind is :signed_out
  })
}

test "nobody but the chief can invite someone, give a role or disable an account" with scenarios {
  play(() => {
    ((ann, ann_id), (_, bo_id)) = (invited("ann", each(:engineer, :technician)), invited("bo"))
    inviting = Server.people.invite("cy", "cy@example.com", :engineer)
    expect ann.send(inviting) fails e and e.kind is :forbidden
    expect ann.send(Server.people.set_role(ann_id, :chief)) fails e and e.kind is :forbidden
    expect ann.send(Server.people.set_disabled(bo_id, true)) fails e and e.kind is :forbidden
  })
}

test "a chief can disable another, even the first, but not themselves" with scenarios {
  play(() => {
    ((ann, ann_id), first) = (invited("ann", :chief), signed_in("chief"))
    ann.send(Server.people.set_disabled(id_of(ann, "chief"), true))
    expect first.send(Server.people.list()) fails e and e.kind is :signed_out
    expect ann.send(Server.people.set_disabled(ann_id, true)) fails e and e.kind is :forbidden
  })
}

test "the first chief puts their own name on their account" with scenarios, test_tabs {
  play(() => {
    chief = signed_in("chief")
    tab = chief.open_tab("/people")
    tab.click("Change chief@example.com")
    expect not tab.is_visible("Disable")
    tab.click("Rename")
    tab.type("Name for chief@example.com", "Ines Duarte")
    tab.click("Save")
    expect chief.send(Server.account.me()).name == "Ines Duarte"
  })
}
