import test_tabs
import server/scenarios { anonymous, checkpoint }
import ./account
import ./main { play }
import ./people
import ./helpers/accounts { accepting, id_of, invited, inviting, mailed_code, signed_in }

test "the chief invites a technician, makes them an engineer, and disables them"
    with scenarios, test_tabs {
  play(() => {
    (office, since) = (signed_in("chief").open_tab("/people"), checkpoint())
    office.type("Their name", "ann")
    office.type("Their email", "ann@example.com")
    office.type("Their role", "technician")
    office.click("Invite")
    anonymous().send(accepting(mailed_code("ann", since)))

    ann = signed_in("ann")
    expect ann.send(Server.account.me()).role is :technician
    office.click("Change ann@example.com")
    office.click("Make site engineer")
    expect ann.send(Server.account.me()).role is :engineer
    office.click("Change ann@example.com")
    office.click("Disable")
    expect ann.send(Server.account.me()) fails e and e.kind is :signed_out
  })
}

test "nobody but the chief can invite someone, give a role or disable an account" with scenarios {
  play(() => {
    ((ann, ann_id), (_, bo_id)) = (invited("ann", each(:engineer, :technician)), invited("bo"))
    expect ann.send(inviting("cy")) fails e and e.kind is :forbidden
    expect ann.send(Server.people.set_role(ann_id, :chief)) fails e and e.kind is :forbidden
    expect ann.send(Server.people.set_disabled(bo_id, true)) fails e and e.kind is :forbidden
  })
}

test "a chief can disable another, even the first, but not themselves" with scenarios {
  play(() => {
    ((ann, ann_id), first) = (invited("ann", :chief), signed_in("chief"))
    ann.send(Server.people.set_disabled(id_of(ann, "chief"), true))
    expect first.send(Server.people.list()) fails e and e.kind is :signed_out
    expect ann.send(Server.people.set_disabled(ann_id, true)) fails e and e.kind is :forbidden
  })
}

test "the first chief puts their own name on their account" with scenarios, test_tabs {
  play(() => {
    chief = signed_in("chief")
    tab = chief.open_tab("/people")
    tab.click("Change chief@example.com")
    expect not tab.is_visible("Disable")
    tab.click("Rename")
    tab.type("Name for chief@example.com", "Ines Duarte")
    tab.click("Save")
    expect chief.send(Server.account.me()).name == "Ines Duarte"
  })
}
