// Someone has a dialog open, and a colleague's change takes what it's about off their screen.
import test_tabs { BrowserTab, css }
import server/scenarios
import server/scenarios { TestClient, wait }
import ./losses
import ./main { play }
import ./mix { Requirement }
import ./people
import ./results
import ./roles { Role }
import ./schedule
import ./helpers/accounts { id_of, invited, inviting }
import ./helpers/crew { Crew, crew_for_28_days }
import ./helpers/requests { ask, cancel_test, correction }
import ./helpers/screens { refusals, signed_notice }

with scenarios

// Pour 1 is 30 days old. Its test is overdue for one cube, and leaves Today if that's dated back.
fn crew_with_two_results() -> Crew {
  site = crew_for_28_days()
  site.crush_at(site.cast(age: 30, cubes: 6), 0, 1150, [28, 28])
  site
}

test "a load's correction outlasts its test's place on Today" with test_tabs {
  play(() => {
    (site, is_signed) = (crew_with_two_results(), each(false, true))
    tab = site.tom.open_tab("/today")
    tab.click("Correct cube 1 of P-001")
    tab.type("Right load (kN)", "900")
    tab.type("Reason", "Misread")
    site.chief.send(Server.results.enter(1, 0, 3, 1150, site.read().tests[0].due))
    if is_signed { _ = site.sign(1) }
    wait(15s)
    expect tab.has_text(css("main"), "Nothing to crush today") and tab.count(css("dialog")) == 1

    tab.click("Correct it")
    if is_signed {
      expect refusals(tab) == [signed_notice] and site.read().tests[0].results[0].load == 1150
    } else {
      expect tab.count(css("dialog")) == 0 and site.badges(1) == ["Below target"]
      expect site.read().tests[0].status is :finished(outcome) and outcome.mean == 47.4
    }
  })
}

test "a correction that has outlasted its card is still stopped by a colleague's" with test_tabs {
  play(() => {
    site = crew_with_two_results()
    tab = site.tom.open_tab("/today")
    tab.click("Correct cube 1 of P-001")
    tab.type("Right load (kN)", "900")
    tab.type("Reason", "Misread")
    site.crush_at(1, 0, 1150, [28])
    wait(15s)
    site.chief.send(correction(1, 1, from: 1150, to: 950))
    wait(15s)
    tab.click("Correct it")
    expect site.read().tests[0].results[0].load == 950 and refusals(tab).size == 1
    expect tab.has_text(css("dialog"), "It has 950.0 kN now")

    tab.click("Correct it")
    expect site.read().tests[0].results[0].load == 900
  })
}

test "a request for an early test outlasts its pour's place in the tank" with test_tabs {
  play(() => {
    site = crew_for_28_days()
    _ = site.cast(age: 3, cubes: 6)
    tab = site.ann.open_tab("/tank")
    tab.click("Ask for an early test on P-001")
    tab.type("Target (MPa)", "20")
    site.chief.send(cancel_test(1, 0, to_crush: 3))
    _ = site.sign(1, remark: "Demolished")
    wait(15s)
    expect tab.has_text(css("main"), "The tank is empty") and tab.count(css("dialog")) == 1
    expect tab.value("Target (MPa)") == "20"

    tab.click("Ask")
    expect refusals(tab) == [signed_notice]
  })
}

test "a request is told that its pour has no cubes left, and is granted if one is put back"
    with test_tabs {
  play(() => {
    site = crew_for_28_days()
    _ = site.cast(age: 3, cubes: 4)
    tab = site.ann.open_tab("/tank")
    tab.click("Ask for an early test on P-001")
    site.chief.send(cancel_test(1, 0, to_crush: 3))
    site.tom.send(Server.losses.write_off(1, [1, 2, 3, 4], "Frozen"))
    wait(15s)
    tab.click("Ask")
    expect refusals(tab) == ["This pour has no cubes left in the tank."]

    for cube in [1, 2] { site.tom.send(Server.losses.put_back(1, cube)) }
    site.chief.send(Server.schedule.add_required(1, Requirement { age: 28, cubes: 1 }))
    wait(15s)
    expect tab.has_text(css("dialog"), "has 1 spare cube.")
    tab.click("Ask")
    expect tab.count(css("dialog")) == 0 and site.read().counts.early == 1
  })
}

test "a cancellation outlasts its test's place on Today" with test_tabs {
  play(() => {
    site = crew_with_two_results()
    tab = site.chief.open_tab("/today")
    tab.click("Cancel the 28-day test of P-001")
    tab.type("Reason", "Cores were taken")
    site.crush_at(1, 0, 1150, [28])
    wait(15s)
    expect tab.has_text(css("main"), "Nothing to crush today") and tab.count(css("dialog")) == 1

    tab.click("Cancel the test")
    expect refusals(tab) == ["All of that test's cubes have been crushed."]
    expect tab.value("Reason") == "Cores were taken" and site.badges(1) == ["Target reached"]
  })
}

// ## Each dialog whose button can go, on each screen that has it

const voided = "This pour has been voided."

// Add any new one here. `if_void` is what it's refused with on a void pour, or "" if it isn't.
table Dialog | opener: Str                            | field: Str            | last_button: Str  | if_void: Str {
  ask        | "Ask for an early test on P-001"       | "What it's for"       | "Ask"             | voided
  cancel     | "Cancel the 3-day early test of P-001" | "Reason"              | "Cancel the test" | "That test has been canceled: The pour was voided."
  load       | "Correct cube 1 of P-001"              | "Reason"              | "Correct it"      | ""
  day        | "Correct the day of cube 1 of P-001"   | "Reason"              | "Correct it"      | ""
  describe   | "Edit the description"                 | "Part of the viaduct" | "Save changes"    | ""
  resize     | "Correct the cube size"                | "Reason"              | "Correct it"      | voided
  recount    | "Correct the number of cubes"          | "Reason"              | "Correct it"      | voided
  void       | "Void this pour"                       | "Reason"              | "Void it"         | voided
  write_off  | "Write off cubes"                      | "Reason"              | "Write off"       | "Tick at least one cube."
  require    | "Require another test"                 | "Target (MPa)"        | "Add the test"    | "This pour has no spare cubes now. The rest are held for other tests."
}

table screens_with(dialog: Dialog) -> List<Text> {
  :ask          => ["/tank", "/pours/1"]
  :cancel       => ["/today", "/tank", "/pours/1"]
  :load or :day => ["/today", "/pours/1"]
  else          => ["/pours/1"]
}

table roles_with(dialog: Dialog) -> List<Role> {
  :ask or :cancel   => [:engineer]
  :void or :require => [:chief]
  else              => [:technician, :chief]
}

// It's a valid entry for each dialog's `field`.
const own_typing = "47.5"

// Ann's test of two cubes is over a week overdue, so it leaves every list as soon as it's ended.
fn Crew.begin(self, dialog: Dialog, person: TestClient, address: Str) -> BrowserTab {
  @ann.send(ask(@cast(age: 3, cubes: 6), 2, on_day: 0))
  wait(9 * 24h)
  if dialog is :load | :day { @crush_at(1, 1, 400, [3]) }

  tab = person.open_tab(address)
  if dialog is :describe | :resize | :recount | :void { tab.click("More") }
  tab.click(dialog.opener)
  tab.type(dialog.field, own_typing)
  match dialog {
    :load => tab.type("Right load (kN)", "410")
    :day => tab.type("Crushed on", "2027-03-02")
    :recount => tab.type("Right number of cubes", "7")
    :write_off => tab.click("Cube 6")
    :require => for (field, text) in [("Age (days)", "56"), ("Cubes", "1")] {
      tab.type(field, text)
    }
    else => {}
  }

  tab
}

test "a dialog keeps its typing when its pour is signed or voided, and says why it's refused"
    with test_tabs {
  set_time_limit(5m)
  play(() => {
    (site, dialog) = (crew_for_28_days(), each(Dialog.all))
    person = match each(roles_with(dialog)) {
      :engineer => copy site.ann
      :technician => copy site.tom
      :chief => copy site.chief
    }

    tab = site.begin(dialog, person, each(screens_with(dialog)))

    // A pour that has a result can't be voided.
    is_voided = dialog is not :load | :day and each(false, true)
    if is_voided {
      site.chief.send(site.voiding(1, "Registered twice"))
    } else {
      for test in site.read().tests { site.chief.send(cancel_test(1, test.index, test.to_crush)) }
      _ = site.sign(1, remark: "Demolished")
    }

    wait(15s)
    expect tab.count(css("dialog")) == 1 and tab.value(dialog.field) == own_typing
    lines = site.history().size
    tab.click(dialog.last_button)

    refusal = if is_voided { dialog.if_void } else { signed_notice }
    expect refusals(tab).join("") == refusal
    if not is_voided {
      expect tab.texts(css("dialog [role=alert]")) == [signed_notice]
    }

    expect site.history().size == lines + if refusal == "" { 1 } else { 0 }
  })
}

test "a dialog of a pour's own page closes if its user loses the job, unless it's a write-off"
    with test_tabs {
  play(() => {
    (site, (una, una_id)) = (crew_for_28_days(), invited("Una", :chief))
    (dialog, role, stays) = each<(Dialog, Role, Bool)>(
      (:describe, :engineer, false),
      (:void, :engineer, false),
      (:void, :technician, true),
      (:require, :technician, false),
      (:write_off, :engineer, true),
      (:load, :engineer, true),
    )

    tab = site.begin(dialog, una, "/pours/1")
    for next in [role, :chief] {
      site.chief.send(Server.people.set_role(una_id, next))
      wait(15s)
      expect tab.is_visible(css("dialog")) == stays
      expect tab.has_text(css("body"), "You had typed") == not stays
    }
  })
}

test "a reopening's dialog closes if its user is no longer a chief" with test_tabs {
  play(() => {
    (site, (una, una_id)) = (crew_for_28_days(), invited("Una", :chief))
    _ = site.sign(site.tested())
    tab = una.open_tab("/pours/1")
    tab.click("Reopen")
    site.chief.send(Server.people.set_role(una_id, :technician))
    wait(15s)
    expect tab.count(css("dialog")) == 0
  })
}

test "a renaming outlasts its invitation, and is told that it has gone" with test_tabs {
  play(() => {
    site = crew_for_28_days()
    site.chief.send(inviting("Di"))
    tab = site.chief.open_tab("/people")
    for label in ["Change di@example.com", "Rename"] { tab.click(label) }
    tab.type("Name for di@example.com", "Diana")
    site.chief.send(Server.people.withdraw(id_of(site.chief, "di")))
    wait(15s)
    expect tab.count(css("dialog")) == 1 and tab.value("Name for di@example.com") == "Diana"

    tab.click("Save")
    expect refusals(tab) == ["That person's invitation has been withdrawn."]
  })
}
