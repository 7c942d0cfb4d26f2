// Someone has a dialog open, and a colleague's change takes what it's about off their screen.
import test_tabs { BrowserTab, css }
import server/scenarios
import server/scenarios { wait }
import ./main { play }
import ./pours { Crew, crew_for_28_days }
import ./schedule { cancel_test }
import ./results

with scenarios

const signed_notice =
  "This pour is signed, as C-001, so it can't change unless the lab chief reopens it."

fn refusals(tab: BrowserTab) -> List<Text> {
  tab.texts(css("dialog :is(.form-error, .field-error)"))
}

// Pour 1 is 30 days old. Its test is overdue for one cube, and leaves Today if that's dated back.
fn crew_with_two_results() -> Crew {
  site = crew_for_28_days()
  site.crush_at(site.cast(age: 30, cubes: 6), 0, 1150, [28, 28])
  site
}

test "a load's correction outlasts its test's place on Today" with test_tabs {
  play(() => {
    (site, is_signed) = (crew_with_two_results(), each(false, true))
    tab = site.tom.open_tab("/today")
    tab.click("Correct cube 1 of P-001")
    tab.type("Right load (kN)", "900")
    tab.type("Reason", "Misread")
    site.chief.send(Server.results.enter(1, 0, 3, 1150, site.read().tests[0].due))
    if is_signed { _ = site.sign(1) }
    wait(15s)
    expect tab.has_text(css("main"), "Nothing to crush today") and tab.count(css("dialog")) == 1

    tab.click("Correct it")
    if is_signed {
      expect refusals(tab) == [signed_notice] and site.read().tests[0].results[0].load == 1150
    } else {
      expect tab.count(css("dialog")) == 0 and site.badges(1) == ["Below target"]
      expect site.read().tests[0].status is :finished(outcome) and outcome.mean == 47.4
    }
  })
}

test "a request for an early test outlasts its pour's place in the tank" with test_tabs {
  play(() => {
    site = crew_for_28_days()
    _ = site.cast(age: 3, cubes: 6)
    tab = site.ann.open_tab("/tank")
    tab.click("Ask for an early test on P-001")
    tab.type("Target (MPa)", "20")
    site.chief.send(cancel_test(1, 0, to_crush: 3))
    _ = site.sign(1, remark: "Demolished")
    wait(15s)
    expect tab.has_text(css("main"), "The tank is empty") and tab.count(css("dialog")) == 1
    expect tab.value("Target (MPa)") == "20"

    tab.click("Ask")
    expect refusals(tab) == [signed_notice]
  })
}

test "a cancellation outlasts its test's place on Today" with test_tabs {
  play(() => {
    site = crew_with_two_results()
    tab = site.chief.open_tab("/today")
    tab.click("Cancel the 28-day test of P-001")
    tab.type("Reason", "Cores were taken")
    site.crush_at(1, 0, 1150, [28])
    wait(15s)
    expect tab.has_text(css("main"), "Nothing to crush today") and tab.count(css("dialog")) == 1

    tab.click("Cancel the test")
    expect refusals(tab) == ["All of that test's cubes have been crushed."]
    expect tab.value("Reason") == "Cores were taken" and site.badges(1) == ["Target reached"]
  })
}
