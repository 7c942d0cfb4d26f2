// A technician has crushed a cube and typed its load, and the test is canceled before that's saved.
import test_tabs { BrowserTab, css }
import server/scenarios
import server/scenarios { TestClient, becomes_true, kill, start, wait }
import ../share/shown_pour { Counts, CubeState }
import ./losses
import ./main { play }
import ./people
import ./helpers/accounts { invited }
import ./helpers/crew { Crew, crew_for_28_days }
import ./helpers/requests { ask, cancel_test, crush, recounting, reopening }
import ./helpers/screens { broken_cube_notices, withdrawal_warnings }

with scenarios

const news = "The 3-day early test of P-001 Pier 4 was canceled before you saved 400 kN for cube 1."

// Ann's test takes the pour's one spare, and this person types its load.
fn Crew.type_load(self, technician: TestClient, load: Str) -> BrowserTab {
  @ann.send(ask(@cast(age: 3, cubes: 4), 1, on_day: 0))
  tab = technician.open_tab(each("/today", "/pours/1"))
  tab.type("Load (kN)", load)
  tab
}

fn Crew.cancel_under_tom(self) -> BrowserTab {
  tab = @type_load(@tom, "400")
  @ann.send(cancel_test(1, 1, to_crush: 1))
  expect becomes_true(15s, () => broken_cube_notices(tab) == [news])
  tab
}

test "a technician is told that their load's test was canceled, and writes off the cube"
    with test_tabs {
  play(() => {
    site = crew_for_28_days()
    tab = site.cancel_under_tom()
    if each(false, true) { tab.reload() }
    expect broken_cube_notices(tab) == [news] and withdrawal_warnings(tab).is_empty()
    tab.click("Write off cube 1")

    pour = site.read()
    expect pour.cubes[0].state == CubeState.written_off("Crushed at 400.0 kN for a canceled test")
    expect pour.counts == Counts { in_tank: 3, required: 3, early: 0, spare: 0, short: 0 }
    expect pour.tests[0].status is :canceled and pour.tests[0].results.is_empty()
    expect not tab.is_visible("Discard")
    tab.reload()
    expect not tab.is_visible("Discard")
  })
}

test "discarding the load leaves its cube as a spare" with test_tabs {
  play(() => {
    site = crew_for_28_days()
    tab = site.cancel_under_tom()
    tab.click("Discard")
    expect not tab.is_visible("Discard")
    tab.reload()
    expect not tab.is_visible("Discard")
    expect site.read().cubes[0].state is :curing and site.read().counts.spare == 1
  })
}

test "a broken cube that has been granted again is written off with a warning" with test_tabs {
  play(() => {
    site = crew_for_28_days()
    tab = site.cancel_under_tom()
    invited("Bo").0.send(ask(1, 1, on_day: 1))
    expect becomes_true(15s, () => withdrawal_warnings(tab) == ["Bo's 4-day early test, due Mar 2"])
    tab.click("Write off cube 1")

    expect site.read().tests.map(it => (it.age, it.to_crush)) == [(3, 0), (4, 0), (28, 3)]
    expect site.read().counts == Counts { in_tank: 3, required: 3, early: 0, spare: 0, short: 0 }
  })
}

test "the technician is told on any screen, and in a new tab" with test_tabs {
  play(() => {
    site = crew_for_28_days()
    tab = site.cancel_under_tom()
    tab.click("Mixes")
    expect broken_cube_notices(tab) == [news]
    tab.close()

    later = site.tom.open_tab("/tank")
    expect broken_cube_notices(later) == [news]
    later.click("Write off cube 1")
    expect site.read().counts.in_tank == 3 and broken_cube_notices(later).is_empty()
  })
}

test "a load that was mistyped is mended before it goes in the reason" with test_tabs {
  play(() => {
    site = crew_for_28_days()
    tab = site.type_load(site.tom, "11300")
    site.ann.send(cancel_test(1, 1, to_crush: 1))
    wait(15s)
    tab.click("Write off cube 1")
    expect tab.is_visible("Enter a load from 0.1 to 5,000 kN.") and site.read().counts.in_tank == 4

    tab.type("Crushed at (kN)", "1130")
    tab.click("Write off cube 1")
    expect site.read().cubes[0].state
      == CubeState.written_off("Crushed at 1130.0 kN for a canceled test")
    expect not tab.is_visible("Discard")
  })
}

test "nothing is offered for a load that was rubbed out, or that was saved in time" with test_tabs {
  play(() => {
    site = crew_for_28_days()
    site.ann.send(ask(site.cast(age: 3, cubes: 5), 2, on_day: 0))
    (tab, results) = (site.tom.open_tab("/today"), each(0, 1))
    tab.type("Load (kN)", "400")
    if results == 0 {
      tab.type("Load (kN)", "")
    } else {
      tab.set_network(:lost_reply(1))
      tab.click("Save")
    }

    site.ann.send(cancel_test(1, 1, to_crush: 2 - results))
    wait(1m)
    expect broken_cube_notices(tab).is_empty() and site.read().tests[0].results.size == results
  })
}

test "a technician who has been made an engineer is told, but can't write the cube off"
    with test_tabs {
  play(() => {
    (site, (una, una_id)) = (crew_for_28_days(), invited("una", :technician))
    tab = site.type_load(una, "400")
    site.ann.send(cancel_test(1, 1, to_crush: 1))
    site.chief.send(Server.people.set_role(una_id, :engineer))
    tab.reload()
    expect broken_cube_notices(tab) == [news] and not tab.is_visible("Write off cube 1")
  })
}

test "other unsaved typing is shown again once the broken cube is dealt with" with test_tabs {
  play(() => {
    site = crew_for_28_days()
    site.ann.send(ask(site.cast("Pier 3", age: 3, cubes: 4), 1, on_day: 0))
    tab = site.tom.open_tab("/today")
    tab.type("Load (kN)", "555")
    site.crush_at(1, 1, 555, [3])
    site.ann.send(ask(site.cast(age: 3, cubes: 4), 1, on_day: 0))
    wait(15s)
    tab.type("Load (kN)", "400")
    site.ann.send(cancel_test(2, 1, to_crush: 1))
    expect becomes_true(15s, () => broken_cube_notices(tab).size == 1)
    tab.click("Write off cube 1")
    expect tab.is_visible("555") and not tab.is_visible("400")
  })
}

// ## A cube that's written off as crushed

const as_crushed = "Crushed at 400.0 kN for a canceled test"

test "a cube that's written off by the notice's button is never put back" with test_tabs {
  play(() => {
    site = crew_for_28_days()
    tab = site.cancel_under_tom()
    warning = tab.texts(css(".broken-cube")).join("")
    tab.click("Write off cube 1")
    history = site.history()
    if each(false, true) {
      kill()
      start([])
    }

    for person in [copy site.tom, copy site.chief] {
      expect person.send(Server.losses.put_back(1, 1)) fails e
        and e.message == "Cube 1 was crushed for a canceled test, so it can't be put back."
    }

    expect site.read().counts.spare == 0 and site.history() == history
    expect warning.contains("That can't be undone.")

    site.tom.send(Server.losses.write_off(1, [2], "Dropped"))
    tab.visit("/pours/1")
    expect tab.texts(css(".loss p")) == ["Cube 1: {as_crushed}", "Cube 2: Dropped"]
    expect not tab.is_visible("Put back cube 1")
    tab.click("Put back cube 2")
    expect site.read().curing() == [2, 3, 4]
  })
}

test "a lower number of cubes doesn't take it off the certificate" with test_tabs {
  play(() => {
    site = crew_for_28_days()
    _ = site.cast(age: 28, cubes: 5)
    for cube in 1..=3 { site.tom.send(crush(1, 0, cube, 1150)) }
    site.tom.send(Server.losses.write_off(1, [4], as_crushed))
    site.tom.send(Server.losses.write_off(1, [5], "Never cast"))
    expect site.tom.send(recounting(1, 3)) fails e
      and e.message == "Cube 4 was crushed for a canceled test, so it has to stay."
    site.tom.send(recounting(1, 4))

    tab = site.ann.open_tab("/certificates/{site.sign(1)}")
    expect tab.has_text(css(".conclusion h2"), "Passed")
    expect tab.texts(css(".losses li")) == ["Cube 4: {as_crushed}"]
  })
}

test "its pour can still be voided, and it keeps its reason" {
  play(() => {
    site = crew_for_28_days()
    site.tom.send(Server.losses.write_off(site.cast(cubes: 3), [1], as_crushed))
    site.tom.send(Server.losses.write_off(1, [2], "Dropped"))
    site.chief.send(site.voiding(1, "Registered twice"))
    expect site.read().cubes.map(it => it.state)
      == [as_crushed, "The pour was voided.", "The pour was voided."].map(
        it => CubeState.written_off(it)
      )
  })
}

test "it's no bar to voiding, and keeps its reason through a signing and a reopening"
    with test_tabs {
  play(() => {
    site = crew_for_28_days()
    site.tom.send(Server.losses.write_off(site.cast(age: 3, cubes: 6), [1], as_crushed))
    site.tom.send(Server.losses.write_off(1, [2], "Crushed by mistake"))
    tab = site.chief.open_tab("/pours/1")
    tab.click("More")
    expect tab.is_visible("Void this pour")
    tab.press("escape")
    expect tab.count(css(".loss button")) == 1
    tab.click("Put back cube 2")

    site.chief.send(cancel_test(1, 0, to_crush: 3))
    site.chief.send(reopening(1, site.sign(1, remark: "Demolished")))
    tab.reload()
    discarded = [2, 3, 4, 5, 6]
    expect tab.texts(css(".loss p"))
      == ["Cube 1: {as_crushed}"] + discarded.map(cube => "Cube {cube}: Discarded at sign-off")
    expect not tab.is_visible("Put back cube 1")
    expect discarded.all(cube => tab.is_visible("Put back cube {cube}"))
  })
}
