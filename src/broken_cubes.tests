// A technician has crushed a cube and typed its load, and the test is canceled before that's saved.
import test_tabs { BrowserTab, css }
import server/scenarios
import server/scenarios { becomes_true, wait }
import ./losses { warned_of }
import ./main { play }
import ./people { invited }
import ./pours { Crew, crew_for_28_days }
import ./schedule { ask, cancel_test }
import ./shown { Counts, CubeState }

with scenarios

// What the page says of each load whose test has been canceled.
pub fn told(tab: BrowserTab) -> List<Text> { tab.texts(css(".broken-cube [role=alert]")) }

const news = "The 3-day early test of P-001 Pier 4 was canceled before you saved 400 kN for cube 1."

// Ann's test takes the pour's one spare, and she cancels it once Tom has typed its load.
fn Crew.cancel_under_tom(self) -> BrowserTab {
  @ann.send(ask(@cast(age: 3, cubes: 4), 1, on_day: 0))
  tab = @tom.open_tab(each("/today", "/pours/1"))
  tab.type("Load (kN)", "400")
  @ann.send(cancel_test(1, 1, to_crush: 1))
  expect becomes_true(15s, () => told(tab) == [news])
  tab
}

test "a technician is told that their load's test was canceled, and writes off the cube"
    with test_tabs {
  play(() => {
    site = crew_for_28_days()
    tab = site.cancel_under_tom()
    if each(false, true) { tab.reload() }
    expect told(tab) == [news] and warned_of(tab).is_empty()
    tab.click("Write off cube 1")

    pour = site.read()
    expect pour.cubes[0].state == CubeState.written_off("Crushed at 400.0 kN for a canceled test")
    expect pour.counts == Counts { in_tank: 3, required: 3, early: 0, spare: 0, short: 0 }
    expect pour.tests[0].status is :canceled and pour.tests[0].results.is_empty()
    expect not tab.is_visible("Discard")
    tab.reload()
    expect not tab.is_visible("Discard")
  })
}

test "discarding the load leaves its cube as a spare" with test_tabs {
  play(() => {
    site = crew_for_28_days()
    tab = site.cancel_under_tom()
    tab.click("Discard")
    expect not tab.is_visible("Discard")
    tab.reload()
    expect not tab.is_visible("Discard")
    expect site.read().cubes[0].state is :curing and site.read().counts.spare == 1
  })
}

test "a broken cube that has been granted again is written off with a warning" with test_tabs {
  play(() => {
    site = crew_for_28_days()
    tab = site.cancel_under_tom()
    invited("Bo").0.send(ask(1, 1, on_day: 1))
    expect becomes_true(15s, () => warned_of(tab) == ["Bo's 4-day early test, due Mar 2"])
    tab.click("Write off cube 1")

    expect site.read().tests.map(it => (it.age, it.to_crush)) == [(3, 0), (4, 0), (28, 3)]
    expect site.read().counts == Counts { in_tank: 3, required: 3, early: 0, spare: 0, short: 0 }
  })
}
