// A technician types loads straight from paper, and doesn't look up to see whether a save is over.
import test_tabs { BrowserTab, css }
import server/scenarios
import server/scenarios { wait }
import ../share/units { Load }
import ./main { play }
import ./pours { Crew, crew_for_28_days }

with scenarios

// Presses each key wherever the focus is, at four a second.
fn type_blind(tab: BrowserTab, keys: Str) {
  for key in keys.words() {
    tab.press(key)
    wait(250ms)
  }
}

fn says_it_missed(tab: BrowserTab) -> Bool {
  tab.count(css(".crush [role=alert]"), showing: "missed some typing") == 1
}

fn Crew.saved_loads(self) -> List<(Int, Load)> {
  @read().tests[0].results.map(it => (it.cube, it.load))
}

// Tom's page, with the keyboard in the load's field of a test that's due.
fn Crew.ready_to_type(self) -> BrowserTab {
  _ = @cast(age: 28, cubes: 6)
  tab = @tom.open_tab("/today")
  tab.click("Load (kN)")
  tab
}

const three_loads = "1 1 3 0 enter 1 1 5 0 enter 1 2 0 0 enter"

test "a form that has missed keys in a slow save says so, and saves no more until it's told to"
    with test_tabs {
  play(() => {
    site = crew_for_28_days()
    tab = site.ready_to_type()
    delay = each(600ms, 1100ms, 1500ms, 3s)
    tab.set_network(each(:late_reply(delay), :late_request(delay)))
    type_blind(tab, three_loads)
    wait(5s)
    expect site.saved_loads() == [(1, 1130)] and says_it_missed(tab)

    tab.click("Go on")
    expect not says_it_missed(tab) and tab.value("Cube") == "2" and tab.value("Load (kN)") == ""
    type_blind(tab, "1 1 5 0 enter 1 2 0 0 enter")
    expect site.saved_loads() == [(1, 1130), (2, 1150), (3, 1200)]
    expect tab.texts(css(".mean")) == ["Mean 51.5 MPa"]
    expect not tab.has_text(css(".results"), "Corrected")
  })
}

test "with quick saves, the same keys save every load" with test_tabs {
  play(() => {
    site = crew_for_28_days()
    tab = site.ready_to_type()
    for keys in ["1 1 3 0", "1 1 5 0", "1 2 0 0"] {
      tab.set_network(:late_reply(100ms))
      type_blind(tab, "{keys} enter")
    }

    expect site.saved_loads() == [(1, 1130), (2, 1150), (3, 1200)]
    expect not tab.has_text(css("body"), "missed")
  })
}
