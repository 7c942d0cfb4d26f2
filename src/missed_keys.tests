// A technician types loads straight from paper, and doesn't look up to see whether a save is over.
import test_tabs { BrowserTab, css }
import server/scenarios
import server/scenarios { wait }
import ../share/units { Load }
import ./main { play }
import ./mix { Requirement }
import ./helpers/crew { Crew, crew_for_28_days, crew_requiring }

with scenarios

// Presses each key wherever the focus is, usually at four a second.
fn type_blind(tab: BrowserTab, keys: Str, gap: Duration = 250ms) {
  for key in keys.words() {
    tab.press(key)
    wait(gap)
  }
}

fn says_it_missed(tab: BrowserTab) -> Bool {
  tab.count(css(".crush [role=alert]"), showing: "missed some typing") == 1
}

fn Crew.saved_loads(self) -> List<(Int, Load)> {
  @read().tests[0].results.map(it => (it.cube, it.load))
}

// Tom's page, with the keyboard in the load's field of a test that's due.
fn Crew.ready_to_type(self) -> BrowserTab {
  _ = @cast(age: 28, cubes: 6)
  tab = @tom.open_tab("/today")
  tab.click("Load (kN)")
  tab
}

const three_loads = "1 1 3 0 enter 1 1 5 0 enter 1 2 0 0 enter"

test "a form that has missed keys in a slow save says so, and saves no more until it's told to"
    with test_tabs {
  play(() => {
    site = crew_for_28_days()
    tab = site.ready_to_type()
    delay = each(600ms, 1100ms, 1500ms, 3s)
    tab.set_network(each(:late_reply(delay), :late_request(delay)))
    type_blind(tab, three_loads)
    wait(5s)
    expect site.saved_loads() == [(1, 1130)] and says_it_missed(tab)

    tab.click("Go on")
    expect not tab.has_text(css("body"), "missed")
    expect tab.value("Cube") == "2" and tab.value("Load (kN)") == ""
    type_blind(tab, "1 1 5 0 enter 1 2 0 0 enter")
    expect site.saved_loads() == [(1, 1130), (2, 1150), (3, 1200)]
    expect tab.texts(css(".mean")) == ["Mean 51.5 MPa"]
    expect not tab.has_text(css(".results"), "Corrected")
  })
}

test "with quick saves, the same keys save every load" with test_tabs {
  play(() => {
    site = crew_for_28_days()
    tab = site.ready_to_type()
    for keys in ["1 1 3 0", "1 1 5 0", "1 2 0 0"] {
      tab.set_network(:late_reply(100ms))
      type_blind(tab, "{keys} enter")
    }

    expect site.saved_loads() == [(1, 1130), (2, 1150), (3, 1200)]
    expect not tab.has_text(css("body"), "missed")
  })
}

test "only the button ends the stop, and nothing that's typed meanwhile is kept" with test_tabs {
  play(() => {
    site = crew_for_28_days()
    tab = site.ready_to_type()
    tab.set_network(:late_reply(600ms))
    type_blind(tab, "1 1 3 0 enter 1 1 5 0 enter enter 1 2 tab enter 1 3 tab enter 1 4 enter")
    tab.press_in("Load (kN)", "enter")
    wait(1m)
    expect site.saved_loads() == [(1, 1130)] and says_it_missed(tab)
    expect tab.value("Load (kN)") == ""
    tab.reload()
    expect tab.value("Load (kN)") == "" and tab.value("Cube") == "2"
  })
}

test "a key that's part of an entry is missed, and one that enters nothing isn't" with test_tabs {
  play(() => {
    site = crew_for_28_days()
    tab = site.ready_to_type()
    (keys, is_missed) = each(
      ("backspace", true),
      (".", true),
      ("shift+tab", true),
      ("tab 1", true),
      ("enter", false),
      ("shift", false),
      ("escape", false),
    )

    tab.set_network(:late_reply(1500ms))
    type_blind(tab, "1 1 3 0 enter {keys}")
    wait(5s)
    expect says_it_missed(tab) == is_missed and site.saved_loads() == [(1, 1130)]

    if is_missed { tab.click("Go on") }
    type_blind(tab, "1 1 5 0 enter")
    expect site.saved_loads() == [(1, 1130), (2, 1150)]
  })
}

test "a digit whose key comes up after Enter isn't missed" with test_tabs {
  play(() => {
    site = crew_for_28_days()
    tab = site.ready_to_type()
    tab.set_network(:late_reply(1500ms))
    type_blind(tab, "1 1 3")
    tab.key_down("0")
    tab.press("enter")
    tab.key_up("0")
    wait(5s)
    expect site.saved_loads() == [(1, 1130)] and not says_it_missed(tab)
  })
}

test "a load that's pasted during a save is missed too" with test_tabs {
  play(() => {
    tab = crew_for_28_days().ready_to_type()
    tab.set_network(:late_reply(1500ms))
    type_blind(tab, "1 1 3 0 enter")
    tab.paste("Load (kN)", "1150")
    wait(5s)
    expect says_it_missed(tab)
  })
}

test "a load whose save failed stays whole through missed keys, and can be sent again"
    with test_tabs {
  play(() => {
    site = crew_for_28_days()
    tab = site.ready_to_type()
    type_blind(tab, "4 0")
    tab.set_network(:lost_request(1000), only: "/_calls/results/enter")
    type_blind(tab, "enter 3 0 enter")
    wait(1m)
    tab.set_network(:ok)
    type_blind(tab, "2 0 enter")
    expect site.saved_loads().is_empty() and says_it_missed(tab)

    tab.click("Go on")
    tab.press("enter")
    expect site.saved_loads() == [(1, 40)]
  })
}

test "a load that can't be sent stays in its field, and the next one is added to it"
    with test_tabs {
  play(() => {
    site = crew_for_28_days()
    tab = site.ready_to_type()
    tab.set_network(:lost_request(1000), only: "/_calls/results/enter")
    type_blind(tab, "1 1 3 0 enter")
    wait(1m)
    expect tab.is_visible("This may or may not have been saved. Please check.")
    expect tab.value("Load (kN)") == "1130"

    tab.set_network(:ok)
    type_blind(tab, "1 1 5 0 enter")
    expect tab.value("Load (kN)") == "11301150" and site.saved_loads().is_empty()
    expect tab.is_visible("Enter a load from 0.1 to 5,000 kN.")

    tab.type("Load (kN)", "1130")
    tab.press("enter")
    expect site.saved_loads() == [(1, 1130)]
  })
}

test "keys that are missed in a test's last save are told of, though its form has gone"
    with test_tabs {
  play(() => {
    site = crew_for_28_days()
    tab = site.ready_to_type()
    type_blind(tab, "1 1 3 0 enter 1 1 5 0 enter 1 2 0 0")
    tab.set_network(:late_reply(1500ms))
    type_blind(tab, "enter 9 0 0 enter")
    wait(1m)
    expect tab.is_visible("The form for the 28-day test of P-001 missed some typing.")
    expect site.saved_loads() == [(1, 1130), (2, 1150), (3, 1200)]
  })
}

// ## Any typist, on any connection

type Sending = enter | enter_twice | tab_and_enter | click | double_click
type Tenths = Int where 0 <= it <= 30

// One line of the paper. The technician starts on it after `pause`, and its save takes `delay`.
data Line { pause: Tenths, clicks_field: Bool, sending: Sending, delay: Tenths }
type Paper = List<Line> where 2 <= it.size <= 4

test "a load is only saved whole and under its own cube, and the form tells of any that isn't" (
  paper: Paper,
  is_quick: Bool,
  is_overdue: Bool,
) with test_tabs {
  set_time_limit(5m)
  play(() => {
    site = crew_requiring([Requirement { age: 28, cubes: 5 }])
    _ = site.cast(age: if is_overdue { 29 } else { 28 }, cubes: 9)
    (tab, gap) = (site.tom.open_tab("/today"), if is_quick { 80ms } else { 250ms })

    var meant = List<(Int, Load)>()
    for i, line in paper {
      wait(100ms * line.pause)
      if i == 0 or line.clicks_field { tab.focus("Load (kN)") }
      type_blind(tab, "1 {i + 1} 3 4 . 5", gap: gap)
      meant.push((i + 1, Load.units(11_345 + 1_000 * i)))

      tab.set_network(:late_reply(100ms * line.delay), optional: true)
      match line.sending {
        :enter => tab.press("enter")
        :enter_twice => type_blind(tab, "enter enter", gap: gap)
        :tab_and_enter if not is_overdue => type_blind(tab, "tab enter", gap: gap)
        :tab_and_enter => tab.press_in("Save", "enter")
        :click => tab.click("Save")
        :double_click => tab.double_click("Save")
      }
    }

    wait(10s)
    saved = site.saved_loads()
    expect saved.has(meant[0]) and saved.all(it => meant.has(it))
    expect says_it_missed(tab) == (saved.size < meant.size)
  })
}
