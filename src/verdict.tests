import test_tabs { css }
import server/scenarios
import server/scenarios { wait }
import ./losses
import ./main { play }
import ./mix { Requirement }
import ./helpers/crew { crew_for_28_days, crew_requiring }
import ./helpers/requests { ask }
import ./helpers/screens { status_column }

with scenarios

test "a 28-day test only passes within two days, and a miss is a miss however late" with test_tabs {
  play(() => {
    site = crew_for_28_days()
    site.crush_at(site.cast(age: 90), 0, 1130, [28, 30, 30])
    site.crush_at(site.cast(age: 90), 0, 1130, [28, 28, 31])
    site.crush_at(site.cast(age: 90), 0, 1130, [90, 90, 90])
    site.crush_at(site.cast(age: 90), 0, 1100, [90, 90, 90])

    expect [1, 2, 3, 4].flat_map(number => site.badges(number))
      == ["Target reached", "Reached late", "Reached late", "Below target"]
    expect site.standings() == ["Complete", "Reached late", "Reached late", "Below target"]
    expect site.standings("standing:reached_late") == ["Reached late", "Reached late"]
    for address in ["/pours/2", "/register?search=P-002"] {
      expect site.ann.open_tab(address).texts(css(".badge.warning")) == ["Reached late"]
    }
  })
}

test "a test with no target is done however late" with test_tabs {
  play(() => {
    site = crew_for_28_days(target: none)
    site.crush_at(site.cast(age: 90), 0, 1100, [90, 90, 90])
    expect site.badges(1) == ["Done"] and site.standings() == ["Complete"]
    expect status_column(site.ann)[1..] == ["Done", "Done", "Done"]
  })
}

test "a late pass marks a pour that's still testing, unless it's an early test's or cubes are short"
    with test_tabs {
  play(() => {
    site = crew_requiring([
      Requirement { age: 7, cubes: 1, target: 30 },
      Requirement { age: 28, cubes: 3, target: 50 },
    ])

    (late, early, short) = (site.cast(age: 6), site.cast(age: 3), site.cast(age: 6, cubes: 4))
    site.ann.send(ask(early, 1, on_day: 0, target: 30))
    wait(48h)
    for number in [late, short] { site.crush_at(number, 0, 800, [8]) }
    site.crush_at(early, 2, 800, [5])
    site.tom.send(Server.losses.write_off(short, [4], "Dropped"))

    expect site.badges(late) == ["Reached late", "In 20 days"]
    expect site.badges(early) == ["Target reached", "In 2 days", "In 23 days"]
    expect site.standings() == ["Reached late", "Testing", "Short of cubes"]
  })
}
