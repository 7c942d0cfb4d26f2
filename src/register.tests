import test_tabs { css }
import server/scenarios
import server/scenarios { wait }
import ../share/units { Load }
import ./losses
import ./main { play }
import ./pours { NewPour }
import ./helpers/busy_site { busy_site }
import ./helpers/crew { crew, crew_for_28_days }
import ./helpers/requests { ask, cancel_test, crush, reopening }
import ./helpers/samples { new_pour }
import ./helpers/screens { marks }

with scenarios

test "the register has each pour's latest mean and standing, newest first" with test_tabs {
  play(() => {
    tab = busy_site().ann.open_tab("/register")
    expect marks(tab) == "P-007 P-006 P-005 P-004 P-003 P-002 P-001"
    expect tab.texts(css("tbody .badge"))
      == ["Testing", "Testing", "Short of cubes", "Testing", "Testing", "Below target", "Complete"]
    expect tab.texts(css("tbody td:nth-child(5)")) == ["2", "3", "0", "4", "3", "3", "0"]
    expect tab.texts(css("tbody td:nth-child(6)")) == [
      "None yet",
      "22.4 MPa at 3 days",
      "None yet",
      "None yet",
      "39.6 MPa at 7 days",
      "37.8 MPa at 28 days",
      "55.2 MPa at 28 days",
    ]
  })
}

test "the register can be searched, filtered and sorted" with test_tabs {
  play(() => {
    tab = busy_site().ann.open_tab("/register?search=stem+lift+1")
    expect marks(tab) == "P-007 P-001"
    tab.visit("/register?filter=standing:short,standing:below_target")
    expect marks(tab) == "P-005 P-002"
    tab.visit("/register?sort=-strength")
    expect marks(tab).starts_with("P-001 P-003 P-002 P-006")
  })
}

test "the register sorts by part in any case, by spares and by day of casting" with test_tabs {
  play(() => {
    site = crew_for_28_days()
    _ = site.cast("pier 2", age: 5, cubes: 9)
    _ = site.cast("Deck", age: 1, cubes: 4)
    _ = site.cast("Pier 3", age: 9, cubes: 6)
    for (column, order) in [
      ("element", "P-002 P-001 P-003"),
      ("spare", "P-002 P-003 P-001"),
      ("cast_on", "P-003 P-001 P-002"),
    ] {
      expect marks(site.ann.open_tab("/register?sort={column}")) == order
    }
  })
}

// These come from a pour's part, mark, ticket and mix, or from none.
const terms: List<Text> = ["", "stem", "LIFT", "4", "culee", "p-002", "t-81", "deck", "x"]

test "the tank finds the same pours as the register, for any two terms" with test_tabs {
  set_time_limit(2m)
  play(() => {
    (site, gap) = (crew(), each(" ", "   ", ", ", "\u{a0}"))
    _ = (site.cast("Pier 4 stem, lift 2"), site.cast("Culée nord, lift 4"))
    ticketed = NewPour { ..new_pour(site.mix_id, "Pier 3", age: 1, cubes: 8), ticket: "T-81" }
    _ = site.tom.send(Server.pours.register(ticketed))
    tab = site.ann.open_tab("/tank")
    for search in terms.flat_map(first => terms.map(second => "{first}{gap}{second}")) {
      tab.type("Find a pour", search)
      listed = site.ann.send(Server.register.lines(Query { search })).rows
      expect tab.texts(css(".pour .mark")) == listed.map(it => words.pour_mark(it.number))
    }
  })
}

test "an early miss doesn't count against a pour, but a canceled required test is never hidden" {
  play(() => {
    site = crew()
    number = site.cast(age: 2)
    site.ann.send(ask(number, 1, on_day: 0, target: 20))
    site.tom.send(crush(number, 2, 1, 200))
    site.chief.send(cancel_test(number, 0, 2))
    site.chief.send(cancel_test(number, 1, 3))
    site.chief.send(site.voiding(site.cast(), "Registered twice"))
    listed = site.ann.send(Server.register.lines(Query {})).rows
    expect listed.map(it => it.standing) == [:void, :cut_short]
  })
}

test "the latest mean is from the test that was crushed last, even if it was due first" {
  play(() => {
    site = crew()
    number = site.cast(age: 3)
    site.ann.send(ask(number, 1, on_day: 0))
    wait(24h * 4)
    for cube in 1..=2 { site.tom.send(crush(number, 0, cube, 675)) }
    wait(24h * 3)
    site.tom.send(crush(number, 2, 3, 900))
    listed = site.ann.send(Server.register.lines(Query {})).rows[0]
    expect listed.strength == 40 and listed.strength_age == 10
  })
}

test "the register has each pour's certificate, to filter, sort and search by" with test_tabs {
  play(() => {
    site = crew_for_28_days()
    for loads in [[1130, 1150, 1200], [1100, 1100, 1100], [1600, 1600, 400], [1130, 1150, 1200]] {
      _ = site.tested(loads.map(load => Load.units(load * 10)))
    }

    _ = site.tested([1130, 1150])
    site.chief.send(site.voiding(site.tested([]), "Registered twice"))
    for number in [1, 4, 3, 2] { _ = site.sign(number, remark: "Seen") }
    site.chief.send(reopening(4, 2))
    site.chief.send(reopening(1, 1))
    _ = site.sign(1)

    tab = site.ann.open_tab("/register?sort=number")
    expect tab.texts(css("tbody td:nth-child(8)"))
      == ["C-005 Passed", "C-004 Failed", "C-003 Inconclusive", "Ready to sign", "", ""]
    expect site.standings()
      == ["Complete", "Below target", "Complete", "Complete", "Testing", "Void"]
    for (query, found) in [
      ("filter=certificate:passed", "P-001"),
      ("filter=certificate:failed", "P-002"),
      ("filter=certificate:inconclusive", "P-003"),
      ("filter=certificate:ready", "P-004"),
      ("filter=certificate:ready,certificate:failed", "P-004 P-002"),
      ("filter=certificate:ready,certificate:failed,standing:complete", "P-004"),
      ("sort=-certificate", "P-001 P-002 P-003 P-004 P-006 P-005"),
      ("search=C-001", "P-001"),
      ("search=c-005+pier", "P-001"),
      ("search=C-002", "P-004"),
      ("search=C-002+stem", ""),
      ("search=C-006", ""),
      ("search=002", "P-002"),
    ] {
      tab.visit("/register?{query}")
      expect marks(tab) == found
    }

    tab.visit("/register")
    tab.click(css("button:not(th button)", text: "Certificate"))
    tab.click(css("label", text: "Ready to sign"))
    expect marks(tab) == "P-004"
  })
}

test "a withdrawn certificate's number finds its pour in the register, but not in the tank"
    with test_tabs {
  play(() => {
    site = crew_for_28_days()
    site.chief.send(reopening(1, site.sign(site.tested())))
    site.tom.send(Server.losses.put_back(1, 4))

    tab = site.ann.open_tab("/register?search=C-001")
    expect marks(tab) == "P-001" and tab.texts(css("tbody td:nth-child(8)")) == ["Ready to sign"]
    tab.visit("/tank")
    tab.type("Find a pour", "C-001")
    expect tab.is_visible("No pour in the tank matches that.")
    tab.type("Find a pour", "p-001 DECK")
    expect tab.texts(css(".pour .mark")) == ["P-001"] and tab.texts(css(".spares")) == ["1 spare"]
    expect tab.is_visible("No tests left")
  })
}
