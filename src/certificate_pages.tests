// A certificate's page, as someone reads it or prints it.
import calls { Edit, Seen }
import test_tabs { browser_only, css, open_tab }
import server/scenarios
import server/scenarios { becomes_true, kill, start, wait }
import ../share/units { Load }
import ./calendar
import ./losses
import ./main { play }
import ./mix { Requirement }
import ./people
import ./pours { NewPour }
import ./results
import ./schedule
import ./helpers/accounts { id_of }
import ./helpers/crew { crew_for_28_days, crew_requiring }
import ./helpers/requests { ask, cancel_test, correction, crush, reopening }
import ./helpers/samples { day, new_pour }
import ./helpers/screens { certificate_rows }

with scenarios

test "a certificate has its own page, with no menus, for anyone who is signed in" with test_tabs {
  play(() => {
    site = crew_for_28_days()
    typed = NewPour { ..new_pour(site.mix_id, "Pier 4", age: 29, cubes: 6), ticket: "T-81" }
    _ = site.tom.send(Server.pours.register(typed))
    site.crush_at(1, 0, 1600, [28, 28, 29])
    site.chief.send(correction(1, 3, from: 1600, to: 400))
    site.tom.send(Server.losses.write_off(1, [5], "Dropped"))
    _ = site.sign(1, remark: "Cube 3 was honeycombed.")

    tab = site.ann.open_tab("/pours/1")
    tab.click("C-001")
    expect tab.address() == "/certificates/1" and tab.count(css("nav")) == 0
    expect tab.texts(css("h1")) == ["Certificate C-001"] and tab.title() == "Certificate C-001"
    expect tab.texts(css(".facts dd"))
      == ["P-001", "Pier 4", "T-81", "C40/50 deck", "Jan 31, 2027", "150 mm"]
    expect certificate_rows(tab, "tests") == [
      "28-day test | 1, 2, 3 | 50.0 MPa | 53.3 MPa | Target reached, scattered by more than 15% of the mean",
    ]
    expect certificate_rows(tab, "readings") == [
      "Cube 1 | 28-day test | Feb 28, 2027 | 28 days | 1600.0 kN | 71.1 MPa | Tom | No",
      "Cube 2 | 28-day test | Feb 28, 2027 | 28 days | 1600.0 kN | 71.1 MPa | Tom | No",
      "Cube 3 | 28-day test | Mar 1, 2027 | 29 days | 400.0 kN | 17.8 MPa | Lab chief | Yes",
    ]
    expect tab.texts(css(".losses li"))
      == ["Cube 4: Discarded at sign-off", "Cube 5: Dropped", "Cube 6: Discarded at sign-off"]
    expect tab.texts(css(".conclusion > *")) == [
      "Finding: Inconclusive",
      "Cube 3 was honeycombed.",
      "Signed by Lab chief on Mar 1, 2027",
      "This certificate isn't a conformity assessment to any code.",
    ]
    expect not tab.screen().contains("Withdrawn")

    visitor = open_tab("/certificates/1", browser: "visitor")
    expect visitor.is_visible("Password") and not visitor.received_text().contains("Pier 4")
  })
}

test "a certificate lists early and canceled tests, which needn't count against it" with test_tabs {
  play(() => {
    site = crew_requiring([
      Requirement { age: 7, cubes: 1 },
      Requirement { age: 28, cubes: 3, target: 50 },
    ])

    site.ann.send(ask(site.cast(age: 3, cubes: 6), 1, on_day: 0, target: 30))
    site.chief.send(cancel_test(1, 0, to_crush: 1))
    wait(24h * 25)
    for (cube, load) in [(1, 1130), (2, 1150), (3, 1200)] {
      site.tom.send(crush(1, 1, cube, Load.units(load * 10)))
    }

    expect site.preview(1).prospect is :not_ready(_) and site.sign(1) fails e and e.kind is :invalid
    site.tom.send(Server.results.enter(1, 2, 4, 400, day(0)))
    expect site.preview(1).prospect is :ready(_, 2)

    tab = site.ann.open_tab("/certificates/{site.sign(1)}")
    expect certificate_rows(tab, "tests") == [
      "3-day early test | 4 | 30.0 MPa | 17.8 MPa | Below target",
      "7-day test | None | None | None | Canceled: Not needed",
      "28-day test | 1, 2, 3 | 50.0 MPa | 51.5 MPa | Target reached",
    ]
    expect tab.is_visible("Finding: Passed") and tab.count(css(".losses li")) == 2
    expect site.standings() == ["Test canceled"]
  })
}

test "a certificate draws every row, with 60 results or with none" with test_tabs {
  play(() => {
    site = crew_requiring(List.filled_by(60, i => Requirement { age: i + 1, cubes: 1 }))
    (full, empty) = (site.cast(age: 60, cubes: 60), site.cast(age: 60, cubes: 60))
    for index in 0..60 {
      site.tom.send(crush(full, index, index + 1, 900))
      site.chief.send(cancel_test(empty, index, to_crush: 1))
    }

    tab = site.ann.open_tab("/certificates/{site.sign(full, remark: "No targets")}")
    expect tab.count(css("tbody tr")) == 120 and tab.count(css(".losses")) == 0
    tab.visit("/certificates/{site.sign(empty, remark: "No results")}")
    expect tab.is_visible("No cube was crushed.") and tab.count(css(".losses li")) == 60
  })
}

test "a certificate keeps its names and its date, through a renaming, a new zone and a restart"
    with test_tabs {
  play(() => {
    site = crew_for_28_days()
    _ = site.sign(site.tested())
    for (mailbox, from, to) in [("tom", "Tom", "Thomas"), ("chief", "Lab chief", "Ines")] {
      _ = site.chief.send(Server.people.rename(id_of(site.chief, mailbox), Edit.of(from, to)))
    }

    site.chief.send(Server.calendar.set_time_zone("Pacific/Honolulu"))
    kill()
    start([])
    tab = site.ann.open_tab("/pours/1")
    expect tab.texts(css(".results li"))[0] == "Cube 1 50.2 MPa 1130.0 kN · Thomas"
    tab.click("C-001")
    expect certificate_rows(tab, "readings")[0]
      == "Cube 1 | 28-day test | Mar 1, 2027 | 28 days | 1130.0 kN | 50.2 MPa | Tom | No"
    expect tab.is_visible("Signed by Lab chief on Mar 1, 2027")

    // The next one has the new names, and the site's date.
    site.chief.send(reopening(1, 1))
    tab.visit("/certificates/{site.sign(1)}")
    expect tab.is_visible("Signed by Ines on Feb 28, 2027")
    expect certificate_rows(tab, "readings")[0].ends_with("Thomas | No")
  })
}

test "a certificate that's withdrawn while it's open says so, and stays linked" with test_tabs {
  play(() => {
    site = crew_for_28_days()
    tab = site.ann.open_tab("/certificates/{site.sign(site.tested())}")
    before = certificate_rows(tab, "readings")
    site.chief.send(reopening(1, 1))
    site.tom.send(correction(1, 3, from: 1200, to: 1175))
    _ = site.sign(1)

    expect becomes_true(15s, () => tab.title() == "Certificate C-001 (Withdrawn)")
    expect tab.texts(css(".withdrawal"))
      == ["Withdrawn by Lab chief on Mar 1, 2027: Cube 3 misread"]
    expect certificate_rows(tab, "readings") == before
      and certificate_rows(tab, "tests")[0].contains("51.5 MPa")
    tab.click("Back to P-001")
    expect tab.texts(css(".certificates li")) == ["C-002 Passed", "C-001 Withdrawn"]
  })
}

test "on paper, a withdrawn certificate says so, and long names and reasons fit" with test_tabs {
  browser_only()
  play(() => {
    site = crew_for_28_days()
    _ = site.chief.send(
      Server.people.rename(id_of(site.chief, "tom"), Edit.of("Tom", "T".repeat(100)))
    )
    site.tom.send(crush(site.cast("P".repeat(120), age: 28, cubes: 6), 0, 1, 5_000))
    site.chief.send(Server.schedule.cancel(1, 0, Seen.of(2), "W".repeat(120)))
    site.chief.send(reopening(1, site.sign(1, remark: "R".repeat(500))))

    tab = site.ann.open_tab("/certificates/1")
    tab.resize(680, 1_000)
    tab.set_printing(true)
    expect tab.is_visible(css(".withdrawal")) and tab.is_visible(css(".watermark"))
    expect not tab.is_visible("Print") and not tab.is_visible("Back to P-001")
    expect tab.bounding_boxes(css("td, dd, .remark")).all(box => box.x + box.width <= 681)
  })
}
