import test_tabs { css }
import server/scenarios
import server/scenarios { wait }
import ./main { play }
import ./helpers/accounts { signed_in }
import ./helpers/crew { crew_for_28_days }
import ./helpers/samples { day }
import ./helpers/screens { refusals }

with scenarios

test "the day turns at the site's midnight, once the chief has set its time zone" with test_tabs {
  play(() => {
    tab = signed_in("chief").open_tab("/mixes")
    tab.click("Set the time zone")
    tab.type("Time zone", "auck")
    tab.click("Pacific/Auckland")
    tab.click("Save")
    expect not tab.is_visible("Set the time zone")

    // Auckland is 13 hours ahead, so its midnight is two hours away.
    wait(118m)
    expect tab.is_visible("On site, today is Monday, March 1, 2027, in Pacific/Auckland.")
    wait(4m)
    expect tab.is_visible("On site, today is Tuesday, March 2, 2027, in Pacific/Auckland.")
  })
}

test "a time zone that doesn't exist is refused" {
  play(() => {
    chief = signed_in("chief")
    expect chief.send(Server.calendar.set_time_zone("Mars/Olympus")) fails e and e.kind is :invalid
    expect chief.send(Server.calendar.current()) == SiteDay { today: day(0), time_zone: none }
  })
}

test "a pour that's cast tomorrow after a move west is 0 days old, and no date changes"
    with test_tabs {
  play(() => {
    site = crew_for_28_days()
    wait(70m)
    site.chief.send(Server.calendar.set_time_zone("Pacific/Kiritimati"))
    _ = site.cast(age: -1, cubes: 6)
    (zone, countdown) =
      each(("Pacific/Honolulu", "In 29 days"), ("Pacific/Pago_Pago", "In 30 days"))
    site.chief.send(Server.calendar.set_time_zone(zone))

    tab = site.chief.open_tab("/tank")
    expect tab.is_visible("C40/50 deck · cast Mar 2 · 0 days old")
    expect tab.texts(css(".next .badge")) == [countdown]
    tab.visit("/pours/1")
    expect tab.is_visible("C40/50 deck · cast Mar 2, 2027 · 0 days old · 150 mm cubes")
    expect tab.texts(css(".test .terms")) == ["Mar 30 · 3 cubes · target 50.0 MPa"]
    expect tab.texts(css(".test .badge")) == [countdown]
    tab.click("Require another test")
    expect tab.has_text(css("dialog"), "This pour is 0 days old")
  })
}

test "an early test on such a pour is from the day after its casting, and is counted from today"
    with test_tabs {
  play(() => {
    site = crew_for_28_days()
    wait(70m)
    site.chief.send(Server.calendar.set_time_zone("Pacific/Kiritimati"))
    _ = site.cast(age: -1, cubes: 6)
    site.chief.send(Server.calendar.set_time_zone("Pacific/Honolulu"))

    tab = site.ann.open_tab("/tank")
    tab.click("Ask for an early test on P-001")
    expect tab.value("Day") == "2027-03-03" and tab.is_visible("The cubes will be 1 day old.")
    tab.type("Day", "2027-03-02")
    tab.click("Ask")
    expect refusals(tab) == ["Cubes have to cure for at least a day."]
    tab.type("Day", "2027-03-03")
    tab.click("Ask")

    expect tab.is_visible("C40/50 deck · cast Mar 2 · 0 days old")
    expect tab.texts(css(".spares")) == ["2 spare"]
    expect tab.texts(css(".next .badge, .my-tests .badge")) == ["In 2 days", "In 2 days"]
    tab.visit("/today")
    expect tab.texts(css(".week li:not(.muted)")) == ["Wed, Mar 3 P-001 1 cube"]
  })
}
