import test_tabs
import server/scenarios
import server/scenarios { wait }
import ./account { signed_in }
import ./main { play }

with scenarios

// Every scene starts on 2027-03-01 at 09:00 UTC. This is the date that many days later.
pub fn day(offset: Int) -> time.Date {
  time.Date.of(2027, 3, 1)?.plus_days(offset) else panic("that's a date")
}

test "the day turns at the site's midnight, once the chief has set its time zone" with test_tabs {
  play(() => {
    tab = signed_in("chief").open_tab("/mixes")
    tab.click("Set the time zone")
    tab.type("Time zone", "auck")
    tab.click("Pacific/Auckland")
    tab.click("Save")
    expect not tab.is_visible("Set the time zone")

    // Auckland is 13 hours ahead, so its midnight is two hours away.
    wait(118m)
    expect tab.is_visible("On site, today is Monday, March 1, 2027, in Pacific/Auckland.")
    wait(4m)
    expect tab.is_visible("On site, today is Tuesday, March 2, 2027, in Pacific/Auckland.")
  })
}

test "a time zone that doesn't exist is refused" {
  play(() => {
    chief = signed_in("chief")
    expect chief.send(Server.calendar.set_time_zone("Mars/Olympus")) fails e and e.kind is :invalid
    expect chief.send(Server.calendar.current()) == SiteDay { today: day(0), time_zone: none }
  })
}
