import tasks
import test_tabs { css }
import server/scenarios
import server/scenarios { becomes_true }
import ../share/shown_pour { Counts }
import ./main { play }
import ./helpers/accounts { invited }
import ./helpers/crew { crew, crew_for_28_days }
import ./helpers/requests { ask, cancel_test, crush }
import ./helpers/screens { figures, withdrawal_warnings }

with scenarios

test "a lost spare harms nobody, and the next loss withdraws the newest early test" with test_tabs {
  play(() => {
    site = crew()
    number = site.cast(age: 1, cubes: 9)
    site.ann.send(ask(number, 1, on_day: 3))
    site.ann.send(ask(number, 2, on_day: 1))
    site.tom.send(Server.losses.write_off(number, [9], "Honeycombed"))
    tab = site.tom.open_tab("/pours/1")
    expect figures(tab) == "8 5 3 0"

    tab.click("Write off cubes")
    tab.click("Cube 2")
    expect withdrawal_warnings(tab) == ["Ann's 2-day early test, due Mar 2"]
    for cube in ["Cube 3", "Cube 4", "Cube 5"] { tab.click(cube) }
    expect tab.has_text(css("dialog"), "too few for the required tests")
    tab.click("Cube 5")
    expect not tab.has_text(css("dialog"), "too few for the required tests")
    for cube in ["Cube 3", "Cube 4"] { tab.click(cube) }
    tab.type("Reason", "Dropped")
    tab.click("Write off")
    expect figures(tab) == "7 5 1 1"
    expect tab.texts(css(".history p"))[0]
      == "Wrote off cube 2: Dropped (This withdrew the 2-day early test.)"
    expect tab.texts(css(".loss p")) == ["Cube 2: Dropped", "Cube 9: Honeycombed"]

    tab.click("Put back cube 2")
    expect figures(tab) == "8 5 1 2"
  })
}

test "a write-off's warning names the tests that it would withdraw, and keeps up" with test_tabs {
  play(() => {
    (site, bo) = (crew_for_28_days(), invited("Bo").0)
    site.ann.send(ask(site.cast(age: 1, cubes: 9), 3, on_day: 2))
    bo.send(ask(1, 2, on_day: 4))
    (anns, bos) = ("Ann's 3-day early test, due Mar 3", "Bo's 5-day early test, due Mar 5")
    tab = site.tom.open_tab("/pours/1")
    tab.click("Write off cubes")
    for ticked in 1..=7 {
      tab.click("Cube {ticked}")
      named: List<Text> = match ticked {
        1 => []
        2 | 3 => [bos]
        else => [anns, bos]
      }

      expect withdrawal_warnings(tab) == named
        and (tab.count(css("dialog .alert")) == 0) == (ticked == 1)
      expect tab.has_text(css("dialog"), "too few for the required tests") == (ticked == 7)
    }

    bo.send(cancel_test(1, 2, to_crush: 2))
    expect becomes_true(15s, () => withdrawal_warnings(tab) == [anns])
    bo.send(ask(1, 1, on_day: 4))
    expect becomes_true(15s, () => withdrawal_warnings(tab) == [anns, bos])
  })
}

type Small = Int where 0 <= it <= 2
type Progress = waiting | begun | canceled
data Booking { is_bos: Bool, days_ahead: Small, more_cubes: Small, progress: Progress }
type Bookings = List<Booking> where it.size <= 4
type Ticks = Int where 1 <= it <= 11

test "a write-off withdraws just the tests that its warning named" (
  bookings: Bookings,
  ticks: Ticks,
) with test_tabs {
  set_time_limit(5m)
  play(() => {
    (site, bo) = (crew_for_28_days(), invited("Bo").0)
    _ = site.cast(age: 1, cubes: 4 + bookings.sum(it => 1 + it.more_cubes))
    for i, booking in bookings {
      (index, cubes) = (i + 1, 1 + booking.more_cubes)
      engineer = if booking.is_bos { copy bo } else { copy site.ann }
      engineer.send(ask(1, cubes, on_day: booking.days_ahead))
      if booking.progress is :canceled { engineer.send(cancel_test(1, index, cubes)) }
      if booking.progress is :begun and booking.days_ahead == 0 {
        site.crush_at(1, index, 400, [1])
      }
    }

    (before, tab) = (site.read(), site.tom.open_tab("/pours/1"))
    tab.click("Write off cubes")
    for cube in before.curing()[..min(ticks, before.counts.in_tank)] { tab.click("Cube {cube}") }

    named = withdrawal_warnings(tab)
    tab.type("Reason", "Dropped")
    tab.click("Write off")

    withdrawn = site.read().tests.filter(test => not before.tests.any(it => {
      it.index == test.index and it.status == test.status
    }))

    expect named == withdrawn.map(test => {
      "{test.request?.engineer else "Nobody"}'s {test.age}-day early test, due Mar {test.due.day}"
    })
  })
}

test "a pour that's short says so, and grants nothing" with test_tabs {
  play(() => {
    site = crew()
    number = site.cast(age: 7, cubes: 6)
    site.ann.send(ask(number, 1, on_day: 0))
    site.tom.send(Server.losses.write_off(number, [1, 2, 3], "Frozen"))
    expect site.tom.send(crush(number, 2, 4, 500)) fails e and e.message.contains("after a loss")
    expect site.ann.send(ask(number, 1)) fails e and e.message.contains("no spare cubes")

    tab = site.tom.open_tab("/tank")
    expect tab.texts(css(".spares")) == ["2 short"]
    expect tab.count(css(".rack .required")) == 3 and tab.count(css(".rack .missing")) == 2
    tab.click("Today")
    expect tab.is_visible("This pour is 2 cubes short, so check with the lab chief first.")
  })
}

test "a crushed cube can't be written off or put back, and an engineer can do neither" {
  play(() => {
    site = crew()
    number = site.cast(age: 7)
    site.tom.send(crush(number, 0, 1, 900))
    expect site.tom.send(Server.losses.write_off(number, [2, 1], "Too weak")) fails e
      and e.message == "Cube 1 has already been crushed."
    expect site.tom.send(Server.losses.put_back(number, 1)) fails e and e.kind is :invalid
    expect site.ann.send(Server.losses.write_off(number, [2], "Lost")) fails e
      and e.kind is :forbidden
    expect site.read().counts.in_tank == 7
  })
}

test "if the last spare is asked for just as it's dropped, the required tests keep their cubes" {
  play(() => {
    simulate(only: [], () => {
      site = crew()
      number = site.cast(cubes: 6)
      _ = tasks.map_index(2, i => if i == 0 {
        site.ann.post_call(ask(number, 1))
      } else {
        site.tom.post_call(Server.losses.write_off(number, [6], "Dropped"))
      })

      expect site.read().counts == Counts { in_tank: 5, required: 5, early: 0, spare: 0, short: 0 }
    })
  })
}
