import tasks
import test_tabs { BrowserTab, css }
import server/scenarios
import server/scenarios { wait }
import ./main { play }
import ./people
import ./helpers/accounts { invited }
import ./helpers/crew { crew, crew_for_28_days }
import ./helpers/requests { ask, cancel_test, correction, crush, day_correction }
import ./helpers/samples { day }

with scenarios

test "an engineer can't enter a result, even for their own early test" {
  play(() => {
    site = crew()
    number = site.cast(age: 7)
    site.ann.send(ask(number, 1, on_day: 0))
    expect site.ann.send(crush(number, each(0, 2), 1, 900)) fails e
      and e.message == "Only the lab can enter or change a result."
    expect site.read().counts.in_tank == 8
  })
}

test "a technician who has been made an engineer can't enter any more results" {
  play(() => {
    (site, (una, una_id)) = (crew(), invited("una", :technician))
    number = site.cast(age: 7)
    una.send(crush(number, 0, 1, 900))
    site.chief.send(Server.people.set_role(una_id, :engineer))
    expect una.send(crush(number, 0, 2, 900)) fails e and e.kind is :forbidden
  })
}

test "three people enter a result for the same cube at once, and it has one" {
  play(() => {
    simulate(only: [], () => {
      site = crew()
      number = site.cast(age: 28)
      lab = [copy site.tom, copy site.chief, invited("una", :technician).0]
      replies = tasks.map_index(lab.size, i => lab[i].post_call(crush(number, i % 2, 4, 900)))
      expect replies.count(reply => reply.contains("Cube 4 has already been crushed.")) == 2
      expect site.read().tests.sum(test => test.results.size) == 1
    })
  })
}

test "a test that the lab has begun is only canceled by someone who has seen that" {
  play(() => {
    site = crew()
    number = site.cast(age: 3)
    site.ann.send(ask(number, 3, on_day: 0))
    site.tom.send(crush(number, 2, 1, 450))
    expect site.ann.send(cancel_test(number, 2, to_crush: 3)) fails e
      and e.message == "The lab has just crushed a cube for this test."
    site.ann.send(cancel_test(number, 2, to_crush: 2))
    expect site.read().counts.spare == 2 and site.read().tests[0].results[0].strength == 20
  })
}

test "a finished test can't be canceled to be rid of its verdict, even by the chief" {
  play(() => {
    site = crew()
    number = site.cast(age: 3)
    site.ann.send(ask(number, 1, on_day: 0, target: 30))
    site.tom.send(crush(number, 2, 1, 450))
    for person in [copy site.ann, copy site.chief] {
      expect person.send(cancel_test(number, 2, to_crush: 0)) fails e
        and e.message == "All of that test's cubes have been crushed."
    }

    expect site.read().tests[0].status is :finished(outcome) and outcome.verdict is :below
  })
}

test "if a test is canceled just as its last cube is crushed, only one of those happens" {
  play(() => {
    simulate(only: [], () => {
      site = crew()
      number = site.cast(age: 3)
      site.ann.send(ask(number, 1, on_day: 0, target: 30))
      replies = tasks.map_index(2, i => if i == 0 {
        site.ann.post_call(cancel_test(number, 2, to_crush: 1))
      } else {
        site.tom.post_call(crush(number, 2, 1, 450))
      })

      (early, statuses) = (site.read().tests[0], replies.map(reply => Int(reply.status())))
      expect (statuses == [200, 400] and early.status is :canceled and early.results.is_empty())
        or (statuses == [400, 200] and early.status is :finished(_))
    })
  })
}

test "the lab corrects a load, which changes the mean and is kept in the history" with test_tabs {
  play(() => {
    site = crew()
    number = site.cast(age: 7)
    site.tom.send(crush(number, 0, 1, 900))
    site.chief.send(crush(number, 0, 2, 90))
    tab = site.tom.open_tab("/pours/1")
    tab.click("Correct cube 2 of P-001")
    tab.type("Right load (kN)", "945")
    tab.type("Reason", "A digit was missed")
    tab.click("Correct it")

    theirs = site.ann.open_tab("/pours/1")
    expect theirs.texts(css(".results li"))[1..]
      == ["Cube 2 42.0 MPa 945.0 kN · Tom Corrected", "Mean 41.0 MPa"]
    expect theirs.texts(css(".history p"))[..2] == [
      "Corrected cube 2 from 90.0 to 945.0 kN: A digit was missed",
      "Crushed cube 2 for the 7-day test: 90.0 kN, 4.0 MPa.",
    ]
    expect not theirs.is_visible("Correct cube 2 of P-001")
  })
}

test "a correction is refused from an engineer, for an uncrushed cube, or over another" {
  play(() => {
    site = crew()
    number = site.cast(age: 7)
    site.tom.send(crush(number, 0, 1, 900))
    expect site.ann.send(correction(number, 1, 900, 999)) fails e and e.kind is :forbidden
    expect site.tom.send(correction(number, 2, 900, 999)) fails e
      and e.message == "Cube 2 has no result."
    site.chief.send(correction(number, 1, 900, 910))
    expect site.tom.send(correction(number, 1, 900, 920)) fails e
      and e.message == "Someone else has just corrected this result."
    expect site.read().tests[0].results[0].load == 910
  })
}

test "of two corrections to one load at once, one is saved, and a third to another load is too" {
  play(() => {
    simulate(only: [], () => {
      site = crew()
      number = site.cast(age: 7)
      for cube in 1..=2 { site.tom.send(crush(number, 0, cube, 900)) }
      replies = tasks.map_index(3, i => match i {
        0 => site.tom.post_call(correction(number, 1, 900, 910))
        1 => site.chief.post_call(correction(number, 1, 900, 920))
        else => site.tom.post_call(correction(number, 2, 900, 930))
      })

      (winner, load) = if replies[0].status() == 200 { (0, Load(910)) } else { (1, Load(920)) }
      expect replies[winner].status() == 200 and replies[2].status() == 200
      expect replies[1 - winner].contains("Someone else has just corrected this result.")
      expect site.read().tests[0].results.map(result => result.load) == [load, 930]
    })
  })
}

test "a day is only corrected by the lab, to another from its test's day to today" {
  play(() => {
    site = crew_for_28_days()
    site.crush_at(site.cast(age: 31), 0, 1130, [28, 28, 31])
    for (to, refusal) in [
      (-4, "The test wasn't due by then."),
      (1, "That day hasn't come yet."),
      (0, "That's the day that it has now."),
    ] {
      expect site.tom.send(day_correction(1, 3, from: 0, to: to)) fails e and e.message == refusal
    }

    for to in -4..=1 {
      expect site.ann.send(day_correction(1, 3, from: 0, to: to)) fails e and e.kind is :forbidden
    }

    expect site.tom.send(day_correction(1, 4, from: 0, to: -3)) fails e
      and e.message == "Cube 4 has no result."
    site.chief.send(day_correction(1, 3, from: 0, to: -3))
    expect site.read().tests[0].results.map(it => (it.age, copy it.entered_by, it.is_corrected))
      == [(28, "Tom", false), (28, "Tom", false), (28, "Lab chief", true)]
  })
}

fn begin_correcting_day(tab: BrowserTab, to: Int) {
  tab.click("Correct the day of cube 3 of P-001")
  tab.type("Crushed on", "{day(to)}")
  tab.type("Reason", "Noted on paper")
}

test "correcting a day wins back a pass, and stops someone who was correcting it too"
    with test_tabs {
  play(() => {
    site = crew_for_28_days()
    site.crush_at(site.cast(age: 31), 0, 1130, [28, 28, 31])
    (tab, chiefs) = (site.tom.open_tab("/today"), site.chief.open_tab(each("/today", "/pours/1")))
    begin_correcting_day(chiefs, to: -1)
    begin_correcting_day(tab, to: -4)
    tab.click("Correct it")
    expect tab.texts(css(".field-error")) == ["The test wasn't due by then."]
    tab.type("Crushed on", "{day(-3)}")
    tab.click("Correct it")
    expect tab.is_visible("Nothing to crush today") and tab.count(css("dialog")) == 0

    expect site.badges(1) == ["Target reached"] and site.standings() == ["Complete"]
    expect site.ann.get("/results.csv").body
      .replace("\"", "")
      .lines()[3]
      .contains(",2027-02-26,28,1130.0,50.2,Tom,yes")
    theirs = site.ann.open_tab("/pours/1")
    expect theirs.texts(css(".results li"))[2] == "Cube 3 50.2 MPa 1130.0 kN · Tom Corrected"
    expect theirs.texts(css(".history p"))[0]
      == "Corrected cube 3's day of crushing from 2027-03-01 to 2027-02-26: Noted on paper"
    expect not theirs.is_visible("Correct the day of cube 3 of P-001")

    wait(15s)
    chiefs.click("Correct it")
    expect site.read().tests[0].results[2].age == 28
    expect chiefs.has_text(css("dialog"), "It's dated Feb 26, 2027 now")
    expect chiefs.has_text(css("dialog [role=alert]"), "this has changed since you opened it")

    // The chief has now been told, and may still go ahead.
    chiefs.click("Correct it")
    expect site.read().tests[0].results[2].age == 30
  })
}

test "a correction of a day isn't stopped by one of that cube's load, or the other way round"
    with test_tabs {
  play(() => {
    site = crew_for_28_days()
    site.crush_at(site.cast(age: 31, cubes: 6), 0, 1130, [28, 28, 31])
    tab = site.tom.open_tab(each("/today", "/pours/1"))
    if each("day", "load") == "day" {
      begin_correcting_day(tab, to: -3)
      site.chief.send(correction(1, 3, from: 1130, to: 1200))
    } else {
      tab.click("Correct cube 3 of P-001")
      tab.type("Right load (kN)", "1200")
      tab.type("Reason", "Misread")
      site.chief.send(day_correction(1, 3, from: 0, to: -3))
    }

    wait(15s)
    tab.click("Correct it")
    expect tab.count(css("dialog")) == 0 and site.read().tests[0].results[2].age == 28
    tab.visit("/pours/1")
    expect tab.texts(css(".results li"))[2..]
      == ["Cube 3 53.3 MPa 1200.0 kN · Tom Corrected", "Mean 51.2 MPa"]
    expect site.badges(1) == ["Target reached"]
  })
}

test "of two corrections to one day at once, one is saved, and so is one to that cube's load" {
  play(() => {
    simulate(only: [], () => {
      site = crew()
      site.tom.send(crush(site.cast(age: 9), 0, 1, 900))
      replies = tasks.map_index(3, i => match i {
        0 => site.tom.post_call(day_correction(1, 1, from: 0, to: -2))
        1 => site.chief.post_call(day_correction(1, 1, from: 0, to: -1))
        else => site.tom.post_call(correction(1, 1, 900, 930))
      })

      winner = if replies[0].status() == 200 { 0 } else { 1 }
      expect replies[winner].status() == 200 and replies[2].status() == 200
      expect replies[1 - winner].contains("Someone else has just corrected this result's day.")
      expect site.read().tests[0].results.map(it => (it.age, it.load)) == [(7 + winner, 930)]
    })
  })
}

// The plot runs from x = 34 to 384, and from y = 184 up to 24. Here it's 28 days by 60 MPa, and 7
// days is halfway along, since ages are spaced by their square roots.
test "the chart puts each cube, mean and target where it belongs" with test_tabs {
  play(() => {
    site = crew()
    number = site.cast(age: 28)
    site.tom.send(Server.results.enter(number, 0, 1, 675, day(-21)))
    site.tom.send(crush(number, 1, 2, 1350))
    site.tom.send(crush(number, 1, 3, 1012.5))
    tab = site.ann.open_tab("/pours/1")

    expect tab.texts(css(".chart .strength")) == ["0", "15", "30", "45", "60"]
    expect tab.texts(css(".chart .age")) == ["0", "7", "28"]
    dots = [1, 2, 3].map(n => css(".chart circle:nth-of-type({n})"))
    expect dots.map(dot => tab.attribute(dot, "cx") else "") == ["209", "384", "384"]
    expect dots.map(dot => tab.attribute(dot, "cy") else "") == ["104", "24", "64"]
    expect tab.attribute(css(".curve"), "points") == "34,184 209.0,104.0 384.0,44.0"
    expect tab.attribute(css(".target"), "y1")?.starts_with("50.66") == true
  })
}

test "correcting the cubes' size works out each strength again, and is only for the lab"
    with test_tabs {
  play(() => {
    site = crew()
    site.tom.send(crush(site.cast(age: 7), 0, 1, 405))
    resizing = Server.results.correct_size(1, :small, "Measured")
    expect site.ann.send(resizing) fails e and e.kind is :forbidden

    tab = site.tom.open_tab("/pours/1")
    tab.click("More")
    tab.click("Correct the cube size")
    tab.type("Reason", "Measured")
    tab.click("Correct it")
    expect tab.texts(css(".results li"))[0] == "Cube 1 40.5 MPa 405.0 kN · Tom Corrected"
    expect tab.is_visible("Corrected the cubes' size from 150 to 100 mm: Measured")
    expect site.chief.send(resizing) fails e and e.message == "Its cubes are already 100 mm."
  })
}
