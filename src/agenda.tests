import test_tabs { BrowserTab, css }
import server/scenarios
import server/scenarios { TestClient, becomes_true, wait }
import ./losses
import ./main { play }
import ./pours
import ./helpers/accounts { invited, signed_in }
import ./helpers/crew { crew }
import ./helpers/requests { ask, cancel_test, crush }
import ./helpers/samples { day }
import ./helpers/screens { figures }

with scenarios

fn enter_load(tab: BrowserTab, load: Str) {
  tab.type("Load (kN)", load)
  tab.click("Save")
}

test "the lab's list has what's due or overdue, and the week ahead" with test_tabs {
  play(() => {
    site = crew()
    (due, late, young) =
      (site.cast("Pier 1", age: 7), site.cast("Pier 2", age: 9), site.cast("Pier 3", age: 0))
    site.ann.send(ask(due, 1, on_day: 0))
    site.ann.send(ask(due, 2, on_day: 7))
    site.ann.send(ask(young, 3, on_day: 1))
    site.ann.send(ask(late, 1, on_day: 0))
    site.ann.send(ask(late, 1, on_day: 2))
    for index in [2, 3] { site.ann.send(cancel_test(late, index, 1)) }
    site.tom.send(crush(late, 0, 1, 900))

    tab = site.tom.open_tab("/")
    expect tab.address() == "/today" and figures(tab) == "4 1 1"
    expect tab.texts(css(".test h3")) == [
      "P-002 Pier 2 · 7-day test",
      "P-001 Pier 1 · 7-day test",
      "P-001 Pier 1 · 7-day early test",
    ]
    expect tab.texts(css(".week li")) == [
      "Tue, Mar 2 P-003 3 cubes",
      "Wed, Mar 3 None",
      "Thu, Mar 4 None",
      "Fri, Mar 5 None",
      "Sat, Mar 6 None",
      "Sun, Mar 7 None",
      "Mon, Mar 8 P-001 P-003 4 cubes",
    ]
    expect site.ann.open_tab("/today").count(css("form")) == 0
  })
}

test "a technician crushes a test's cubes, and sees their strengths and mean" with test_tabs {
  play(() => {
    site = crew()
    number = site.cast(age: 28, cubes: 5)
    site.chief.send(cancel_test(number, 0, 2))
    tab = site.tom.open_tab("/today")
    tab.type("Cube", "4")
    tab.type("Load (kN)", "1170")
    expect tab.texts(css("output")) == ["52.0 MPa"]
    tab.click("Save")
    expect tab.value("Cube") == "1" and tab.value("Load (kN)") == "" and figures(tab) == "2 0 1"

    enter_load(tab, "11250")
    expect tab.is_visible("Enter a load from 0.1 to 5,000 kN.")
    enter_load(tab, "1125")
    enter_load(tab, "990")
    expect tab.texts(css(".results li")) == [
      "Cube 1 50.0 MPa 1125.0 kN · Tom",
      "Cube 2 44.0 MPa 990.0 kN · Tom",
      "Cube 4 52.0 MPa 1170.0 kN · Tom",
      "Mean 48.6 MPa",
    ]
    expect tab.is_visible("Below target") and tab.has_text(css(".test"), "scattered")

    tab.click("P-001 Pier 4")
    expect figures(tab) == "2 0 0 2"
    expect tab.texts(css(".cube-grid li"))
      == ["1 50.0 MPa", "2 44.0 MPa", "3 in tank", "4 52.0 MPa", "5 in tank"]
  })
}

test "a load isn't moved to another cube when someone else takes the one it's for" with test_tabs {
  play(() => {
    site = crew()
    number = site.cast(age: 7)
    tab = site.tom.open_tab("/today")
    tab.type("Load (kN)", "800")
    site.chief.send(crush(number, 0, 1, 800))
    expect becomes_true(15s, () => tab.is_visible("1 more to crush"))
    tab.click("Save")
    expect tab.is_visible("Cube 1 has already been crushed.") and site.read().counts.in_tank == 7
  })
}

test "an overdue cube is marked as late, unless it was crushed on time and noted on paper"
    with test_tabs {
  play(() => {
    site = crew()
    _ = site.cast(age: 9)
    tab = site.tom.open_tab("/today")
    enter_load(tab, "900")
    tab.type("Crushed on, if not today", "2027-02-26")
    enter_load(tab, "900")
    expect tab.is_visible("The test wasn't due by then.")
    tab.type("Crushed on, if not today", "2027-02-27")
    tab.click("Save")
    expect tab.texts(css(".results li"))[..2]
      == ["Cube 1 40.0 MPa 900.0 kN · Tom Late, at 9 days", "Cube 2 40.0 MPa 900.0 kN · Tom"]
    tab.visit("/pours/1")
    expect tab.is_visible("Crushed cube 2 on 2027-02-27 for the 7-day test: 900.0 kN, 40.0 MPa.")
  })
}

test "a list that's left open overnight drops what's finished, and gets the new day's"
    with test_tabs {
  play(() => {
    site = crew()
    (first, _) = (site.cast("Pier 1", age: 28, cubes: 5), site.cast("Pier 2", age: 6))
    for cube in 1..=5 {
      site.tom.send(crush(first, if cube <= 2 { 0 } else { 1 }, cube, 1200))
    }

    tab = site.tom.open_tab("/today")
    expect figures(tab) == "0 0 5"
    wait(15h + 2m)
    expect figures(tab) == "2 0 0" and tab.texts(css(".test h3")) == ["P-002 Pier 2 · 7-day test"]
  })
}

test "an engineer sees their own early tests, with results and withdrawals, for a week"
    with test_tabs {
  play(() => {
    (site, bo) = (crew(), invited("bo").0)
    (first, second) = (site.cast("Pier 1", age: 2, cubes: 9), site.cast("Pier 2", cubes: 6))
    site.ann.send(ask(first, 1, on_day: 0, target: 15))
    site.ann.send(ask(first, 1, on_day: 3))
    bo.send(ask(first, 1))
    site.ann.send(ask(second, 1, on_day: 1))
    site.tom.send(crush(first, 2, 1, 360))
    site.tom.send(Server.losses.write_off(second, [1], "Dropped"))

    tab = site.ann.open_tab("/tank")
    expect tab.texts(css(".my-tests .badge")) == ["Target reached", "Canceled", "In 3 days"]
    expect tab.texts(css(".my-tests strong")) == ["16.0 MPa"]
    expect tab.is_visible("Too few cubes were left after a loss.")
    tab.close()

    wait(24h * 8)
    expect site.ann.send(Server.agenda.my_early_tests()).map(item => item.test.due)
      == [day(1), day(3)]
    wait(24h * 4)
    expect site.ann.send(Server.agenda.my_early_tests()).map(item => item.test.due) == [day(3)]
  })
}

test "a new site's chief is shown where to start" with test_tabs {
  play(() => {
    tab = signed_in("chief").open_tab("/")
    expect tab.is_visible("Nothing to crush today") and figures(tab) == "0 0 0"
    tab.click("add a mix")
    tab.type("Name", "C40/50 deck")
    tab.click("Save mix")
    tab.click("Today")
    expect not tab.is_visible("add a mix")
  })
}

// The bytes that each query about pours sends to this person.
fn reply_sizes(client: TestClient) -> List<Int> {
  replies = [
    client.post_call(Server.agenda.bench()),
    client.post_call(Server.agenda.my_early_tests()),
    client.post_call(Server.pours.open()),
    client.post_call(Server.pours.one(1)),
    client.post_call(Server.pours.history(1)),
  ]

  expect replies.all(reply => reply.status() == 200)
  replies.map(reply => reply.body.size)
}

test "no reply grows faster than a pour's tests, and a list only grows by those that it shows" {
  play(() => {
    (site, bo) = (crew(), invited("bo").0)
    number = site.cast(age: 7)
    bo.send(ask(number, 1, on_day: 0))
    others_lists = reply_sizes(bo)[..2]

    var sizes = List<List<Int>>()
    for index in 3..23 {
      site.ann.send(ask(number, 1))
      site.ann.send(cancel_test(number, index, 1))
      if index is 12 | 22 { sizes.push(reply_sizes(site.ann)) }
    }

    // Twice the tests take at most twice the bytes, and a little more for their longer numbers.
    for query, size in sizes[1] { expect size <= 2 * sizes[0][query] + 20 }
    expect reply_sizes(bo)[..2] == others_lists
  })
}

test "an engineer's list says when their test was crushed late" with test_tabs {
  play(() => {
    site = crew()
    number = site.cast(age: 3)
    for _ in 0..2 { site.ann.send(ask(number, 1, on_day: 0, target: 30)) }
    site.tom.send(crush(number, 2, 1, 450))
    wait(24h * 3)
    site.tom.send(crush(number, 3, 2, 720))
    expect site.ann.open_tab("/tank").texts(css(".my-tests .standing"))
      == ["20.0 MPa Below target", "32.0 MPa Late, at 6 days Target reached"]
  })
}
