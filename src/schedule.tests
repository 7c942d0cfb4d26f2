import tasks
import test_tabs { css }
import server/scenarios
import server/scenarios { becomes_true, kill, start, wait }
import ./main { play }
import ./people
import ./pours
import ./helpers/accounts { invited }
import ./helpers/crew { crew }
import ./helpers/requests { ask, cancel_test }
import ./helpers/screens { figures }

with scenarios

test "five engineers ask at once for three spares, and exactly three are granted" {
  play(() => {
    simulate(only: [], () => {
      site = crew()
      number = site.cast(cubes: 8)
      engineers = ["bo", "cy", "di", "ed", "flo"].map(name => invited(name).0)
      replies = tasks.map_index(engineers.size, i => engineers[i].post_call(ask(number, 1)))
      expect replies.count(reply => reply.status() == 200) == 3
      expect replies.count(reply => reply.contains("no spare cubes")) == 2
      expect site.read().counts.early == 3 and site.read().counts.required == 5
    })
  })
}

test "a request is granted once, even if the server crashes or its disk fails" {
  play(() => {
    site = crew()
    asking = ask(site.cast(cubes: 12), 2)
    same_call = site.ann.with_header("idempotency-key", "first-request")
    _ = simulate(() => same_call.post_call(asking))
    same_call.send(asking)
    kill()
    start([])
    expect site.read().counts.early == 2 and site.read().counts.spare == 5
  })
}

test "only an engineer asks for an early test" {
  play(() => {
    site = crew()
    asking = ask(site.cast(), 1)
    expect site.tom.send(asking) fails e and e.kind is :forbidden
    expect site.chief.send(asking) fails e and e.kind is :forbidden
  })
}

test "an early test is canceled by its engineer or the chief, and a required one by the chief" {
  play(() => {
    (site, bo) = (crew(), invited("bo").0)
    number = site.cast()
    for _ in 0..2 { site.ann.send(ask(number, 1)) }
    for other in [bo, copy site.tom] {
      expect other.send(cancel_test(number, 2, 1)) fails e and e.kind is :forbidden
      expect other.send(Server.pours.one(number)).tests.all(test => not test.may_cancel)
    }

    expect site.ann.send(cancel_test(number, 0, 2)) fails e and e.kind is :forbidden
    site.ann.send(cancel_test(number, 2, 1))
    site.chief.send(cancel_test(number, 3, 1))
    site.chief.send(cancel_test(number, 0, 2))
    expect site.read().counts.spare == 5
  })
}

test "an engineer who has been made a technician can't cancel the test that they asked for" {
  play(() => {
    (site, (bo, bo_id)) = (crew(), invited("bo"))
    number = site.cast()
    bo.send(ask(number, 1))
    site.chief.send(Server.people.set_role(bo_id, :technician))
    expect bo.send(cancel_test(number, 2, 1)) fails e and e.kind is :forbidden
    expect bo.send(Server.pours.one(number)).tests.all(test => not test.may_cancel)
    site.chief.send(cancel_test(number, 2, 1))
  })
}

test "only the chief requires another test, and not for a day that has passed" {
  play(() => {
    site = crew()
    requiring = Server.schedule.add_required(site.cast(age: 15), Requirement { age: 14, cubes: 1 })
    expect site.ann.send(requiring) fails e and e.kind is :forbidden
    expect site.tom.send(requiring) fails e and e.kind is :forbidden
    expect site.chief.send(requiring) fails e and e.message == "This pour is already 15 days old."
  })
}

// ## Through the page

test "an engineer asks for an early test, and then cancels it" with test_tabs {
  play(() => {
    site = crew()
    tab = site.ann.open_tab("/pours/{site.cast(age: 1, cubes: 8)}")
    tab.click("Ask for an early test on P-001")
    tab.type("Day", "2027-03-07")
    expect tab.has_text(css("dialog"), "7 days old. There's already a test that day")
    tab.type("Day", "2027-03-03")
    tab.type("Cubes", "2")
    tab.type("Target (MPa)", "15")
    tab.click("Ask")
    expect figures(tab) == "8 5 2 1"
    expect tab.texts(css(".test h3")) == ["3-day early test", "7-day test", "28-day test"]
    expect tab.is_visible("Mar 3 · 2 cubes · target 15.0 MPa")
      and tab.is_visible("Strike the formwork, for Ann")
    expect not tab.is_visible("Cancel the 7-day test of P-001")

    tab.click("Cancel the 3-day early test of P-001")
    tab.type("Reason", "The crane is late")
    tab.click("Cancel the test")
    expect figures(tab) == "8 5 0 3" and tab.is_visible("Canceled: The crane is late")
  })
}

test "of two engineers who both see the last spare, the second is told that it has gone"
    with test_tabs {
  play(() => {
    site = crew()
    _ = site.cast(cubes: 6)
    (ann, bo) = (site.ann.open_tab("/tank"), invited("bo").0.open_tab("/tank"))
    ann.click("Ask for an early test on P-001")
    bo.click("Ask for an early test on P-001")
    bo.set_network(:late_request(2s))
    bo.click("Ask")
    ann.click("Ask")
    expect becomes_true(10s, () => bo.has_text(css("dialog"), "This pour has no spare cubes now."))
    expect ann.texts(css(".spares")) == ["0 spare"] and ann.count(css(".rack .early")) == 1
    expect not ann.is_visible("Ask for an early test on P-001")
  })
}

test "a request is granted once, whatever the network does" with test_tabs {
  play(() => {
    site = crew()
    tab = site.ann.open_tab("/pours/{site.cast()}")
    tab.click("Ask for an early test on P-001")
    tab.set_network(each(:lost_request(1), :lost_reply(1), :repeat(5s)))
    tab.click("Ask")
    wait(45s)
    expect figures(tab) == "8 5 1 2"
  })
}

test "a form that was left open overnight can't ask for yesterday" with test_tabs {
  play(() => {
    site = crew()
    tab = site.ann.open_tab("/pours/{site.cast()}")
    tab.click("Ask for an early test on P-001")
    wait(16h)
    tab.click("Ask")
    expect tab.is_visible("That day has passed.") and site.read().counts.early == 0
  })
}

test "the chief requires a 56-day test, once an early test has freed the cubes for it"
    with test_tabs {
  play(() => {
    site = crew()
    site.ann.send(ask(site.cast(cubes: 8), 2))
    tab = site.chief.open_tab("/pours/1")
    tab.click("Require another test")
    tab.type("Age (days)", "56")
    tab.type("Cubes", "3")
    tab.click("Add the test")
    expect tab.has_text(css("dialog"), "This pour has only 1 spare cube now.")

    site.ann.send(cancel_test(1, 2, 2))
    tab.click("Add the test")
    expect figures(tab) == "8 8 0 0" and tab.is_visible("Apr 25 · 3 cubes")
  })
}
