// Correcting a pour's number of cubes, through the page.
import test_tabs { BrowserTab, css }
import server/scenarios
import server/scenarios { TestClient, becomes_true, kill, start, wait }
import ./losses
import ./main { play }
import ./results
import ./helpers/crew { crew }
import ./helpers/requests { ask, crush, recounting }
import ./helpers/samples { day }
import ./helpers/screens { figures }

with scenarios

fn open_form(tab: BrowserTab) {
  for label in ["More", "Correct the number of cubes"] { tab.click(label) }
}

// Opens the form on pour 1.
fn form_for(client: TestClient) -> BrowserTab {
  tab = client.open_tab("/pours/1")
  open_form(tab)
  tab
}

fn send_form(tab: BrowserTab, count: Int, reason: Str = "Miscounted") {
  tab.type("Right number of cubes", "{count}")
  tab.type("Reason", reason)
  tab.click("Correct it")
}

fn tiles(tab: BrowserTab) -> List<Text> { tab.texts(css(".cube-grid li")) }

test "a higher number gives spares on every screen, and a new cube is tested like any other"
    with test_tabs {
  play(() => {
    site = crew()
    _ = site.cast(age: 7, cubes: 5)
    site.tom.send(crush(1, 0, 1, 800))
    site.tom.send(crush(1, 0, 2, 820))
    expect site.ann.send(ask(1, 2, on_day: 1)) fails e and e.message.contains("no spare cubes")

    (tab, anns) = (form_for(site.tom), site.ann.open_tab("/tank"))
    expect tab.has_text(css("dialog"), "It has 5 cubes now.")
    send_form(tab, 8, reason: "Second tray missed")
    expect figures(tab) == "6 3 0 3" and tab.count(css("dialog")) == 0
    expect becomes_true(15s, () => anns.texts(css(".spares")) == ["3 spare"])
    anns.visit("/register")
    expect anns.texts(css("tbody td:nth-child(5)")) == ["3"]
    expect tab.texts(css(".mean strong")) == ["36.0 MPa"]
      and not tab.has_text(css(".results"), "Corrected")
    expect site.read().tests[0].results.map(it => it.is_corrected) == [false, false]
    expect tab.texts(css(".history p"))[0]
      == "Corrected the number of cubes from 5 to 8: Second tray missed"
    expect tab.texts(css(".history small"))[0].starts_with("Tom · ") and site.history().size == 4

    site.ann.send(ask(1, 2, on_day: 1))
    expect site.read().counts.spare == 1
    for open in [tab, anns] { open.close() }
    wait(24h)
    site.tom.send(crush(1, 2, 8, 850))
    expect site.read().tests[1].results.map(it => it.cube) == [8]
  })
}

test "a lower number takes away the last cubes, and writes none off" with test_tabs {
  play(() => {
    site = crew()
    site.ann.send(ask(site.cast(age: 0, cubes: 12), 2, on_day: 3))
    tab = form_for(site.chief)
    expect figures(tab) == "12 5 2 5"
    send_form(tab, 9)
    expect figures(tab) == "9 5 2 2" and tab.count(css(".loss")) == 0
    expect tiles(tab) == List.filled_by(9, at => "{at + 1} in tank")
    expect site.tom.send(Server.losses.write_off(1, [10], "Dropped")) fails e
      and e.message == "This pour has no such cube."
  })
}

test "written-off cubes that are taken away aren't on the page or the certificate" with test_tabs {
  play(() => {
    site = crew()
    site.tom.send(Server.losses.write_off(site.cast(age: 28, cubes: 9), [6], "Dropped"))
    site.tom.send(Server.losses.write_off(1, [8, 9], "Never cast"))
    tab = form_for(site.tom)
    expect tab.has_text(css("dialog"), "It has 9 cubes now.") and figures(tab) == "6 5 0 1"
    send_form(tab, 7)
    expect figures(tab) == "6 5 0 1" and tab.texts(css(".loss p")) == ["Cube 6: Dropped"]

    site.tom.send(Server.results.enter(1, 0, 1, 800, day(-21)))
    site.tom.send(Server.results.enter(1, 0, 2, 820, day(-21)))
    site.tom.send(crush(1, 1, 3, 1130))
    site.tom.send(crush(1, 1, 4, 1150))
    site.tom.send(crush(1, 1, 5, 1200))
    tab.visit("/certificates/{site.sign(1)}")
    expect tab.is_visible("Finding: Passed") and site.certificate(1).contents.cubes.size == 7
    expect tab.texts(css(".losses li")) == ["Cube 6: Dropped", "Cube 7: Discarded at sign-off"]
  })
}

test "a higher number ends a shortage, and brings back no cube or test" with test_tabs {
  play(() => {
    site = crew()
    site.ann.send(ask(site.cast(age: 0, cubes: 6), 1, on_day: 3))
    site.tom.send(Server.losses.write_off(1, [1, 2], "Dropped"))
    expect site.standings() == ["Short of cubes"]

    tab = form_for(site.tom)
    send_form(tab, 8)
    expect site.standings() == ["Testing"] and figures(tab) == "6 5 0 1"
    expect tiles(tab)[..3] == ["1 written off", "2 written off", "3 in tank"]
    expect site.read().tests[0].cancel_reason == "Too few cubes were left after a loss."
  })
}

test "the form says why it's refused, and isn't offered to an engineer or on a void pour"
    with test_tabs {
  play(() => {
    site = crew()
    expect not site.ann.open_tab("/pours/{site.cast(age: 0, cubes: 9)}").is_visible("More")
    tab = form_for(site.tom)
    for (count, reason, refusal) in [
      (0, "Miscounted", "Enter from 1 to 60 cubes."),
      (9, "Miscounted", "That's the number that it has now."),
      (61, "Miscounted", "Enter from 1 to 60 cubes."),
      (4, "Miscounted", "has only 4 spare cubes"),
      (10, " ", "Enter a few words, up to 120 characters."),
      (10, "x".repeat(121), "Enter a few words, up to 120 characters."),
    ] {
      send_form(tab, count, reason: reason)
      expect tab.count(css(".field-error")) == 1 and tab.has_text(css(".field-error"), refusal)
    }

    expect site.history().size == 1
    send_form(tab, 60)
    expect figures(tab) == "60 5 0 55"
    site.chief.send(site.voiding(1, "Registered twice"))
    expect becomes_true(15s, () => not tab.is_visible("More"))
  })
}

test "someone is stopped if the number has changed since they opened the form, even back again"
    with test_tabs {
  play(() => {
    (site, has_arrived, is_undone) = (crew(), each(false, true), each(false, true))
    _ = site.cast(age: 0, cubes: 9)
    (toms, chiefs) = (form_for(site.tom), form_for(site.chief))
    if not has_arrived {
      chiefs.set_network(:late_request(5s))
      send_form(chiefs, 8)
    }

    send_form(toms, 10)
    if is_undone { site.tom.send(recounting(1, 9, seen: 1)) }
    wait(15s)
    if has_arrived { send_form(chiefs, 8) }
    chiefs.set_network(:ok)
    count = if is_undone { 9 } else { 10 }
    expect chiefs.has_text(css("dialog [role=alert]"), "changed")
    expect chiefs.has_text(css("dialog"), "It has {count} cubes now.")
    expect site.read().cubes.size == count

    // The chief has now been told, and may still go ahead.
    chiefs.click("Correct it")
    expect site.read().cubes.size == 8
  })
}

test "nobody is stopped by a correction from before they opened the form, or by another change"
    with test_tabs {
  play(() => {
    site = crew()
    tab = site.tom.open_tab("/pours/{site.cast(age: 7, cubes: 9)}")
    site.chief.send(recounting(1, 10))
    wait(15s)
    open_form(tab)
    site.chief.send(crush(1, 0, 1, 800))
    site.chief.send(Server.losses.write_off(1, [2], "Dropped"))
    wait(15s)
    send_form(tab, 11)
    expect site.read().cubes.size == 11
  })
}

test "a correction whose reply is lost adds one line, and outlasts a restart" with test_tabs {
  play(() => {
    site = crew()
    _ = site.cast(age: 0, cubes: 9)
    tab = form_for(site.tom)
    send_form(tab, 10)
    open_form(tab)
    tab.set_network(:lost_reply(1))
    send_form(tab, 11)
    wait(30s)
    expect tab.count(css("dialog")) == 0 and figures(tab) == "11 5 0 6"
    kill()
    start([])
    expect site.read().cubes.size == 11
      and site.history() == [
        "Corrected the number of cubes from 10 to 11: Miscounted",
        "Corrected the number of cubes from 9 to 10: Miscounted",
        "Registered the pour, with 9 cubes.",
      ]
  })
}

test "a load that's typed for a cube that's then taken away isn't saved under another"
    with test_tabs {
  play(() => {
    site = crew()
    tab = site.tom.open_tab("/pours/{site.cast(age: 7, cubes: 9)}")
    tab.type("Cube", "9")
    tab.type("Load (kN)", "800")
    site.chief.send(recounting(1, 8))
    wait(15s)
    tab.click("Save")
    expect tab.is_visible("This pour has no such cube.") and tab.value("Load (kN)") == "800"
    expect site.read().tests[0].results.is_empty()
  })
}
