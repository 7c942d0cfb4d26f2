import calls
import test_tabs { css }
import server/scenarios
import server/scenarios { anonymous, becomes_true }
import ./calendar
import ./losses
import ./main { play }
import ./mixes
import ./helpers/busy_site { busy_site }
import ./helpers/crew { crew, crew_for_28_days }
import ./helpers/requests { ask, crush, redescribe }
import ./helpers/samples { day, new_pour }
import ./helpers/screens { figures }

with scenarios

test "a technician registers a pour, and its page has the mix's tests and the spares"
    with test_tabs {
  play(() => {
    tab = crew().tom.open_tab("/pours/new")
    tab.type("Part of the viaduct", "Pier 4 stem")
    tab.type("Day of casting", "2027-02-22")
    tab.type("Cubes made", "9")
    expect tab.is_visible("The required tests take 5, which leaves 4 spare.")
    tab.click("Register the pour")

    expect tab.address() == "/pours/1" and figures(tab) == "9 5 0 4"
    expect tab.texts(css(".test h3")) == ["7-day test", "28-day test"]
    expect tab.texts(css(".test .terms"))
      == ["Mar 1 · 2 cubes", "Mar 22 · 3 cubes · target 50.0 MPa"]
    expect tab.texts(css(".test .badge")) == ["Due today", "In 21 days"]
    expect tab.texts(css(".history p")) == ["Registered the pour, with 9 cubes."]
  })
}

test "a pour is refused if it has too few cubes, or a day of casting that can't be right" {
  play(() => {
    site = crew()
    expect site.cast(cubes: 4) fails e and e.message == "This mix's required tests take 5 cubes."
    expect site.cast(age: -1) fails e and e.message == "That day hasn't come yet."
    expect site.cast(age: 366) fails e and e.message == "That's over a year ago."
    expect site.cast(age: 0, cubes: 5) == 1 and site.cast(age: 365) == 2
  })
}

test "an engineer can't register a pour, and a visitor can't read one" {
  play(() => {
    site = crew()
    registering = Server.pours.register(new_pour(site.mix_id, "Pier 4", 1, 8))
    expect site.ann.send(registering) fails e and e.kind is :forbidden
    expect anonymous().send(Server.pours.one(site.cast())) fails e and e.kind is :signed_out
    expect site.read(2) fails e and e.kind is :not_found
  })
}

test "a pour keeps its tests when its mix is removed" {
  play(() => {
    site = crew()
    _ = site.cast()
    site.chief.send(
      Server.mixes.remove(calls.Seen.of(site.chief.send(Server.mixes.one(site.mix_id))))
    )
    expect site.read().counts.required == 5 and site.read().mix_name == "C40/50 deck"
    expect site.cast() fails e and e.message == "That mix has been removed."
  })
}

test "the tank shows each pour's spares and next test, and can be searched" with test_tabs {
  play(() => {
    site = crew()
    tab = site.ann.open_tab("/")
    expect tab.is_visible("The tank is empty") and not tab.is_visible("Register a pour")

    _ = site.cast("Pier 4", age: 9, cubes: 8)
    _ = site.cast("Deck span 2", age: 6, cubes: 5)
    expect becomes_true(15s, () => tab.is_visible("13 cubes from 2 pours · 3 spare"))
    expect tab.texts(css(".pour h2")) == ["P-002 Deck span 2", "P-001 Pier 4"]
    expect tab.texts(css(".spares")) == ["0 spare", "3 spare"]
    expect tab.texts(css(".next .badge")) == ["Tomorrow", "2 days overdue"]

    tab.type("Find a pour", "pier")
    expect tab.texts(css(".pour h2")) == ["P-001 Pier 4"]
    expect tab.count(css(".rack .required")) == 5 and tab.count(css(".rack .spare")) == 3
  })
}

test "the tank's search finds the pours that have all of its words" with test_tabs {
  play(() => {
    site = crew()
    _ = (site.cast("Pier 4 stem, lift 2"), site.cast("Pier 3 crosshead"))
    tab = site.ann.open_tab("/tank")
    for (search, found) in [
      ("stem lift", "P-001"), ("LIFT pier", "P-001"), ("pier", "P-002 P-001"),
      ("stem crosshead", ""),
    ] {
      tab.type("Find a pour", search)
      expect tab.texts(css(".pour .mark")).join(" ") == found
    }
  })
}

test "on a busy site, the tank leaves out what's finished, and counts early tests as taken"
    with test_tabs {
  play(() => {
    tab = busy_site().ann.open_tab("/tank")
    expect tab.is_visible("41 cubes from 6 pours · 15 spare")
    expect tab.texts(css(".spares"))
      == ["2 spare", "3 spare", "1 short", "4 spare", "3 spare", "3 spare"]
    expect tab.texts(css(".next > span:first-child")) == [
      "1-day early test", "5-day early test", "7-day test", "7-day test", "28-day test",
      "56-day test",
    ]
    expect tab.texts(css(".next .badge"))
      == ["Due today", "In 2 days", "In 2 days", "1 day overdue", "Due today", "In 26 days"]

    // This one has spares, but its last required test is today.
    expect not tab.is_visible("Ask for an early test on P-003")
  })
}

test "a pour's history says who did each thing, and when by the site's clock" with test_tabs {
  play(() => {
    site = crew()
    site.chief.send(Server.calendar.set_time_zone("Asia/Tokyo"))
    tab = site.ann.open_tab("/pours/{site.cast()}")
    expect tab.has_text(css(".history small"), "Tom · Mar 1, 2027, 6:00")
  })
}

test "a technician corrects a pour's description" with test_tabs {
  play(() => {
    site = crew()
    tab = site.tom.open_tab("/pours/{site.cast("Pier 4")}")
    tab.click("More")
    expect not tab.is_visible("Void this pour")
    tab.click("Edit the description")
    tab.type("Part of the viaduct", "Pier 5")
    tab.type("Delivery ticket (optional)", "T-81")
    tab.click("Save changes")
    expect tab.texts(css("h1")) == ["P-001 Pier 5"]
    expect tab.is_visible("Changed the description from “Pier 4” to “Pier 5, ticket T-81”.")
  })
}

test "the chief voids a pour, which empties it for good" with test_tabs {
  play(() => {
    site = crew()
    site.ann.send(ask(site.cast(), 1))
    tab = site.chief.open_tab("/pours/1")
    tab.click("More")
    tab.click("Void this pour")
    tab.type("Reason", "Registered twice")
    tab.click("Void it")
    expect tab.is_visible("This pour is void: Registered twice") and figures(tab) == "0 0 0 0"
    expect site.tom.send(Server.losses.put_back(1, 1)) fails e
      and e.message == "This pour has been voided."
    expect site.tom.send(Server.pours.open()).is_empty() and site.cast() == 2
  })
}

test "only the chief voids a pour, and not once it has a result" {
  play(() => {
    site = crew()
    voiding = site.voiding(site.cast(age: 7), "Too weak")
    expect site.tom.send(voiding) fails e and e.kind is :forbidden
    site.tom.send(crush(1, 0, 1, 300))
    expect site.chief.send(voiding) fails e
      and e.message == "This pour has a result, so it can't be voided."
  })
}

test "a duplicate that the lab has just made into another pour isn't voided" with test_tabs {
  play(() => {
    site = crew()
    (_, duplicate) = (site.cast("Pier 4"), site.cast("Pier 4"))
    tab = site.chief.open_tab("/pours/{duplicate}")
    tab.click("More")
    tab.click("Void this pour")
    tab.type("Reason", "Registered twice")
    _ = site.tom.send(redescribe(duplicate, from: "Pier 4", to: "Pier 5"))
    tab.click("Void it")
    expect site.read(duplicate).void_reason is none

    // The chief has now been told, and may still go ahead.
    tab.click("Void it")
    expect site.read(duplicate).void_reason == "Registered twice"
  })
}

test "a voiding is also stopped by an edit from before its dialog was opened" with test_tabs {
  play(() => {
    site = crew_for_28_days()
    tab = site.chief.open_tab("/pours/{site.cast("Pier 4", age: 3, cubes: 6)}")
    _ = site.tom.send(redescribe(1, from: "Pier 4", to: "Pier 5"))
    expect becomes_true(15s, () => tab.texts(css("h1")) == ["P-001 Pier 5"])
    for label in ["More", "Void this pour"] { tab.click(label) }
    expect tab.texts(css("dialog h2")) == ["Void P-001 Pier 5?"]

    tab.type("Reason", "Registered twice")
    tab.click("Void it")
    expect tab.has_text(css("dialog [role=alert]"), "this has changed since you opened it")
    expect site.read().void_reason is none
    tab.click("Void it")
    expect site.read().void_reason == "Registered twice"
  })
}
