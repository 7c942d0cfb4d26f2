import test_tabs { css }
import server/scenarios
import ./main { play }
import ./helpers/accounts { invited, signed_in }
import ./helpers/samples { deck_mix }

with scenarios

test "the chief adds a mix, and everyone sees its tests in order of age" with test_tabs {
  play(() => {
    tab = signed_in("chief").open_tab("/mixes")
    expect tab.is_visible("No mixes yet")
    tab.click("Add a mix")
    tab.type("Name", "C32/40 piles")
    tab.type("Target of test 2", "40")
    tab.click("Add a test")
    tab.type("Age of test 3", "3")
    tab.type("Cubes for test 3", "1")
    tab.click("Save mix")

    theirs = invited("ann").0.open_tab("/mixes")
    expect theirs.texts(css(".mix li"))
      == ["3 days 1 cube", "7 days 3 cubes", "28 days 3 cubes, to reach 40.0 MPa"]
    expect theirs.is_visible("Each pour needs at least 7 cubes.")
    expect not theirs.is_visible("Add a mix")
  })
}

test "a mix that makes no sense is refused, with the reason" {
  play(() => {
    chief = signed_in("chief")
    _ = chief.send(Server.mixes.add(deck_mix()))
    (week, big) = (Requirement { age: 7, cubes: 2 }, Requirement { age: 28, cubes: 59 })
    (typed, reason) = each(
      (deck_mix("c40/50 DECK "), "There's already a mix with that name."),
      (MixForm { name: "A", tests: [] }, "A mix needs at least one required test."),
      (
        MixForm { name: "A", tests: [week, week] },
        "There's more than one 7-day test. Make them one.",
      ),
      (
        MixForm { name: "A", tests: [week, big] },
        "Those tests take more than the 60 cubes that a pour can have.",
      ),
    )
    expect chief.send(Server.mixes.add(typed)) fails e and e.message == reason
  })
}

test "the chief edits a mix, and then removes it" with test_tabs {
  play(() => {
    chief = signed_in("chief")
    _ = chief.send(Server.mixes.add(deck_mix()))
    tab = chief.open_tab("/mixes")
    tab.click("Edit C40/50 deck")
    tab.click("Remove test 1")
    tab.type("Cubes for test 1", "4")
    tab.click("Save mix")
    expect tab.texts(css(".mix li")) == ["28 days 4 cubes, to reach 50.0 MPa"]

    tab.click("Edit C40/50 deck")
    tab.click("Remove this mix")
    tab.click("Remove")
    expect tab.is_visible("No mixes yet")
  })
}

test "a mix isn't overwritten or removed from a screen that's out of date" {
  play(() => {
    chief = signed_in("chief")
    id = chief.send(Server.mixes.add(deck_mix()))
    seen = chief.send(Server.mixes.one(id))
    _ = chief.send(Server.mixes.update(id, Edit.of(seen.mix, deck_mix("First"))))
    expect chief.send(Server.mixes.update(id, Edit.of(seen.mix, deck_mix("Second")))) fails _
    expect chief.send(Server.mixes.remove(Seen.of(seen))) fails e and e.code == "changed_elsewhere"
    expect chief.send(Server.mixes.one(id)).mix.name == "First"
  })
}

test "a double click on a test's Remove takes just that test" with test_tabs {
  play(() => {
    chief = signed_in("chief")
    tab = chief.open_tab("/mixes/new")
    tab.type("Name", "Deck")
    tab.click("Add a test")
    tab.type("Age of test 3", "56")
    tab.double_click("Remove test 1")
    tab.click("Save mix")
    expect chief.send(Server.mixes.list())[0].mix.tests.map(test => test.age) == [28, 56]

    tab.click("Edit Deck")
    tab.press_in("Remove test 2", "enter")
    tab.click("Save mix")
    expect chief.send(Server.mixes.list())[0].mix.tests.map(test => test.age) == [28]
  })
}
