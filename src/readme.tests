// README.md's example, step by step. If one of them changes, change the other.
import test_tabs { BrowserTab, css, open_tab }
import server/scenarios
import server/scenarios { checkpoint }
import ./main { play }
import ./helpers/accounts { mailed_code, sign_in_by_form }
import ./helpers/samples { day }
import ./helpers/screens { figures, refusals }

with scenarios

fn register_pour(tab: BrowserTab, part: Str, age: Int, cubes: Int) {
  for label in ["Today", "Register a pour"] { tab.click(label) }
  tab.type("Part of the viaduct", part)
  tab.type("Day of casting", "{day(-age)}")
  tab.type("Cubes made", "{cubes}")
  tab.click("Register the pour")
}

fn ask_for_two_cubes(tab: BrowserTab) {
  tab.click("Ask for an early test on P-001")
  tab.type("Cubes", "2")
  tab.click("Ask")
}

test "README.md's example goes from an empty site to a certificate" with test_tabs {
  play(() => {
    chief = open_tab("/")
    sign_in_by_form(chief, "chief", "a-password")
    for label in ["Mixes", "Add a mix"] { chief.click(label) }
    chief.type("Name", "C40/50 deck")
    chief.click("Remove test 1")
    chief.type("Target of test 1", "50")
    chief.click("Save mix")
    expect chief.texts(css(".mix li")) == ["28 days 3 cubes, to reach 50.0 MPa"]

    register_pour(chief, "Pier 4", age: 0, cubes: 6)
    expect chief.texts(css("h1")) == ["P-001 Pier 4"] and figures(chief) == "6 3 0 3"

    since = checkpoint()
    chief.click("People")
    chief.type("Their name", "Ann")
    chief.type("Their email", "ann@example.com")
    chief.click("Invite")
    ann = open_tab("/reset#{mailed_code("ann", since)}", browser: "private")
    ann.type("Password", "another-password")
    for label in ["Set password", "Sign in with it"] { ann.click(label) }
    sign_in_by_form(ann, "ann", "another-password")

    ask_for_two_cubes(ann)
    expect ann.is_visible("Granted. The test is on the lab's list.")
    expect ann.texts(css(".spares")) == ["1 spare"]
    ask_for_two_cubes(ann)
    expect refusals(ann)
      == ["This pour has only 1 spare cube now. The rest are held for other tests."]

    register_pour(chief, "Pier 3", age: 28, cubes: 3)
    for load in ["1130", "1150", "1200"] {
      chief.type("Load (kN)", load)
      chief.press("enter")
    }

    expect chief.texts(css(".mean")) == ["Mean 51.5 MPa"] and chief.is_visible("Target reached")
    for label in ["Sign off", "Sign the certificate"] { chief.click(label) }
    expect chief.texts(css("h1")) == ["Certificate C-001"] and chief.is_visible("Finding: Passed")
  })
}
