// Some forms suggest a value that can't be mended once it's saved, such as the next cube. These
// tests change the site under someone who has begun such a form, and look at what's saved.
import test_tabs { BrowserTab, css }
import server/scenarios
import server/scenarios { wait }
import ./main { play }
import ./pours { Crew, crew }
import ./results { crush }

with scenarios

// Takes up typing that the page has kept, if it's offering any.
fn resume(tab: BrowserTab) {
  if tab.is_visible("Continue here") { tab.click("Continue here") }
}

fn Crew.crushed_cubes(self) -> List<Int> {
  @read().tests.flat_map(test => test.results).map(result => result.cube)
}

test "a load isn't moved to the next cube by a reload, once someone else has entered its own"
    with test_tabs {
  play(() => {
    site = crew()
    number = site.cast(age: 7)
    tab = site.tom.open_tab("/today")
    tab.type("Load (kN)", "800")
    site.chief.send(crush(number, 0, 1, 800))
    tab.reload()
    resume(tab)
    tab.click("Save")
    expect site.crushed_cubes() == [1] and tab.is_visible("Cube 1 has already been crushed.")
  })
}

test "a load that's typed during a slow save doesn't go to a cube that wasn't picked for it"
    with test_tabs {
  play(() => {
    site = crew()
    _ = site.cast(age: 7)
    tab = site.tom.open_tab("/today")
    tab.type("Load (kN)", "800")
    tab.set_network(:late_request(3s))
    tab.click("Save")
    tab.type("Cube", "5")
    tab.type("Load (kN)", "950")
    wait(10s)
    tab.click("Save")
    wait(10s)
    expect site.crushed_cubes().all(cube => cube is 1 | 5)

    tab.type("Cube", "5")
    tab.click("Save")
    wait(10s)
    expect site.crushed_cubes() == [1, 5] and site.read().tests[0].results[1].load == 950
  })
}
