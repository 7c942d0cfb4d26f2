// Some forms suggest a value that can't be mended once it's saved, such as the next cube. These
// tests change the site under someone who has begun such a form, and look at what's saved.
import test_tabs { BrowserTab, css }
import server/scenarios
import server/scenarios { becomes_true, wait }
import ../share/shown_pour { CubeState }
import ../share/units { Load }
import ./calendar
import ./losses
import ./main { play }
import ./mix { Requirement }
import ./mixes
import ./schedule
import ./helpers/crew { Crew, crew, crew_for_28_days }
import ./helpers/requests { ask, cancel_test, crush }
import ./helpers/samples { day, deck_mix }
import ./helpers/screens { broken_cube_notices }

with scenarios

// Takes up typing that the page has kept, if it's offering any.
fn resume(tab: BrowserTab) {
  if tab.is_visible("Continue here") { tab.click("Continue here") }
}

// How someone may lose sight of a form that they've begun.
type Detour = stay | reload | back | link

// `change` happens while they're away from the form, which is at `address`.
fn take_detour(tab: BrowserTab, address: Str, detour: Detour, change: fn()) {
  if detour is :back | :link { tab.click("Mixes") }
  change()
  wait(15s)
  match detour {
    :stay => {}
    :reload => tab.reload()
    :back => tab.back()
    :link => tab.visit(address)
  }

  resume(tab)
}

// ## The cube that a load is for

// The technician goes on as soon as the form lets them.
fn wait_for_form(tab: BrowserTab) { expect becomes_true(10s, () => tab.is_enabled("Cube")) }

fn Crew.crushed_cubes(self) -> List<Int> {
  @read().tests.flat_map(test => test.results).map(result => result.cube)
}

test "a load isn't moved to the next cube by a reload, once someone else has entered its own"
    with test_tabs {
  play(() => {
    site = crew()
    number = site.cast(age: 7)
    tab = site.tom.open_tab("/today")
    tab.type("Load (kN)", "800")
    site.chief.send(crush(number, 0, 1, 800))
    tab.reload()
    resume(tab)
    tab.click("Save")
    expect site.crushed_cubes() == [1] and tab.is_visible("Cube 1 has already been crushed.")
  })
}

test "a load that's typed during a slow save doesn't go to a cube that wasn't picked for it"
    with test_tabs {
  play(() => {
    site = crew()
    _ = site.cast(age: 7)
    tab = site.tom.open_tab("/today")
    tab.type("Load (kN)", "800")
    tab.set_network(:late_request(3s))
    tab.click("Save")
    wait_for_form(tab)
    tab.type("Cube", "5")
    tab.type("Load (kN)", "950")
    wait(10s)
    tab.click("Save")
    wait(10s)
    expect site.crushed_cubes() == [1, 5] and site.read().tests[0].results[1].load == 950
  })
}

test "the day of crushing is kept for the next cube, and a load outlasts its canceled test"
    with test_tabs {
  play(() => {
    site = crew()
    number = site.cast(age: 9)
    tab = site.tom.open_tab("/today")
    tab.type("Crushed on, if not today", "2027-02-27")
    tab.type("Load (kN)", "800")
    tab.click("Save")
    expect tab.value("Crushed on, if not today") == "2027-02-27" and tab.value("Cube") == "2"

    tab.type("Load (kN)", "812.5")
    site.chief.send(cancel_test(number, 0, 1))
    expect becomes_true(15s, () => tab.is_visible("Nothing to crush today"))
    expect broken_cube_notices(tab)
      == ["The 7-day test of P-001 Pier 4 was canceled before you saved 812.5 kN for cube 2."]
  })
}

// What the chief does to the first cube in the tank, or to the first that's written off.
type Meddling = nothing | crushes | loses | puts_back

// The technician types a load and saves it.
data Round { picks_a_cube: Bool, meddling: Meddling, detour: Detour, is_slow: Bool }
type Rounds = List<Round> where 1 <= it.size <= 3

fn Crew.meddle(self, meddling: Meddling) {
  cubes = @read().cubes
  first = cubes.first_where(it => it.state is :curing)?.number else panic("there are plenty")
  match meddling {
    :nothing => {}
    :crushes => @chief.send(crush(1, 2, first, 500))
    :loses => @chief.send(Server.losses.write_off(1, [first], "Dropped"))
    :puts_back => if cubes.first_where(it => it.state is :written_off(_)) is some(lost) {
      @chief.send(Server.losses.put_back(1, lost.number))
    }
  }
}

test "a load is only saved under the cube that the form showed as it was typed" (rounds: Rounds)
    with test_tabs {
  set_time_limit(5m)
  play(() => {
    site = crew()
    site.chief.send(cancel_test(site.cast(age: 7, cubes: 20), 0, 2))
    site.chief.send(Server.schedule.add_required(1, Requirement { age: 7, cubes: 9 }))
    site.meddle(:loses)
    tab = site.tom.open_tab("/today")

    var meant = List<(Text, Load)>()
    for i, round in rounds {
      load = Load.units(8_000 + i)
      wait_for_form(tab)
      if round.picks_a_cube { tab.type("Cube", "{20 - i}") }
      tab.type("Load (kN)", "{load}")
      meant.push((tab.value("Cube"), load))

      wait(5s)
      take_detour(tab, "/today", round.detour, () => site.meddle(round.meddling))
      if round.is_slow { tab.set_network(:late_request(3s), optional: true) }
      tab.click("Save")
    }

    wait(15s)
    results = site.read().tests.flat_map(test => test.results)
    saved = results.filter(it => it.entered_by == "Tom").map(it => ("{it.cube}", it.load))
    expect saved.all(it => meant.has(it))

    // Nothing has taken the first round's cube, so its load has to be there.
    if rounds[0].picks_a_cube or rounds[0].meddling is :nothing | :puts_back {
      expect saved.has(meant[0])
    }
  })
}

// ## A load whose test is canceled

type Ending = by_its_engineer | by_the_chief | by_a_loss | by_voiding

// Ends Ann's test of 3 cubes, which still needs this many, on a pour that had 10.
fn Crew.end_early_test(self, ending: Ending, to_crush: Int) {
  match ending {
    :by_its_engineer => @ann.send(cancel_test(1, 1, to_crush))
    :by_the_chief => @chief.send(cancel_test(1, 1, to_crush))
    :by_a_loss => @chief.send(Server.losses.write_off(1, [6, 7, 8, 9, 10], "Frozen"))
    :by_voiding => @chief.send(@voiding(1, "Registered twice"))
  }
}

// If it `is_second`, the technician has just saved a load that was noted on paper. If it `is_sent`,
// they've pressed Save, and the cancellation gets there first.
data Mishap {
  is_on_bench: Bool,
  is_second: Bool,
  picks_a_cube: Bool,
  is_sent: Bool,
  ending: Ending,
  loses_first_cube: Bool,
  detour: Detour,
}

test "however a test ends under a typed load, its cube is named, and one press gets it out of the tank" (
  mishap: Mishap,
) with test_tabs {
  set_time_limit(5m)
  Mishap { is_on_bench, is_second, picks_a_cube, is_sent, ending, loses_first_cube, detour } =
    mishap
  play(() => {
    site = crew_for_28_days()
    site.ann.send(ask(site.cast(age: 3, cubes: 10), 3, on_day: 0))
    wait(24h)
    address = if is_on_bench { "/today" } else { "/pours/1" }
    tab = site.tom.open_tab(address)

    // A pour that has a result can't be voided.
    results = if is_second and ending != :by_voiding { 1 } else { 0 }
    if results == 1 {
      tab.type("Crushed on, if not today", "{day(0)}")
      tab.type("Load (kN)", "390")
      tab.click("Save")
    }

    first = 1 + results
    cube = if picks_a_cube { 5 } else { first }
    if picks_a_cube { tab.type("Cube", "{cube}") }
    tab.type("Load (kN)", "412.5")
    if loses_first_cube {
      site.chief.send(Server.losses.write_off(1, [first], "Dropped"))
      wait(15s)
    }

    if is_sent {
      tab.set_network(:late_request(5s))
      tab.click("Save")
      site.end_early_test(ending, 3 - results)
      wait(15s)
    }

    take_detour(tab, address, detour, () => if not is_sent {
      site.end_early_test(ending, 3 - results)
    })

    expect broken_cube_notices(tab) == [
      "The 3-day early test of P-001 Pier 4 was canceled before you saved 412.5 kN for cube {cube}.",
    ]
    expect tab.count(css("button", text: "Discard")) == 1

    was_in_tank = site.read().curing().has(cube)
    expect tab.is_visible("Write off cube {cube}") == was_in_tank
    if was_in_tank {
      tab.click("Write off cube {cube}")
      wait(15s)
      expect site.read().cubes[cube - 1].state
        == CubeState.written_off("Crushed at 412.5 kN for a canceled test")
    }

    expect site.crushed_cubes().size == results
  })
}

// ## A load that an earlier release kept

// What Tom's browser stored when he typed 1130 kN for cube 2, dated February 28. Devices hold such
// drafts now, so if this stops opening, mend the page and not this file.
const kept_draft: [u8] = embed "golden/typed_load.json"

test "a load that an earlier release kept on a device is still saved, or written off"
    with test_tabs {
  play(() => {
    site = crew_for_28_days()
    _ = site.cast(age: 30, cubes: 6)
    tab = site.tom.open_tab("/mixes")
    tab.store(:unsent, "stet-draft/1f261fed-fb90-48be-945c-198f1314039f", kept_draft.utf8())
    if each("saved", "written off") == "saved" {
      tab.visit("/today")
      resume(tab)
      tab.click("Save")
      expect site.read().tests[0].results.map(it => (it.cube, it.load, it.age)) == [(2, 1130, 29)]
    } else {
      site.chief.send(cancel_test(1, 0, to_crush: 3))
      tab.reload()
      expect broken_cube_notices(tab)
        == ["The 28-day test of P-001 Pier 4 was canceled before you saved 1130 kN for cube 2."]
    }
  })
}

// ## A new pour's day and mix

// Opens the form five minutes before midnight on March 1, and fills in all but what it suggests.
fn Crew.begin_night_pour(self) -> BrowserTab {
  wait(14h + 55m)
  tab = @tom.open_tab("/pours/new")
  tab.type("Part of the viaduct", "Deck span 2")
  tab.type("Cubes made", "8")
  tab
}

test "a pour's day of casting doesn't change at midnight, once its form is begun" with test_tabs {
  play(() => {
    site = crew()
    tab = site.begin_night_pour()
    wait(9m)
    tab.click("Register the pour")
    expect site.read().cast_on == day(0)
  })
}

test "a pour is only registered with the day and the mix that its form showed" with test_tabs {
  play(() => {
    site = crew()
    tab = site.begin_night_pour()
    detour = each(Detour.stay, Detour.reload, Detour.back, Detour.link)
    take_detour(tab, "/pours/new", detour, () => match each("midnight", "zone", "mix") {
      "midnight" => wait(9m)
      "zone" => site.chief.send(Server.calendar.set_time_zone("Asia/Tokyo"))
      else => { _ = site.chief.send(Server.mixes.add(deck_mix("Abutments"))) }
    })

    tab.click("Register the pour")
    expect site.read().cast_on == day(0) and site.read().mix_name == "C40/50 deck"
  })
}

test "a form that nobody has begun suggests the new day after midnight" with test_tabs {
  play(() => {
    site = crew()
    wait(14h + 55m)
    tab = site.tom.open_tab("/pours/new")
    wait(9m)
    expect tab.value("Day of casting") == "2027-03-02"
  })
}

test "a new pour's form shows why it's refused, and is blank again once it's canceled or saved"
    with test_tabs {
  play(() => {
    site = crew()
    tab = site.begin_night_pour()
    tab.type("Cubes made", "4")
    tab.click("Register the pour")
    expect tab.texts(css(".field-error")) == ["This mix's required tests take 5 cubes."]

    tab.type("Cubes made", "5")
    tab.click(each("Cancel", "Register the pour"))
    tab.visit("/pours/new")
    expect tab.value("Part of the viaduct") == "" and not tab.is_visible("Discard")
  })
}
