// A site in mid-construction, for tests that need many pours, and for taking screenshots.
import server/scenarios { TestClient }
import ../share/units { Load }
import ./calendar
import ./losses
import ./mix { Requirement }
import ./mixes { MixForm }
import ./pours { Crew }
import ./results
import ./helpers/accounts { invited, signed_in }
import ./helpers/requests { ask }
import ./helpers/samples { deck_mix, new_pour }

pub fn busy_site() -> Crew {
  chief = signed_in("chief")
  chief.send(Server.calendar.set_time_zone("Europe/London"))
  pile_tests: List<Requirement> = [
    Requirement { age: 7, cubes: 1 },
    Requirement { age: 28, cubes: 3, target: 40 },
    Requirement { age: 56, cubes: 2 },
  ]

  piles = chief.send(Server.mixes.add(MixForm { name: "C32/40 piles", tests: pile_tests }))
  mix_id = chief.send(Server.mixes.add(deck_mix()))
  site = Crew { chief, tom: invited("Tom", :technician).0, ann: invited("Ann").0, mix_id }

  finished = site.cast("Pier 2 stem, lift 1", age: 34, cubes: 5)
  crush_on_time(site, finished, 0, [861, 842.5])
  crush_on_time(site, finished, 1, [1248, 1210.4, 1266])
  weak = site.tom.send(Server.pours.register(new_pour(piles, "North abutment piles 7–9", 30, 9)))
  crush_on_time(site, weak, 0, [590])
  crush_on_time(site, weak, 1, [885, 760.5, 910])
  due = site.cast("Pier 3 crosshead", age: 28, cubes: 8)
  crush_on_time(site, due, 0, [880, 902])
  crush_on_time(site, due, 1, [1231])
  _ = site.cast("Pier 4 stem, lift 2", age: 8, cubes: 9)
  short = site.cast("Parapet, east side, chainage 120 to 160", age: 5, cubes: 6)
  site.tom.send(Server.losses.write_off(short, [2, 5], "Damaged when the molds were stripped"))

  deck = site.cast("Deck span 2", age: 3, cubes: 12)
  site.ann.send(ask(deck, 2, on_day: 0, target: 20))
  crush_on_time(site, deck, 2, [498, 512.5])
  site.ann.send(ask(deck, 2, on_day: 2, target: 30))
  site.ann.send(ask(site.cast("Pier 5 stem, lift 1", age: 1, cubes: 8), 1, on_day: 0, target: 10))
  site
}

// Enters these loads for the next cubes in the tank, as of the day that the test was due.
fn crush_on_time(site: Crew, number: Int, index: Int, loads: [Load]) {
  for load in loads {
    pour = site.read(number)
    test = pour.tests.first_where(it => it.index == index) else panic("no such test")
    cube = pour.cubes.first_where(it => it.state is :curing) else panic("the tank is empty")
    site.tom.send(Server.results.enter(number, index, cube.number, load, test.due))
  }
}
