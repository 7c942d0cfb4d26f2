// A site in mid-construction, for tests that need many pours, and for taking screenshots.
import ../../share/units { Load }
import ../calendar
import ../losses
import ../mix { Requirement }
import ../mixes { MixForm }
import ../pours
import ./accounts { invited, signed_in }
import ./crew { Crew }
import ./requests { ask }
import ./samples { deck_mix, new_pour }

pub fn busy_site() -> Crew {
  chief = signed_in("chief")
  chief.send(Server.calendar.set_time_zone("Europe/London"))
  pile_tests: List<Requirement> = [
    Requirement { age: 7, cubes: 1 },
    Requirement { age: 28, cubes: 3, target: 40 },
    Requirement { age: 56, cubes: 2 },
  ]

  piles = chief.send(Server.mixes.add(MixForm { name: "C32/40 piles", tests: pile_tests }))
  mix_id = chief.send(Server.mixes.add(deck_mix()))
  site = Crew { chief, tom: invited("Tom", :technician).0, ann: invited("Ann").0, mix_id }

  finished = site.cast("Pier 2 stem, lift 1", age: 34, cubes: 5)
  for load in [Load(861), 842.5] { site.crush_at(finished, 0, load, [7]) }
  for load in [Load(1248), 1210.4, 1266] { site.crush_at(finished, 1, load, [28]) }
  weak = site.tom.send(Server.pours.register(new_pour(piles, "North abutment piles 7–9", 30, 9)))
  site.crush_at(weak, 0, 590, [7])
  for load in [Load(885), 760.5, 910] { site.crush_at(weak, 1, load, [28]) }
  due = site.cast("Pier 3 crosshead", age: 28, cubes: 8)
  for load in [Load(880), 902] { site.crush_at(due, 0, load, [7]) }
  site.crush_at(due, 1, 1231, [28])
  _ = site.cast("Pier 4 stem, lift 2", age: 8, cubes: 9)
  short = site.cast("Parapet, east side, chainage 120 to 160", age: 5, cubes: 6)
  site.tom.send(Server.losses.write_off(short, [2, 5], "Damaged when the molds were stripped"))

  deck = site.cast("Deck span 2", age: 3, cubes: 12)
  site.ann.send(ask(deck, 2, on_day: 0, target: 20))
  for load in [Load(498), 512.5] { site.crush_at(deck, 2, load, [3]) }
  site.ann.send(ask(deck, 2, on_day: 2, target: 30))
  site.ann.send(ask(site.cast("Pier 5 stem, lift 1", age: 1, cubes: 8), 1, on_day: 0, target: 10))
  site
}
