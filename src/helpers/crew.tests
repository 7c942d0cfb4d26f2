// A site with its three kinds of people, and what they commonly do and read there.
import calls { ExportCall, Seen }
import test_tabs { css }
import server/scenarios { TestClient }
import ../../share/shown_pour { ShownPour }
import ../../share/units { Load, Target }
import ../certificate { Remark }
import ../certificates { Preview, ShownCertificate }
import ../mix { Requirement }
import ../mixes { MixForm }
import ../pours
import ../results
import ./accounts { invited, signed_in }
import ./requests { crush }
import ./samples { deck_mix, new_pour }

// Tom is a technician, and Ann is an engineer.
pub data Crew { chief: TestClient, tom: TestClient, ann: TestClient, mix_id: Text }

// Sets up a site that has one mix, whose tests take two cubes at 7 days and three at 28.
pub fn crew() -> Crew { crew_requiring(deck_mix().tests) }

// The same with just three cubes at 28 days.
pub fn crew_for_28_days(target: Target? = 50) -> Crew {
  crew_requiring([Requirement { age: 28, cubes: 3, target }])
}

pub fn crew_requiring(tests: List<Requirement>) -> Crew {
  chief = signed_in("chief")
  mix_id = chief.send(Server.mixes.add(MixForm { ..deck_mix(), tests }))
  Crew { chief, tom: invited("Tom", :technician).0, ann: invited("Ann").0, mix_id }
}

// ## Changing the register

pub fn Crew.cast(self, element: Str = "Pier 4", age: Int = 1, cubes: Int = 8) -> Int {
  @tom.send(Server.pours.register(new_pour(@mix_id, element, age, cubes)))
}

// Tom crushes the next cube in the tank for that test, at each of these ages.
pub fn Crew.crush_at(self, number: Int, index: Int, load: Load, ages: [Int]) {
  for age in ages {
    pour = @read(number)
    crushed_on = pour.cast_on.plus_days(age) else panic("that's a date")
    @tom.send(Server.results.enter(number, index, pour.curing()[0], load, crushed_on))
  }
}

// Registers a pour of six cubes that's 28 days old, and enters these loads for its first test.
pub fn Crew.tested(self, loads: [Load] = [1130, 1150, 1200]) -> Int {
  number = @cast(age: 28, cubes: 6)
  for at, load in loads { @tom.send(crush(number, 0, at + 1, load)) }
  number
}

pub fn Crew.voiding(self, number: Int, reason: Str) -> ExportCall<()> {
  Server.pours.void(number, Seen.of(@read(number).description), reason)
}

pub fn Crew.preview(self, number: Int) -> Preview {
  @chief.send(Server.certificates.preview(number))
}

// The call that signs the pour as it is now.
pub fn Crew.signing(self, number: Int, remark: Remark? = none) -> ExportCall<Int> {
  Server.certificates.sign(number, Seen.of(@preview(number).revision), remark)
}

pub fn Crew.sign(self, number: Int, remark: Remark? = none) -> Int {
  @chief.send(@signing(number, remark: remark))
}

// ## Reading it

pub fn Crew.read(self, number: Int = 1) -> ShownPour { @ann.send(Server.pours.one(number)) }

pub fn Crew.history(self, number: Int = 1) -> List<Text> {
  @ann.send(Server.pours.history(number)).map(line => copy line.text)
}

pub fn Crew.certificate(self, number: Int) -> ShownCertificate {
  @ann.send(Server.certificates.one(number))
}

// The badge of each of a pour's tests, in order of age.
pub fn Crew.badges(self, number: Int) -> List<Text> {
  @ann.open_tab("/pours/{number}").texts(css(".test .badge"))
}

// Each pour's standing in the register, oldest first.
pub fn Crew.standings(self, filter: Str = "") -> List<Text> {
  @ann.open_tab("/register?sort=number&filter={filter}").texts(css("tbody .badge"))
}
