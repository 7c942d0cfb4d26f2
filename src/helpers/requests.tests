// The calls that change a pour, for anyone to send, as in `site.ann.send(ask(1, 2))`. Each takes
// the pour's number first, and `index` is a test's position in that pour.
import calls { Edit, ExportCall, Seen }
import ../../share/description { Description }
import ../../share/units { Load, Target }
import ../certificates
import ../pours
import ../results
import ../schedule { EarlyTest }
import ./samples { day }

// `on_day` counts from the start of the scene.
pub fn ask(number: Int, cubes: Int, on_day: Int = 2, target: Target? = none) -> ExportCall<()> {
  Server.schedule.ask_early(number, EarlyTest {
    day: day(on_day),
    cubes,
    target,
    purpose: "Strike the forms",
  })
}

pub fn cancel_test(number: Int, index: Int, to_crush: Int) -> ExportCall<()> {
  Server.schedule.cancel(number, index, Seen.of(to_crush), "Not needed")
}

pub fn crush(number: Int, index: Int, cube: Int, load: Load) -> ExportCall<()> {
  Server.results.enter(number, index, cube, load, none)
}

pub fn correction(number: Int, cube: Int, from: Load, to: Load) -> ExportCall<()> {
  Server.results.correct(number, cube, Seen.of(from), to, "Mistyped")
}

// `from` and `to` count days from the start of the scene.
pub fn day_correction(number: Int, cube: Int, from: Int, to: Int) -> ExportCall<()> {
  Server.results.correct_day(number, cube, Seen.of(day(from)), day(to), "Noted on paper")
}

pub fn redescribe(number: Int, from: Str, to: Str) -> ExportCall<Description> {
  change = Edit.of(Description { element: from }, Description { element: to })
  Server.pours.describe(number, change)
}

// `seen` is how many times the number had been corrected when the person looked.
pub fn recounting(number: Int, count: Int, seen: Int = 0) -> ExportCall<()> {
  Server.pours.recount(number, Seen.of(seen), count, "Miscounted")
}

pub fn reopening(number: Int, certificate: Int) -> ExportCall<()> {
  Server.certificates.reopen(number, Seen.of(certificate), "Cube 3 misread")
}
