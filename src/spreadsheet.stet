// Every result as a CSV file, for the quality records.
import csv
import server/backend
import server/http { Request, SignedIn }
import server/sheets
import server/verbs { Verbs }
import ../share/units
import ../share/words
import ./account
import ./pour { Crushing, Pour }
import ./state { database, State }
import ./verdict

const headings: List<Text> = [
  "Pour", "Part", "Ticket", "Mix", "Cast", "Cube", "Size (mm)", "Test", "Target (MPa)", "Crushed",
  "Age (days)", "Load (kN)", "Strength (MPa)", "Entered by", "Corrected", "Test status",
  "Certificate",
]

pub fn add_download(edit router: backend.Router) {
  router.read("GET /results.csv", (_: SignedIn<Text>, request: Request) => {
    database.read(request, db => sheets.download("cube-results.csv", all_results(db)))
  })
}

fn all_results(db: State) -> csv.Writer {
  var sheet = csv.Writer.for_people(',', [:general, :words, :words, :words])
  sheet.write_row(headings)
  for row in db.pours.all() {
    saved = row.value()
    for position, cube in saved.cubes {
      :crushed(crushing) = cube else continue
      sheet.write_row(pour_cells(row.key(), saved) + cube_cells(db, saved, position + 1, crushing))
    }
  }

  sheet
}

fn pour_cells(number: Int, saved: Pour) -> List<Text> {
  about = saved.description
  [words.pour_mark(number), about.element, about.ticket, saved.mix_name, "{saved.cast_on}"]
}

fn cube_cells(db: State, saved: Pour, number: Int, crushing: Crushing) -> List<Text> {
  test = saved.tests[crushing.test]
  [
    "{number}",
    "{saved.cube_size.side_mm}",
    test.name(),
    test.target.map(target => "{target}") else "",
    "{saved.day_at(crushing.age)}",
    "{crushing.age}",
    "{crushing.load}",
    "{units.strength(crushing.load, saved.cube_size)}",
    account.name_of(db, crushing.entered_by),
    if crushing.is_corrected { "yes" } else { "no" },
    test_status(saved, crushing.test),
    saved.certificate.map(words.certificate_mark) else "",
  ]
}

fn test_status(saved: Pour, index: Int) -> Text {
  if not saved.tests[index].is_in_force() { return "Canceled" }
  outcome = verdict.of_test(saved, index) else return "Waiting"
  outcome.verdict.title
}
