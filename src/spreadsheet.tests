import server/scenarios
import server/scenarios { anonymous }
import ./main { play }
import ./pours { NewPour, crew, new_pour }
import ./results { correction, crush }

test "the spreadsheet has a row for each crushed cube, and is only for the site" with scenarios {
  play(() => {
    site = crew()
    typed = NewPour {
      ..new_pour(site.mix_id, "=Pier 4", age: 30, cubes: 6),
      cube_size: :small,
      ticket: "T-9",
    }

    number = site.tom.send(Server.pours.register(typed))
    site.tom.send(crush(number, 1, 5, 52))
    site.tom.send(correction(number, 5, from: 52, to: 520.5))

    lines = site.ann.get("/results.csv").body.replace("\"", "").lines()
    expect lines[1..] == [
      "P-001,'=Pier 4,T-9,C40/50 deck,2027-01-30,5,100,28-day test,50.0,2027-03-01,30,520.5,52.1,Tom,yes",
    ]
    expect anonymous().get("/results.csv").status() == 401
  })
}
