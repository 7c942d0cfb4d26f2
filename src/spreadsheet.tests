import server/scenarios
import server/scenarios { anonymous }
import ./main { play }
import ./pours { NewPour }
import ./helpers/crew { crew, crew_for_28_days }
import ./helpers/requests { cancel_test, correction, crush, reopening }
import ./helpers/samples { new_pour }
import ./helpers/screens { certificate_column, status_column }

test "the spreadsheet has a row for each crushed cube, and is only for the site" with scenarios {
  play(() => {
    site = crew()
    typed = NewPour {
      ..new_pour(site.mix_id, "=Pier 4", age: 30, cubes: 6),
      cube_size: :small,
      ticket: "T-9",
    }

    number = site.tom.send(Server.pours.register(typed))
    site.tom.send(crush(number, 1, 5, 52))
    site.tom.send(correction(number, 5, from: 52, to: 520.5))

    lines = site.ann.get("/results.csv").body.replace("\"", "").lines()
    expect lines[1..] == [
      "P-001,'=Pier 4,T-9,C40/50 deck,2027-01-30,5,100,28-day test,50.0,2027-03-01,30,520.5,52.1,Tom,yes,Waiting,",
    ]
    expect anonymous().get("/results.csv").status() == 401
  })
}

test "each row has its test's status, so a cancellation isn't hidden" with scenarios {
  play(() => {
    site = crew_for_28_days()
    site.crush_at(site.cast(age: 28), 0, 600, [28])
    expect status_column(site.ann) == ["Test status", "Waiting"]
    site.chief.send(cancel_test(1, 0, to_crush: 2))
    expect status_column(site.ann) == ["Test status", "Canceled"]
    site.crush_at(site.cast(age: 31), 0, 1130, [28, 28, 31])
    expect status_column(site.ann)[2..] == ["Reached late", "Reached late", "Reached late"]
  })
}

test "each row ends with its pour's certificate, while that's in force" with scenarios {
  play(() => {
    site = crew_for_28_days()
    _ = (site.tested([1130]), site.sign(site.tested()))
    expect status_column(site.ann)[2..] == ["Target reached", "Target reached", "Target reached"]
    expect certificate_column(site.ann) == ["Certificate", "", "C-001", "C-001", "C-001"]
    site.chief.send(reopening(2, 1))
    expect certificate_column(site.ann)[1..] == ["", "", "", ""]
    _ = site.sign(2)
    expect certificate_column(site.ann)[1..] == ["", "C-002", "C-002", "C-002"]
  })
}
