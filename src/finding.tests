import ../share/units { Load }
import ./pour { Crushing, Test }
import ./helpers/samples { early_test, sample_pour }

// How a 28-day test of two cubes ended, with a target of 50 MPa if it has one.
type Ending = reached | scattered | late | missed | missed_late_and_scattered | canceled | cut_short

// Each cube's age and load.
table readings(ending: Ending) -> List<(Int, Load)> {
  :reached                   => [(28, 1130), (30, 1120)]
  :scattered                 => [(28, 1600), (28, 800)]
  :late                      => [(28, 1130), (31, 1130)]
  :missed                    => [(28, 1130), (28, 1118)]
  :missed_late_and_scattered => [(28, 1130), (90, 400)]
  :canceled                  => []
  :cut_short                 => [(28, 600)]
}

data Ended { ending: Ending, is_early: Bool = false, has_target: Bool = true }
type Endings = List<Ended> where it.size <= 6

fn pour_with(endings: [Ended]) -> Pour {
  var made = Pour { ..sample_pour(), cubes: [], tests: [] }
  for index, ended in endings {
    found = readings(ended.ending)
    for (age, load) in found {
      made.cubes.push(:crushed(Crushing { test: index, age, load, entered_by: "tom" }))
    }

    made.tests.push(Test {
      age: 28,
      cubes: 2,
      target: if ended.has_target { 50 } else { none },
      request: if ended.is_early { early_test(28, 2).request } else { none },
      crushed: found.size,
      cancel_reason: if found.size < 2 { "Not needed" } else { none },
    })
  }

  made
}

test "a miss outranks a doubt, which outranks a pass, in either order" {
  (first, second, wanted) = each<(Ending, Ending, Finding)>(
    (:reached, :reached, :passed),
    (:reached, :late, :inconclusive),
    (:reached, :scattered, :inconclusive),
    (:reached, :cut_short, :inconclusive),
    (:reached, :missed, :failed),
    (:canceled, :missed_late_and_scattered, :failed),
  )

  both = [Ended { ending: first }, Ended { ending: second }]
  expect of_pour(pour_with(both)) == wanted and of_pour(pour_with(both.reversed())) == wanted
}

test "the finding goes by the required tests that have a target, and no others" (endings: Endings) {
  counted = endings.filter(it => it.has_target and not it.is_early).map(it => it.ending)
  expect of_pour(pour_with(endings))
    == if counted.any(it => it is :missed | :missed_late_and_scattered) {
      Finding.failed
    } else if not counted.is_empty() and counted.all(it => it is :reached) {
      :passed
    } else {
      :inconclusive
    }
}
