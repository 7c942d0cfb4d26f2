// The dates, mixes and pours that tests start from.
import time
import ../../share/description { Description }
import ../../share/units { Age, CubeCount }
import ../mix { Mix, Requirement }
import ../mixes { MixForm }
import ../pour { Pour, Request, Test }
import ../pours { NewPour }

// Every scene starts on 2027-03-01 at 09:00 UTC. This is the date that many days later.
pub fn day(offset: Int) -> time.Date {
  time.Date.of(2027, 3, 1)?.plus_days(offset) else panic("that's a date")
}

// These take five cubes.
const deck_tests: List<Requirement> = [
  Requirement { age: 7, cubes: 2 },
  Requirement { age: 28, cubes: 3, target: 50 },
]

// The mix that most tests pour.
pub fn deck_mix(name: Str = "C40/50 deck") -> MixForm { MixForm { name, tests: deck_tests } }

// `age` is how old it is when the scene starts.
pub fn new_pour(mix_id: Str, element: Str, age: Int, cubes: Int) -> NewPour {
  NewPour { element, mix_id, cast_on: day(-age), cube_size: :large, cubes }
}

// A pour with the same tests, for those that need no server.
pub fn sample_pour(cubes: CubeCount = 8) -> Pour {
  deck = Mix { name: "Deck", tests: deck_tests }
  Pour(Description { element: "Pier 4" }, deck, day(0), :large, cubes)
}

pub fn early_test(age: Age, cubes: CubeCount, engineer_id: Str = "ann") -> Test {
  Test { age, cubes, request: Request { engineer_id, purpose: "Strike the forms" } }
}
