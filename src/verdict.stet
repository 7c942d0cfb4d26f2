// What a test's cubes say together.
import ../share/outcome { Outcome, Verdict }
import ../share/units { Strength, Target }
import ./pour { Pour }

const scatter_limit_percent = 15

// This is none until all of the test's cubes are crushed.
pub fn of_test(saved: Pour, index: Int) -> Outcome? {
  claim if result?.verdict == Verdict.reached { not has_late_cube(saved, index) }
  claim if result?.verdict == Verdict.reached_late { has_late_cube(saved, index) }

  test = saved.tests[index]
  if test.crushed < test.cubes { return none }

  crushings = saved.cubes.filter_map(cube => {
    if cube is :crushed(it) and it.test == index { some(it) } else { none }
  })

  last_allowed_age = test.age + test.age / 10
  is_late = not test.is_early() and crushings.any(it => it.age > last_allowed_age)
  outcome(crushings.map(it => units.strength(it.load, saved.cube_size)), test.target, is_late)
}

// It's a required test, and one of its cubes was overdue by more than a tenth of the test's age.
pub spec fn has_late_cube(saved: Pour, index: Int) -> Bool {
  test = saved.tests[index]
  test.request is none and any cube in saved.cubes {
    cube is :crushed(it) and it.test == index and 10 * (it.age - test.age) > test.age
  }
}

fn outcome(strengths: [Strength], target: Target?, is_late: Bool = false) -> Outcome {
  require not strengths.is_empty()

  // Forms come off on this answer, so rounding mustn't turn a miss into a pass.
  spec meets_target =
    target is some(wanted) and strengths.sum(it => it.units) >= wanted.units * strengths.size
  claim (result.verdict is :reached) == (meets_target and not is_late)
  claim (result.verdict is :reached_late) == (meets_target and is_late)
  claim (result.verdict is :below) == (target is not none and not meets_target)
  claim if not result.is_scattered {
    every high in strengths {
      every low in strengths {
        100 * (high.units - low.units) * strengths.size <= 15 * strengths.sum(it => it.units)
      }
    }
  }

  mean = Strength.units(strengths.sum(it => it.units).floor_div(strengths.size))
  spread = (strengths.max() else never) - (strengths.min() else never)
  verdict: Verdict = match target {
    some(wanted) if mean < wanted => :below
    some(_) => if is_late { :reached_late } else { :reached }
    none => :no_target
  }

  Outcome { mean, verdict, is_scattered: spread * 100 > mean * scatter_limit_percent }
}

expect outcome([49.9, 50, 50], 50) == Outcome { mean: 49.9, verdict: :below, is_scattered: false }
expect outcome([49.9, 50, 50.1], 50).verdict is :reached
expect outcome([37, 43], none) == Outcome { mean: 40, verdict: :no_target, is_scattered: false }
expect outcome([36.9, 43.1], none).is_scattered
