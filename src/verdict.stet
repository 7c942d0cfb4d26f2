// What the strengths of a test's cubes say together.
import ../share/units { Strength, Target }
import ./pour { Pour }

pub type Verdict = no_target | reached | below

// `is_scattered` suggests a badly made cube, or a mistyped load.
pub data Outcome { mean: Strength, verdict: Verdict, is_scattered: Bool }

const scatter_limit_percent = 15

// It's a required test, and one of its cubes was overdue by more than a tenth of the test's age.
pub spec fn has_late_cube(saved: Pour, index: Int) -> Bool {
  test = saved.tests[index]
  test.request is none and any cube in saved.cubes {
    cube is :crushed(it) and it.test == index and 10 * (it.age - test.age) > test.age
  }
}

pub fn outcome(strengths: [Strength], target: Target?) -> Outcome {
  require not strengths.is_empty()

  // Forms come off on this answer, so rounding mustn't turn a miss into a pass.
  claim (result.verdict is :reached)
    == (target is some(wanted) and strengths.sum(it => it.units) >= wanted.units * strengths.size)

  mean = Strength.units(strengths.sum(it => it.units).floor_div(strengths.size))
  spread = (strengths.max() else never) - (strengths.min() else never)
  verdict: Verdict = match target {
    some(wanted) => if mean >= wanted { :reached } else { :below }
    none => :no_target
  }

  Outcome { mean, verdict, is_scattered: spread * 100 > mean * scatter_limit_percent }
}

expect outcome([49.9, 50, 50], 50) == Outcome { mean: 49.9, verdict: :below, is_scattered: false }
expect outcome([49.9, 50, 50.1], 50).verdict is :reached
expect outcome([37, 43], none) == Outcome { mean: 40, verdict: :no_target, is_scattered: false }
expect outcome([36.9, 43.1], none).is_scattered
