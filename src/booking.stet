// Setting cubes aside for a test, and freeing them again.
import calls
import ../share/units { CubeCount, Target }
import ../share/words
import ./mix { Requirement }
import ./pour { Pour, Request, Test }

// Adds an early test, if the pour has the spares for it.
pub fn grant_early(
  edit booked: Pour,
  age: Int,
  cubes: CubeCount,
  target: Target?,
  request: Request,
  age_today: Int,
) {
  spec was = old booked
  spec is_early = any test in was.tests {
    test.request is none and test.cancel_reason is none and age < test.age
  }

  claim succeeds == (age >= 1 and age >= age_today and is_early and cubes <= was.spare())
  claim if succeeds { booked.spare() == was.spare() - cubes }

  // The harm to avoid is a required test that finds too few cubes after the early ones are crushed.
  claim if succeeds {
    booked.in_tank() - booked.held_for_early() >= was.held_for_required()
  }

  if age < age_today { fail calls.invalid("That day has passed.", field: "day") }
  if age < 1 {
    fail calls.invalid("Cubes have to cure for at least a day.", field: "day")
  }

  if not booked.tests.any(test => test.is_in_force() and not test.is_early() and age < test.age) {
    fail calls.invalid("An early test has to come before the last required one.", field: "day")
  }

  check_spares(booked, cubes)
  booked.tests.push(Test { age, cubes, target, request })
}

// Adds a required test to a pour that's already in the tank. It needs spares too, so that it never
// takes an engineer's cubes unnoticed.
pub fn add_required(edit booked: Pour, wanted: Requirement, age_today: Int) {
  claim if succeeds {
    0 <= booked.spare() and booked.spare() == (old booked).spare() - wanted.cubes
  }

  if wanted.age < age_today {
    fail calls.invalid("This pour is already {words.days(age_today)} old.", field: "age")
  }

  check_spares(booked, wanted.cubes)
  booked.tests.push(Test { age: wanted.age, cubes: wanted.cubes, target: wanted.target })
}

fn check_spares(booked: Pour, cubes: CubeCount) {
  spare = booked.spare()
  if cubes <= spare { return }
  left = if spare > 0 { "only {words.spare_cubes(spare)}" } else { "no spare cubes" }
  fail calls.invalid("This pour has {left} now. The rest are held for other tests.", field: "cubes")
}

// Frees the cubes that a test is still waiting for. Any results that it has stay.
pub fn cancel(edit booked: Pour, index: Int, reason: Str) {
  claim if succeeds {
    booked.spare() == (old booked).spare() + (old booked).tests[index].to_crush()
  }

  check_waiting(booked.test_at(index))
  booked.tests[index].cancel_reason = reason
}

const withdrawal_reason = "Too few cubes were left after a loss."

// Cancels early tests, newest first, until the tank has enough for the tests that remain.
pub fn withdraw_uncovered(edit booked: Pour) {
  claim booked.spare() >= 0 or booked.held_for_early() == 0
  claim booked.held_for_required() == (old booked).held_for_required()
  claim only_withdraws((old booked).tests, booked.tests)
  claim if (old booked).spare() >= 0 { booked == old booked }

  for index in reverse 0..booked.tests.size {
    invariant only_withdraws((old booked).tests, booked.tests)
    invariant booked.spare() >= 0
      or booked.tests[index..].all(it => not it.is_early() or it.to_crush() == 0)

    test = booked.tests[index]
    if booked.spare() < 0 and test.is_early() and test.to_crush() > 0 {
      booked.tests[index].cancel_reason = withdrawal_reason
    }
  }
}

// Each test is as it was, except that an early one may have been canceled.
pub spec fn only_withdraws(was: [Test], now: [Test]) -> Bool {
  now.size == was.size and every i in 0..was.size {
    now[i] == was[i]
      or (was[i].is_early() and now[i] == Test { ..was[i], cancel_reason: now[i].cancel_reason })
  }
}

pub fn check_waiting(test: Test) {
  if test.cancel_reason is some(reason) {
    fail calls.invalid("That test has been canceled: {reason}")
  }

  if test.to_crush() == 0 {
    fail calls.invalid("All of that test's cubes have been crushed.")
  }
}
