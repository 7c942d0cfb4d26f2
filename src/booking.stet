// Setting cubes aside for a test, and freeing them again.
import calls
import ../share/units { CubeCount, Target }
import ../share/words
import ./mix { Requirement }
import ./pour { Pour, Request, Test }
import ./pour_rules

// Adds an early test, if the pour has the spares for it.
pub fn grant_early(
  edit booked: Pour,
  age: Int,
  cubes: CubeCount,
  target: Target?,
  request: Request,
  age_today: Int,
) {
  spec was = old booked
  claim succeeds == may_grant(was, age, cubes, age_today)
  claim if succeeds { adds_test(was, booked, Test { age, cubes, target, request }) }
  claim if succeeds { booked.spare() == was.spare() - cubes }
  claim if succeeds and pour_rules.is_sound(was) { pour_rules.does_no_harm(was, booked) }

  // The harm to avoid is a required test that finds too few cubes after the early ones are crushed.
  claim if succeeds {
    booked.in_tank() - booked.held_for_early() >= was.held_for_required()
  }

  // No other day or number of cubes would help, so this is said first.
  if not booked.is_open() {
    booked.check_not_void()
    fail calls.invalid("This pour has no cubes left in the tank.")
  }

  if age < age_today { fail calls.invalid("That day has passed.", field: "day") }
  if age < 1 {
    fail calls.invalid("Cubes have to cure for at least a day.", field: "day")
  }

  if not booked.tests.any(test => test.is_in_force() and not test.is_early() and age < test.age) {
    fail calls.invalid("An early test has to come before the last required one.", field: "day")
  }

  check_spares(booked, cubes)
  booked.tests.push(Test { age, cubes, target, request })
}

// The day is allowed, and the pour has the spares.
pub spec fn may_grant(was: Pour, age: Int, cubes: Int, age_today: Int) -> Bool {
  is_early = any test in was.tests {
    test.request is none and test.cancel_reason is none and age < test.age
  }

  age >= 1 and age >= age_today and is_early and cubes <= was.spare()
}

// The pour has this test after its others, and nothing else has changed.
pub spec fn adds_test(was: Pour, now: Pour, added: Test) -> Bool {
  now.tests == was.tests + [added] and now == Pour { ..was, tests: now.tests }
}

// Adds a required test to a pour that's already in the tank. It needs spares too, so that it never
// takes an engineer's cubes unnoticed.
pub fn add_required(edit booked: Pour, wanted: Requirement, age_today: Int) {
  claim if succeeds {
    0 <= booked.spare() and booked.spare() == (old booked).spare() - wanted.cubes
  }

  claim if succeeds and pour_rules.is_sound(old booked) {
    pour_rules.does_no_harm(old booked, booked)
  }

  if wanted.age < age_today {
    fail calls.invalid("This pour is already {words.days(age_today)} old.", field: "age")
  }

  check_spares(booked, wanted.cubes)
  booked.tests.push(Test { age: wanted.age, cubes: wanted.cubes, target: wanted.target })
}

fn check_spares(booked: Pour, cubes: CubeCount) {
  spare = booked.spare()
  if cubes <= spare { return }
  left = words.too_few_spares(spare)
  fail calls.invalid("This pour has {left} now. The rest are held for other tests.", field: "cubes")
}

// Frees the cubes that a test is still waiting for. Any results that it has stay.
pub fn cancel(edit booked: Pour, index: Int, reason: Str) {
  claim succeeds == is_waiting(old booked, index)
  claim if succeeds { cancels_test(old booked, booked, index, reason) }
  claim if succeeds and pour_rules.is_sound(old booked) {
    pour_rules.does_no_harm(old booked, booked)
  }

  claim if succeeds {
    booked.spare() == (old booked).spare() + (old booked).tests[index].to_crush()
  }

  check_waiting(booked.test_at(index))
  booked.tests[index].cancel_reason = reason
}

// The pour has such a test, which is neither canceled nor finished.
pub spec fn is_waiting(was: Pour, index: Int) -> Bool {
  was.tests.get(index) is some(test) and test.cancel_reason is none and test.crushed < test.cubes
}

// That test is canceled for that reason, and nothing else has changed.
pub spec fn cancels_test(was: Pour, now: Pour, index: Int, reason: Str) -> Bool {
  now.tests == was.tests.with_item_at(index, Test { ..was.tests[index], cancel_reason: reason })
    and now == Pour { ..was, tests: now.tests }
}

const withdrawal_reason = "Too few cubes were left after a loss."

// Cancels early tests, newest first, until the tank has enough for the tests that remain.
pub fn withdraw_uncovered(edit booked: Pour) {
  spec was = old booked
  claim booked == Pour { ..was, tests: booked.tests }
  claim withdraws_only_uncovered(was.tests, booked.tests, was.in_tank())
  claim booked.spare() >= 0 or booked.held_for_early() == 0
  claim booked.held_for_required() == was.held_for_required()
  claim if was.spare() >= 0 { booked == was }

  for index in reverse 0..booked.tests.size {
    invariant booked.tests.size == was.tests.size
    invariant booked.tests[..index] == was.tests[..index]
    invariant every i in index..was.tests.size {
      booked.tests[i] == after_loss(was.tests, i, was.in_tank())
    }

    invariant booked.held_for_required() == was.held_for_required()
    invariant pour_rules.early_cubes(booked.tests[index..]) == 0 or booked.spare() >= 0

    // The newer tests that didn't fit have gone, so the tank is short just if this one doesn't fit.
    prove pour_rules.early_cubes(booked.tests)
      == pour_rules.early_cubes(was.tests[..index + 1])
        + pour_rules.early_cubes(booked.tests[index + 1..])
    prove pour_rules.early_cubes(booked.tests[index + 1..]) >= 0
    prove (booked.spare() < 0)
      == (was.held_for_required() + pour_rules.early_cubes(was.tests[..index + 1]) > was.in_tank())

    test = booked.tests[index]
    if booked.spare() < 0 and test.is_early() and test.to_crush() > 0 {
      booked.tests[index].cancel_reason = withdrawal_reason
    }
  }
}

// A waiting early test is withdrawn if a loss leaves fewer cubes than this in the tank. No other
// test ever is.
pub fn withdrawn_below(booked: Pour, index: Int) -> Int? {
  claim every left: Int {
    pour_rules.must_give_way(booked.tests, index, left)
      == (result is some(needed) and left < needed)
  }

  test = booked.tests[index]
  if not test.is_early() or test.to_crush() == 0 { return none }
  booked.held_for_required()
    + booked.tests[..index + 1].sum(it => if it.is_early() { it.to_crush() } else { 0 })
}

// Every early test that doesn't fit in the tank is withdrawn, and every other test is as it was.
pub spec fn withdraws_only_uncovered(was: [Test], now: [Test], in_tank: Int) -> Bool {
  now.size == was.size and every i in 0..was.size { now[i] == after_loss(was, i, in_tank) }
}

spec fn after_loss(tests: [Test], index: Int, in_tank: Int) -> Test {
  if pour_rules.must_give_way(tests, index, in_tank) {
    Test { ..tests[index], cancel_reason: withdrawal_reason }
  } else {
    tests[index]
  }
}

pub fn check_waiting(test: Test) {
  if test.cancel_reason is some(reason) {
    fail calls.invalid("That test has been canceled: {reason}")
  }

  if test.to_crush() == 0 {
    fail calls.invalid("All of that test's cubes have been crushed.")
  }
}
