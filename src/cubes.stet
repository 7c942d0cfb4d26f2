// What happens to a cube: it's crushed, has its result corrected, or is written off or put back.
// It's known by the number that's written on it, which starts at 1.
import calls
import ../share/broken_cube
import ../share/units { Load }
import ./booking
import ./pour { Crushing, Cube, Pour, Test }
import ./pour_rules

pub fn crush(edit changed: Pour, number: Int, crushing: Crushing, age_today: Int) {
  spec was = old changed
  claim succeeds == may_crush(was, number, crushing.test, crushing.age, age_today)
  claim if succeeds { adds_result(was, changed, number, crushing) }
  claim if succeeds and pour_rules.is_sound(was) { pour_rules.does_no_harm(was, changed) }

  // A test uses the cubes that were held for it, and never a spare or another test's.
  claim if succeeds { changed.spare() == was.spare() }

  check_curing(changed, number)
  test = changed.test_at(crushing.test)
  booking.check_waiting(test)
  if age_today < test.age { fail calls.invalid("That test isn't due yet.") }
  check_day(test, crushing.age, age_today)

  changed.cubes[number - 1] = :crushed(crushing)
  changed.tests[crushing.test].crushed += 1
}

fn check_day(test: Test, age: Int, age_today: Int) {
  if age < test.age {
    fail calls.invalid("The test wasn't due by then.", field: "day")
  }

  if age > age_today {
    fail calls.invalid("That day hasn't come yet.", field: "day")
  }
}

// The cube is in the tank, and the test is waiting for it and was due by a day that has come.
pub spec fn may_crush(was: Pour, number: Int, index: Int, age: Int, age_today: Int) -> Bool {
  was.cubes.get(number - 1) == Cube.curing
    and was.tests.get(index) is some(wanted)
    and wanted.to_crush() > 0
    and wanted.age <= age <= age_today
}

// That cube has that result, its test counts one more, and nothing else has changed.
pub spec fn adds_result(was: Pour, now: Pour, number: Int, crushing: Crushing) -> Bool {
  test = was.tests[crushing.test]
  now.cubes == was.cubes.with_item_at(number - 1, :crushed(crushing))
    and now.tests
      == was.tests.with_item_at(crushing.test, Test { ..test, crushed: test.crushed + 1 })
    and now == Pour { ..was, cubes: now.cubes, tests: now.tests }
}

pub fn crushing_of(owner: Pour, number: Int) -> Crushing {
  :crushed(crushing) =
    cube_at(owner, number) else fail calls.invalid("Cube {number} has no result.")
  crushing
}

pub fn correct_load(edit changed: Pour, number: Int, load: Load, user_id: Str) {
  spec was = old changed
  claim succeeds == (was.cubes.get(number - 1) is some(:crushed(first)) and load != first.load)
  claim if succeeds { corrects_load(was, changed, number, load, user_id) }
  claim if succeeds and pour_rules.is_sound(was) { pour_rules.does_no_harm(was, changed) }

  first = crushing_of(changed, number)
  if load == first.load {
    fail calls.invalid("That's the load that it has now.", field: "load")
  }

  changed.cubes[number - 1] =
    :crushed(Crushing { ..first, load, entered_by: user_id, is_corrected: true })
}

// That cube has the new load, in that user's name and marked as corrected, and nothing else has
// changed.
pub spec fn corrects_load(was: Pour, now: Pour, number: Int, load: Load, user_id: Str) -> Bool {
  was.cubes.get(number - 1) is some(:crushed(first))
    and now.cubes == was.cubes.with_item_at(number - 1, :crushed(Crushing {
      ..first,
      load,
      entered_by: user_id,
      is_corrected: true,
    }))
    and now == Pour { ..was, cubes: now.cubes }
}

// `age` is the pour's on the day that the cube was really crushed.
pub fn correct_day(edit changed: Pour, number: Int, age: Int, age_today: Int, user_id: Str) {
  spec was = old changed
  claim succeeds == may_correct_day(was, number, age, age_today)
  claim if succeeds { corrects_day(was, changed, number, age, user_id) }
  claim if succeeds and pour_rules.is_sound(was) { pour_rules.does_no_harm(was, changed) }

  first = crushing_of(changed, number)
  if age == first.age {
    fail calls.invalid("That's the day that it has now.", field: "day")
  }

  check_day(changed.test_at(first.test), age, age_today)

  changed.cubes[number - 1] =
    :crushed(Crushing { ..first, age, entered_by: user_id, is_corrected: true })
}

// The cube has a result of another day, and the new one is from its test's day to today.
pub spec fn may_correct_day(was: Pour, number: Int, age: Int, age_today: Int) -> Bool {
  was.cubes.get(number - 1) is some(:crushed(first))
    and age != first.age
    and was.tests.get(first.test) is some(test)
    and test.age <= age <= age_today
}

// That cube has the new age, in that user's name and marked as corrected, and nothing else has
// changed.
pub spec fn corrects_day(was: Pour, now: Pour, number: Int, age: Int, user_id: Str) -> Bool {
  was.cubes.get(number - 1) is some(:crushed(first))
    and now.cubes == was.cubes.with_item_at(number - 1, :crushed(Crushing {
      ..first,
      age,
      entered_by: user_id,
      is_corrected: true,
    }))
    and now == Pour { ..was, cubes: now.cubes }
}

// Takes lost, damaged or unwanted cubes out of the tank. If they weren't spares, early tests give
// way.
pub fn write_off(edit changed: Pour, numbers: [Int], reason: Str) {
  spec was = old changed
  claim succeeds == are_in_tank(was, numbers)
  claim if succeeds { loses_cubes(was, changed, numbers, reason) }
  claim if succeeds { pour_rules.covers_required_tests(changed) }
  claim if succeeds and pour_rules.is_sound(was) { pour_rules.does_no_harm(was, changed) }
  claim if succeeds { changed.held_for_required() == was.held_for_required() }

  for at, number in numbers {
    invariant writes_off(was.cubes, changed.cubes, numbers[..at], reason)
    invariant changed.in_tank() == was.in_tank() - at
    invariant pour_rules.written_off(changed) == pour_rules.written_off(was) + at

    check_curing(changed, number)
    changed.cubes[number - 1] = :written_off(reason)
  }

  booking.withdraw_uncovered(edit changed)
  prove pour_rules.early_cubes(changed.tests) == changed.held_for_early()
}

// Each of these cubes is in the tank, and none is named twice.
pub spec fn are_in_tank(was: Pour, numbers: [Int]) -> Bool {
  every at, number in numbers {
    was.cubes.get(number - 1) == Cube.curing and not numbers[..at].has(number)
  }
}

// These cubes are written off, the early tests that no longer fit are withdrawn, and nothing else
// has changed.
pub spec fn loses_cubes(was: Pour, now: Pour, numbers: [Int], reason: Str) -> Bool {
  now == Pour { ..was, cubes: now.cubes, tests: now.tests }
    and writes_off(was.cubes, now.cubes, numbers, reason)
    and now.in_tank() == was.in_tank() - numbers.size
    and pour_rules.written_off(now) == pour_rules.written_off(was) + numbers.size
    and booking.withdraws_only_uncovered(was.tests, now.tests, now.in_tank())
}

// Just the cubes with these numbers have changed, each from curing to written off.
spec fn writes_off(was: [Cube], now: [Cube], numbers: [Int], reason: Str) -> Bool {
  now.size == was.size and every i in 0..was.size {
    if numbers.has(i + 1) {
      was[i] is :curing and now[i] == Cube.written_off(reason)
    } else {
      now[i] == was[i]
    }
  }
}

pub fn put_back(edit changed: Pour, number: Int) {
  spec was = old changed
  claim succeeds
    == (was.void_reason is none
      and was.cubes.get(number - 1) is some(:written_off(reason))
      and not broken_cube.says_crushed(reason))

  claim if succeeds {
    changed.cubes == was.cubes.with_item_at(number - 1, :curing)
      and changed == Pour { ..was, cubes: changed.cubes }
  }

  claim if succeeds and pour_rules.is_sound(was) { pour_rules.does_no_harm(was, changed) }

  changed.check_not_void()
  cube = cube_at(changed, number)
  if cube is not :written_off(_) { fail calls.invalid("Cube {number} isn't written off.") }
  if cube.is_spent() {
    fail calls.invalid("Cube {number} was crushed for a canceled test, so it can't be put back.")
  }

  changed.cubes[number - 1] = :curing
}

fn cube_at(owner: Pour, number: Int) -> Cube {
  if not (1 <= number <= owner.cubes.size) { fail calls.not_found("This pour has no such cube.") }
  owner.cubes[number - 1]
}

fn check_curing(owner: Pour, number: Int) {
  match cube_at(owner, number) {
    :curing => {}
    :crushed(_) => fail calls.invalid("Cube {number} has already been crushed.")
    :written_off(_) => fail calls.invalid("Cube {number} has been written off.")
  }
}
