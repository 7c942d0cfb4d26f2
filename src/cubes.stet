// What happens to a cube. Each function takes the number that's written on it, which starts at 1.
import calls
import ../share/broken_cube
import ../share/units { CubeCount, CubeSize, Load }
import ../share/words
import ./booking
import ./pour { Crushing, Cube, Pour, Test }
import ./pour_rules

pub fn crush(edit changed: Pour, number: Int, crushing: Crushing, age_today: Int) {
  spec was = old changed
  claim succeeds == may_crush(was, number, crushing.test, crushing.age, age_today)
  claim if succeeds { adds_result(was, changed, number, crushing) }
  claim if succeeds and pour_rules.is_sound(was) { pour_rules.does_no_harm(was, changed) }

  // A test uses the cubes that were held for it, and never a spare or another test's.
  claim if succeeds { changed.spare() == was.spare() }

  check_curing(changed, number)
  test = changed.test_at(crushing.test)
  booking.check_waiting(test)
  if age_today < test.age { fail calls.invalid("That test isn't due yet.") }
  check_day(test, crushing.age, age_today)

  changed.cubes[number - 1] = :crushed(crushing)
  changed.tests[crushing.test].crushed += 1
}

fn check_day(test: Test, age: Int, age_today: Int) {
  if age < test.age {
    fail calls.invalid("The test wasn't due by then.", field: "day")
  }

  if age > age_today {
    fail calls.invalid("That day hasn't come yet.", field: "day")
  }
}

// The cube is in the tank, and the test is waiting for it and was due by a day that has come.
pub spec fn may_crush(was: Pour, number: Int, index: Int, age: Int, age_today: Int) -> Bool {
  was.cubes.get(number - 1) == Cube.curing
    and was.tests.get(index) is some(wanted)
    and wanted.to_crush() > 0
    and wanted.age <= age <= age_today
}

// That cube has that result, its test counts one more, and nothing else has changed.
pub spec fn adds_result(was: Pour, now: Pour, number: Int, crushing: Crushing) -> Bool {
  test = was.tests[crushing.test]
  now.cubes == was.cubes.with_item_at(number - 1, :crushed(crushing))
    and now.tests
      == was.tests.with_item_at(crushing.test, Test { ..test, crushed: test.crushed + 1 })
    and now == Pour { ..was, cubes: now.cubes, tests: now.tests }
}

pub fn crushing_of(owner: Pour, number: Int) -> Crushing {
  :crushed(crushing) =
    cube_at(owner, number) else fail calls.invalid("Cube {number} has no result.")
  crushing
}

pub fn correct(edit changed: Pour, number: Int, load: Load, user_id: Str) {
  first = crushing_of(changed, number)
  if load == first.load {
    fail calls.invalid("That's the load that it has now.", field: "load")
  }

  changed.cubes[number - 1] =
    :crushed(Crushing { ..first, load, entered_by: user_id, is_corrected: true })
}

// That cube has the new load, in that user's name and marked as corrected, and nothing else has
// changed.
pub spec fn corrects_load(was: Pour, now: Pour, number: Int, load: Load, user_id: Str) -> Bool {
  was.cubes.get(number - 1) is some(:crushed(first))
    and now.cubes == was.cubes.with_item_at(number - 1, :crushed(Crushing {
      ..first,
      load,
      entered_by: user_id,
      is_corrected: true,
    }))
    and now == Pour { ..was, cubes: now.cubes }
}

// `age` is the pour's on the day that the cube was really crushed.
pub fn correct_day(edit changed: Pour, number: Int, age: Int, age_today: Int, user_id: Str) {
  spec was = old changed
  claim succeeds == may_correct_day(was, number, age, age_today)
  claim if succeeds { corrects_day(was, changed, number, age, user_id) }
  claim if succeeds and pour_rules.is_sound(was) { pour_rules.does_no_harm(was, changed) }

  first = crushing_of(changed, number)
  if age == first.age {
    fail calls.invalid("That's the day that it has now.", field: "day")
  }

  check_day(changed.test_at(first.test), age, age_today)

  changed.cubes[number - 1] =
    :crushed(Crushing { ..first, age, entered_by: user_id, is_corrected: true })
}

// The cube has a result of another day, and the new one is from its test's day to today.
pub spec fn may_correct_day(was: Pour, number: Int, age: Int, age_today: Int) -> Bool {
  was.cubes.get(number - 1) is some(:crushed(first))
    and age != first.age
    and was.tests.get(first.test) is some(test)
    and test.age <= age <= age_today
}

// That cube has the new age, in that user's name and marked as corrected, and nothing else has
// changed.
pub spec fn corrects_day(was: Pour, now: Pour, number: Int, age: Int, user_id: Str) -> Bool {
  was.cubes.get(number - 1) is some(:crushed(first))
    and now.cubes == was.cubes.with_item_at(number - 1, :crushed(Crushing {
      ..first,
      age,
      entered_by: user_id,
      is_corrected: true,
    }))
    and now == Pour { ..was, cubes: now.cubes }
}

// The loads stay as they are, so this changes every strength that the pour has.
pub fn correct_size(edit changed: Pour, size: CubeSize) {
  spec was = old changed
  claim succeeds == (was.void_reason is none and size != was.cube_size)
  claim if succeeds { corrects_size(was, changed, size) }
  claim if succeeds and pour_rules.is_sound(was) { pour_rules.does_no_harm(was, changed) }

  changed.check_not_void()
  if size == changed.cube_size {
    fail calls.invalid("Its cubes are already {size.side_mm} mm.")
  }

  changed.cube_size = size
  for edit cube in changed.cubes {
    if edit cube is :crushed(crushing) { crushing.is_corrected = true }
  }
}

// The pour has the new size, each result is marked as corrected, and nothing else has changed.
pub spec fn corrects_size(was: Pour, now: Pour, size: CubeSize) -> Bool {
  now == Pour { ..was, cube_size: size, cubes: now.cubes }
    and now.cubes.size == was.cubes.size
    and every i, cube in was.cubes {
      if cube is :crushed(first) {
        now.cubes[i] == Cube.crushed(Crushing { ..first, is_corrected: true })
      } else {
        now.cubes[i] == cube
      }
    }
}

// Adds cubes to the tank, or takes away the highest-numbered. Those never existed, so they aren't a
// loss, and no test gives way for them.
pub fn recount(edit changed: Pour, count: CubeCount) {
  spec was = old changed
  claim succeeds == may_recount(was, count)
  claim if succeeds { recounts_to(was, changed, count) }
  claim if succeeds and pour_rules.is_sound(was) { pour_rules.does_no_harm(was, changed) }

  // The harms to avoid are a crushed cube that vanishes, and a test that loses a cube it was
  // counting on.
  claim if succeeds {
    changed.cubes.count(cube => cube is :crushed(_)) == was.cubes.count(cube => cube is :crushed(_))
      and changed.cubes.count(cube => cube.is_crushed())
        == was.cubes.count(cube => cube.is_crushed())
      and changed.spare() >= min(0, was.spare())
  }

  changed.check_not_void()
  if count == changed.cubes.size {
    fail calls.invalid("That's the number that it has now.", field: "count")
  }

  if count > changed.cubes.size {
    changed.cubes.grow_by(count - changed.cubes.size, :curing)
  } else {
    check_unneeded(changed, count)
    changed.cubes.truncate(count)
  }

  changed.recounts += 1
}

// Fails unless the pour can do without every cube after the first `kept`.
fn check_unneeded(owner: Pour, kept: Int) {
  going = owner.cubes[kept..]
  if going.find_last_where(cube => cube.is_crushed()) is some(at) {
    why = if going[at] is :crushed(_) { "has a result" } else { "was crushed for a canceled test" }
    fail calls.invalid("Cube {kept + at + 1} {why}, so it has to stay.", field: "count")
  }

  (taken, spare) = (going.count(cube => cube is :curing), max(0, owner.spare()))
  if taken <= spare { return }
  left = if spare > 0 { "only {words.spare_cubes(spare)}" } else { "no spare cubes" }
  advice =
    "A test has to be canceled first. Or cubes which were never cast can be written off first."
  fail calls.invalid(
    "That takes {words.cubes(taken)} from the tank, and this pour has {left}. {advice}",
    field: "count",
  )
}

// The pour isn't void, and the number is new. Of the cubes that would go, none has been crushed,
// and any that are in the tank are spares.
pub spec fn may_recount(was: Pour, count: Int) -> Bool {
  going = was.cubes[min(count, was.cubes.size)..]
  was.void_reason is none
    and count != was.cubes.size
    and not going.any(cube => cube.is_crushed())
    and going.count(cube => cube is :curing) <= max(0, was.spare())
}

// The pour has that many cubes. Those that it keeps are as they were, any new ones are in the tank,
// and nothing else has changed but its count of recounts.
pub spec fn recounts_to(was: Pour, now: Pour, count: Int) -> Bool {
  now == Pour { ..was, cubes: now.cubes, recounts: now.recounts }
    and now.recounts == was.recounts + 1
    and now.cubes.size == count
    and every i, cube in now.cubes {
      cube == if i < was.cubes.size { was.cubes[i] } else { Cube.curing }
    }
}

// Takes lost, damaged or unwanted cubes out of the tank. If they weren't spares, early tests give
// way.
pub fn write_off(edit changed: Pour, numbers: [Int], reason: Str) {
  spec was = old changed
  claim succeeds == are_in_tank(was, numbers)
  claim if succeeds { loses_cubes(was, changed, numbers, reason) }
  claim if succeeds { pour_rules.covers_required_tests(changed) }
  claim if succeeds and pour_rules.is_sound(was) { pour_rules.does_no_harm(was, changed) }
  claim if succeeds { changed.held_for_required() == was.held_for_required() }

  for at, number in numbers {
    invariant writes_off(was.cubes, changed.cubes, numbers[..at], reason)
    invariant changed.in_tank() == was.in_tank() - at
    invariant pour_rules.written_off(changed) == pour_rules.written_off(was) + at

    check_curing(changed, number)
    changed.cubes[number - 1] = :written_off(reason)
  }

  booking.withdraw_uncovered(edit changed)
  prove pour_rules.early_cubes(changed.tests) == changed.held_for_early()
}

// Each of these cubes is in the tank, and none is named twice.
pub spec fn are_in_tank(was: Pour, numbers: [Int]) -> Bool {
  every at, number in numbers {
    was.cubes.get(number - 1) == Cube.curing and not numbers[..at].has(number)
  }
}

// These cubes are written off, the early tests that no longer fit are withdrawn, and nothing else
// has changed.
pub spec fn loses_cubes(was: Pour, now: Pour, numbers: [Int], reason: Str) -> Bool {
  now == Pour { ..was, cubes: now.cubes, tests: now.tests }
    and writes_off(was.cubes, now.cubes, numbers, reason)
    and now.in_tank() == was.in_tank() - numbers.size
    and pour_rules.written_off(now) == pour_rules.written_off(was) + numbers.size
    and booking.withdraws_only_uncovered(was.tests, now.tests, now.in_tank())
}

// Just the cubes with these numbers have changed, each from curing to written off.
spec fn writes_off(was: [Cube], now: [Cube], numbers: [Int], reason: Str) -> Bool {
  now.size == was.size and every i in 0..was.size {
    if numbers.has(i + 1) {
      was[i] is :curing and now[i] == Cube.written_off(reason)
    } else {
      now[i] == was[i]
    }
  }
}

pub fn put_back(edit changed: Pour, number: Int) {
  spec was = old changed
  claim succeeds
    == (was.void_reason is none
      and was.cubes.get(number - 1) is some(:written_off(reason))
      and not broken_cube.says_crushed(reason))

  claim if succeeds {
    changed.cubes == was.cubes.with_item_at(number - 1, :curing)
      and changed == Pour { ..was, cubes: changed.cubes }
  }

  claim if succeeds and pour_rules.is_sound(was) { pour_rules.does_no_harm(was, changed) }

  changed.check_not_void()
  cube = cube_at(changed, number)
  if cube is not :written_off(_) { fail calls.invalid("Cube {number} isn't written off.") }
  if cube.is_crushed() {
    fail calls.invalid("Cube {number} was crushed for a canceled test, so it can't be put back.")
  }

  changed.cubes[number - 1] = :curing
}

// Writes off all of a pour's cubes, and cancels its tests. One that's written off as crushed keeps
// that reason.
pub fn void_pour(edit changed: Pour, reason: Str) {
  spec was = old changed
  claim succeeds == (was.void_reason is none and not was.cubes.any(cube => cube is :crushed(_)))
  claim if succeeds { changed.void_reason == reason }
  claim if succeeds { changed.tests.all(test => not test.is_in_force()) }
  claim if succeeds and pour_rules.is_sound(was) { pour_rules.does_no_harm(was, changed) }

  changed.check_not_void()
  if changed.cubes.any(cube => cube is :crushed(_)) {
    fail calls.invalid("This pour has a result, so it can't be voided.")
  }

  changed.void_reason = reason
  changed.cubes =
    changed.cubes.map(cube => if cube.is_crushed() { cube } else { :written_off(voided) })
  for edit test in changed.tests {
    if test.is_in_force() { test.cancel_reason = voided }
  }
}

const voided = "The pour was voided."

// The pour as signing leaves it, with the cubes that were still in the tank written off.
pub fn with_tank_emptied(saved: Pour) -> Pour {
  claim empties_tank(saved, result)
  claim if saved.is_ready_to_sign() and pour_rules.is_sound(saved) {
    pour_rules.does_no_harm(saved, result)
  }

  Pour {
    ..saved,
    cubes: saved.cubes.map(cube => if cube is :curing { :written_off(discarded) } else { cube }),
  }
}

// Each cube that was in the tank is written off for the sign-off, and nothing else has changed.
pub spec fn empties_tank(was: Pour, now: Pour) -> Bool {
  now == Pour { ..was, cubes: now.cubes }
    and now.cubes.size == was.cubes.size
    and every i, cube in was.cubes {
      now.cubes[i] == if cube is :curing { Cube.written_off("Discarded at sign-off") } else { cube }
    }
}

const discarded = "Discarded at sign-off"

fn cube_at(owner: Pour, number: Int) -> Cube {
  if not (1 <= number <= owner.cubes.size) { fail calls.not_found("This pour has no such cube.") }
  owner.cubes[number - 1]
}

fn check_curing(owner: Pour, number: Int) {
  match cube_at(owner, number) {
    :curing => {}
    :crushed(_) => fail calls.invalid("Cube {number} has already been crushed.")
    :written_off(_) => fail calls.invalid("Cube {number} has been written off.")
  }
}
