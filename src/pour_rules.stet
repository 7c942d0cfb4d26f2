// What may happen to a pour in one change, whatever makes it. `State.rules` holds every change to
// these. They're written apart from the code that they judge, so that one slip can't alter both.
import time
import ../share/broken_cube
import ./mix { Mix }
import ./pour { Cube, Pour, Test }

// What's true of every saved pour.
pub spec fn is_sound(judged: Pour) -> Bool {
  opaque
  results_fit_tests(judged) and covers_required_tests(judged) and is_empty_if_void(judged)
}

// Each function that changes a pour claims this, so that the proofs of `State.rules` stay short.
pub spec fn does_no_harm(was: Pour, now: Pour) -> Bool {
  is_sound(now) and is_only_shorter_by_losses(was, now)
}

// What that comes to for the lab, going by the results themselves and not by any test's count.
pub proof fn sound_pour_has_its_cubes(judged: Pour) {
  require is_sound(judged)

  claim every i, test in judged.tests { results_for(judged, i) <= test.cubes }
  claim if any i, test in judged.tests { test.request is not none and still_needs(judged, i) > 0 } {
    range_list(0, judged.tests.size).sum(i => still_needs(judged, i))
      <= judged.cubes.count(cube => cube is :curing)
  }
}

spec fn results_for(judged: Pour, index: Int) -> Int {
  judged.cubes.count(cube => is_for(cube, index))
}

spec fn still_needs(judged: Pour, index: Int) -> Int {
  test = judged.tests.get(index) else return 0
  if test.cancel_reason is none { test.cubes - results_for(judged, index) } else { 0 }
}

// Early tests are only ever waiting for cubes that the required tests can do without.
pub fn covers_required_tests(judged: Pour) -> Bool {
  early = early_cubes(judged.tests)
  early == 0 or required_cubes(judged.tests) + early <= curing(judged)
}

// Whether this is a waiting early test that a tank of this many cubes has none left for, once the
// required tests and the early ones that were asked for before it have had theirs.
pub fn must_give_way(tests: [Test], index: Int, in_tank: Int) -> Bool {
  require 0 <= index < tests.size
  claim never panics

  tests[index].request is not none
    and waiting_for(tests[index]) > 0
    and required_cubes(tests) + early_cubes(tests[..index + 1]) > in_tank
}

fn curing(judged: Pour) -> Int { judged.cubes.count(cube => cube is :curing) }

fn required_cubes(tests: [Test]) -> Int {
  tests.sum(test => if test.request is none { waiting_for(test) } else { 0 })
}

pub fn early_cubes(tests: [Test]) -> Int {
  tests.sum(test => if test.request is none { 0 } else { waiting_for(test) })
}

fn waiting_for(test: Test) -> Int {
  if test.cancel_reason is none { test.cubes - test.crushed } else { 0 }
}

// A void pour has no result, no cube in the tank and no test in force.
pub fn is_empty_if_void(judged: Pour) -> Bool {
  judged.void_reason is none
    or (judged.cubes.all(cube => cube is :written_off(_))
      and judged.tests.all(test => test.cancel_reason is not none))
}

// A crushed cube is never taken away, and all that can change about it is its result. One that's
// written off as crushed has none, so it stays just as it is.
pub fn crushes_once(was: Pour, now: Pour) -> Bool {
  every i in 0..was.cubes.size { stays_crushed(was.cubes[i], now.cubes.get(i)) }
}

fn stays_crushed(was: Cube, now: Cube?) -> Bool {
  match was {
    :curing => true
    :crushed(first) => now is some(:crushed(second)) and second.test == first.test
    :written_off(reason) => not broken_cube.says_crushed(reason) or now == was
  }
}

// A change to the number of cubes leaves 1 to 60, and is counted. The cubes that are kept stay as
// they were, any new ones are in the tank, and nothing else changes.
pub fn recounts_cleanly(was: Pour, now: Pour) -> Bool {
  if now.cubes.size == was.cubes.size { return now.recounts == was.recounts }
  1 <= now.cubes.size <= 60
    and now.recounts > was.recounts
    and now == Pour { ..was, cubes: now.cubes, recounts: now.recounts }
    and every i in 0..now.cubes.size { now.cubes[i] == (was.cubes.get(i) else Cube.curing) }
}

// A result is a cube's load, and what turns that into a strength at an age.
pub fn leaves_results_alone(was: Pour, now: Pour) -> Bool {
  now.cubes == was.cubes and now.cube_size == was.cube_size and now.cast_on == was.cast_on
}

// A result whose load or day is new or changed is in this user's name. One that has changed says so
// for good.
pub fn owns_up_to_results(user_id: Str, was: Pour, now: Pour) -> Bool {
  every i in 0..min(was.cubes.size, now.cubes.size) {
    match (was.cubes[i], now.cubes[i]) {
      (:crushed(first), :crushed(second)) => if (second.load, second.age)
          == (first.load, first.age) {
        second.entered_by == first.entered_by
          and second.is_corrected == (first.is_corrected or now.cube_size != was.cube_size)
      } else {
        second.entered_by == user_id and second.is_corrected
      }
      (_, :crushed(added)) => added.entered_by == user_id
      else => true
    }
  }
}

// Whether each day of crushing that's new or changed is no later than today. Otherwise a cube could
// be crushed too soon, and be put down to its test's day.
pub fn crushes_by(today: time.Date, was: Pour, now: Pour) -> Bool {
  every i in 0..min(was.cubes.size, now.cubes.size) {
    match (was.cubes[i], now.cubes[i]) {
      (:curing | :written_off(_), :crushed(added)) =>
        added.age <= time.days_between(was.cast_on, today)
      (:crushed(first), :crushed(second)) =>
        second.age == first.age or second.age <= time.days_between(was.cast_on, today)
      else => true
    }
  }
}

// The pour keeps its mix. No test is removed, and none is moved to another day, or given another
// size, target or owner.
pub fn keeps_terms(was: Pour, now: Pour) -> Bool {
  now.cast_on == was.cast_on
    and now.mix_name == was.mix_name
    and now.tests.size >= was.tests.size
    and every i in 0..was.tests.size { has_same_terms(was.tests[i], now.tests[i]) }
}

fn has_same_terms(a: Test, b: Test) -> Bool {
  a.age == b.age and a.cubes == b.cubes and a.target == b.target and a.request == b.request
}

// No required test is added, canceled or brought back.
pub fn leaves_required_tests_alone(was: Pour, now: Pour) -> Bool {
  every i in 0..now.tests.size {
    now.tests[i].request is not none
      or (i < was.tests.size and now.tests[i].cancel_reason == was.tests[i].cancel_reason)
  }
}

// The pour's tests are just those that the mix requires, and none is canceled.
pub fn starts_with_tests_of(of_mix: Mix, added: Pour) -> Bool {
  added.mix_name == of_mix.name
    and added.tests.size == of_mix.tests.size
    and every i, wanted in of_mix.tests {
      added.tests[i] == Test { age: wanted.age, cubes: wanted.cubes, target: wanted.target }
    }
}

// The pour isn't void, and all of its cubes are in the tank, which are enough for its tests.
pub fn starts_whole(added: Pour) -> Bool {
  added.void_reason is none
    and added.cubes.all(cube => cube is :curing)
    and required_cubes(added.tests) <= added.cubes.size
}

// A test that's finished or canceled stays as it is, and no change both cancels a test and crushes
// a cube for it. So a test that has a verdict is never canceled.
pub fn cancels_only_waiting_tests(was: Pour, now: Pour) -> Bool {
  every i in 0..min(was.tests.size, now.tests.size) { may_become(was.tests[i], now.tests[i]) }
}

fn may_become(was: Test, now: Test) -> Bool {
  if waiting_for(was) == 0 { return now == was }
  now.cancel_reason is none or now.crushed == was.crushed
}

// Each test that's new is waiting for all of its cubes, so it has to be covered like any other.
pub fn adds_only_fresh_tests(was: Pour, now: Pour) -> Bool {
  every i in was.tests.size..now.tests.size { waiting_for(now.tests[i]) == now.tests[i].cubes }
}

// Whether each early test that's new is in this user's name.
pub fn asks_only_as(user_id: Str, was: Pour, now: Pour) -> Bool {
  every i in was.tests.size..now.tests.size {
    if now.tests[i].request is some(request) { request.engineer_id == user_id } else { true }
  }
}

pub fn adds_no_early_test(was: Pour, now: Pour) -> Bool {
  every i in was.tests.size..now.tests.size { now.tests[i].request is none }
}

// Whether every test is as it was, apart from those that this user asked for.
pub fn changes_only_tests_of(user_id: Str, was: Pour, now: Pour) -> Bool {
  every i in 0..min(was.tests.size, now.tests.size) {
    now.tests[i] == was.tests[i] or was.tests[i].request?.engineer_id == user_id
  }
}

// Whether each test that's canceled is an early one that a loss in this change has left uncovered.
pub fn cancels_only_for_a_loss(was: Pour, now: Pour) -> Bool {
  every i in 0..min(was.tests.size, now.tests.size) {
    now.tests[i].cancel_reason == was.tests[i].cancel_reason
      or (cubes_lost(was, now) > 0 and must_give_way(was.tests, i, curing(now)))
  }
}

// The required tests lack no more cubes than they did, apart from those that have just been lost.
pub fn is_only_shorter_by_losses(was: Pour, now: Pour) -> Bool {
  shortfall(now) <= shortfall(was) + cubes_lost(was, now)
}

fn shortfall(judged: Pour) -> Int { max(0, required_cubes(judged.tests) - curing(judged)) }

fn cubes_lost(was: Pour, now: Pour) -> Int { max(0, written_off(now) - written_off(was)) }

pub fn written_off(judged: Pour) -> Int { judged.cubes.count(cube => cube is :written_off(_)) }

// Each test's count of crushed cubes is right, and none of them was crushed before its day.
pub fn results_fit_tests(judged: Pour) -> Bool {
  every i in 0..judged.tests.size {
    judged.tests[i].crushed == judged.cubes.count(cube => is_for(cube, i))
  } and judged.cubes.all(cube => is_on_time(cube, judged.tests))
}

fn is_for(cube: Cube, index: Int) -> Bool { cube is :crushed(crushing) and crushing.test == index }

fn is_on_time(cube: Cube, tests: [Test]) -> Bool {
  :crushed(crushing) = cube else return true
  tests.get(crushing.test) is some(test) and crushing.age >= test.age
}
