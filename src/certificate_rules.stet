// What a certificate may say, and what signing leaves of a pour. `State.rules` holds every change
// to these. They're written apart from the code that they judge, so that one slip can't alter both.
import ../share/units { Target }
import ./certificate { Certificate, CertifiedCube, CertifiedTest, Contents }
import ./pour { Cube, Pour }
import ./verdict

// All that can happen to a signed pour is that it's reopened.
pub fn stays_locked(was: Pour, now: Pour) -> Bool {
  was.certificate is none or now == was or now == Pour { ..was, certificate: none }
}

// All that can happen to a certificate is that it's withdrawn, if it hasn't been.
pub fn is_only_withdrawn(was: Certificate, now: Certificate) -> Bool {
  now.contents == was.contents
    and now.remark == was.remark
    and (was.withdrawal is none or now.withdrawal == was.withdrawal)
}

// The pour isn't void, and none of its tests is waiting.
pub fn is_finished(judged: Pour) -> Bool {
  judged.void_reason is none
    and judged.tests.all(test => test.cancel_reason is not none or test.crushed == test.cubes)
}

// The pour is just as these contents say. People's names aren't part of a pour.
pub fn describes(contents: Contents, judged: Pour) -> Bool {
  contents.description == judged.description
    and contents.mix_name == judged.mix_name
    and contents.cast_on == judged.cast_on
    and contents.cube_size == judged.cube_size
    and contents.tests.size == judged.tests.size
    and contents.cubes.size == judged.cubes.size
    and every i in 0..judged.tests.size { describes_test(contents.tests[i], judged, i) }
    and every i in 0..judged.cubes.size { describes_cube(contents.cubes[i], judged, i) }
}

fn describes_test(said: CertifiedTest, judged: Pour, index: Int) -> Bool {
  test = judged.tests[index]
  said.age == test.age
    and said.is_early == (test.request is not none)
    and said.target == test.target
    and said.cancel_reason == test.cancel_reason
    and said.outcome == verdict.of_test(judged, index)
}

fn describes_cube(said: CertifiedCube, judged: Pour, position: Int) -> Bool {
  match (said, judged.cubes[position]) {
    (:written_off(given), :written_off(reason)) => given == reason
    (:crushed(given), :crushed(crushing)) => given.test == crushing.test
      and given.age == crushing.age
      and judged.cast_on.plus_days(crushing.age) == given.day
      and given.load == crushing.load
      and given.strength == units.strength(crushing.load, judged.cube_size)
      and given.is_corrected == crushing.is_corrected
    else => false
  }
}

// Some required test has a target, and none that has was missed, late, scattered or canceled.
pub fn may_pass(judged: Pour) -> Bool {
  judged.tests.any(test => test.request is none and test.target is not none)
    and every i, test in judged.tests {
      if test.request is none and test.target is some(target) {
        is_beyond_doubt(judged, i, target)
      } else {
        true
      }
    }
}

// This goes by the loads themselves, and not by the test's verdict or its rounded mean.
pub fn is_beyond_doubt(judged: Pour, index: Int, target: Target) -> Bool {
  require 0 <= index < judged.tests.size
  claim never panics

  test = judged.tests[index]
  crushings = judged.cubes.filter_map(cube => {
    if cube is :crushed(it) and it.test == index { some(it) } else { none }
  })

  strengths = crushings.map(it => units.strength(it.load, judged.cube_size))
  (count, total) = (i128(strengths.size), strengths.sum(it => i128(it.units)))
  test.cancel_reason is none
    and test.crushed == test.cubes
    and total >= count * target.units
    and crushings.all(it => it.age <= test.age + test.age / 10)
    and strengths.all(high => {
      strengths.all(low => 100 * count * (high.units - low.units) <= 15 * total)
    })
}
