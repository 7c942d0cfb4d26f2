// A pour, with its cubes and its tests, and how its spares are counted.
import calls
import time
import ../share/broken_cube
import ../share/description { Description, Phrase }
import ../share/units { Age, CubeCount, CubeSize, Load, Target }
import ../share/words
import ./mix { Mix }
import ./pour_rules

// `test` is a position in the pour's tests, and `age` is the pour's on the day of crushing.
pub data Crushing { test: Int, age: Int, load: Load, entered_by: Text, is_corrected: Bool = false }

// A cube has one state, and so one result at most.
pub type Cube = curing | crushed(Crushing) | written_off(reason: Text)

// It has been through the press, so it can never be tested again. Either it has a result, or it's
// written off as crushed for a canceled test.
pub fn Cube.is_spent(self) -> Bool {
  match self {
    :curing => false
    :crushed(_) => true
    :written_off(reason) => broken_cube.says_crushed(reason)
  }
}

pub data Request { engineer_id: Text, purpose: Phrase }

// A test is early if it has an engineer's request, and otherwise it's required.
pub data Test {
  age: Age,
  cubes: CubeCount,
  target: Target? = none,
  request: Request? = none,
  crushed: Int = 0,
  cancel_reason: Text? = none,
} where 0 <= crushed <= cubes

// Tests are never removed, and cubes only from the end, so each is known by its position. The
// number that's written on a cube is its position plus one. `certificate` is the number of the one
// in force, and `recounts` is how many times the number of cubes has been corrected.
pub data Pour {
  description: Description,
  mix_name: Text,
  cast_on: time.Date,
  cube_size: CubeSize,
  cubes: List<Cube>,
  tests: List<Test>,
  void_reason: Text? = none,
  certificate: Int? = none,
  recounts: Int = 0,
}

pub fn Pour.new(
  description: Description,
  of_mix: Mix,
  cast_on: time.Date,
  cube_size: CubeSize,
  cubes: CubeCount,
) -> Pour {
  claim pour_rules.is_sound(result)
  claim result.spare() == cubes - of_mix.tests.sum(test => test.cubes)

  Pour {
    description,
    mix_name: of_mix.name,
    cast_on,
    cube_size,
    cubes: List.filled(cubes, Cube.curing),
    tests: of_mix.tests.map(it => Test { age: it.age, cubes: it.cubes, target: it.target }),
  }
}

// How many cubes this test is still waiting for. An overdue test goes on waiting.
pub fn Test.to_crush(self) -> Int {
  claim result == if @cancel_reason is none { @cubes - @crushed } else { 0 }

  if @cancel_reason is not none { return 0 }
  @cubes - @crushed
}

pub fn Test.is_early(self) -> Bool { @request is not none }

pub fn Test.is_in_force(self) -> Bool { @cancel_reason is none }

pub fn Test.name(self) -> Text { words.test_name(@age, @is_early()) }

pub fn Pour.test_at(self, index: Int) -> Test {
  @tests.get(index) else fail calls.not_found("This pour has no such test.")
}

pub fn Pour.check_not_void(self) {
  if @void_reason is not none { fail calls.invalid(words.void_notice) }
}

pub fn Pour.in_tank(self) -> Int { @cubes.count(cube => cube is :curing) }

pub fn Pour.held_for_required(self) -> Int {
  @tests.sum(test => if test.is_early() { 0 } else { test.to_crush() })
}

pub fn Pour.held_for_early(self) -> Int {
  @tests.sum(test => if test.is_early() { test.to_crush() } else { 0 })
}

// The cubes that no test is waiting for. It's negative if losses have left the pour short.
pub fn Pour.spare(self) -> Int {
  // Other claims speak of spares, so this one says what they are without the helpers.
  claim result
    == @cubes.count(cube => cube is :curing)
      - @tests.sum(test => if test.cancel_reason is none { test.cubes - test.crushed } else { 0 })

  @in_tank() - @held_for_required() - @held_for_early()
}

// Whether the lab still has anything to do with this pour.
pub fn Pour.is_open(self) -> Bool { @in_tank() > 0 or @tests.any(test => test.to_crush() > 0) }

pub fn Pour.is_ready_to_sign(self) -> Bool {
  @void_reason is none and @certificate is none and @tests.all(test => test.to_crush() == 0)
}

pub fn Pour.age_on(self, day: time.Date) -> Int { time.days_between(@cast_on, day) }

pub fn Pour.day_at(self, age: Int) -> time.Date {
  @cast_on.plus_days(age) else panic("no test is thousands of years away")
}
