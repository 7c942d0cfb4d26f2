// A pour as the page gets it, with the counting and the dates already worked out by src/shown.stet.
import text_search
import time
import ./description { Description }
import ./outcome { Outcome }
import ./units { CubeSize, Load, Strength, Target }
import ./words

pub type TestStatus =
  | upcoming(days_left: Int)
  | due
  | overdue(days_over: Int)
  | finished(Outcome)
  | canceled

pub data ShownResult {
  key cube: Int,
  load: Load,
  strength: Strength,
  age: Int,
  day: time.Date,
  entered_by: Text,
  is_corrected: Bool,
}

pub type CubeState = curing | crushed(Strength) | written_off(reason: Text)

pub data ShownCube { key number: Int, state: CubeState }

pub data ShownRequest { engineer: Text, purpose: Text, is_mine: Bool }

// `index` is the test's position in its pour, by which a mutation is told of it. `age` is when it's
// due, and `last_crushed_at` is the pour's age at its latest result. A loss withdraws it if that
// leaves fewer cubes in the tank than `withdrawn_below`.
pub data ShownTest {
  key index: Int,
  age: Int,
  due: time.Date,
  cubes: Int,
  to_crush: Int,
  target: Target?,
  request: ShownRequest?,
  results: List<ShownResult>,
  last_crushed_at: Int?,
  status: TestStatus,
  cancel_reason: Text?,
  may_cancel: Bool,
  withdrawn_below: Int?,
}

// A test is early if an engineer asked for it, and otherwise it's required.
pub fn ShownTest.is_early(self) -> Bool { @request is not none }

pub fn ShownTest.is_required(self) -> Bool { @request is none }

pub fn ShownTest.name(self) -> Text { words.test_name(@age, @is_early()) }

// `required`, `early` and `spare` add up to `in_tank`, unless the pour is `short` of some cubes.
pub data Counts { in_tank: Int, required: Int, early: Int, spare: Int, short: Int }

// Its tests are in order of age, and `certificate` is the number of the one in force.
pub data ShownPour {
  key number: Int,
  description: Description,
  mix_name: Text,
  cast_on: time.Date,
  age: Int,
  cube_size: CubeSize,
  counts: Counts,
  cubes: List<ShownCube>,
  recounts: Int,
  tests: List<ShownTest>,
  void_reason: Text?,
  certificate: Int?,
  is_ready_to_sign: Bool,
}

// The numbers of the cubes that are in the tank.
pub fn ShownPour.curing(self) -> List<Int> {
  @cubes.filter_map(cube => if cube.state is :curing { some(cube.number) } else { none })
}

// Where a search of the tank or the register looks.
pub fn ShownPour.has_word(self, word: Str) -> Bool {
  text = "{words.pour_mark(@number)} {@description.element} {@description.ticket} {@mix_name}"
  text_search.contains(text, word)
}

// The part of a pour that's needed to show one of its tests. A list of tests sends this with each,
// so it mustn't have the other tests, of which there can be any number.
pub data PourSummary {
  number: Int,
  element: Text,
  cube_size: CubeSize,
  short: Int,
  curing: List<Int>,
  certificate: Int?,
}

pub fn ShownPour.summary(self) -> PourSummary {
  PourSummary {
    number: @number,
    element: @description.element,
    cube_size: @cube_size,
    short: @counts.short,
    curing: @curing(),
    certificate: @certificate,
  }
}
