// A pour as the page gets it, with the counting and the dates already worked out by src/shown.stet.
import time
import ./description { Description }
import ./outcome { Outcome }
import ./units { CubeSize, Load, Strength, Target }

pub type TestStatus = upcoming | due | overdue | finished(Outcome) | canceled

pub data ShownResult {
  key cube: Int,
  load: Load,
  strength: Strength,
  age: Int,
  day: time.Date,
  entered_by: Text,
  is_corrected: Bool,
}

pub type CubeState = curing | crushed(Strength) | written_off(reason: Text)

pub data ShownCube { key number: Int, state: CubeState }

pub data ShownRequest { engineer: Text, purpose: Text, is_mine: Bool }

// `index` is the test's position in its pour, by which a mutation is told of it. `age` is when it's
// due, and `last_crushed_at` is the pour's age at its latest result. A loss withdraws it if that
// leaves fewer cubes in the tank than `withdrawn_below`.
pub data ShownTest {
  key index: Int,
  age: Int,
  due: time.Date,
  cubes: Int,
  to_crush: Int,
  target: Target?,
  request: ShownRequest?,
  results: List<ShownResult>,
  last_crushed_at: Int?,
  status: TestStatus,
  cancel_reason: Text?,
  may_cancel: Bool,
  withdrawn_below: Int?,
}

// `required`, `early` and `spare` add up to `in_tank`, unless the pour is `short` of some cubes.
pub data Counts { in_tank: Int, required: Int, early: Int, spare: Int, short: Int }

// What's needed of a pour to show one of its tests. A list sends this with each test, so it mustn't
// have the other tests, of which there can be any number. `curing` has the numbers of the cubes
// that are in the tank, and `certificate` is the number of the one in force. `age` is for counting
// the days to a test, and can be negative, so show a ShownPour's instead.
pub data PourSummary {
  number: Int,
  element: Text,
  age: Int,
  cube_size: CubeSize,
  short: Int,
  curing: List<Int>,
  certificate: Int?,
}

// Its tests are in order of age.
pub data ShownPour {
  key number: Int,
  description: Description,
  mix_name: Text,
  cast_on: time.Date,
  age: Int,
  cube_size: CubeSize,
  counts: Counts,
  cubes: List<ShownCube>,
  recounts: Int,
  tests: List<ShownTest>,
  void_reason: Text?,
  is_ready_to_sign: Bool,
  summary: PourSummary,
}
