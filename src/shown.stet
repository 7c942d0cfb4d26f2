// Works out what the page is sent of a pour, for one person on one day.
import time
import server/backend { User }
import ../share/shown_pour { Counts, CubeState, ShownCube, ShownPour, ShownRequest, ShownResult }
import ../share/shown_pour { ShownTest, TestStatus }
import ../share/units
import ./access
import ./account
import ./booking
import ./calendar
import ./pour { Pour }
import ./state { State }
import ./verdict

// Who is looking, and on what day.
pub type Viewer { user_id: Text, rank: Int, pub readonly today: time.Date }

pub fn Viewer.new(db: State, user: User, now: Moment) -> Viewer {
  Viewer { user_id: user.id, rank: user.role, today: calendar.today(db, now) }
}

pub fn Viewer.show(self, db: State, number: Int, saved: Pour) -> ShownPour {
  // A move west can put today before the day of casting. That makes no age negative, and doesn't
  // change the count of days to a test.
  spec days = time.days_between(saved.cast_on, @today)
  claim result.age >= 0 and (result.age == days or (days < 0 and result.age == 0))
  claim result.cast_on == saved.cast_on
  claim every test in result.tests { counts_days_from(days, test) }

  tests = List.filled_by(saved.tests.size, index => @show_test(db, saved, index))
  ShownPour {
    number,
    description: saved.description,
    mix_name: saved.mix_name,
    cast_on: saved.cast_on,
    age: max(0, saved.age_on(@today)),
    cube_size: saved.cube_size,
    counts: counts(saved),
    cubes: List.filled_by(saved.cubes.size, position => show_cube(saved, position)),
    recounts: saved.recounts,
    tests: tests.sorted_by(test => test.age),
    void_reason: saved.void_reason,
    certificate: saved.certificate,
    is_ready_to_sign: saved.is_ready_to_sign(),
  }
}

// If the test is waiting, its status counts the days between this age and its own.
spec fn counts_days_from(age_today: Int, test: ShownTest) -> Bool {
  match test.status {
    :upcoming(days_left) => days_left > 0 and age_today + days_left == test.age
    :due => age_today == test.age
    :overdue(days_over) => days_over > 0 and age_today - days_over == test.age
    :finished(_) | :canceled => true
  }
}

fn counts(saved: Pour) -> Counts {
  Counts {
    in_tank: saved.in_tank(),
    required: saved.held_for_required(),
    early: saved.held_for_early(),
    spare: max(0, saved.spare()),
    short: max(0, -saved.spare()),
  }
}

fn Viewer.show_test(self, db: State, saved: Pour, index: Int) -> ShownTest {
  // Concrete goes on gaining strength, so a cube that's crushed late can't vouch for its test's
  // day.
  claim if result.status is :finished(outcome) and outcome.verdict is :reached {
    not verdict.has_late_cube(saved, index)
  }

  (test, results) = (saved.tests[index], results_of(db, saved, index))
  ShownTest {
    index,
    age: test.age,
    due: saved.day_at(test.age),
    cubes: test.cubes,
    to_crush: test.to_crush(),
    target: test.target,
    request: test.request.map(it => ShownRequest {
      engineer: account.name_of(db, it.engineer_id),
      purpose: it.purpose,
      is_mine: it.engineer_id == @user_id,
    }),
    results,
    last_crushed_at: results.map(result => result.age).max(),
    status: status(saved, index, saved.age_on(@today)),
    cancel_reason: test.cancel_reason,
    may_cancel: test.to_crush() > 0 and access.may_cancel(@user_id, @rank, test),
    withdrawn_below: booking.withdrawn_below(saved, index),
  }
}

fn show_cube(saved: Pour, position: Int) -> ShownCube {
  state: CubeState = match saved.cubes[position] {
    :curing => :curing
    :crushed(crushing) => :crushed(units.strength(crushing.load, saved.cube_size))
    :written_off(reason) => :written_off(reason)
  }

  ShownCube { number: position + 1, state }
}

fn results_of(db: State, saved: Pour, index: Int) -> List<ShownResult> {
  var results = List<ShownResult>()
  for position, cube in saved.cubes {
    :crushed(crushing) = cube else continue
    if crushing.test != index { continue }
    results.push(ShownResult {
      cube: position + 1,
      load: crushing.load,
      strength: units.strength(crushing.load, saved.cube_size),
      age: crushing.age,
      day: saved.day_at(crushing.age),
      entered_by: account.name_of(db, crushing.entered_by),
      is_corrected: crushing.is_corrected,
    })
  }

  results
}

fn status(saved: Pour, index: Int, age_today: Int) -> TestStatus {
  test = saved.tests[index]
  if test.cancel_reason is not none { return :canceled }
  if verdict.of_test(saved, index) is some(outcome) { return :finished(outcome) }
  if age_today < test.age { return :upcoming(test.age - age_today) }
  if age_today == test.age { :due } else { :overdue(age_today - test.age) }
}
