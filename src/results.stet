// Entering the load at which a cube failed, and correcting that or its day.
import calls { Seen }
import time
import server/backend { Tx }
import ../share/description { Phrase }
import ../share/units { CubeSize, Load }
import ./access
import ./calendar
import ./cubes
import ./pour { Crushing }
import ./roles { Role }
import ./state { State }
import ./whole_pour

// `day` is for a load that was noted on paper. Without it, the cube was crushed today.
export mutation enter(
  edit db: State,
  edit tx: Tx,
  number: Int,
  index: Int,
  cube: Int,
  load: Load,
  day: time.Date?,
) {
  spec site_day = calendar.today(old db, old tx.now)
  claim succeeds
    == (tx.role > Role.engineer.rank()
      and (old db).pours.row(number) is some(was)
      and was.certificate is none
      and cubes.may_crush(was, cube, index, was.age_on(day else site_day), was.age_on(site_day)))

  claim if succeeds {
    db.changes_only_pour(old db, number)
      and (old db).pours.row(number) is some(was)
      and db.pours.row(number) is some(now)
      and cubes.adds_result(was, now, cube, Crushing {
        test: index,
        age: was.age_on(day else site_day),
        load,
        entered_by: tx.user_id,
      })
  }

  var changed = access.pour_to_change(db, tx.role, :enter_results, number)
  today = calendar.today(db, tx.now)
  crushed_on = day else today
  age = changed.age_on(crushed_on)
  crushing = Crushing { test: index, age, load, entered_by: tx.user_id }
  cubes.crush(edit changed, cube, crushing, changed.age_on(today))

  reading = "{load} kN, {units.strength(load, changed.cube_size)} MPa"
  dated = if crushed_on == today { "" } else { " on {crushed_on}" }
  text = "Crushed cube {cube}{dated} for the {changed.tests[index].name()}: {reading}."
  db.save_pour(edit tx, number, changed, text)
}

// `seen` is the load that the person is correcting, so that they don't undo another's correction.
export mutation correct(
  edit db: State,
  edit tx: Tx,
  number: Int,
  cube: Int,
  seen: Seen<Load>,
  load: Load,
  reason: Phrase,
) {
  claim succeeds
    == (tx.role > Role.engineer.rank()
      and (old db).pours.row(number) is some(was)
      and was.certificate is none
      and was.cubes.get(cube - 1) is some(:crushed(first))
      and seen.value == first.load
      and load != first.load)

  claim if succeeds {
    db.changes_only_pour(old db, number)
      and (old db).pours.row(number) is some(was)
      and db.pours.row(number) is some(now)
      and cubes.corrects_load(was, now, cube, load, tx.user_id)
  }

  var changed = access.pour_to_change(db, tx.role, :enter_results, number)
  old_load = cubes.crushing_of(changed, cube).load
  seen.check_unchanged(old_load, message: "Someone else has just corrected this result.")
  cubes.correct_load(edit changed, cube, load, tx.user_id)
  db.save_pour(
    edit tx,
    number,
    changed,
    "Corrected cube {cube} from {old_load} to {load} kN: {reason}",
  )
}

// `seen` is the day that the person is correcting.
export mutation correct_day(
  edit db: State,
  edit tx: Tx,
  number: Int,
  cube: Int,
  seen: Seen<time.Date>,
  day: time.Date,
  reason: Phrase,
) {
  spec site_day = calendar.today(old db, old tx.now)
  claim succeeds
    == (tx.role > Role.engineer.rank()
      and (old db).pours.row(number) is some(was)
      and was.certificate is none
      and was.cubes.get(cube - 1) is some(:crushed(first))
      and seen.value == was.day_at(first.age)
      and cubes.may_correct_day(was, cube, was.age_on(day), was.age_on(site_day)))

  claim if succeeds {
    db.changes_only_pour(old db, number)
      and (old db).pours.row(number) is some(was)
      and db.pours.row(number) is some(now)
      and cubes.corrects_day(was, now, cube, was.age_on(day), tx.user_id)
  }

  var changed = access.pour_to_change(db, tx.role, :enter_results, number)
  old_day = changed.day_at(cubes.crushing_of(changed, cube).age)
  seen.check_unchanged(old_day, message: "Someone else has just corrected this result's day.")
  (age, age_today) = (changed.age_on(day), changed.age_on(calendar.today(db, tx.now)))
  cubes.correct_day(edit changed, cube, age, age_today, tx.user_id)
  text = "Corrected cube {cube}'s day of crushing from {old_day} to {day}: {reason}"
  db.save_pour(edit tx, number, changed, text)
}

// A wrong size tends to be noticed at the first result, when it's too late to void the pour.
export mutation correct_size(
  edit db: State,
  edit tx: Tx,
  number: Int,
  size: CubeSize,
  reason: Phrase,
) {
  claim if succeeds {
    db.changes_only_pour(old db, number)
      and (old db).pours.row(number) is some(was)
      and db.pours.row(number) is some(now)
      and whole_pour.corrects_size(was, now, size)
  }

  var changed = access.pour_to_change(db, tx.role, :enter_results, number)
  text = "Corrected the cubes' size from {changed.cube_size.side_mm} to {size.side_mm} mm: {reason}"
  whole_pour.correct_size(edit changed, size)
  db.save_pour(edit tx, number, changed, text)
}
