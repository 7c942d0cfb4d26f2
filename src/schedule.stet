// Adding a test to a pour, and canceling one. Each mutation is a transaction, so if two engineers
// ask at once, the second is judged on the spares that the first has left.
import calls { Seen }
import time
import server/backend { Tx }
import ../share/description { Phrase }
import ../share/units { CubeCount, Target }
import ../share/words
import ./access
import ./booking
import ./calendar
import ./mix { Requirement }
import ./pour { Request, Test }
import ./roles { Role }
import ./state { State }

pub data EarlyTest { day: time.Date, cubes: CubeCount, target: Target? = none, purpose: Phrase }

export mutation ask_early(edit db: State, edit tx: Tx, number: Int, asked: EarlyTest) {
  spec site_day = calendar.today(old db, old tx.now)
  claim succeeds
    == (tx.role <= Role.engineer.rank()
      and (old db).pours.row(number) is some(was)
      and was.certificate is none
      and booking.may_grant(was, was.age_on(asked.day), asked.cubes, was.age_on(site_day)))

  claim if succeeds {
    db.changes_only_pour(old db, number)
      and (old db).pours.row(number) is some(was)
      and db.pours.row(number) is some(now)
      and booking.adds_test(was, now, Test {
        age: was.age_on(asked.day),
        cubes: asked.cubes,
        target: asked.target,
        request: Request { engineer_id: tx.user_id, purpose: asked.purpose },
      })
  }

  var changed = access.pour_to_change(db, tx.role, :ask_early, number)
  (age, age_today) = (changed.age_on(asked.day), changed.age_on(calendar.today(db, tx.now)))
  request = Request { engineer_id: tx.user_id, purpose: asked.purpose }
  booking.grant_early(edit changed, age, asked.cubes, asked.target, request, age_today)

  text =
    "Took {words.spare_cubes(asked.cubes)} for an early test at {words.days(age)}: {asked.purpose}"
  db.save_pour(edit tx, number, changed, text)
}

export mutation add_required(edit db: State, edit tx: Tx, number: Int, wanted: Requirement) {
  claim succeeds
    == (tx.role >= Role.chief.rank()
      and (old db).pours.row(number) is some(was)
      and was.certificate is none
      and wanted.age >= was.age_on(calendar.today(old db, tx.now))
      and wanted.cubes <= was.spare())

  claim if succeeds {
    db.changes_only_pour(old db, number)
      and (old db).pours.row(number) is some(was)
      and db.pours.row(number) is some(now)
      and booking.adds_test(was, now, Test {
        age: wanted.age,
        cubes: wanted.cubes,
        target: wanted.target,
      })
  }

  var changed = access.pour_to_change(db, tx.role, :set_tests, number)
  booking.add_required(edit changed, wanted, changed.age_on(calendar.today(db, tx.now)))
  text = "Required another test, of {words.cubes(wanted.cubes)} at {words.days(wanted.age)}."
  db.save_pour(edit tx, number, changed, text)
}

// `to_crush` is what the person saw, so that they don't cancel a test that the lab has just begun.
export mutation cancel(
  edit db: State,
  edit tx: Tx,
  number: Int,
  index: Int,
  to_crush: Seen<Int>,
  reason: Phrase,
) {
  claim succeeds
    == ((old db).pours.row(number) is some(was)
      and was.certificate is none
      and booking.is_waiting(was, index)
      and to_crush.value == was.tests[index].to_crush()
      and (tx.role >= Role.chief.rank()
        or (tx.role <= Role.engineer.rank()
          and was.tests[index].request?.engineer_id == tx.user_id)))

  claim if succeeds {
    db.changes_only_pour(old db, number)
      and (old db).pours.row(number) is some(was)
      and db.pours.row(number) is some(now)
      and booking.cancels_test(was, now, index, reason)
  }

  var changed = access.pour_to_read(db, number)
  test = changed.test_at(index)
  access.permit_canceling(tx.user_id, tx.role, test)
  access.check_unsigned(changed)
  booking.cancel(edit changed, index, reason)
  to_crush.check_unchanged(
    test.to_crush(),
    message: "The lab has just crushed a cube for this test.",
  )
  db.save_pour(edit tx, number, changed, "Canceled the {test.name()}: {reason}")
}
