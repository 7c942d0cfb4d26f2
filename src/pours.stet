// Registering a pour, mending a mistake in it, and reading it back.
import calls { Edit, Seen }
import time
import server/backend { Now, Tx, User }
import ../share/description { Description, Phrase, Ticket }
import ../share/shown_pour { ShownPour }
import ../share/units { CubeCount, CubeSize, max_age }
import ../share/words
import ./access
import ./account
import ./calendar
import ./cubes
import ./mixes
import ./pour { Pour }
import ./pour_rules
import ./roles { Role }
import ./shown { Viewer }
import ./state { State }
import ./whole_pour

pub data NewPour {
  element: Phrase,
  ticket: Ticket = "",
  mix_id: Text,
  cast_on: time.Date,
  cube_size: CubeSize,
  cubes: CubeCount,
}

// Returns the pour's number.
export mutation register(edit db: State, edit tx: Tx, typed: NewPour) -> Int {
  claim succeeds
    == (tx.role > Role.engineer.rank()
      and (old db).mixes.row(typed.mix_id) is some(chosen)
      and chosen.tests.sum(test => test.cubes) <= typed.cubes
      and 0 <= time.days_between(typed.cast_on, calendar.today(old db, tx.now)) <= max_age)

  claim if succeeds {
    db.changes_only_pour(old db, result)
      and (old db).pours.row(result) is none
      and (old db).mixes.row(typed.mix_id) is some(chosen)
      and db.pours.row(result) is some(saved)
      and pour_rules.starts_with_tests_of(chosen, saved)
      and (saved.cast_on, saved.cube_size) == (typed.cast_on, typed.cube_size)
      and saved.cubes.size == typed.cubes
  }

  access.permit(tx.role, :handle_cubes)
  of_mix = mixes.find(db, typed.mix_id)
  description = Description { element: typed.element, ticket: typed.ticket }
  added = Pour(description, of_mix, typed.cast_on, typed.cube_size, typed.cubes)
  check_new(added, calendar.today(db, tx.now))

  number = db.pours.size() + 1
  if db.pours.has(number) { panic("pours are numbered from 1, and none is deleted") }
  db.save_pour(edit tx, number, added, "Registered the pour, with {words.cubes(typed.cubes)}.")
  number
}

fn check_new(added: Pour, today: time.Date) {
  if added.age_on(today) < 0 {
    fail calls.invalid("That day hasn't come yet.", field: "cast_on")
  }

  if added.age_on(today) > max_age {
    fail calls.invalid("That's over a year ago.", field: "cast_on")
  }

  if added.spare() < 0 {
    needed = words.cubes(added.held_for_required())
    fail calls.invalid("This mix's required tests take {needed}.", field: "cubes")
  }
}

export mutation describe(
  edit db: State,
  edit tx: Tx,
  number: Int,
  change: Edit<Description>,
) -> Description {
  var changed = access.pour_to_change(db, tx.role, :handle_cubes, number)
  was = copy changed.description
  changed.description = change.over(was)
  if changed.description != was {
    text = "Changed the description from {quoted(was)} to {quoted(changed.description)}."
    db.save_pour(edit tx, number, changed, text)
  }

  changed.description
}

fn quoted(description: Description) -> Text {
  ticket = if description.ticket.is_blank() { "" } else { ", ticket {description.ticket}" }
  "“{description.element}{ticket}”"
}

// `count` is all the cubes that were cast. `seen` is the pour's `recounts` as the person saw it, so
// that they're stopped even by a change that has been undone.
export mutation recount(
  edit db: State,
  edit tx: Tx,
  number: Int,
  seen: Seen<Int>,
  count: CubeCount,
  reason: Phrase,
) {
  claim succeeds
    == (tx.role > Role.engineer.rank()
      and (old db).pours.row(number) is some(was)
      and was.certificate is none
      and seen.value == was.recounts
      and whole_pour.may_recount(was, count))

  claim if succeeds {
    db.changes_only_pour(old db, number)
      and (old db).pours.row(number) is some(was)
      and db.pours.row(number) is some(now)
      and whole_pour.recounts_to(was, now, count)
  }

  var changed = access.pour_to_change(db, tx.role, :count_cubes, number)
  old_count = changed.cubes.size
  seen.check_unchanged(
    changed.recounts,
    message: "Someone else has just changed the number of cubes. It's {old_count} now.",
  )

  whole_pour.recount(edit changed, count)
  text = "Corrected the number of cubes from {old_count} to {count}: {reason}"
  db.save_pour(edit tx, number, changed, text)
}

// For a pour that was registered twice, or with the wrong mix or day. `seen` is what the chief saw,
// so that they don't void a pour that the lab has just mended.
export mutation void(
  edit db: State,
  edit tx: Tx,
  number: Int,
  seen: Seen<Description>,
  reason: Phrase,
) {
  claim succeeds
    == (tx.role >= Role.chief.rank()
      and (old db).pours.row(number) is some(was)
      and was.certificate is none
      and seen.value == was.description
      and was.void_reason is none
      and not was.cubes.any(cube => cube is :crushed(_)))

  claim if succeeds {
    db.changes_only_pour(old db, number) and db.pours.row(number)?.void_reason == reason
  }

  var changed = access.pour_to_change(db, tx.role, :void_pours, number)
  seen.check_unchanged(changed.description, message: "Someone has just edited this pour.")
  whole_pour.void_pour(edit changed, reason)
  db.save_pour(edit tx, number, changed, "Voided the pour: {reason}")
}

export query one(user: User, db: State, now: Now, number: Int) -> ShownPour {
  Viewer(db, user, now).show(db, number, access.pour_to_read(db, number))
}

// The pours that still have cubes in the tank or tests to come, newest first.
export query open(user: User, db: State, now: Now) -> List<ShownPour> {
  viewer = Viewer(db, user, now)
  newest_first = db.pours.all_with_key(it => it.is_open, true).reversed()
  newest_first.map(row => viewer.show(db, row.key(), row.value()))
}

pub data HistoryLine { key id: Text, at: Moment, name: Text, text: Text }

// Newest first.
export query history(_: User, db: State, number: Int) -> List<HistoryLine> {
  db.history.all().under(number).reversed().map(row => {
    entry = row.value()
    HistoryLine {
      id: row.key().1,
      at: entry.at,
      name: account.name_of(db, entry.user_id),
      text: entry.text,
    }
  })
}
