// These tests break each rule in `State.rules` on purpose. The mutations never do, so nothing else
// would notice if a rule were weakened or removed.
import ../share/description { Description }
import ./certificate { Contents, Signature, Withdrawal }
import ./pour { Crushing, Cube, Test }
import ./helpers/samples { day, early_test, sample_pour }
import ./whole_pour

fn sample_mix(name: Str) -> Mix { Mix { name, tests: [mix.Requirement { age: 28, cubes: 3 }] } }

const first_result = Crushing { test: 0, age: 7, load: 800, entered_by: "technician" }

// Every change is made at this time, when the sample pour is ten days old.
fn change_time() -> Moment {
  time.parse("2027-03-11T23:00:00Z") else panic("that's a time")
}

// Pour 1 has had one cube crushed. Ann is waiting for an early test of two, which leaves one spare.
fn sample_state() -> State {
  var sample = State {}, first = sample_pour(8)
  first.cubes[0] = :crushed(first_result)
  first.tests[0].crushed = 1
  first.tests.push(early_test(10, 2))
  sample.pours.insert(1, first)
  sample.history.insert((1, "0"), Entry {
    at: Moment.epoch(),
    user_id: "chief",
    text: "Registered",
  })

  sample.mixes.insert("deck", sample_mix("Deck"))
  sample
}

// Returns the name of the rule that stops someone in this role from making the edit. Their id is
// their role's name.
fn broken_rule(role: Role, make_edit: fn(edit State)) -> Text? {
  broken_rule_from(sample_state(), role, make_edit)
}

fn broken_rule_from(before: State, role: Role, make_edit: fn(edit State)) -> Text? {
  var after = copy before, tx = saved_state.fake_tx(role.name, change_time(), role.rank())
  make_edit(edit after)
  saved_state.run_rules(before, after, edit tx)
  tx.broken_rule.map(rule => "{rule.text()}")
}

// The same for an edit to pour 1, which is recorded in its history.
fn rule_against(role: Role, make_edit: fn(edit Pour)) -> Text? {
  rule_against_after(_ => {}, role, make_edit)
}

// The same where pour 1 was saved as `prepare` leaves it.
fn rule_against_after(prepare: fn(edit Pour), role: Role, make_edit: fn(edit Pour)) -> Text? {
  var before = sample_state()
  _ = before.pours.update(1, saved => prepare(edit saved))
  broken_rule_from(before, role, db => {
    _ = db.pours.update(1, saved => make_edit(edit saved))
    record(edit db, 1, role)
  })
}

// Adds the next line to a pour's history.
fn record(edit db: State, number: Int, role: Role) {
  entry = Entry { at: change_time(), user_id: role.name, text: "Changed" }
  db.history.insert((number, "{db.history.size()}"), entry)
}

test "only the chief changes a name" {
  rule = "only the chief changes a name"
  expect broken_rule(:engineer, db => db.names.put("engineer", "Ann")) is none
  expect broken_rule(:chief, db => db.names.put("engineer", "Ann")) is none
  expect broken_rule(:technician, db => db.names.put("engineer", "Ann")) == rule

  var named = sample_state()
  named.names.put("technician", "Tom")
  expect broken_rule_from(named, :technician, db => db.names.put("technician", "Ann")) == rule
}

test "only the chief changes a mix" {
  (role, rule) = (each(Role.engineer, Role.technician), "only the chief changes a mix")
  expect broken_rule(:chief, db => db.mixes.remove("deck")) is none
  expect broken_rule(role, db => db.mixes.remove("deck")) == rule
  expect broken_rule(role, db => db.mixes.put(each("deck", "new"), sample_mix("Other"))) == rule
}

test "only the chief sets the time zone" {
  expect broken_rule(:chief, db => { db.time_zone = "Asia/Tokyo" }) is none
  expect broken_rule(:technician, db => { db.time_zone = "Asia/Tokyo" })
    == "only the chief sets the time zone"
}

// The fake has no accounts, so nobody is a chief there.
test "whoever sent an invitation that's waiting is still a chief" {
  expect broken_rule(:chief, db => db.inviters.put("di", "cy"))
    == "whoever sent an invitation that's waiting is still a chief"
}

test "early tests leave enough for the required ones" {
  rule = "early tests leave enough for the required ones"
  expect rule_against(:engineer, it => it.tests.push(early_test(3, 1, "engineer"))) is none
  expect rule_against(:engineer, it => it.tests.push(early_test(3, 2, "engineer"))) == rule
  expect rule_against(:chief, it => it.tests.push(Test { age: 56, cubes: 2 })) == rule
  expect rule_against(:chief, it => it.cubes[6..].fill(:written_off("Lost"))) == rule
}

test "only someone who is signed in changes a pour" {
  before = sample_state()
  var after = copy before, tx = saved_state.fake_tx("", change_time(), 0)
  var changed = after.pours.get(1) else panic("that's the sample")
  changed.tests.push(early_test(3, 1, ""))
  after.save_pour(edit tx, 1, changed, "Asked")
  saved_state.run_rules(before, after, edit tx)
  expect tx.broken_rule.map(rule => "{rule.text()}")
    == "only someone who is signed in changes a pour"
}

test "each cube is crushed once" {
  again: Cube =
    each(Cube.curing, Cube.written_off("Lost"), Cube.crushed(Crushing { ..first_result, test: 1 }))

  expect rule_against(:chief, it => { it.cubes[0] = again }) == "each cube is crushed once"
  expect rule_against_after(it => it.cubes.swap(0, 7), :chief, it => recount(edit it, 7))
    == "each cube is crushed once"
}

test "so is a cube that's written off as crushed" {
  (reason, rule) = each<(Text, Text?)>(
    ("Crushed at 400.0 kN for a canceled test", "each cube is crushed once"),
    ("Dropped", none),
  )

  slip = each(0..3)
  expect rule_against_after(it => { it.cubes[7] = :written_off(reason) }, :chief, it => match slip {
    0 => it.cubes[7] = :curing
    1 => it.cubes[7] = :written_off("Lost")
    else => recount(edit it, 7)
  }) == rule
}

fn recount(edit changed: Pour, count: Int) {
  changed.cubes = List.filled_by(count, at => changed.cubes.get(at) else Cube.curing)
  changed.recounts += 1
}

test "only the lab changes the number of cubes" {
  count = each(7, 9, 60)
  expect rule_against(each(Role.technician, Role.chief), it => recount(edit it, count)) is none
  expect rule_against(:engineer, it => recount(edit it, count))
    == "only the lab handles cubes and results"
}

test "a new number of cubes changes nothing else" {
  slip = each(0..8)
  expect rule_against(:chief, it => {
    recount(edit it, 9)
    match slip {
      0 => it.cubes[1] = :written_off("Lost")
      1 => it.cubes[8] = :written_off("Lost")
      2 => it.cubes[8] = :crushed(first_result)
      3 => cancel_early(edit it)
      4 => it.description.ticket = "T-1"
      5 => it.recounts = 0
      6 => it.cubes.truncate(8)
      else => recount(edit it, 61)
    }
  }) == "a new number of cubes changes nothing else"

  expect rule_against_after(it => { it = sample_pour(8) }, :chief, it => recount(edit it, 0))
    == "a new number of cubes changes nothing else"
}

test "a lower number of cubes takes none that a test is waiting for" {
  expect rule_against(:chief, it => recount(edit it, 6))
    == "early tests leave enough for the required ones"
  expect rule_against_after(cancel_early, :chief, it => recount(edit it, 5)) is none
  expect rule_against_after(cancel_early, :chief, it => recount(edit it, 4))
    == "only a loss leaves the required tests short"
}

test "only the lab handles cubes and results" {
  rule = "only the lab handles cubes and results"
  corrected = Cube.crushed(Crushing { ..first_result, load: 900, is_corrected: true })
  expect rule_against(:technician, it => { it.cubes[0] = corrected }) is none
  expect rule_against(:engineer, it => { it.cubes[each(0, 1)] = corrected }) == rule
  expect rule_against(:engineer, it => { it.cubes[1] = :written_off("Lost") }) == rule
  expect rule_against(:engineer, it => { it.cube_size = :small }) == rule
  expect broken_rule(:engineer, db => {
    db.pours.insert(2, sample_pour())
    record(edit db, 2, :engineer)
  }) == rule
}

test "a result says who entered it, and if it was corrected" {
  rule = "a result says who entered it, and if it was corrected"
  unfair = each(
    Crushing { ..first_result, load: 900, entered_by: "chief" },
    Crushing { ..first_result, load: 900, is_corrected: true },
    Crushing { ..first_result, entered_by: "chief" },
    Crushing { ..first_result, age: 8 },
    Crushing { ..first_result, age: 8, entered_by: "chief" },
    Crushing { ..first_result, age: 8, is_corrected: true },
  )

  expect rule_against(:chief, it => { it.cubes[0] = :crushed(unfair) }) == rule
  expect rule_against(:chief, it => crush_second(edit it, first_result, counted: true)) == rule
  expect rule_against(:chief, it => { it.cube_size = :small }) == rule
}

test "no result is dated in the future, by the site's calendar" {
  var sample = sample_state()
  (zone, age_today) = each<(Text?, Int)>((none, 10), ("Asia/Tokyo", 11))
  sample.time_zone = zone
  days_ahead = each(0, 1)
  broken = broken_rule_from(sample, :technician, db => {
    crushing = Crushing { ..first_result, age: age_today + days_ahead }
    _ = db.pours.update(1, it => crush_second(edit it, crushing, counted: true))
    record(edit db, 1, :technician)
  })

  expect if days_ahead == 0 { broken is none } else { broken == "no result is dated in the future" }
}

test "a result's day is only changed by the lab, to one from its test's day to today" {
  (role, age, rule) = each<(Role, Int, Text?)>(
    (:technician, 8, none),
    (:chief, 10, none),
    (:engineer, 8, "only the lab handles cubes and results"),
    (:chief, 11, "no result is dated in the future"),
    (:chief, 6, "each result is for a test that was due, and counts toward it"),
  )

  corrected = Crushing { ..first_result, age, entered_by: role.name, is_corrected: true }
  expect rule_against(role, it => { it.cubes[0] = :crushed(corrected) }) == rule
}

test "a test's terms never change" {
  rule = "a test's terms never change"
  expect rule_against(:chief, it => { it.tests[1].cubes = 1 }) == rule
  expect rule_against(:chief, it => { it.tests[1].age = 27 }) == rule
  expect rule_against(:chief, it => { it.tests[1].target = none }) == rule
  expect rule_against(:chief, it => { it.tests[2].request = none }) == rule
  expect rule_against(:chief, it => it.tests.truncate(2)) == rule
  expect rule_against(:chief, it => { it.cast_on = day(-1) }) == rule
  expect rule_against(:chief, it => { it.mix_name = "Piles" }) == rule
}

test "only the chief changes a pour's required tests" {
  (role, rule) =
    (each(Role.engineer, Role.technician), "only the chief changes a pour's required tests")
  expect rule_against(:chief, it => { it.tests[1].cancel_reason = "No need" }) is none
  expect rule_against(role, it => { it.tests[1].cancel_reason = "No need" }) == rule
  expect rule_against(role, it => it.tests.push(Test { age: 56, cubes: 1 })) == rule
}

fn deck_pour(cubes: Int) -> Pour {
  Pour(Description { element: "Pier 5" }, sample_mix("Deck"), day(0), :large, cubes)
}

test "a new pour has its mix's tests" {
  fair = deck_pour(6)
  expect rule_against_adding(fair) is none
  skimped = Pour { ..fair, tests: each(List<Test>(), [Test { age: 28, cubes: 2 }]) }
  expect rule_against_adding(skimped) == "a new pour has its mix's tests"
}

test "a new pour has enough cubes, all in the tank" {
  expect rule_against_adding(deck_pour(3)) is none
  unfair = each(
    deck_pour(2),
    Pour { ..deck_pour(3), void_reason: "Never mind" },
    Pour { ..deck_pour(3), cubes: [:curing, :curing, :curing, :written_off("Lost")] },
  )

  expect rule_against_adding(unfair) == "a new pour has enough cubes, all in the tank"
}

fn rule_against_adding(added: Pour) -> Text? {
  broken_rule(:technician, db => {
    db.pours.insert(2, added)
    record(edit db, 2, :technician)
  })
}

test "only the lab edits a description" {
  expect rule_against(:technician, it => { it.description.element = "Pier 5" }) is none
  expect rule_against(:engineer, it => { it.description.element = "Pier 5" })
    == "only the lab edits a description"
}

fn make_void(edit changed: Pour) {
  changed = sample_pour(8)
  whole_pour.void_pour(edit changed, "Registered twice") catch _ { panic("it has no results") }
}

test "only the chief voids a pour, and it stays void" {
  (role, rule) =
    (each(Role.engineer, Role.technician), "only the chief voids a pour, and it stays void")
  expect rule_against_after(it => { it = sample_pour(8) }, :chief, make_void) is none
  expect rule_against(role, it => { it.void_reason = "Too weak" }) == rule
  expect rule_against_after(make_void, :chief, it => { it.void_reason = none }) == rule
}

test "a void pour has no results, cubes or tests" {
  rule = "a void pour has no results, cubes or tests"
  expect rule_against_after(make_void, :chief, it => { it.cubes[0] = :curing }) == rule
  expect rule_against_after(it => { it = sample_pour(8) }, :chief, it => {
    make_void(edit it)
    it.tests[1].cancel_reason = none
  }) == rule

  expect rule_against(:chief, it => {
    it.void_reason = "Too weak"
    it.cubes[1..].fill(:written_off("Void"))
    for edit test in it.tests { test.cancel_reason = "Void" }
  }) == rule
}

test "an engineer adds and cancels only their own tests" {
  rule = "an engineer adds and cancels only their own tests"
  expect rule_against(:engineer, it => it.tests.push(early_test(3, 1, "ann"))) == rule
  expect rule_against(:engineer, it => { it.tests[2].cancel_reason = "Mine matters more" }) == rule
}

test "only an engineer asks for an early test" {
  role = each(Role.technician, Role.chief)
  expect rule_against(role, it => it.tests.push(early_test(3, 1, role.name)))
    == "only an engineer asks for an early test"
}

// Makes the waiting early test the engineer's own, and crushes this many of its two cubes.
fn crush_for_engineer(edit it: Pour, count: Int) {
  it.tests[2] = Test { ..early_test(10, 2, "engineer"), crushed: count }
  it.cubes[1..1 + count].fill(:crushed(Crushing {
    test: 2,
    age: 10,
    load: 500,
    entered_by: "chief",
  }))
}

test "a test that's finished or canceled never changes" {
  (role, rule) =
    (each(Role.engineer, Role.chief), "a test that's finished or canceled never changes")
  expect rule_against_after(it => crush_for_engineer(edit it, 1), role, cancel_early) is none
  expect rule_against_after(it => crush_for_engineer(edit it, 2), role, cancel_early) == rule
  expect rule_against_after(
    it => {
      crush_for_engineer(edit it, 0)
      cancel_early(edit it)
    },
    role,
    it => {
      it.tests[2].cancel_reason = each<Text?>(none, "Another reason")
    },
  ) == rule

  expect rule_against_after(it => crush_for_engineer(edit it, 1), :chief, it => {
    crush_for_engineer(edit it, 2)
    cancel_early(edit it)
  }) == rule
}

fn cancel_early(edit changed: Pour) { changed.tests[2].cancel_reason = "Not needed" }

test "a new test is waiting for all of its cubes" {
  added = each(
    Test { ..early_test(3, 1, "engineer"), crushed: 1 },
    Test { ..early_test(3, 1, "engineer"), cancel_reason: "Not needed" },
  )

  expect rule_against(:engineer, it => it.tests.push(added))
    == "a new test is waiting for all of its cubes"
}

// The sample has one spare, so it's the second loss that leaves Ann's test uncovered.
test "a technician only withdraws what a loss leaves uncovered" {
  (lost, rule) = (each(0, 1, 2), "a technician only withdraws what a loss leaves uncovered")
  broken = rule_against(:technician, it => {
    it.cubes[8 - lost..].fill(:written_off("Lost"))
    cancel_early(edit it)
  })

  expect if lost == 2 { broken is none } else { broken == rule }
  expect rule_against(:chief, cancel_early) is none

  // With a newer test holding the spare, it's that one which has to go.
  expect rule_against_after(it => it.tests.push(early_test(3, 1)), :technician, it => {
    it.cubes[7] = :written_off("Lost")
    cancel_early(edit it)
  }) == rule
}

test "only a loss leaves the required tests short" {
  expect rule_against_after(cancel_early, :chief, it => it.cubes[1..].fill(:written_off("Lost")))
    is none
  expect rule_against_after(cancel_early, :chief, it => it.tests.push(Test { age: 56, cubes: 3 }))
    is none
  expect rule_against_after(cancel_early, :chief, it => it.tests.push(Test { age: 56, cubes: 4 }))
    == "only a loss leaves the required tests short"
}

test "each result is for a test that was due, and counts toward it" {
  rule = "each result is for a test that was due, and counts toward it"
  expect rule_against(:technician, it => crush_second(edit it, first_result, counted: true)) is none
  expect rule_against(:technician, it => crush_second(edit it, first_result, counted: false))
    == rule
  too_soon = Crushing { ..first_result, age: 6 }
  expect rule_against(:technician, it => crush_second(edit it, too_soon, counted: true)) == rule
  no_such_test = Crushing { ..first_result, test: each(-1, 3) }
  expect rule_against(:technician, it => crush_second(edit it, no_such_test, counted: false))
    == rule
  expect rule_against(:technician, it => { it.tests[1].crushed = 1 }) == rule
}

fn crush_second(edit changed: Pour, crushing: Crushing, counted: Bool) {
  changed.cubes[1] = :crushed(crushing)
  if counted { changed.tests[0].crushed += 1 }
}

test "no pour is deleted or changed unrecorded, and the history is never edited" {
  expect broken_rule(:chief, db => {
    db.pours.remove(1)
    record(edit db, 1, :chief)
  }) == "no pour is deleted"

  expect broken_rule(:chief, db => {
    _ = db.pours.update(1, it => { it.description.ticket = "T-1" })
  }) == "each change to a pour is in its history"

  expect broken_rule(:chief, db => db.history.remove((1, "0"))) == "the history is never edited"
}

test "the history says who made each change, and when" {
  (user_id, at) = each(("technician", change_time()), ("chief", change_time() - 1h))
  expect broken_rule(:chief, db => db.history.insert((1, "1"), Entry { at, user_id, text: "Did" }))
    == "the history says who made each change, and when"
}

// ## Certificates

// Pour 1 is ready to sign. Its one test has two results of 53.3 MPa, against a target of 50.
fn finished_state() -> State {
  var sample = sample_state()
  _ = sample.pours.update(1, it => {
    it = sample_pour(3)
    it.tests = [Test { age: 7, cubes: 2, target: 50, crushed: 2 }]
    it.cubes[..2].fill(:crushed(Crushing { ..first_result, load: 1200 }))
  })

  sample
}

fn by_chief() -> Signature { Signature { name: "Lab chief", day: day(10) } }

// Signs pour 1 as the mutation would, and then lets `tamper` change the certificate.
fn issue(edit db: State, number: Int, role: Role, tamper: fn(edit Certificate)) {
  saved = db.pours.get(1) else panic("that's the sample")
  signed = Pour { ..whole_pour.with_tank_emptied(saved), certificate: number }
  var issued = Certificate {
    contents: Contents(1, signed, by_chief(), id => Text(id)),
    remark: none,
  }

  tamper(edit issued)
  db.certificates.put(number, issued)
  db.pours.put(1, signed)
  record(edit db, 1, role)
}

fn withdraw(edit db: State) {
  _ = db.certificates.update(1, it => {
    it.withdrawal = Withdrawal { by: by_chief(), reason: "Misread" }
  })
}

fn unlock(edit db: State, role: Role) {
  _ = db.pours.update(1, it => { it.certificate = none })
  record(edit db, 1, role)
}

fn reopen(edit db: State, role: Role) {
  withdraw(edit db)
  unlock(edit db, role)
}

fn signed_state() -> State {
  var sample = finished_state()
  issue(edit sample, 1, :chief, _ => {})
  sample
}

fn reopened_state() -> State {
  var sample = signed_state()
  reopen(edit sample, :chief)
  sample
}

test "only the chief signs or reopens a pour" {
  role = each(Role.technician, Role.chief, Role.engineer)
  rule = if role is :chief { none } else { some("only the chief signs or reopens a pour") }
  expect broken_rule_from(signed_state(), role, db => reopen(edit db, role)) == rule
  expect broken_rule_from(reopened_state(), role, db => issue(edit db, 2, role, _ => {})) == rule
}

test "a signed pour is locked, even in the change that reopens it" {
  broken = broken_rule_from(signed_state(), :chief, db => {
    if each(false, true) { reopen(edit db, :chief) }
    _ = db.pours.update(1, it => if each(false, true) {
      it.description.ticket = "T-1"
    } else {
      it.cubes[2] = :curing
    })

    record(edit db, 1, :chief)
  })

  expect broken == "a signed pour is locked"
}

test "a certificate only changes by being withdrawn, once" {
  rule = "a certificate only changes by being withdrawn, once"
  before = each(signed_state(), reopened_state())
  first = before.certificates.get(1) else panic("that's the sample")
  expect broken_rule_from(before, :chief, db => db.certificates.remove(1)) == rule
  for changed in [
    Certificate { ..first, remark: "An afterthought" },
    Certificate { ..first, contents: Contents { ..first.contents, finding: :failed } },
  ] {
    expect broken_rule_from(before, :chief, db => db.certificates.put(1, changed)) == rule
  }

  withdrawal = each<Withdrawal?>(none, Withdrawal { by: by_chief(), reason: "Another reason" })
  expect broken_rule_from(reopened_state(), :chief, db => {
    db.certificates.put(1, Certificate { ..first, withdrawal })
  }) == rule
}

test "certificates are numbered from 1, with no gaps" {
  expect broken_rule_from(
    reopened_state(),
    :chief,
    db => issue(edit db, each(0, 3), :chief, _ => {}),
  ) == "certificates are numbered from 1, with no gaps"
}

test "a certificate is in force just while its pour names it" {
  rule = "a certificate is in force just while its pour names it"
  expect broken_rule_from(signed_state(), :chief, withdraw) == rule
  expect broken_rule_from(signed_state(), :chief, db => unlock(edit db, :chief)) == rule
  expect broken_rule_from(signed_state(), :chief, db => {
    db.certificates.insert(2, db.certificates.get(1) else panic("that's the sample"))
  }) == rule

  expect broken_rule_from(reopened_state(), :chief, db => {
    _ = db.pours.update(1, it => { it.certificate = each(1, 2) })
    record(edit db, 1, :chief)
  }) == rule
}

test "a new certificate is true of a finished pour" {
  rule = "a new certificate is true of a finished pour"
  expect broken_rule_from(finished_state(), :chief, db => issue(edit db, 1, :chief, _ => {}))
    is none
  expect broken_rule(:chief, db => {
    _ = db.pours.update(1, cancel_early)
    issue(edit db, 1, :chief, _ => {})
  }) == rule

  slip = each(0..11)
  expect broken_rule_from(finished_state(), :chief, db => issue(edit db, 1, :chief, it => {
    edit said = it.contents
    match slip {
      0 => said.description.ticket = "T-1"
      1 => said.cube_size = :small
      2 => said.tests.clear()
      3 => said.tests[0].target = 40
      4 => said.tests[0].outcome = none
      5 => said.cubes[2] = :written_off("Lost")
      6 => said.cubes[0] = :written_off("Lost")
      7 => if edit said.cubes[0] is :crushed(given) { given.load = 1201 }
      8 => if edit said.cubes[0] is :crushed(given) { given.strength = 60 }
      9 => if edit said.cubes[0] is :crushed(given) { given.day = day(8) }
      else => if edit said.cubes[0] is :crushed(given) { given.is_corrected = true }
    }
  })) == rule
}

type Doubt = missed | late | scattered | canceled | no_target

test "only a pour that's beyond doubt has passed" {
  var before = finished_state()
  _ = before.pours.update(1, it => match each(Doubt.all) {
    :missed => it.cubes[0] = :crushed(Crushing { ..first_result, load: 1040 })
    :late => it.cubes[0] = :crushed(Crushing { ..first_result, load: 1200, age: 8 })
    :scattered => it.cubes[0] = :crushed(Crushing { ..first_result, load: 1400 })
    :canceled => it.tests.push(Test { age: 28, cubes: 1, target: 50, cancel_reason: "No need" })
    :no_target => it.tests[0].target = none
  })

  expect broken_rule_from(before, :chief, db => issue(edit db, 1, :chief, _ => {})) is none
  expect broken_rule_from(before, :chief, db => {
    issue(edit db, 1, :chief, it => { it.contents.finding = :passed })
  }) == "only a pour that's beyond doubt has passed"
}
