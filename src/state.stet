// What the server saves, and the rules that it follows. Rows are held in memory, and each change is
// synced to a log on disk before the reply is sent.
import time
import server/members
import server/saved_state
import server/store
import ./calendar
import ./certificate { Certificate }
import ./certificate_rules
import ./mix { Mix }
import ./people
import ./pour { Pour }
import ./pour_rules
import ./roles { Role }

// A form shows the message that follows each `where`.
pub type UserName = Text
  where not it.is_blank() and it.char_count() <= 100, "Enter a name of up to 100 characters."

// A line in a pour's history.
pub data Entry { at: Moment, user_id: Text, text: Text }

pub data PourIndexes {
  is_open: store.Index<Bool>,
  crushed_on: store.Index<time.Date>,
  asked_by: store.Index<Text>,
}

pub PourIndexes is store.Indexes<Int, Pour> {
  fn add_keys(edit self, _number: Int, saved: Pour) {
    @is_open.add(saved.is_open())
    for cube in saved.cubes {
      if cube is :crushed(crushing) { @crushed_on.add(saved.day_at(crushing.age)) }
    }

    for test in saved.tests {
      if test.request is some(request) { @asked_by.add(request.engineer_id) }
    }
  }
}

pub data CertificateIndexes { of_pour: store.Index<Int> }

pub CertificateIndexes is store.Indexes<Int, Certificate> {
  fn add_keys(edit self, _number: Int, saved: Certificate) { @of_pour.add(saved.contents.pour) }
}

// Everyone who is signed in may see all of these rows.
pub type State {
  // By user id. Show these to others, and not email addresses.
  pub names: store.Table<Text, UserName> = store.Table(),
  pub mixes: store.Table<Text, Mix> = store.Table(),  // by id
  pub pours: store.Table<Int, Pour, store.InMemory, PourIndexes> = store.Table(),  // by number
  pub history: store.Table<(Int, Text), Entry> = store.Table(),  // by pour, and then oldest first
  pub time_zone: Text? = none,

  // By number.
  pub certificates: store.Table<Int, Certificate, store.InMemory, CertificateIndexes> =
    store.Table(),

  // The id of the chief who last sent each invitation that's waiting, by the id of whoever it's
  // for. One that was sent before this was recorded has no row.
  pub inviters: store.Table<Text, Text> = store.Table(),
}

pub State is store.Tables

// Saves a pour, with a line for its history that says what was done.
pub fn State.save_pour(edit self, edit tx: saved_state.Tx, number: Int, changed: Pour, text: Str) {
  @pours.put(number, changed)
  @history.insert((number, tx.new_id()), Entry { at: tx.now, user_id: tx.user_id, text })
}

// Every pour but this one is as it was.
pub spec fn State.changes_only_pour(self, before: State, number: Int) -> Bool {
  every other: Int {
    other == number or @pours.row(other) == before.pours.row(other)
  }
}

pub const database = saved_state.Database<State>.new()

// Users sign in with an email address that they've shown is theirs. Their session is in a cookie.
pub const store_options: saved_state.Options = saved_state.Options {
  members: members.Options {
    token_transport: :cookie,
    names: :confirmed_emails,
    top_role: Role.chief.rank(),  // so that a chief who leaves can be disabled by another
  },
}

pub State is saved_state.Stored {
  keeps_members = true
  keeps_jobs = true
  staff_role = Role.chief.rank()  // The lowest rank for an export that takes `Staff`.

  // This runs after every change, whichever mutation made it. If a rule is broken, nothing is
  // saved. Each `proved require` has `stet prove` show that no mutation can break that rule.
  fn rules(before: State, after: State, edit tx: saved_state.Tx) {
    // so none is forgotten
    // A new table won't compile until it's listed here, so that it's given its rules.
    State { names: _, mixes: _, pours: _, history: _, time_zone: _, certificates: _, inviters: _ } =
      after
    keep_site_rules(before, after, edit tx)
    keep_result_rules(before, after, edit tx)
    keep_test_rules(before, after, edit tx)
    keep_pour_rules(before, after, edit tx)
    keep_history_rules(before, after, edit tx)
    keep_certificate_rules(before, after, edit tx)

    // No mutation even tries to save what `invariants` would refuse.
    if not tx.skips_proof {
      proved require if before.is_valid() { after.is_valid() }
    }
  }

  // These are also tested on all the saved rows when a new release starts.
  fn invariants(before: State, after: State, edit checks: saved_state.Checks) {
    results_fit = after.all_saved_pours(before, pour_rules.results_fit_tests)
    checks.guard_rule("each result is for a test that was due, and counts toward it", results_fit)
    prove if before.is_valid() and checks.have_passed() {
      every number: Int {
        if after.pours.row(number) is some(it) { pour_rules.results_fit_tests(it) }
      }
    }

    is_covered = after.all_saved_pours(before, pour_rules.covers_required_tests)
    checks.guard_rule("early tests leave enough for the required ones", is_covered)
    prove if before.is_valid() and checks.have_passed() {
      every number: Int {
        if after.pours.row(number) is some(it) { pour_rules.covers_required_tests(it) }
      }
    }

    void_is_empty = after.all_saved_pours(before, pour_rules.is_empty_if_void)
    checks.guard_rule("a void pour has no results, cubes or tests", void_is_empty)
    prove if before.is_valid() and checks.have_passed() {
      every number: Int {
        if after.pours.row(number) is some(it) { pour_rules.is_sound(it) }
      }
    }

    have_no_gaps = after.certificates.all_changes(before.certificates, (number, _, now) => {
      now is not none and (number == 1 or (number > 1 and after.certificates.has(number - 1)))
    })

    checks.guard_rule("certificates are numbered from 1, with no gaps", have_no_gaps)

    are_paired = after.certificates.all_changes(before.certificates, (number, was, now) => {
      after.agrees(was?.contents.pour, number) and after.agrees(now?.contents.pour, number)
    })
      and after.pours.all_changes(before.pours, (number, was, now) => {
        after.agrees(number, was?.certificate) and after.agrees(number, now?.certificate)
      })

    checks.guard_rule("a certificate is in force just while its pour names it", are_paired)
    proved require if before.is_valid() and checks.have_passed() { after.is_valid() }
  }
}

// A new server starts out valid, every change keeps it so, and a new release tests the saved rows.
pub spec fn State.is_valid(self) -> Bool {
  every number: Int {
    if @pours.row(number) is some(saved) { pour_rules.is_sound(saved) }
  }
    and @numbers_have_no_gaps()
    and @certificates_are_paired()
}

spec fn State.numbers_have_no_gaps(self) -> Bool {
  every number: Int {
    if @certificates.row(number) is not none {
      number == 1 or (number > 1 and @certificates.row(number - 1) is not none)
    }
  }
}

// A pour names a certificate exactly if that's its own and is in force, so it has one at most.
spec fn State.certificates_are_paired(self) -> Bool {
  every number: Int {
    every issued: Int {
      (@pours.row(number)?.certificate == issued)
        == (@certificates.row(issued) is some(it)
          and it.contents.pour == number
          and it.withdrawal is none)
    }
  }
}

pub proof fn new_state_is_valid() { claim State {}.is_valid() }

inline fn keep_site_rules(before: State, after: State, edit tx: saved_state.Tx) {
  State { names, mixes, time_zone, .. } = after
  is_chief = tx.role >= Role.chief.rank()

  // The first chief's name is saved as their account is made.
  only_own_first_name = names.all_changes(before.names, (member_id, was, _) => {
    member_id == tx.user_id and was is none
  })

  kept_names = tx.keeps_rule("only the chief changes a name", is_chief or only_own_first_name)
  proved require kept_names

  chief_sets_mixes = mixes.all_changes(before.mixes, (_, _, _) => is_chief)
  kept_mixes = tx.keeps_rule("only the chief changes a mix", chief_sets_mixes)
  proved require kept_mixes

  kept_zone =
    tx.keeps_rule("only the chief sets the time zone", is_chief or time_zone == before.time_zone)
  proved require kept_zone

  // This is only checked as it runs, since a proof doesn't follow the accounts.
  tx.guard_rule(
    "whoever sent an invitation that's waiting is still a chief",
    after.inviters.all().values().all(sender => people.is_working_chief(tx, sender)),
  )
}

inline fn keep_result_rules(before: State, after: State, edit tx: saved_state.Tx) {
  is_lab = tx.role >= Role.technician.rank()

  crushed_once = after.all_pour_edits(before, pour_rules.crushes_once)
  kept_crushed_once = tx.keeps_rule("each cube is crushed once", crushed_once)
  proved require kept_crushed_once

  same_results = after.pours.all_changes(before.pours, (_, was, now) => {
    was is some(earlier) and now is some(later) and pour_rules.leaves_results_alone(earlier, later)
  })

  kept_results = tx.keeps_rule("only the lab handles cubes and results", is_lab or same_results)
  proved require kept_results

  are_clean = after.all_pour_edits(before, pour_rules.recounts_cleanly)
  kept_clean = tx.keeps_rule("a new number of cubes changes nothing else", are_clean)
  proved require kept_clean

  are_signed =
    after.all_pour_edits(before, (was, now) => pour_rules.owns_up_to_results(tx.user_id, was, now))
  kept_signed = tx.keeps_rule("a result says who entered it, and if it was corrected", are_signed)
  proved require kept_signed

  days_have_come = after.all_pour_edits(before, (was, now) => {
    pour_rules.crushes_by(calendar.today(before, tx.now), was, now)
  })

  kept_days = tx.keeps_rule("no result is dated in the future", days_have_come)
  proved require kept_days
}

inline fn keep_test_rules(before: State, after: State, edit tx: saved_state.Tx) {
  is_chief = tx.role >= Role.chief.rank()
  is_lab = tx.role >= Role.technician.rank()

  same_terms = after.all_pour_edits(before, pour_rules.keeps_terms)
  kept_terms = tx.keeps_rule("a test's terms never change", same_terms)
  proved require kept_terms

  same_required = after.all_pour_edits(before, pour_rules.leaves_required_tests_alone)
  kept_required =
    tx.keeps_rule("only the chief changes a pour's required tests", is_chief or same_required)
  proved require kept_required

  were_waiting = after.all_pour_edits(before, pour_rules.cancels_only_waiting_tests)
  tx.guard_rule("a test that's finished or canceled never changes", were_waiting)

  are_fresh = after.all_pour_edits(before, pour_rules.adds_only_fresh_tests)
  kept_fresh = tx.keeps_rule("a new test is waiting for all of its cubes", are_fresh)
  proved require kept_fresh

  lab_asks_for_none = not is_lab or after.all_pour_edits(before, pour_rules.adds_no_early_test)
  kept_asking = tx.keeps_rule("only an engineer asks for an early test", lab_asks_for_none)
  proved require kept_asking

  own_requests = after.all_pour_edits(before, (was, now) => {
    pour_rules.asks_only_as(tx.user_id, was, now)
      and (is_lab or pour_rules.changes_only_tests_of(tx.user_id, was, now))
  })

  kept_requests = tx.keeps_rule("an engineer adds and cancels only their own tests", own_requests)
  proved require kept_requests

  only_withdraws =
    is_chief or not is_lab or after.all_pour_edits(before, pour_rules.cancels_only_for_a_loss)
  kept_withdrawals =
    tx.keeps_rule("a technician only withdraws what a loss leaves uncovered", only_withdraws)
  proved require kept_withdrawals

  no_shorter = after.all_pour_edits(before, pour_rules.is_only_shorter_by_losses)
  tx.guard_rule("only a loss leaves the required tests short", no_shorter)

  // These two rest on the saved rows being valid.
  if not tx.skips_proof {
    proved require if before.is_valid() { were_waiting }
    proved require if before.is_valid() { no_shorter }
  }
}

inline fn keep_pour_rules(before: State, after: State, edit tx: saved_state.Tx) {
  State { mixes, pours, .. } = after
  is_chief = tx.role >= Role.chief.rank()
  is_lab = tx.role >= Role.technician.rank()

  none_removed = pours.all_changes(before.pours, (_, _, now) => now is not none)
  kept_pours = tx.keeps_rule("no pour is deleted", none_removed)
  proved require kept_pours

  // A job or a visitor has an engineer's rank, but no id. This is only checked as it runs, since
  // a proof doesn't know that every account has an id.
  is_someone = pours.all_changes(before.pours, (_, _, _) => tx.user_id != "")
  tx.guard_rule("only someone who is signed in changes a pour", is_someone)

  follows_mix = pours.all_changes(before.pours, (_, was, now) => match (was, now) {
    (none, some(added)) =>
      mixes.all().values().any(it => pour_rules.starts_with_tests_of(it, added))
    else => true
  })

  kept_mix_tests = tx.keeps_rule("a new pour has its mix's tests", follows_mix)
  proved require kept_mix_tests

  is_whole = pours.all_changes(before.pours, (_, was, now) => match (was, now) {
    (none, some(added)) => pour_rules.starts_whole(added)
    else => true
  })

  kept_whole = tx.keeps_rule("a new pour has enough cubes, all in the tank", is_whole)
  proved require kept_whole

  lab_describes =
    is_lab or after.all_pour_edits(before, (was, now) => now.description == was.description)
  kept_description = tx.keeps_rule("only the lab edits a description", lab_describes)
  proved require kept_description

  chief_voids = after.all_pour_edits(before, (was, now) => {
    now.void_reason == was.void_reason or (is_chief and was.void_reason is none)
  })

  kept_voiding = tx.keeps_rule("only the chief voids a pour, and it stays void", chief_voids)
  proved require kept_voiding
}

inline fn keep_history_rules(before: State, after: State, edit tx: saved_state.Tx) {
  State { pours, history, .. } = after

  is_recorded = pours.all_changes(before.pours, (number, _, _) => {
    history.count_under(number) > before.history.count_under(number)
  })

  kept_record = tx.keeps_rule("each change to a pour is in its history", is_recorded)
  proved require kept_record

  is_truthful = history.all_changes(before.history, (_, was, now) => match (was, now) {
    (none, some(added)) => added.user_id == tx.user_id and added.at == tx.now
    else => true
  })

  kept_truth = tx.keeps_rule("the history says who made each change, and when", is_truthful)
  proved require kept_truth

  history_is_fixed = history.all_old_rows(before.history, _ => false)
  kept_history = tx.keeps_rule("the history is never edited", history_is_fixed)
  proved require kept_history
}

inline fn keep_certificate_rules(before: State, after: State, edit tx: saved_state.Tx) {
  is_chief = tx.role >= Role.chief.rank()

  chief_signs = after.certificates.all_changes(before.certificates, (_, _, _) => is_chief)
    and (is_chief or after.all_pour_edits(before, (was, now) => now.certificate == was.certificate))
  kept_signing = tx.keeps_rule("only the chief signs or reopens a pour", chief_signs)
  proved require kept_signing

  is_locked = after.all_pour_edits(before, certificate_rules.stays_locked)
  kept_lock = tx.keeps_rule("a signed pour is locked", is_locked)
  proved require kept_lock

  are_fixed = after.certificates.all_changes(before.certificates, (_, was, now) => {
    earlier = was else return true
    now is some(later) and certificate_rules.is_only_withdrawn(earlier, later)
  })

  tx.guard_rule("a certificate only changes by being withdrawn, once", are_fixed)

  are_true = after.all_new_certificates(before, (issued, signed) => {
    issued.withdrawal is none
      and certificate_rules.is_finished(signed)
      and certificate_rules.describes(issued.contents, signed)
  })

  kept_truth = tx.keeps_rule("a new certificate is true of a finished pour", are_true)
  proved require kept_truth

  passes_are_earned = after.all_new_certificates(before, (issued, signed) => {
    issued.contents.finding is not :passed or certificate_rules.may_pass(signed)
  })

  kept_passes = tx.keeps_rule("only a pour that's beyond doubt has passed", passes_are_earned)
  proved require kept_passes

  // This rests on the saved rows being valid.
  if not tx.skips_proof {
    proved require if before.is_valid() { are_fixed }
  }
}

// The pour names the certificate exactly if that's its own, and is in force.
fn State.agrees(self, pour_number: Int?, certificate_number: Int?) -> Bool {
  (some(number), some(issued)) = (pour_number, certificate_number) else return true
  is_named = @pours.get(number)?.certificate == issued
  is_named
    == (@certificates.get(issued) is some(it)
      and it.contents.pour == number
      and it.withdrawal is none)
}

// Whether `rule` holds of each certificate that was added, and its pour as that is now.
fn State.all_new_certificates(self, before: State, rule: fn(Certificate, Pour) -> Bool) -> Bool {
  @certificates.all_changes(before.certificates, (_, was, now) => match (was, now) {
    (none, some(issued)) =>
      @pours.get(issued.contents.pour) is some(signed) and rule(issued, signed)
    else => true
  })
}

// Whether `rule` holds of each pour that was added or edited.
fn State.all_saved_pours(self, before: State, rule: fn(Pour) -> Bool) -> Bool {
  @pours.all_changes(before.pours, (_, _, now) => rule(now else return true))
}

// Whether `rule` holds of each pour that was edited, as it was and as it is now.
fn State.all_pour_edits(self, before: State, rule: fn(Pour, Pour) -> Bool) -> Bool {
  @pours.all_changes(before.pours, (_, was, now) => match (was, now) {
    (some(earlier), some(later)) => rule(earlier, later)
    else => true
  })
}
