// Who may do what. Everyone who is signed in may read the whole register, so this is about changes.
// Mutations ask these functions, and so do the queries that tell the page which buttons to draw.
import calls
import ../share/words
import ./certificate { Certificate }
import ./pour { Pour, Test }
import ./roles
import ./roles { Role }
import ./state { State }

pub table Job   | refusal: Str {
  set_tests     | "Only the lab chief can decide which tests are required."
  set_time_zone | "Only the lab chief can set the site's time zone."
  handle_cubes  | "Only the lab can register a pour, or take a cube out of the tank."
  count_cubes   | "Only the lab can correct a pour's number of cubes."
  ask_early     | "Only a site engineer can ask for an early test."
  enter_results | "Only the lab can enter or change a result."
  void_pours    | "Only the lab chief can void a pour."
  sign_pours    | "Only the lab chief can sign a pour off, or reopen it."
}

table may(role: Role, job: Job) -> Bool {
  :chief                | :set_tests or :set_time_zone or :void_pours or :sign_pours => true
  :chief or :technician | :handle_cubes or :count_cubes or :enter_results => true
  :engineer             | :ask_early => true
  _                     | _          => false
}

// `State.rules` goes by rank, and this is what makes its "lab" leave out engineers.
claim Role.engineer.rank() < Role.technician.rank() < Role.chief.rank()

pub fn jobs(rank: Int) -> List<Job> { Job.all.filter(job => may(roles.with_rank(rank), job)) }

pub fn permit(rank: Int, job: Job) {
  claim succeeds == match job {
    :ask_early => rank <= Role.engineer.rank()
    :handle_cubes | :count_cubes | :enter_results => rank > Role.engineer.rank()
    :set_tests | :set_time_zone | :void_pours | :sign_pours => rank >= Role.chief.rank()
  }

  if not may(roles.with_rank(rank), job) { fail calls.forbidden(job.refusal) }
}

pub fn pour_to_read(db: State, number: Int) -> Pour {
  db.pours.get(number) else fail calls.not_found("There's no pour with that number.")
}

pub fn certificate_to_read(db: State, number: Int) -> Certificate {
  db.certificates.get(number) else fail calls.not_found("There's no certificate with that number.")
}

// Returns the pour, if someone of this rank may do `job` to it, and it isn't signed.
pub fn pour_to_change(db: State, rank: Int, job: Job, number: Int) -> Pour {
  permit(rank, job)
  saved = pour_to_read(db, number)
  check_unsigned(saved)
  saved
}

pub fn check_unsigned(saved: Pour) {
  if saved.certificate is some(in_force) { fail calls.invalid(words.signed_notice(in_force)) }
}

// Someone who has moved to the lab since they asked for a test no longer has a say in it.
pub fn may_cancel(user_id: Str, rank: Int, test: Test) -> Bool {
  role = roles.with_rank(rank)
  may(role, :set_tests) or (may(role, :ask_early) and test.request?.engineer_id == user_id)
}

pub fn permit_canceling(user_id: Str, rank: Int, test: Test) {
  if may_cancel(user_id, rank, test) { return }
  if not test.is_early() {
    fail calls.forbidden("Only the lab chief can cancel a required test.")
  }

  if test.request?.engineer_id == user_id {
    fail calls.forbidden("You're no longer an engineer, so ask the lab chief to cancel that test.")
  }

  fail calls.forbidden(
    "Only the engineer who asked for that test, or the lab chief, can cancel it."
  )
}
