// Who may do what. Everyone who is signed in may read the whole register, so this is about changes.
// Mutations ask these functions, and so do the queries that tell the page which buttons to draw.
import calls
import ./roles
import ./roles { Role }

pub table Job   | refusal: Str {
  set_tests     | "Only the lab chief can decide which tests are required."
  set_time_zone | "Only the lab chief can set the site's time zone."
}

table may(role: Role, job: Job) -> Bool {
  :chief | :set_tests or :set_time_zone => true
  _      | _                            => false
}

pub fn jobs(rank: Int) -> List<Job> { Job.all.filter(job => may(roles.with_rank(rank), job)) }

pub fn permit(rank: Int, job: Job) {
  if not may(roles.with_rank(rank), job) { fail calls.forbidden(job.refusal) }
}
