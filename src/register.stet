// Every pour that the site has had, a page at a time.
import fields
import time
import unicode
import extra/data_table { Query, ServerPage }
import server/backend { Now, User }
import ../share/outcome { Verdict }
import ../share/shown_pour { ShownPour, ShownTest }
import ../share/units { Strength }
import ../share/words
import ./finding { Finding }
import ./shown { Viewer }
import ./state { State }

// The first of these that applies. An early test that's below its target only means "not yet", so
// it doesn't count against the pour.
pub table Standing | title: Str {
  void             | "Void"
  below_target     | "Below target"
  short            | "Short of cubes"
  reached_late     | "Reached late"
  testing          | "Testing"
  cut_short        | "Test canceled"
  complete         | "Complete"
}

// `strength` and `strength_age` are from the last test that was finished, which may not be the last
// that was due. Of two on one day, a required test comes before an early one. `in_force` and
// `finding` are its certificate's number and finding.
pub data Line {
  number: Int,
  element: Text,
  ticket: Text,
  mix_name: Text,
  cast_on: time.Date,
  spare: Int,
  strength: Strength?,
  strength_age: Int?,
  standing: Standing,
  in_force: Int?,
  finding: Finding?,
  is_ready_to_sign: Bool,
}

pub Line is fields.Fields

export query lines(user: User, db: State, now: Now, query: Query) -> ServerPage<Line> {
  viewer = Viewer(db, user, now)
  (standings, stages) = (query.filter_values("standing"), query.filter_values("certificate"))

  // Each word goes with the pour whose certificate it names, if any.
  search = query.search_words().map(word => (copy word, pour_certified_as(db, word)))
  var found = List<Line>()
  for row in db.pours.all() {
    pour = viewer.show(db, row.key(), row.value())
    it = line(db, pour)
    is_wanted = (standings.is_empty() or standings.has(it.standing.name))
      and (stages.is_empty() or stages.any(stage => is_at(it, stage)))
      and search.all(((word, certified)) => pour.number == certified or pour.has_word(word))
    if is_wanted { found.push(it) }
  }

  order = query.order("-number")
  match order.field {
    "element" => found.sort_by(it => unicode.name_key(it.element))
    "mix_name" => found.sort_by(it => unicode.name_key(it.mix_name))
    "cast_on" => found.sort_by(it => it.cast_on)
    "spare" => found.sort_by(it => it.spare)
    "strength" => found.sort_by(it => it.strength?.units else 0)
    "standing" => found.sort_by(it => Int(it.standing))
    "certificate" => found.sort_by(it => (it.in_force else 0, it.is_ready_to_sign))
    else => {}
  }

  if order.is_descending { found.reverse() }
  query.page_of(found)
}

// `stage` is a finding's name, or "ready".
fn is_at(it: Line, stage: Str) -> Bool {
  if stage == "ready" { it.is_ready_to_sign } else { it.finding?.name == stage }
}

// The pour that has this certificate, even if it's withdrawn. Only a whole number counts, or the 4
// of "pier 4" would find the pour of C-004.
fn pour_certified_as(db: State, word: Str) -> Int? {
  number = try (try word.strip_prefix("c-")).to_int()
  if word != words.certificate_mark(number).lower_ascii() { return none }
  db.certificates.read(number, it => it.contents.pour)
}

fn line(db: State, pour: ShownPour) -> Line {
  finished = pour.tests.filter(test => test.status is :finished(_))
  latest = finished.max_by(test => (test.last_crushed_at else never, test.is_required()))
  Line {
    number: pour.number,
    element: pour.description.element,
    ticket: pour.description.ticket,
    mix_name: pour.mix_name,
    cast_on: pour.cast_on,
    spare: pour.counts.spare,
    strength: if latest?.status is some(:finished(outcome)) { outcome.mean } else { none },
    strength_age: latest?.last_crushed_at,
    standing: standing(pour),
    in_force: pour.certificate,
    finding: pour.certificate.map(number => {
      db.certificates.read(number, it => it.contents.finding) else panic("none is ever removed")
    }),
    is_ready_to_sign: pour.is_ready_to_sign,
  }
}

fn standing(pour: ShownPour) -> Standing {
  required = pour.tests.filter(test => test.is_required())
  if pour.void_reason is not none { return :void }
  if required.any(test => has_verdict(test, :below)) { return :below_target }
  if pour.counts.short > 0 { return :short }
  if required.any(test => has_verdict(test, :reached_late)) { return :reached_late }
  if pour.tests.any(test => test.to_crush > 0) { return :testing }
  if required.any(test => test.status is :canceled) { :cut_short } else { :complete }
}

fn has_verdict(test: ShownTest, wanted: Verdict) -> Bool {
  test.status is :finished(outcome) and outcome.verdict == wanted
}
