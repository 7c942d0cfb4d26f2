// These tests break each rule in `State.rules` on purpose. The mutations never do, so nothing else
// would notice if a rule were weakened or removed.

fn sample_mix(name: Str) -> Mix { Mix { name, tests: [mix.Requirement { age: 28, cubes: 3 }] } }

fn sample_state() -> State {
  var sample = State {}
  sample.mixes.insert("deck", sample_mix("Deck"))
  sample
}

// Returns the name of the rule that stops someone in this role from making the edit. Their id is
// their role's name.
fn broken_rule(role: Role, make_edit: fn(edit State)) -> Text? {
  before = sample_state()
  var after = copy before, tx = saved_state.fake_tx(role.name, Moment.epoch(), role.rank())
  make_edit(edit after)
  saved_state.run_rules(before, after, edit tx)
  tx.broken_rule.map(rule => "{rule.text()}")
}

test "only the chief sets someone else's name" {
  expect broken_rule(:engineer, db => db.names.put("engineer", "Ann")) is none
  expect broken_rule(:chief, db => db.names.put("engineer", "Ann")) is none
  expect broken_rule(:technician, db => db.names.put("engineer", "Ann"))
    == "only the chief sets someone else's name"
}

test "only the chief changes a mix" {
  (role, rule) = (each(Role.engineer, Role.technician), "only the chief changes a mix")
  expect broken_rule(:chief, db => db.mixes.remove("deck")) is none
  expect broken_rule(role, db => db.mixes.remove("deck")) == rule
  expect broken_rule(role, db => db.mixes.put(each("deck", "new"), sample_mix("Other"))) == rule
}

test "only the chief sets the time zone" {
  expect broken_rule(:chief, db => { db.time_zone = "Asia/Tokyo" }) is none
  expect broken_rule(:technician, db => { db.time_zone = "Asia/Tokyo" })
    == "only the chief sets the time zone"
}
