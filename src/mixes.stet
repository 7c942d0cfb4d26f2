// The mixes that the site pours, and the tests that each requires.
import calls { Edit, Seen }
import unicode
import server/backend { Tx, User }
import ../share/units { max_cubes }
import ./access
import ./mix { Mix, MixName, Requirement }
import ./state { State }

pub data MixForm { name: MixName, tests: List<Requirement> }
pub data ListedMix { key id: Text, mix: MixForm, cubes_needed: Int }

export query list(_: User, db: State) -> List<ListedMix> {
  listed = db.mixes.all().map(row => shown(row.key(), row.value()))
  listed.sorted_by(it => unicode.name_key(it.mix.name))
}

export query one(_: User, db: State, id: Text) -> ListedMix { shown(id, find(db, id)) }

pub fn find(db: State, id: Str) -> Mix {
  db.mixes.get(id) else fail calls.not_found("That mix has been removed.")
}

fn as_form(saved: Mix) -> MixForm { MixForm { name: saved.name, tests: saved.tests } }

fn shown(id: Str, saved: Mix) -> ListedMix {
  ListedMix { id, mix: as_form(saved), cubes_needed: saved.tests.sum(test => test.cubes) }
}

export mutation add(edit db: State, edit tx: Tx, typed: MixForm) -> Text {
  access.permit(tx.role, :set_tests)
  id = tx.new_id()
  db.mixes.insert(id, checked(db, id, typed))
  id
}

// A pour keeps its own copy of its mix's name and tests, so neither of these changes one.
export mutation update(edit db: State, edit tx: Tx, id: Text, change: Edit<MixForm>) -> MixForm {
  access.permit(tx.role, :set_tests)
  edited = checked(db, id, change.over(as_form(find(db, id))))
  db.mixes.put(id, edited)
  as_form(edited)
}

export mutation remove(edit db: State, edit tx: Tx, seen: Seen<ListedMix>) {
  access.permit(tx.role, :set_tests)
  id = seen.value.id
  seen.check_unchanged(shown(id, find(db, id)))
  db.mixes.remove(id)
}

// Returns the mix as it's saved, with its tests in order of age.
fn checked(db: State, id: Str, typed: MixForm) -> Mix {
  name_key = unicode.name_key(typed.name)
  for row in db.mixes.all() {
    if row.key() != id and unicode.name_key(row.value().name) == name_key {
      fail calls.invalid("There's already a mix with that name.", field: "name")
    }
  }

  if typed.tests.is_empty() {
    fail calls.invalid("A mix needs at least one required test.")
  }

  if typed.tests.sum(test => test.cubes) > max_cubes {
    fail calls.invalid("Those tests take more than the {max_cubes} cubes that a pour can have.")
  }

  for test in typed.tests {
    if typed.tests.count(other => other.age == test.age) > 1 {
      fail calls.invalid("There's more than one {test.age}-day test. Make them one.")
    }
  }

  Mix { name: typed.name, tests: typed.tests.sorted_by(test => test.age) }
}
