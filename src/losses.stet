// Cubes that leave the tank without a result.
import calls
import server/backend { Tx }
import ../share/description { Phrase }
import ./access
import ./cubes
import ./pour { Pour }
import ./roles { Role }
import ./state { State }

export mutation write_off(
  edit db: State,
  edit tx: Tx,
  number: Int,
  chosen: List<Int>,
  reason: Phrase,
) {
  claim succeeds
    == (tx.role > Role.engineer.rank()
      and (old db).pours.row(number) is some(was)
      and was.certificate is none
      and not chosen.is_empty()
      and cubes.are_in_tank(was, chosen))

  claim if succeeds {
    db.changes_only_pour(old db, number)
      and (old db).pours.row(number) is some(was)
      and db.pours.row(number) is some(now)
      and cubes.loses_cubes(was, now, chosen, reason)
  }

  saved = access.pour_to_change(db, tx.role, :handle_cubes, number)
  if chosen.is_empty() { fail calls.invalid("Tick at least one cube.") }
  var changed = copy saved
  cubes.write_off(edit changed, chosen, reason)

  noun = if chosen.size == 1 { "cube" } else { "cubes" }
  text = "Wrote off {noun} {chosen.sorted().map(cube => "{cube}").join(", ")}: {reason}"
  db.save_pour(edit tx, number, changed, "{text}{withdrawals(saved, changed)}")
}

fn withdrawals(saved: Pour, changed: Pour) -> Text {
  var text = ""
  for index, test in saved.tests {
    if changed.tests[index] != test { text.add(" (This withdrew the {test.name()}.)") }
  }

  text
}

// For a cube that has been found, or was written off by mistake.
export mutation put_back(edit db: State, edit tx: Tx, number: Int, cube: Int) {
  var changed = access.pour_to_change(db, tx.role, :handle_cubes, number)
  cubes.put_back(edit changed, cube)
  db.save_pour(edit tx, number, changed, "Put cube {cube} back in the tank.")
}
