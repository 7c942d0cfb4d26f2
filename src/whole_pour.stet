// The changes that reach all of a pour's cubes: correcting their size or their number, voiding the
// pour, and emptying it at sign-off.
import calls
import ../share/units { CubeCount, CubeSize }
import ../share/words
import ./pour { Crushing, Cube, Pour }
import ./pour_rules

// The loads stay as they are, so this changes every strength that the pour has.
pub fn correct_size(edit changed: Pour, size: CubeSize) {
  spec was = old changed
  claim succeeds == (was.void_reason is none and size != was.cube_size)
  claim if succeeds { corrects_size(was, changed, size) }
  claim if succeeds and pour_rules.is_sound(was) { pour_rules.does_no_harm(was, changed) }

  changed.check_not_void()
  if size == changed.cube_size {
    fail calls.invalid("Its cubes are already {size.side_mm} mm.")
  }

  changed.cube_size = size
  for edit cube in changed.cubes {
    if edit cube is :crushed(crushing) { crushing.is_corrected = true }
  }
}

// The pour has the new size, each result is marked as corrected, and nothing else has changed.
pub spec fn corrects_size(was: Pour, now: Pour, size: CubeSize) -> Bool {
  now == Pour { ..was, cube_size: size, cubes: now.cubes }
    and now.cubes.size == was.cubes.size
    and every i, cube in was.cubes {
      if cube is :crushed(first) {
        now.cubes[i] == Cube.crushed(Crushing { ..first, is_corrected: true })
      } else {
        now.cubes[i] == cube
      }
    }
}

// Adds cubes to the tank, or takes away the highest-numbered. Those never existed, so they aren't a
// loss, and no test gives way for them.
pub fn recount(edit changed: Pour, count: CubeCount) {
  spec was = old changed
  claim succeeds == may_recount(was, count)
  claim if succeeds { recounts_to(was, changed, count) }
  claim if succeeds and pour_rules.is_sound(was) { pour_rules.does_no_harm(was, changed) }

  // The harms to avoid are a crushed cube that vanishes, and a test that loses a cube it was
  // counting on.
  claim if succeeds {
    changed.cubes.count(cube => cube is :crushed(_)) == was.cubes.count(cube => cube is :crushed(_))
      and changed.cubes.count(cube => cube.is_spent()) == was.cubes.count(cube => cube.is_spent())
      and changed.spare() >= min(0, was.spare())
  }

  changed.check_not_void()
  if count == changed.cubes.size {
    fail calls.invalid("That's the number that it has now.", field: "count")
  }

  if count > changed.cubes.size {
    changed.cubes.grow_by(count - changed.cubes.size, :curing)
  } else {
    check_unneeded(changed, count)
    changed.cubes.truncate(count)
  }

  changed.recounts += 1
}

// Fails unless the pour can do without every cube after the first `kept`.
fn check_unneeded(owner: Pour, kept: Int) {
  going = owner.cubes[kept..]
  if going.find_last_where(cube => cube.is_spent()) is some(at) {
    why = if going[at] is :crushed(_) { "has a result" } else { "was crushed for a canceled test" }
    fail calls.invalid("Cube {kept + at + 1} {why}, so it has to stay.", field: "count")
  }

  (taken, spare) = (going.count(cube => cube is :curing), max(0, owner.spare()))
  if taken <= spare { return }
  left = words.too_few_spares(spare)
  advice =
    "A test has to be canceled first. Or cubes which were never cast can be written off first."
  fail calls.invalid(
    "That takes {words.cubes(taken)} from the tank, and this pour has {left}. {advice}",
    field: "count",
  )
}

// The pour isn't void, and the number is new. Of the cubes that would go, none has been crushed,
// and any that are in the tank are spares.
pub spec fn may_recount(was: Pour, count: Int) -> Bool {
  going = was.cubes[min(count, was.cubes.size)..]
  was.void_reason is none
    and count != was.cubes.size
    and not going.any(cube => cube.is_spent())
    and going.count(cube => cube is :curing) <= max(0, was.spare())
}

// The pour has that many cubes. Those that it keeps are as they were, any new ones are in the tank,
// and nothing else has changed but its count of recounts.
pub spec fn recounts_to(was: Pour, now: Pour, count: Int) -> Bool {
  now == Pour { ..was, cubes: now.cubes, recounts: now.recounts }
    and now.recounts == was.recounts + 1
    and now.cubes.size == count
    and every i, cube in now.cubes {
      cube == if i < was.cubes.size { was.cubes[i] } else { Cube.curing }
    }
}

// Writes off all of a pour's cubes, and cancels its tests. One that's written off as crushed keeps
// that reason.
pub fn void_pour(edit changed: Pour, reason: Str) {
  spec was = old changed
  claim succeeds == (was.void_reason is none and not was.cubes.any(cube => cube is :crushed(_)))
  claim if succeeds { changed.void_reason == reason }
  claim if succeeds { changed.tests.all(test => not test.is_in_force()) }
  claim if succeeds and pour_rules.is_sound(was) { pour_rules.does_no_harm(was, changed) }

  changed.check_not_void()
  if changed.cubes.any(cube => cube is :crushed(_)) {
    fail calls.invalid("This pour has a result, so it can't be voided.")
  }

  changed.void_reason = reason
  changed.cubes =
    changed.cubes.map(cube => if cube.is_spent() { cube } else { :written_off(voided) })
  for edit test in changed.tests {
    if test.is_in_force() { test.cancel_reason = voided }
  }
}

const voided = "The pour was voided."

// The pour as signing leaves it, with the cubes that were still in the tank written off.
pub fn with_tank_emptied(saved: Pour) -> Pour {
  claim empties_tank(saved, result)
  claim if saved.is_ready_to_sign() and pour_rules.is_sound(saved) {
    pour_rules.does_no_harm(saved, result)
  }

  Pour {
    ..saved,
    cubes: saved.cubes.map(cube => if cube is :curing { :written_off(discarded) } else { cube }),
  }
}

// Each cube that was in the tank is written off for the sign-off, and nothing else has changed.
pub spec fn empties_tank(was: Pour, now: Pour) -> Bool {
  now == Pour { ..was, cubes: now.cubes }
    and now.cubes.size == was.cubes.size
    and every i, cube in was.cubes {
      now.cubes[i] == if cube is :curing { Cube.written_off("Discarded at sign-off") } else { cube }
    }
}

const discarded = "Discarded at sign-off"
