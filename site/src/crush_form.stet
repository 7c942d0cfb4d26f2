// Where a technician enters the load at which a cube failed.
import time
import widgets/toasts
import ../../share/units { Load }
import ../../share/words
import ../../src/results
import ../../src/shown { ShownPour, ShownTest }
import ./layout { Field }
import ./test_parts

pub view CrushForm(pour: ShownPour, test: ShownTest) {
  var typed: Load? = none

  // The form offers the next cube until the technician begins. From then on it holds to its cube,
  // or a load could be saved under another's number when someone else takes this one.
  var chosen: Int? = none
  live curing = pour.cubes.filter(it => it.state is :curing).map(it => it.number)
  live cube = @chosen else @curing.first() else 0

  fn save(number: Int, load: Load, day: time.Date? = none) {
    strength = units.strength(load, pour.cube_size)
    await Server.results.enter(pour.number, test.index, number, load, day)
    toasts.show(
      "Cube {number} of {words.pour_mark(pour.number)}: {strength} MPa",
      kind: :success,
      duration: 3s,
    )
    @chosen = none
    @typed = none
  }

  <form
    class="crush"
    aria-label="Result for the {test_parts.name_of(test)} of {words.pour_mark(pour.number)}"
    on.submit={await save(@cube, form)}
  >
    <label>
      "Cube"
      <select value={@cube} on.change={@chosen = value}>
        if not @curing.has(@cube) { <option value={@cube}>"{@cube} (gone)"</option> }
        for number in @curing { <option value={number}>{number}</option> }
      </select>
    </label>
    <Field
      label="Load (kN)"
      name="load"
      inputmode="decimal"
      autocomplete="off"
      value={edit @typed}
      on.input={@chosen = @cube}
      required
    />
    if test.status is :overdue {
      <Field label="Crushed on, if not today" name="day" type="date"/>
    }
    <button class="primary">"Save"</button>
    <output>
      if @typed is some(load) { "{units.strength(load, pour.cube_size)} MPa" }
    </output>
  </form>
}
