// Where a technician enters the load at which a cube failed.
import drafts
import editing { Draft }
import time
import widgets/toasts
import ../../share/units { Load }
import ../../share/words
import ../../src/results
import ../../src/shown { PourSummary, ShownTest }
import ./layout { Field }
import ./test_parts

data Reading { cube: Int, load: Load, day: time.Date? = none }

pub view CrushForm(pour: PourSummary, test: ShownTest) {
  // Loads that were noted on paper tend to share a day, so it's kept from one cube to the next.
  var last_day: time.Date? = none

  // The form offers the next cube until the technician begins. From then on the draft holds to its
  // cube, even through a reload, or a load could be saved under another's number.
  var draft = Draft<Reading>.blank().preset((edit new) => {
    new.cube.set(pour.curing.first() else 0)
    new.day.set(@last_day)
  })

  live cube = @draft.cube.value() else 0

  // A form that's being sent may keep just part of what's entered meanwhile. That could pair one
  // cube with another's load, so it's locked until the answer has come.
  var is_saving = false

  fn save(reading: Reading) {
    Reading { cube: number, load, day } = reading
    strength = units.strength(load, pour.cube_size)
    @is_saving = true
    await Server.results.enter(pour.number, test.index, number, load, day) catch error {
      @is_saving = false
      fail error
    }

    @is_saving = false
    toasts.show(
      "Cube {number} of {words.pour_mark(pour.number)}: {strength} MPa",
      kind: :success,
      duration: 3s,
    )
    @last_day = day
  }

  <form
    class="crush"
    aria-label="Result for the {test_parts.name_of(test)} of {words.pour_mark(pour.number)}"
    edits={edit @draft}
    key={(pour.number, test.index)}
    on.submit={
      await save(form)
      form.reset()
    }
  >
    <label>
      "Cube"
      <select value={edit @draft.cube} disabled={@is_saving}>
        if not pour.curing.has(@cube) { <option value={@cube}>"{@cube} (gone)"</option> }
        for number in pour.curing { <option value={number}>{number}</option> }
      </select>
    </label>
    <Field
      label="Load (kN)"
      inputmode="decimal"
      autocomplete="off"
      value={edit @draft.load}
      readonly={@is_saving}
      required
    />
    if test.status is :overdue {
      <Field
        label="Crushed on, if not today"
        type="date"
        value={edit @draft.day}
        readonly={@is_saving}
      />
    }
    <button class="primary">"Save"</button>
    <output>
      if @draft.load.value() is some(load) { "{units.strength(load, pour.cube_size)} MPa" }
    </output>
    <drafts.Autosave name="result for test {test.index} of pour {pour.number}"/>
  </form>
}
