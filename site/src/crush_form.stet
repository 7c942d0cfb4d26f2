// Where a technician enters the load at which a cube failed.
import drafts
import editing { Draft }
import time
import widgets/toasts
import ../../share/units { Load }
import ../../share/words
import ../../src/results
import ../../src/shown { PourSummary, ShownTest }
import ./layout { Field }
import ./test_parts

data Reading { cube: Int? = none, load: Load, day: time.Date? = none }

const cube_label = "Cube"
const load_label = "Load (kN)"

pub view CrushForm(pour: PourSummary, test: ShownTest) {
  // Loads that were noted on paper tend to share a day, so it's kept from one cube to the next.
  var last_day: time.Date? = none

  var draft = Draft<Reading>.blank().preset((edit new) => new.day.set(@last_day))

  // The form offers the next cube until the technician begins. From then on the draft holds to its
  // cube, even through a reload, or a load could be saved under another's number. That's an edit
  // and not a preset, so that `typed_load` can read it once the form has gone.
  live cube = @draft.cube.value() else (pour.curing.first() else 0)

  fn hold_cube() { @draft.cube.set(@cube) }

  // A form that's being sent may keep just part of what's entered meanwhile. That could pair one
  // cube with another's load, so it's locked until the answer has come.
  var is_saving = false

  fn save(reading: Reading) {
    (number, load, day) = (@cube, reading.load, reading.day)
    strength = units.strength(load, pour.cube_size)
    @is_saving = true
    await Server.results.enter(pour.number, test.index, number, load, day) catch error {
      @is_saving = false
      fail error
    }

    @is_saving = false
    toasts.show(
      "Cube {number} of {words.pour_mark(pour.number)}: {strength} MPa",
      kind: :success,
      duration: 3s,
    )
    @last_day = day
  }

  <form
    class="crush"
    aria-label="Result for the {test_parts.name_of(test)} of {words.pour_mark(pour.number)}"
    edits={edit @draft}
    key={(pour.number, test.index)}
    on.submit={
      await save(form)
      form.reset()
    }
  >
    <label>
      {cube_label}
      <select
        value={@cube}
        on.change={@draft.cube.set(value)}
        form-part={edit @draft.cube}
        disabled={@is_saving}
      >
        if not pour.curing.has(@cube) { <option value={@cube}>"{@cube} (gone)"</option> }
        for number in pour.curing { <option value={number}>{number}</option> }
      </select>
    </label>
    <Field
      label={load_label}
      inputmode="decimal"
      autocomplete="off"
      value={edit @draft.load}
      on.input={hold_cube()}
      readonly={@is_saving}
      required
    />
    if test.status is :overdue {
      <Field
        label="Crushed on, if not today"
        type="date"
        value={edit @draft.day}
        on.input={hold_cube()}
        readonly={@is_saving}
      />
    }
    <button class="primary">"Save"</button>
    <output>
      if @draft.load.value() is some(load) { "{units.strength(load, pour.cube_size)} MPa" }
    </output>
    <drafts.Autosave name={draft_name(pour.number, test.index)}/>
  </form>
}

pub fn draft_name(number: Int, index: Int) -> Text { "result for test {index} of pour {number}" }

// The pour's number and the test's index, if this is a CrushForm's draft.
pub fn test_of(draft: drafts.Summary) -> (Int, Int)? {
  name = try draft.place.cut_text("result for test ").1
  (index, number) = name.cut_text(" of pour ")
  (try (try number).to_int(), try index.to_int())
}

// `load` is as it was typed, so it may not be a Load.
pub data TypedLoad { cube: Int, load: Text }

// What's in a CrushForm's draft, once its form has gone. It's none if no load was typed.
pub fn typed_load(draft: drafts.Summary) -> TypedLoad? {
  cube = try draft.unshown.first_where(field => field.label == cube_label)
  load = try draft.unshown.first_where(field => field.label == load_label)
  if load.text.is_blank() { return none }
  TypedLoad { cube: try cube.text.cut(' ').0.to_int(), load: load.text }
}
