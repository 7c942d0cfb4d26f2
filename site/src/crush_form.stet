// Where a technician enters the load at which a cube failed.
import drafts
import editing { Draft }
import time
import widgets/toasts
import ../../share/shown_pour { PourSummary, ShownTest }
import ../../share/units
import ../../share/words
import ../../src/results
import ./layout { Field }
import ./load_draft { Reading }
import ./missed_keys { MissedTyping, key_guard }

pub view CrushForm(pour: PourSummary, test: ShownTest) {
  live test_name = "{test.name()} of {words.pour_mark(pour.number)}"
  live load_id: HtmlName = "load-{pour.number}-{test.index}"
  live keys = key_guard(@load_id, @test_name)

  // Loads that were noted on paper tend to share a day, so it's kept from one cube to the next.
  var last_day: time.Date? = none

  var draft = Draft<Reading>.blank().preset((edit new) => new.day.set(@last_day))

  // The form offers the next cube until the technician begins. From then on the draft holds to its
  // cube, even through a reload, or a load could be saved under another's number. That's an edit
  // and not a preset, so that `load_draft.typed_load` can read it once the form has gone.
  live cube = @draft.cube.value() else (pour.curing.first() else 0)

  fn hold_cube() { @draft.cube.set(@cube) }

  fn save(reading: Reading) {
    (number, load, day) = (@cube, reading.load, reading.day)
    strength = units.strength(load, pour.cube_size)
    @keys.set_saving(true)
    await Server.results.enter(pour.number, test.index, number, load, day) catch error {
      @keys.set_saving(false)
      fail error
    }

    @keys.set_saving(false)
    toasts.show(
      "Cube {number} of {words.pour_mark(pour.number)}: {strength} MPa",
      kind: :success,
      duration: 3s,
    )
    @last_day = day
  }

  <form
    class="crush"
    aria-label="Result for the {@test_name}"
    edits={edit @draft}
    key={(pour.number, test.index)}
    inert={not @keys.is_listening}
    // Without `prevent_default`, Stet would stop the form too, and again after "Go on".
    on.keydown={
      if @keys.misses(event) {
        event.prevent_default()
        @keys.stop()
      }
    }
    on.paste={
      if @keys.is_saving {
        event.prevent_default()
        @keys.stop()
      }
    }
    on.submit={
      // However it was sent, the next load's keys have to come to its field.
      @keys.focus_load()
      if @keys.has_missed { return }
      await save(form)
      form.reset()
    }
  >
    <label>
      {load_draft.cube_label}
      <select
        value={@cube}
        on.change={@draft.cube.set(value)}
        form-part={edit @draft.cube}
        disabled={@keys.is_locked}
      >
        if not pour.curing.has(@cube) { <option value={@cube}>"{@cube} (gone)"</option> }
        for number in pour.curing { <option value={number}>{number}</option> }
      </select>
    </label>
    <Field
      label={load_draft.load_label}
      id={@load_id}
      inputmode="decimal"
      autocomplete="off"
      value={edit @draft.load}
      on.input={hold_cube()}
      readonly={@keys.is_locked}
      required
    />
    if test.status is :overdue(_) {
      <Field
        label="Crushed on, if not today"
        type="date"
        value={edit @draft.day}
        on.input={hold_cube()}
        readonly={@keys.is_locked}
      />
    }

    // If this were disabled, a blind Tab would pass it and reach "Go on". It mustn't get the focus
    // during a save, since no handler hears what's typed on a busy form's button.
    <button
      class="primary"
      aria-disabled={@keys.has_missed}
      on.mousedown={if @keys.is_saving { event.prevent_default() }}
    >
      "Save"
    </button>
    <output>
      if @draft.load.value() is some(load) { "{units.strength(load, pour.cube_size)} MPa" }
    </output>
    if @keys.has_missed { <MissedTyping on.go_on={@keys.go_on()}/> }
    <drafts.Autosave name={load_draft.name(pour.number, test.index)}/>
  </form>
}
