// Where a technician enters the load at which a cube failed.
import drafts
import editing { Draft }
import page { Window }
import time
import widgets/toasts
import ../../share/shown_pour { PourSummary, ShownTest }
import ../../share/units
import ../../share/words
import ../../src/results
import ./layout { Field }
import ./load_draft { Reading }

// The server draws a visit's first screen, where a form could miss keys and never know of it.
var has_script = false

task note_script {
  await next_draw()
  @has_script = true
}

pub view CrushForm(pour: PourSummary, test: ShownTest) {
  // Loads that were noted on paper tend to share a day, so it's kept from one cube to the next.
  var last_day: time.Date? = none

  var draft = Draft<Reading>.blank().preset((edit new) => new.day.set(@last_day))

  // The form offers the next cube until the technician begins. From then on the draft holds to its
  // cube, even through a reload, or a load could be saved under another's number. That's an edit
  // and not a preset, so that `load_draft.typed_load` can read it once the form has gone.
  live cube = @draft.cube.value() else (pour.curing.first() else 0)

  fn hold_cube() { @draft.cube.set(@cube) }

  // A form that's being sent may keep just part of what's entered meanwhile. That could pair one
  // cube with another's load, so it's locked until the answer has come.
  var is_saving = false

  // After a key that wasn't taken, the rest are part of a load, or are for a later cube. So the
  // form then stays locked until the technician has looked up and pressed "Go on".
  var has_missed = false
  live is_locked = @is_saving or @has_missed
  live load_id: HtmlName = "load-{pour.number}-{test.index}"

  // The keyboard goes back to the load, so that keys that are typed blind never reach "Go on".
  fn stop() {
    @has_missed = true
    Window.focus(@load_id)
  }

  // The form goes with its test's last cube, which may be before anyone has read its notice.
  task tell_if_gone {
    run while @has_missed

    name = "{test.name()} of {words.pour_mark(pour.number)}"
    on_exit(() => if @has_missed {
      toasts.show("The form for the {name} missed some typing.", kind: :warning, duration: 0s)
    })

    await until false
  }

  fn save(reading: Reading) {
    (number, load, day) = (@cube, reading.load, reading.day)
    strength = units.strength(load, pour.cube_size)
    @is_saving = true
    await Server.results.enter(pour.number, test.index, number, load, day) catch error {
      @is_saving = false
      fail error
    }

    @is_saving = false
    toasts.show(
      "Cube {number} of {words.pour_mark(pour.number)}: {strength} MPa",
      kind: :success,
      duration: 3s,
    )
    @last_day = day
  }

  <form
    class="crush"
    aria-label="Result for the {test.name()} of {words.pour_mark(pour.number)}"
    edits={edit @draft}
    key={(pour.number, test.index)}
    inert={not @has_script}
    // Without `prevent_default`, Stet would stop the form too, and again after "Go on".
    on.keydown={
      if is_missed(event, @is_saving) {
        event.prevent_default()
        stop()
      }
    }
    on.paste={
      if @is_saving {
        event.prevent_default()
        stop()
      }
    }
    on.submit={
      // However it was sent, the next load's keys come to this field, where they're heard.
      Window.focus(@load_id)
      if @has_missed { return }
      await save(form)
      form.reset()
    }
  >
    <label>
      {load_draft.cube_label}
      <select
        value={@cube}
        on.change={@draft.cube.set(value)}
        form-part={edit @draft.cube}
        disabled={@is_locked}
      >
        if not pour.curing.has(@cube) { <option value={@cube}>"{@cube} (gone)"</option> }
        for number in pour.curing { <option value={number}>{number}</option> }
      </select>
    </label>
    <Field
      label={load_draft.load_label}
      id={@load_id}
      inputmode="decimal"
      autocomplete="off"
      value={edit @draft.load}
      on.input={hold_cube()}
      readonly={@is_locked}
      required
    />
    if test.status is :overdue(_) {
      <Field
        label="Crushed on, if not today"
        type="date"
        value={edit @draft.day}
        on.input={hold_cube()}
        readonly={@is_locked}
      />
    }

    // If this were disabled, a blind Tab would pass it and reach "Go on". It mustn't get the focus
    // during a save, since no handler hears what's typed on a busy form's button.
    <button
      class="primary"
      aria-disabled={@has_missed}
      on.mousedown={if @is_saving { event.prevent_default() }}
    >
      "Save"
    </button>
    <output>
      if @draft.load.value() is some(load) { "{units.strength(load, pour.cube_size)} MPa" }
    </output>
    if @has_missed {
      <MissedTyping
        on.go_on={
          @has_missed = false
          Window.focus(@load_id)
        }
      />
    }
    <drafts.Autosave name={load_draft.name(pour.number, test.index)}/>
  </form>
}

// Whether this key is part of an entry, and the form can't take it. Some phones call every key
// "Unidentified". A space isn't part of any entry, and presses a button.
fn is_missed(pressed: KeyEvent, is_saving: Bool) -> Bool {
  if pressed.ctrl or pressed.meta or pressed.key == " " { return false }
  if pressed.key.char_count() == 1 { return is_saving or not pressed.in_text_field }
  is_saving and pressed.key is "Backspace" | "Delete" | "Tab" | "Unidentified"
}

view MissedTyping(on.go_on) {
  <div class="alert warning missed">
    <p class="grow" role="alert">
      <strong>"This form missed some typing, so it has stopped."</strong>
      " See which loads are saved, and then enter the rest again."
    </p>
    <button type="button" on.click={on.go_on()}>"Go on"</button>
  </div>
}
