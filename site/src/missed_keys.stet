// A technician types loads from paper without looking up. This stops a result's form when it can't
// take a key, so that no load is saved with a part missing, or under the wrong cube.
import page { Window }
import widgets/toasts

// The server draws a visit's first screen, where a form could miss keys and never know of it.
var has_script = false

task note_script {
  await next_draw()
  @has_script = true
}

// `load_id` is the id of the load's field, and `test_name` is for telling of a form that has gone.
pub helper key_guard(load_id: HtmlName, test_name: Str) {
  // A form that's being sent may keep just part of what's entered meanwhile. That could pair one
  // cube with another's load, so it's locked until the answer has come.
  pub var is_saving = false

  // After a key that wasn't taken, the rest are part of a load, or are for a later cube. So the
  // form then stays locked until the technician has looked up and pressed "Go on".
  pub var has_missed = false

  pub live is_locked = @is_saving or @has_missed
  pub live is_listening = @has_script

  pub fn set_saving(is_under_way: Bool) { @is_saving = is_under_way }

  // The keyboard is kept in the load, where its keys are heard and never reach "Go on".
  pub fn focus_load() { Window.focus(load_id) }

  // Whether the form can't take this key, though it's part of an entry. Some phones call every key
  // "Unidentified". A space isn't part of any entry, and presses a button.
  pub fn misses(pressed: KeyEvent) -> Bool {
    if pressed.ctrl or pressed.meta or pressed.key == " " { return false }
    if pressed.key.char_count() == 1 { return @is_saving or not pressed.in_text_field }
    @is_saving and pressed.key is "Backspace" | "Delete" | "Tab" | "Unidentified"
  }

  pub fn stop() {
    @has_missed = true
    focus_load()
  }

  pub fn go_on() {
    @has_missed = false
    focus_load()
  }

  // The form goes with its test's last cube, which may be before anyone has read its notice.
  task tell_if_gone {
    run while @has_missed

    notice = "The form for the {test_name} missed some typing."
    on_exit(() => if @has_missed { toasts.show(notice, kind: :warning, duration: 0s) })
    await until false
  }
}

pub view MissedTyping(on.go_on) {
  <div class="alert warning missed">
    <p class="grow" role="alert">
      <strong>"This form missed some typing, so it has stopped."</strong>
      " See which loads are saved, and then enter the rest again."
    </p>
    <button type="button" on.click={on.go_on()}>"Go on"</button>
  </div>
}
