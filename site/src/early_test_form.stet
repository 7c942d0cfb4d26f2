// Where an engineer asks for an early test.
import time
import widgets/dialog
import widgets/toasts
import ../../share/shown_pour { ShownPour }
import ../../share/words
import ../../src/pours
import ../../src/schedule
import ./layout { DialogButtons, Field }
import ./pour_dialog { PourDialog }

fn first_age(pour: ShownPour) -> Int { max(1, pour.age) }

pub view AskButton(pour: ShownPour, on.open: PourDialog, ...button) {
  live has_a_day = pour.tests.any(
    test => test.is_required() and test.status != :canceled and test.age > first_age(pour)
  )

  if pour.counts.spare > 0 and @has_a_day {
    <button
      aria-label="Ask for an early test on {words.pour_mark(pour.number)}"
      on.click={on.open(:ask(pour))}
      ...
    >
      "Ask for an early test"
    </button>
  }
}

pub view AskDialog(begun: ShownPour, on.close) {
  live latest = Server.pours.one(begun.number)

  <dialog.Dialog aria-label="Ask for an early test" on.close={on.close()}>
    <AskForm
      pour={@latest else begun}
      first_day={begun.cast_on.plus_days(first_age(begun))}
      on.close={on.close()}
    />
  </dialog.Dialog>
}

view AskForm(pour: ShownPour, first_day: time.Date?, on.close) {
  var day = first_day
  live age = @day.map(chosen => time.days_between(pour.cast_on, chosen))

  <form
    on.submit={
      await Server.schedule.ask_early(pour.number, form)
      toasts.show("Granted. The test is on the lab's list.", kind: :success)
      on.close()
    }
  >
    <hgroup>
      <h2>"Ask for an early test"</h2>
      <p>
        "{words.pour_mark(pour.number)} {pour.description.element} has {words.spare_cubes(pour.counts.spare)}."
      </p>
    </hgroup>
    <Field label="What it's for" name="purpose" value="Strike the formwork" required/>
    <div class="fields">
      <Field label="Day" name="day" type="date" value={edit @day} required/>
      <Field label="Cubes" name="cubes" inputmode="numeric" value="1" required/>
      <Field label="Target (MPa)" name="target" inputmode="decimal" placeholder="None"/>
    </div>
    if @age is some(days_old) and days_old > 0 { <AgeHint pour={pour} age={days_old}/> }
    <DialogButtons accept="Ask" on.close={on.close()}/>
  </form>
}

// Spares are scarce, so this points out a test that would give the same answer for nothing.
view AgeHint(pour: ShownPour, age: Int) {
  <p class="muted" role="status">
    "The cubes will be {words.days(age)} old."
    if pour.tests.any(test => test.age == age and test.status != :canceled) {
      <strong class="warning">" There's already a test that day, whose result you'll see."</strong>
    }
  </p>
}
