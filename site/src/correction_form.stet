// Correcting a load or a day that was entered wrongly.
import calls
import icons { Icon }
import locale
import widgets/dialog
import ../../share/shown_pour { ShownPour, ShownResult }
import ../../share/words
import ../../src/pours
import ../../src/results
import ./errand { Errand }
import ./layout { DialogButtons, Field }

pub view CorrectButtons(number: Int, result: ShownResult, on.begin: Errand) {
  live name = "cube {result.cube} of {words.pour_mark(number)}"

  <div class="correct">
    <button
      class="ghost icon small"
      aria-label="Correct {@name}"
      title="Correct the load"
      on.click={on.begin(:correct_load(number, result))}
    >
      <Icon name={icons.pencil}/>
    </button>
    <button
      class="ghost icon small"
      aria-label="Correct the day of {@name}"
      title="Correct the day"
      on.click={on.begin(:correct_day(number, result))}
    >
      <Icon name={icons.calendar}/>
    </button>
  </div>
}

// The result as it is now, once its pour has been fetched.
fn latest(begun: ShownResult, pour: ShownPour?) -> ShownResult {
  all = pour?.tests.flat_map(test => test.results) else []
  all.first_where(it => it.cube == begun.cube) else begun
}

pub view LoadDialog(number: Int, begun: ShownResult, on.close) {
  live pour = Server.pours.one(number)
  live load = latest(begun, @pour).load
  live decision = calls.deciding_on(@load)

  <dialog.Dialog aria-label="Correct a result" on.close={on.close()}>
    <form
      on.submit={
        await Server.results.correct(number, begun.cube, @decision.seen, form)
        on.close()
      }
    >
      <hgroup>
        <h2>"Correct cube {begun.cube} of {words.pour_mark(number)}"</h2>
        <p>"It has {@load} kN now, which will stay in the pour's history."</p>
      </hgroup>
      <Field label="Right load (kN)" name="load" inputmode="decimal" required/>
      <Field label="Reason" name="reason" required/>
      <DialogButtons accept="Correct it" on.close={on.close()}/>
    </form>
  </dialog.Dialog>
}

pub view DayDialog(number: Int, begun: ShownResult, on.close) {
  live pour = Server.pours.one(number)
  live day = latest(begun, @pour).day
  live decision = calls.deciding_on(@day)

  <dialog.Dialog aria-label="Correct a result's day" on.close={on.close()}>
    <form
      on.submit={
        await Server.results.correct_day(number, begun.cube, @decision.seen, form)
        on.close()
      }
    >
      <hgroup>
        <h2>"Correct the day of cube {begun.cube} of {words.pour_mark(number)}"</h2>
        <p>"It's dated {locale.date(@day)} now, which will stay in the pour's history."</p>
      </hgroup>
      <Field label="Crushed on" name="day" type="date" required/>
      <Field label="Reason" name="reason" required/>
      <DialogButtons accept="Correct it" on.close={on.close()}/>
    </form>
  </dialog.Dialog>
}
