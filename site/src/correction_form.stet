// Correcting a load or a day that was entered wrongly.
import calls
import icons { Icon }
import locale
import widgets/dialog
import ../../share/shown_pour { ShownResult }
import ../../share/words
import ../../src/pours
import ../../src/results
import ./layout { DialogButtons, Field }
import ./pour_dialog { PourDialog, ResultPart }

pub view CorrectButtons(number: Int, result: ShownResult, on.open: PourDialog) {
  live name = "cube {result.cube} of {words.pour_mark(number)}"

  <div class="correct">
    <button
      class="ghost icon small"
      aria-label="Correct {@name}"
      title="Correct the load"
      on.click={on.open(:correct(number, result, :load))}
    >
      <Icon name={icons.pencil}/>
    </button>
    <button
      class="ghost icon small"
      aria-label="Correct the day of {@name}"
      title="Correct the day"
      on.click={on.open(:correct(number, result, :day))}
    >
      <Icon name={icons.calendar}/>
    </button>
  </div>
}

pub view CorrectionDialog(number: Int, begun: ShownResult, part: ResultPart, on.close) {
  live pour = Server.pours.one(number)
  live results = @pour?.tests.flat_map(test => test.results) else []
  live result = @results.first_where(it => it.cube == begun.cube) else begun
  live name = "cube {begun.cube} of {words.pour_mark(number)}"

  // These are apart, since a colleague's correction only stops one of the same part.
  live load_decision = calls.deciding_on(@result.load)
  live day_decision = calls.deciding_on(@result.day)

  <dialog.Dialog
    aria-label={if part is :load { "Correct a result" } else { "Correct a result's day" }}
    on.close={on.close()}
  >
    <form
      on.submit={
        match part {
          :load => await Server.results.correct(number, begun.cube, @load_decision.seen, form)
          :day => await Server.results.correct_day(number, begun.cube, @day_decision.seen, form)
        }

        on.close()
      }
    >
      if part is :load {
        <hgroup>
          <h2>"Correct {@name}"</h2>
          <p>"It has {@result.load} kN now, which will stay in the pour's history."</p>
        </hgroup>
        <Field label="Right load (kN)" name="load" inputmode="decimal" required/>
      } else {
        <hgroup>
          <h2>"Correct the day of {@name}"</h2>
          <p>"It's dated {locale.date(@result.day)} now, which will stay in the pour's history."</p>
        </hgroup>
        <Field label="Crushed on" name="day" type="date" required/>
      }
      <Field label="Reason" name="reason" required/>
      <DialogButtons accept="Correct it" on.close={on.close()}/>
    </form>
  </dialog.Dialog>
}
