// Correcting a load or a day that was entered wrongly.
import calls
import icons { Icon }
import locale
import widgets/dialog
import ../../share/words
import ../../src/pours
import ../../src/results
import ../../src/shown { ShownResult }
import ./layout { DialogButtons, Field }

// The dialog stays open if the pour is signed meanwhile, so that whoever sends it is told why not.
pub view CorrectButtons(number: Int, result: ShownResult, is_signed: Bool, on.redate: Redating) {
  live name = "cube {result.cube} of {words.pour_mark(number)}"
  live decision = calls.deciding_on(result.load)
  var is_open = false

  if not is_signed {
    <div class="correct">
      <button
        class="ghost icon small"
        aria-label="Correct {@name}"
        title="Correct the load"
        on.click={@is_open = true}
      >
        <Icon name={icons.pencil}/>
      </button>
      <button
        class="ghost icon small"
        aria-label="Correct the day of {@name}"
        title="Correct the day"
        on.click={on.redate(Redating { number, result })}
      >
        <Icon name={icons.calendar}/>
      </button>
    </div>
  }
  if @is_open {
    <dialog.Dialog aria-label="Correct a result" on.close={@is_open = false}>
      <form
        on.submit={
          await Server.results.correct(number, result.cube, @decision.seen, form)
          @is_open = false
        }
      >
        <hgroup>
          <h2>"Correct {@name}"</h2>
          <p>"It has {result.load} kN now, which will stay in the pour's history."</p>
        </hgroup>
        <Field label="Right load (kN)" name="load" inputmode="decimal" required/>
        <Field label="Reason" name="reason" required/>
        <DialogButtons accept="Correct it" on.close={@is_open = false}/>
      </form>
    </dialog.Dialog>
  }
}

// A result whose day is being corrected, as it was when that began.
pub data Redating { number: Int, result: ShownResult }

// A screen draws this, and not a test's card, since a colleague's correction can take that card off
// today's list.
pub view DayDialog(redating: Redating, on.close) {
  live number = redating.number
  live cube = redating.result.cube
  live pour = Server.pours.one(redating.number)
  live results = @pour?.tests.flat_map(test => test.results) else []
  live day = @results.first_where(it => it.cube == @cube)?.day else redating.result.day
  live decision = calls.deciding_on(@day)

  <dialog.Dialog aria-label="Correct a result's day" on.close={on.close()}>
    <form
      on.submit={
        await Server.results.correct_day(@number, @cube, @decision.seen, form)
        on.close()
      }
    >
      <hgroup>
        <h2>"Correct the day of cube {@cube} of {words.pour_mark(@number)}"</h2>
        <p>"It's dated {locale.date(@day)} now, which will stay in the pour's history."</p>
      </hgroup>
      <Field label="Crushed on" name="day" type="date" required/>
      <Field label="Reason" name="reason" required/>
      <DialogButtons accept="Correct it" on.close={on.close()}/>
    </form>
  </dialog.Dialog>
}
