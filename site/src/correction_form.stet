// Correcting a load that was entered wrongly.
import calls
import icons { Icon }
import widgets/dialog
import ../../share/words
import ../../src/results
import ../../src/shown { ShownResult }
import ./layout { DialogButtons, Field }

pub view CorrectButton(number: Int, result: ShownResult) {
  live name = "cube {result.cube} of {words.pour_mark(number)}"
  live decision = calls.deciding_on(result.load)
  var is_open = false

  <button
    class="ghost icon small correct"
    aria-label="Correct {@name}"
    title="Correct"
    on.click={@is_open = true}
  >
    <Icon name={icons.pencil}/>
  </button>
  if @is_open {
    <dialog.Dialog aria-label="Correct a result" on.close={@is_open = false}>
      <form
        on.submit={
          await Server.results.correct(number, result.cube, @decision.seen, form)
          @is_open = false
        }
      >
        <hgroup>
          <h2>"Correct {@name}"</h2>
          <p>"It has {result.load} kN now, which will stay in the pour's history."</p>
        </hgroup>
        <Field label="Right load (kN)" name="load" inputmode="decimal" required/>
        <Field label="Reason" name="reason" required/>
        <DialogButtons accept="Correct it" on.close={@is_open = false}/>
      </form>
    </dialog.Dialog>
  }
}
