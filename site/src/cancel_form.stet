// Canceling a test, which frees the cubes that it's waiting for.
import calls
import widgets/dialog
import ../../share/words
import ../../src/schedule
import ../../src/shown { PourSummary, ShownTest }
import ./layout { DialogButtons, Field }
import ./test_parts

pub view CancelButton(pour: PourSummary, test: ShownTest) {
  live name = "{test_parts.name_of(test)} of {words.pour_mark(pour.number)}"
  live decision = calls.deciding_on(test.to_crush)
  var is_asking = false

  if test.may_cancel {
    <button class="small ghost" aria-label="Cancel the {@name}" on.click={@is_asking = true}>
      "Cancel test"
    </button>
  }
  if @is_asking {
    <dialog.Dialog aria-label="Cancel a test" on.close={@is_asking = false}>
      <form
        on.submit={
          await Server.schedule.cancel(pour.number, test.index, @decision.seen, form)
          @is_asking = false
        }
      >
        <hgroup>
          <h2>"Cancel the {@name}?"</h2>
          <p>
            "It's waiting for {words.cubes(test.to_crush)}, which any other test may then take."
          </p>
        </hgroup>
        <Field label="Reason" name="reason" required/>
        <DialogButtons accept="Cancel the test" decline="Keep it" on.close={@is_asking = false}/>
      </form>
    </dialog.Dialog>
  }
}
