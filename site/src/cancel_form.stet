// Canceling a test, which frees the cubes that it's waiting for.
import calls { Seen }
import widgets/dialog
import ../../share/shown_pour { ShownTest }
import ../../share/words
import ../../src/pours
import ../../src/schedule
import ./layout { DialogButtons, Field }
import ./pour_dialog { PourDialog }

pub view CancelButton(number: Int, test: ShownTest, on.open: PourDialog) {
  if test.may_cancel {
    <button
      class="small ghost"
      aria-label="Cancel the {test.name()} of {words.pour_mark(number)}"
      on.click={on.open(:cancel(number, test))}
    >
      "Cancel test"
    </button>
  }
}

pub view CancelDialog(number: Int, begun: ShownTest, on.close) {
  live pour = Server.pours.one(number)
  live to_crush =
    @pour?.tests.first_where(it => it.index == begun.index)?.to_crush else begun.to_crush
  live decision = calls.deciding_on(@to_crush)

  // allow(unchecked-edit): a test that has ended can't be canceled, and the server says why.
  live seen = if @to_crush == 0 { Seen.of(0) } else { @decision.seen }

  <dialog.Dialog aria-label="Cancel a test" on.close={on.close()}>
    <form
      on.submit={
        await Server.schedule.cancel(number, begun.index, @seen, form)
        on.close()
      }
    >
      <hgroup>
        <h2>"Cancel the {begun.name()} of {words.pour_mark(number)}?"</h2>
        if @to_crush == 0 {
          <p>"It's no longer waiting for any cubes."</p>
        } else {
          <p>"It's waiting for {words.cubes(@to_crush)}, which any other test may then take."</p>
        }
      </hgroup>
      <Field label="Reason" name="reason" required/>
      <DialogButtons accept="Cancel the test" decline="Keep it" on.close={on.close()}/>
    </form>
  </dialog.Dialog>
}
