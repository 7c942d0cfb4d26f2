// Where the lab chief reopens a signed pour.
import calls { Seen }
import widgets/dialog
import ../../share/shown_pour { ShownPour }
import ../../share/words
import ../../src/certificates
import ./layout { DialogButtons, Field }

// The dialog holds to the certificate that it was opened for, so that a reason that was written for
// one never withdraws the next.
pub view ReopenButton(pour: ShownPour) {
  var withdrawing: Int? = none

  if pour.certificate is some(in_force) {
    <button on.click={@withdrawing = in_force}>"Reopen"</button>
  }
  if @withdrawing is some(seen) {
    <dialog.Dialog aria-label="Reopen this pour" on.close={@withdrawing = none}>
      <form
        on.submit={
          // allow(unchecked-edit): `seen` is fixed as the dialog opens, so no refresh changes it.
          await Server.certificates.reopen(pour.number, Seen.of(seen), form)
          if @withdrawing == seen { @withdrawing = none }
        }
      >
        <hgroup>
          <h2>"Reopen {words.pour_mark(pour.number)} {pour.description.element}?"</h2>
          <p>
            "This withdraws {words.certificate_mark(seen)} for good. Signing again issues a new number."
          </p>
        </hgroup>
        <Field label="Reason" name="reason" required/>
        <DialogButtons accept="Withdraw it" decline="Keep it" on.close={@withdrawing = none}/>
      </form>
    </dialog.Dialog>
  }
}
