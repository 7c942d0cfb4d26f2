// Where the lab chief reopens a signed pour.
import calls { Seen }
import widgets/dialog
import ../../share/shown_pour { ShownPour }
import ../../share/words
import ../../src/certificates
import ./layout { DialogButtons, Field }
import ./pour_dialog { PourDialog }

pub view ReopenButton(pour: ShownPour, on.open: PourDialog) {
  if pour.certificate is some(in_force) {
    <button on.click={on.open(:reopen(in_force))}>"Reopen"</button>
  }
}

// This holds to the certificate that it was opened for, so that a reason that was written for one
// never withdraws the next.
pub view ReopenDialog(pour: ShownPour, certificate: Int, on.close) {
  <dialog.Dialog aria-label="Reopen this pour" on.close={on.close()}>
    <form
      on.submit={
        // allow(unchecked-edit): it's fixed as the dialog opens, so no refresh changes it.
        await Server.certificates.reopen(pour.number, Seen.of(certificate), form)
        on.close()
      }
    >
      <hgroup>
        <h2>"Reopen {words.pour_mark(pour.number)} {pour.description.element}?"</h2>
        <p>
          "This withdraws {words.certificate_mark(certificate)} for good. Signing again issues a new number."
        </p>
      </hgroup>
      <Field label="Reason" name="reason" required/>
      <DialogButtons accept="Withdraw it" decline="Keep it" on.close={on.close()}/>
    </form>
  </dialog.Dialog>
}
