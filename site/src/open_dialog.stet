// Draws the dialog that a screen has open. The screen does that, and not the button's card, so that
// the dialog stays when a colleague's change takes the card away.
import ./cancel_form { CancelDialog }
import ./correction_form { CorrectionDialog }
import ./early_test_form { AskDialog }
import ./pour_dialog { PourDialog }

pub view CardDialog(opened: PourDialog?, on.close) {
  match opened {
    some(:ask(pour)) => <AskDialog begun={pour} on.close={on.close()}/>
    some(:cancel(number, test)) => <CancelDialog
      number={number}
      begun={test}
      on.close={on.close()}
    />
    some(:correct(number, result, part)) => <CorrectionDialog
      number={number}
      begun={result}
      part={part}
      on.close={on.close()}
    />
    none => {}
  }
}
