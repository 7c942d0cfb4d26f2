// The dialogs that are opened from a pour's or a test's card. A screen draws them, and not the
// card, since a colleague's change can take that off its list.
import ../../share/shown_pour { ShownPour, ShownResult, ShownTest }
import ./cancel_form { CancelDialog }
import ./correction_form { DayDialog, LoadDialog }
import ./early_test_form { AskDialog }

// What someone has begun, with its subject as that was then. `number` is the pour's.
pub type Errand =
  | ask(pour: ShownPour)
  | cancel(number: Int, test: ShownTest)
  | correct_load(number: Int, result: ShownResult)
  | correct_day(number: Int, result: ShownResult)

pub view ErrandDialog(errand: Errand, on.close) {
  match errand {
    :ask(pour) => <AskDialog begun={pour} on.close={on.close()}/>
    :cancel(number, test) => <CancelDialog number={number} begun={test} on.close={on.close()}/>
    :correct_load(number, result) => <LoadDialog
      number={number}
      begun={result}
      on.close={on.close()}
    />
    :correct_day(number, result) => <DayDialog
      number={number}
      begun={result}
      on.close={on.close()}
    />
  }
}
