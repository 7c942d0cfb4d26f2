// Each dialog that's about a pour. A button only names one, by `on.open`. Its screen remembers
// which is open, and draws that by open_dialog.stet.
import ../../share/shown_pour { ShownPour, ShownResult, ShownTest }

pub type ResultPart = load | day

// These are opened from a card, which a colleague's change can take off its list. So each has its
// subject as that was then, and `number` is the pour's.
pub type PourDialog =
  | ask(pour: ShownPour)
  | cancel(number: Int, test: ShownTest)
  | correct(number: Int, result: ShownResult, part: ResultPart)
