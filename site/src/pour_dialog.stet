// Each dialog that's about a pour. A button only names one, by `on.open`. Its screen remembers
// which is open, and has open_dialog.stet draw it.
import ../../share/shown_pour { ShownPour, ShownResult, ShownTest }

pub type ResultPart = load | day

// What the More menu offers, for a pour that was registered wrongly.
pub type MenuChoice = describe | resize | recount | void

// The first three are opened from a card, which a colleague's change can take off its list. So each
// has its subject as that was then, and `number` is the pour's. The rest are only on a pour's page.
pub type PourDialog =
  | ask(pour: ShownPour)
  | cancel(number: Int, test: ShownTest)
  | correct(number: Int, result: ShownResult, part: ResultPart)
  | menu(MenuChoice)
  | require
  | write_off
  | reopen(certificate: Int)
