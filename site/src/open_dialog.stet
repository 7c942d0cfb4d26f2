// Draws the dialog that a screen has open. The screen does that, and not the button's card, so that
// the dialog stays when a colleague's change takes the card away.
import ../../share/shown_pour { ShownPour }
import ../../src/access { Job }
import ./cancel_form { CancelDialog }
import ./correction_form { CorrectionDialog }
import ./early_test_form { AskDialog }
import ./pour_dialog { PourDialog }
import ./pour_menu { MenuDialog }
import ./reopen_form { ReopenDialog }
import ./required_test_form { RequireDialog }
import ./write_off_form { WriteOffDialog }

// For a list of pours or tests.
pub view CardDialog(opened: PourDialog?, on.close) {
  match opened {
    some(:ask(pour)) => <AskDialog begun={pour} on.close={on.close()}/>
    some(:cancel(number, test)) => <CancelDialog
      number={number}
      begun={test}
      on.close={on.close()}
    />
    some(:correct(number, result, part)) => <CorrectionDialog
      number={number}
      begun={result}
      part={part}
      on.close={on.close()}
    />
    some(:menu(_) | :require | :write_off | :reopen(_)) | none => {}
  }
}

// For a pour's own page, which has cards too.
pub view PageDialog(opened: PourDialog?, pour: ShownPour, jobs: List<Job>, on.close) {
  live is_barred = opened is some(it) and job_to_stay_open(it) is some(job) and not jobs.has(job)
  live choice = if opened is some(:menu(chosen)) { some(chosen) } else { none }

  task close_if_barred {
    run while @is_barred

    on.close()
  }

  // This is drawn for as long as the menu is offered, since it watches the pour from then on.
  if jobs.has(:handle_cubes) {
    <MenuDialog choice={@choice} pour={pour} on.close={on.close()}/>
  }
  if not @is_barred {
    match opened {
      some(:require) => <RequireDialog pour={pour} on.close={on.close()}/>
      some(:write_off) => <WriteOffDialog pour={pour} on.close={on.close()}/>
      some(:reopen(certificate)) => <ReopenDialog
        pour={pour}
        certificate={certificate}
        on.close={on.close()}
      />
      else => <CardDialog opened={opened} on.close={on.close()}/>
    }
  }
}

// These close if their user's role loses that job. The others stay, and the server refuses them.
table job_to_stay_open(opened: PourDialog) -> Job? {
  :menu(_)   => :handle_cubes
  :require   => :set_tests
  :reopen(_) => :sign_pours
  else       => none
}
