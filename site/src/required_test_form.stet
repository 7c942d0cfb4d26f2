// Where the lab chief requires another test of one pour, such as a 56-day test after a low result.
import widgets/dialog
import ../../share/shown_pour { ShownPour }
import ../../share/words
import ../../src/schedule
import ./layout { DialogButtons, Field }
import ./pour_dialog { PourDialog }

pub view RequireButton(pour: ShownPour, on.open: PourDialog) {
  if pour.counts.in_tank > 0 {
    <button class="small end" on.click={on.open(:require)}>"Require another test"</button>
  }
}

pub view RequireDialog(pour: ShownPour, on.close) {
  <dialog.Dialog aria-label="Require another test" on.close={on.close()}>
    <form
      on.submit={
        await Server.schedule.add_required(pour.number, form)
        on.close()
      }
    >
      <hgroup>
        <h2>"Require another test"</h2>
        <p>
          "This pour is {words.days(pour.age)} old, and has {words.spare_cubes(pour.counts.spare)}."
          " To free more, cancel a test first."
        </p>
      </hgroup>
      <div class="fields">
        <Field label="Age (days)" name="age" inputmode="numeric" required/>
        <Field label="Cubes" name="cubes" inputmode="numeric" required/>
        <Field label="Target (MPa)" name="target" inputmode="decimal" placeholder="None"/>
      </div>
      <DialogButtons accept="Add the test" on.close={on.close()}/>
    </form>
  </dialog.Dialog>
}
