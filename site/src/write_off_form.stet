// Writing off cubes that are lost, damaged or unwanted.
import locale
import widgets/dialog
import ../../share/shown_pour { ShownPour }
import ../../share/words
import ../../src/losses
import ./layout { DialogButtons, Field }

pub view WriteOffDialog(pour: ShownPour, on.close) {
  var ticked: List<Int> = []
  live curing = pour.curing()
  live chosen = @ticked.filter(number => @curing.has(number))

  fn tick(number: Int, is_ticked: Bool) {
    @ticked.retain(other => other != number)
    if is_ticked { @ticked.push(number) }
  }

  <dialog.Dialog aria-label="Write off cubes" on.close={on.close()}>
    <form
      on.submit={
        await Server.losses.write_off(pour.number, @chosen, form)
        on.close()
      }
    >
      <hgroup>
        <h2>"Write off cubes of {words.pour_mark(pour.number)}"</h2>
        <p>"For cubes that are lost, damaged or no longer needed."</p>
      </hgroup>
      <fieldset class="ticks" aria-label="Cubes">
        for number in @curing {
          <label>
            <input type="checkbox" checked={@ticked.has(number)} on.change={tick(number, checked)}/>
            "Cube {number}"
          </label>
        }
      </fieldset>
      <Field label="Reason" name="reason" required/>
      <LossWarning pour={pour} lost={@chosen.size}/>
      <DialogButtons accept="Write off" on.close={on.close()}/>
    </form>
  </dialog.Dialog>
}

// Says who would go without, if this many of the pour's cubes were written off.
pub view LossWarning(pour: ShownPour, lost: Int) {
  live left = pour.counts.in_tank - lost
  live withdrawn =
    pour.tests.filter(test => test.withdrawn_below is some(needed) and @left < needed)

  if not @withdrawn.is_empty() {
    <div class="alert warning withdrawals" role="status">
      <p>"That's more than the spares, so it will withdraw:"</p>
      <ul>
        for test in @withdrawn {
          request = test.request else continue
          <li>"{request.engineer}'s {test.name()}, due {locale.date(test.due, :month_and_day)}"</li>
        }
      </ul>
    </div>
  }
  if lost > pour.counts.spare + pour.counts.early {
    <p class="alert danger">
      "That leaves too few for the required tests, and none for early ones."
    </p>
  }
}
