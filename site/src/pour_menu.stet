// The ways to mend a pour that was registered wrongly.
import editing { Draft }
import icons { Icon }
import widgets/dialog
import widgets/menus
import ../../share/words
import ../../src/pours
import ../../src/shown { ShownPour }
import ./layout { DialogButtons, Field }

type Mending = describing | voiding

pub view PourMenu(pour: ShownPour, may_void: Bool) {
  var mending: Mending? = none

  <menus.Menu class="icon" aria-label="More">
    view label() { <Icon name={icons.ellipsis}/> }
    <menus.MenuItem on.click={@mending = :describing}>"Edit the description"</menus.MenuItem>
    if may_void and pour.tests.all(test => test.results.is_empty()) {
      <menus.MenuItem on.click={@mending = :voiding}>"Void this pour"</menus.MenuItem>
    }
  </menus.Menu>
  if @mending is some(chosen) {
    <dialog.Dialog aria-label="Change this pour" on.close={@mending = none}>
      match chosen {
        :describing => <DescriptionForm pour={pour} on.close={@mending = none}/>
        :voiding => <VoidForm pour={pour} on.close={@mending = none}/>
      }
    </dialog.Dialog>
  }
}

view DescriptionForm(pour: ShownPour, on.close) {
  var draft = Draft.of(pour.description)

  <form
    edits={edit @draft}
    key={pour.number}
    on.submit={
      await Server.pours.describe(pour.number, form)
      on.close()
    }
  >
    <h2>"Edit {words.pour_mark(pour.number)}"</h2>
    <Field label="Part of the viaduct" value={edit @draft.element} required/>
    <Field label="Delivery ticket (optional)" value={edit @draft.ticket}/>
    <p class="muted">
      "If the mix, the day or the cubes are wrong, the lab chief voids the pour, and it's registered again."
    </p>
    <DialogButtons accept="Save changes" on.close={on.close()}/>
  </form>
}

view VoidForm(pour: ShownPour, on.close) {
  <form
    on.submit={
      await Server.pours.void(pour.number, form)
      on.close()
    }
  >
    <hgroup>
      <h2>"Void {words.pour_mark(pour.number)}?"</h2>
      <p>
        "This cancels all its tests, including any early ones, and can't be undone. The pour stays in the register."
      </p>
    </hgroup>
    <Field label="Reason" name="reason" required/>
    <DialogButtons accept="Void it" decline="Keep it" on.close={on.close()}/>
  </form>
}
