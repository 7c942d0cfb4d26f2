// The ways to mend a pour that was registered wrongly.
import calls { Seen }
import editing { Draft }
import icons { Icon }
import widgets/dialog
import widgets/menus
import ../../share/description { Description }
import ../../share/shown_pour { ShownPour }
import ../../share/units { CubeSize }
import ../../share/words
import ../../src/pours
import ../../src/results
import ./layout { DialogButtons, Field }
import ./pour_dialog { MenuChoice, PourDialog }

pub view PourMenu(pour: ShownPour, may_recount: Bool, may_void: Bool, on.open: PourDialog) {
  if pour.certificate is none and pour.void_reason is none {
    <menus.Menu class="icon" aria-label="More">
      view label() { <Icon name={icons.ellipsis}/> }
      <menus.MenuItem on.click={on.open(:menu(:describe))}>"Edit the description"</menus.MenuItem>
      <menus.MenuItem on.click={on.open(:menu(:resize))}>"Correct the cube size"</menus.MenuItem>
      if may_recount {
        <menus.MenuItem on.click={on.open(:menu(:recount))}>
          "Correct the number of cubes"
        </menus.MenuItem>
      }
      if may_void and pour.tests.all(test => test.results.is_empty()) {
        <menus.MenuItem on.click={on.open(:menu(:void))}>"Void this pour"</menus.MenuItem>
      }
    </menus.Menu>
  }
}

// Shows nothing while `choice` is none.
pub view MenuDialog(choice: MenuChoice?, pour: ShownPour, on.close) {
  // A chief picks a duplicate by its description, before they reach for the menu. So this begins
  // with the page and not with VoidForm, or they could void a pour that the lab had just mended.
  live decision = calls.deciding_on(pour.description)

  if choice is some(chosen) {
    <dialog.Dialog aria-label="Change this pour" on.close={on.close()}>
      match chosen {
        :describe => <DescriptionForm pour={pour} on.close={on.close()}/>
        :resize => <SizeForm key={pour.number} pour={pour} on.close={on.close()}/>
        :recount => <RecountForm key={pour.number} pour={pour} on.close={on.close()}/>
        :void => <VoidForm pour={pour} seen={@decision.seen} on.close={on.close()}/>
      }
    </dialog.Dialog>
  }
}

view DescriptionForm(pour: ShownPour, on.close) {
  var draft = Draft.of(pour.description)

  <form
    edits={edit @draft}
    key={pour.number}
    on.submit={
      await Server.pours.describe(pour.number, form)
      on.close()
    }
  >
    <h2>"Edit {words.pour_mark(pour.number)}"</h2>
    <Field label="Part of the viaduct" value={edit @draft.element} required/>
    <Field label="Delivery ticket (optional)" value={edit @draft.ticket}/>
    <p class="muted">
      "If the mix or the day is wrong, the lab chief voids the pour, and it's registered again."
    </p>
    <DialogButtons accept="Save changes" on.close={on.close()}/>
  </form>
}

view SizeForm(pour: ShownPour, on.close) {
  // This is fixed when the form opens, so that two people who make the same correction don't undo
  // it.
  var size: CubeSize = if pour.cube_size is :large { :small } else { :large }

  <form
    on.submit={
      await Server.results.correct_size(pour.number, @size, form)
      on.close()
    }
  >
    <hgroup>
      <h2>"Are these {@size.side_mm} mm cubes?"</h2>
      <p>
        "Each strength of {words.pour_mark(pour.number)} will be worked out again from its load."
      </p>
    </hgroup>
    <Field label="Reason" name="reason" required/>
    <DialogButtons accept="Correct it" on.close={on.close()}/>
  </form>
}

view RecountForm(pour: ShownPour, on.close) {
  // This begins as the form opens, so that no earlier correction stops anyone.
  live decision = calls.deciding_on(pour.recounts)

  <form
    on.submit={
      await Server.pours.recount(pour.number, @decision.seen, form)
      on.close()
    }
  >
    <hgroup>
      <h2>"Correct the number of cubes of {words.pour_mark(pour.number)}"</h2>
      <p>
        "It has {words.cubes(pour.cubes.size)} now. Count all that were cast, and not just those in the tank."
        " A lower number takes away the highest-numbered cubes, even if they were written off."
        " It can't take one that has been crushed."
      </p>
    </hgroup>
    <Field label="Right number of cubes" name="count" inputmode="numeric" required/>
    <Field label="Reason" name="reason" required/>
    <DialogButtons accept="Correct it" on.close={on.close()}/>
  </form>
}

view VoidForm(pour: ShownPour, seen: Seen<Description>, on.close) {
  <form
    on.submit={
      await Server.pours.void(pour.number, seen, form)
      on.close()
    }
  >
    <hgroup>
      <h2>"Void {words.pour_mark(pour.number)} {pour.description.element}?"</h2>
      <p>
        "This cancels all its tests, including any early ones, and can't be undone. The pour stays in the register."
      </p>
    </hgroup>
    <Field label="Reason" name="reason" required/>
    <DialogButtons accept="Void it" decline="Keep it" on.close={on.close()}/>
  </form>
}
