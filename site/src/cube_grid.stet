// A pour's cubes by number, where the lab writes them off and puts them back.
import locale
import widgets/dialog
import ../../share/broken_cube
import ../../share/shown_pour { ShownCube, ShownPour }
import ../../share/words
import ../../src/losses
import ./layout { DialogButtons, Field }

pub view CubeGrid(pour: ShownPour, may_handle: Bool) {
  var is_writing_off = false

  <section class="stack">
    <div class="row">
      <h2>"Cubes"</h2>
      if may_handle and pour.counts.in_tank > 0 {
        <button class="small end" on.click={@is_writing_off = true}>"Write off cubes"</button>
      }
    </div>
    <ul class="cube-grid">
      for cube in pour.cubes { <CubeTile cube={cube}/> }
    </ul>
    for cube in pour.cubes if pour.void_reason is none {
      :written_off(reason) = cube.state else continue
      <div class="row loss">
        <p class="grow muted">"Cube {cube.number}: {reason}"</p>
        if may_handle and pour.certificate is none and not broken_cube.says_crushed(reason) {
          <button
            class="small ghost"
            aria-label="Put back cube {cube.number}"
            on.click={await Server.losses.put_back(pour.number, cube.number)}
          >
            "Put back"
          </button>
        }
      </div>
    }
  </section>
  if @is_writing_off {
    <dialog.Dialog aria-label="Write off cubes" on.close={@is_writing_off = false}>
      <WriteOffForm pour={pour} on.close={@is_writing_off = false}/>
    </dialog.Dialog>
  }
}

view CubeTile(cube: ShownCube) {
  <li class.curing={cube.state is :curing} class.written-off={cube.state is :written_off(_)}>
    <strong>"{cube.number} "</strong>
    <small>
      match cube.state {
        :curing => "in tank"
        :crushed(strength) => "{strength} MPa"
        :written_off(_) => "written off"
      }
    </small>
  </li>
}

view WriteOffForm(pour: ShownPour, on.close) {
  var ticked: List<Int> = []
  live curing = pour.curing()
  live chosen = @ticked.filter(number => @curing.has(number))

  fn tick(number: Int, is_ticked: Bool) {
    @ticked.retain(other => other != number)
    if is_ticked { @ticked.push(number) }
  }

  <form
    on.submit={
      await Server.losses.write_off(pour.number, @chosen, form)
      on.close()
    }
  >
    <hgroup>
      <h2>"Write off cubes of {words.pour_mark(pour.number)}"</h2>
      <p>"For cubes that are lost, damaged or no longer needed."</p>
    </hgroup>
    <fieldset class="ticks" aria-label="Cubes">
      for number in @curing {
        <label>
          <input type="checkbox" checked={@ticked.has(number)} on.change={tick(number, checked)}/>
          "Cube {number}"
        </label>
      }
    </fieldset>
    <Field label="Reason" name="reason" required/>
    <LossWarning pour={pour} lost={@chosen.size}/>
    <DialogButtons accept="Write off" on.close={on.close()}/>
  </form>
}

// Says who would go without, if this many of the pour's cubes were written off.
pub view LossWarning(pour: ShownPour, lost: Int) {
  live left = pour.counts.in_tank - lost
  live withdrawn =
    pour.tests.filter(test => test.withdrawn_below is some(needed) and @left < needed)

  if not @withdrawn.is_empty() {
    <div class="alert warning withdrawals" role="status">
      <p>"That's more than the spares, so it will withdraw:"</p>
      <ul>
        for test in @withdrawn {
          request = test.request else continue
          <li>"{request.engineer}'s {test.name()}, due {locale.date(test.due, :month_and_day)}"</li>
        }
      </ul>
    </div>
  }
  if lost > pour.counts.spare + pour.counts.early {
    <p class="alert danger">
      "That leaves too few for the required tests, and none for early ones."
    </p>
  }
}
