// Typing whose form has gone. If that's a load whose test was canceled, its cube is broken, and
// would go on counting as a spare.
import drafts
import page { Window }
import ../../share/broken_cube
import ../../share/shown_pour { ShownPour, ShownTest }
import ../../share/units { Load }
import ../../share/words
import ../../src/losses
import ../../src/pours
import ./layout { Field }
import ./load_draft { TypedLoad }
import ./test_parts
import ./write_off_form { LossWarning }

pub view UnsavedTyping(may_write_off: Bool) {
  // The ids of the drafts that have had a BrokenCube.
  var explained: List<Text> = []
  live is_explaining = drafts.all.any(draft => {
    @explained.has(draft.id)
      and load_draft.test_of(draft) is some((number, index))
      and drafts.exists(load_draft.name(number, index))
  })

  for draft in drafts.all key draft.id {
    (number, index) = load_draft.test_of(draft) else continue
    <UnsavedLoad
      draft={draft}
      number={number}
      index={index}
      may_write_off={may_write_off}
      on.explain={@explained.push(draft.id)}
    />
  }

  // This would offer the same load with only Discard, so it waits until that's dealt with.
  <div class="other-drafts" hidden={@is_explaining}><drafts.UnsavedDrafts/></div>
}

// Shows nothing unless the load's test has been canceled.
view UnsavedLoad(draft: drafts.Summary, number: Int, index: Int, may_write_off: Bool, on.explain) {
  live pour = Server.pours.one(number)

  // One that's on its way may have got there before the cancellation.
  if draft.status is not :sending | :checking | :sending_elsewhere
      and @pour is some(pour)
      and pour.tests.first_where(it => it.index == index) is some(test)
      and test.status is :canceled
      and load_draft.typed_load(draft) is some(typed) {
    <BrokenCube
      key={draft.id}
      draft={draft}
      pour={pour}
      test={test}
      typed={typed}
      may_write_off={may_write_off}
      on.appear={on.explain()}
    />
  }
}

view BrokenCube(
  draft: drafts.Summary,
  pour: ShownPour,
  test: ShownTest,
  typed: TypedLoad,
  may_write_off: Bool,
  on.appear,
) {
  live is_in_tank = pour.curing().has(typed.cube)
  live is_offered = @is_in_tank and may_write_off

  task announce {
    on.appear()
    Window.scroll_into_view("broken-{draft.id}")
  }

  fn write_off(load: Load) {
    await Server.losses.write_off(pour.number, [typed.cube], broken_cube.reason(load))
    drafts.discard(draft)
  }

  // allow(unchecked-edit): its field starts from what was typed, and nothing that's saved.
  <form id="broken-{draft.id}" class="card broken-cube" on.submit={await write_off(form)}>
    <p role="alert">
      <strong>
        "The {test.name()} of {words.pour_mark(pour.number)} {pour.description.element}"
        " was canceled before you saved {typed.load} kN for cube {typed.cube}."
      </strong>
    </p>
    <test_parts.Reasons test={test}/>
    if not @is_in_tank {
      <p>"Cube {typed.cube} has already left the tank."</p>
    } else {
      <p>
        "Cube {typed.cube} still counts as in the tank. If it's broken, it has to be written off."
        " That can't be undone."
      </p>
    }
    if @is_offered {
      // The cancellation may have come partway through the number.
      <Field
        label="Crushed at (kN)"
        name="load"
        value={typed.load}
        inputmode="decimal"
        autocomplete="off"
        required
      />
      <LossWarning pour={pour} lost={1}/>
    }
    <div class="row">
      if @is_offered {
        <button class="primary">"Write off cube {typed.cube}"</button>
      }
      <button type="button" on.click={drafts.discard(draft)}>"Discard"</button>
    </div>
  </form>
}
