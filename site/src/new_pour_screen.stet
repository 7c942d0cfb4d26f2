// Where the lab registers a pour as its cubes arrive.
import drafts
import editing { Draft }
import router
import time
import ../../share/units { CubeSize }
import ../../src/calendar
import ../../src/mixes { ListedMix }
import ../../src/pours { NewPour }
import ./layout { Field }
import ./shell { Shell }

view NewPourScreen() at "/pours/new" in Shell {
  live site_day = await Server.calendar.current()
  live listed = await Server.mixes.list()

  <title>"Register a pour"</title>
  <h1>"Register a pour"</h1>
  if @listed.first() is some(first) {
    <NewPourForm listed={@listed} first_id={first.id} today={@site_day.today}/>
  } else {
    <div class="empty">
      <h2>"No mixes yet"</h2>
      <p>
        "The lab chief has to " <a href="/mixes">"add a mix"</a> " first, with its required tests."
      </p>
    </div>
  }
}

view NewPourForm(listed: List<ListedMix>, first_id: Text, today: time.Date) {
  // Once the technician has begun, the draft holds to what was suggested, even past midnight.
  var draft = Draft<NewPour>.blank().preset((edit new) => {
    new.mix_id.set(first_id)
    new.cast_on.set(today)
    new.cube_size.set(:large)
  })

  live needed = listed.first_where(it => it.id == @draft.mix_id.value())?.cubes_needed

  <form
    class="card form-card"
    edits={edit @draft}
    key={1}
    on.submit={
      number = await Server.pours.register(form)
      router.push("/pours/{number}")
    }
  >
    <Field
      label="Part of the viaduct"
      value={edit @draft.element}
      placeholder="Pier 4 stem, lift 2"
      required
      autofocus
    />
    <div class="fields">
      <label>
        "Mix"
        <select value={edit @draft.mix_id}>
          for item in listed { <option value={item.id}>{item.mix.name}</option> }
        </select>
      </label>
      <Field label="Delivery ticket (optional)" value={edit @draft.ticket}/>
    </div>
    <div class="fields">
      <Field label="Day of casting" type="date" value={edit @draft.cast_on} required/>
      <label>
        "Cube size"
        <select value={edit @draft.cube_size}>
          for size in CubeSize.all { <option value={size}>"{size.side_mm} mm"</option> }
        </select>
      </label>
      <Field label="Cubes made" inputmode="numeric" value={edit @draft.cubes} required/>
    </div>
    <p class="muted" role="status">
      match (@needed, @draft.cubes.value()) {
        (some(required), some(made))
          if made
            >= required => "The required tests take {required}, which leaves {made - required} spare."
        (
          some(required),
          _,
        ) => "The required tests take {required}. Any more are spares, for early tests."
        else => ""
      }
    </p>
    <drafts.Autosave name="new pour"/>
    <footer>
      <button
        type="button"
        on.click={
          form.reset()
          router.push("/")
        }
      >
        "Cancel"
      </button>
      <button class="primary">"Register the pour"</button>
    </footer>
  </form>
}
