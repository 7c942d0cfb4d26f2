// Where the lab registers a pour as its cubes arrive.
import router
import time
import ../../share/units { CubeSize }
import ../../src/calendar
import ../../src/mixes { ListedMix }
import ../../src/pours
import ./layout { Field }
import ./shell { Shell }

view NewPourScreen() at "/pours/new" in Shell {
  live site_day = await Server.calendar.current()
  live listed = await Server.mixes.list()

  <title>"Register a pour"</title>
  <h1>"Register a pour"</h1>
  if @listed.first() is some(first) {
    <NewPourForm listed={@listed} first_id={first.id} today={@site_day.today}/>
  } else {
    <div class="empty">
      <h2>"No mixes yet"</h2>
      <p>
        "The lab chief has to " <a href="/mixes">"add a mix"</a> " first, with its required tests."
      </p>
    </div>
  }
}

view NewPourForm(listed: List<ListedMix>, first_id: Text, today: time.Date) {
  var mix_id = first_id
  var cubes: Int? = none
  live needed = listed.first_where(it => it.id == @mix_id)?.cubes_needed

  // allow(unchecked-edit): this adds a pour, and only suggests today's date and the first mix.
  <form
    class="card form-card"
    on.submit={
      number = await Server.pours.register(form)
      router.push("/pours/{number}")
    }
  >
    <Field
      label="Part of the viaduct"
      name="element"
      placeholder="Pier 4 stem, lift 2"
      required
      autofocus
    />
    <div class="fields">
      <label>
        "Mix"
        <select name="mix_id" value={edit @mix_id}>
          for item in listed { <option value={item.id}>{item.mix.name}</option> }
        </select>
      </label>
      <Field label="Delivery ticket (optional)" name="ticket"/>
    </div>
    <div class="fields">
      <Field label="Day of casting" name="cast_on" type="date" value={today} required/>
      <label>
        "Cube size"
        <select name="cube_size">
          for size in CubeSize.all { <option value={size}>"{size.side_mm} mm"</option> }
        </select>
      </label>
      <Field label="Cubes made" name="cubes" inputmode="numeric" value={edit @cubes} required/>
    </div>
    <p class="muted" role="status">
      match (@needed, @cubes) {
        (some(required), some(made))
          if made
            >= required => "The required tests take {required}, which leaves {made - required} spare."
        (
          some(required),
          _,
        ) => "The required tests take {required}. Any more are spares, for early tests."
        else => ""
      }
    </p>
    <footer>
      <button type="button" on.click={router.push("/")}>"Cancel"</button>
      <button class="primary">"Register the pour"</button>
    </footer>
  </form>
}
