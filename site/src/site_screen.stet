// Where the lab chief says which time zone the site is in.
import locale
import text_search
import widgets/combobox
import widgets/toasts
import ../../src/calendar
import ./shell { Shell }

view SiteScreen() at "/site" in Shell {
  live site_day = await Server.calendar.current()
  live zones = await Server.calendar.time_zones()
  var search = ""
  live options = @zones
    .map(name => combobox.Option { value: name, label: name.replace("_", " ") })
    .filter(option => text_search.contains(option.label, @search))

  <title>"Time zone"</title>
  <header>
    <hgroup>
      <h1>"The site's time zone"</h1>
      <p>
        "On site, today is {locale.date(@site_day.today, :full)}, in {@site_day.time_zone else "UTC"}."
      </p>
    </hgroup>
  </header>

  // allow(unchecked-edit): the field starts empty, and the zone that's chosen is all that it sets.
  <form
    class="card form-card"
    on.submit={
      await Server.calendar.set_time_zone(form)
      toasts.show("The time zone has been saved.", kind: :success)
    }
  >
    <label for="zone">"Time zone"</label>
    <combobox.SearchableSelect
      id="zone"
      name="name"
      placeholder="Type a large city near the site"
      options={@options}
      on.search={@search = value}
      required
    />
    <footer><button class="primary">"Save"</button></footer>
  </form>
}
