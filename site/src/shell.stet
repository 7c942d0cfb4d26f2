// The frame around the screens that need an account.
import avatar { Avatar }
import icons { Icon }
import router
import widgets/dialog
import widgets/toasts
import ../../src/account
import ../../src/calendar
import ./layout { Layout }
import ./unsaved_typing { UnsavedTyping }

pub view Shell(children: view()) in Layout {
  live me = await Server.account.me()
  live site_day = await Server.calendar.current()

  task live { await Server.follow_changes() }

  // Nothing is saved at midnight, so a screen that's left open has to look for the new day itself.
  task watch_the_date {
    loop {
      await sleep(1m)
      latest = await Server.calendar.current() catch _ { continue }
      if latest.today != @site_day.today { Server.refresh() }
    }
  }

  <div class="shell">
    <header>
      <a class="brand" href="/"><Icon name={icons.boxes}/>"Curing Tank"</a>
      <nav>
        <NavLink section="today"><Icon name={icons.hammer}/>"Today"</NavLink>
        <NavLink section="tank"><Icon name={icons.waves}/>"Tank"</NavLink>
        <NavLink section="register"><Icon name={icons.book_open}/>"Register"</NavLink>
        <NavLink section="mixes"><Icon name={icons.flask_conical}/>"Mixes"</NavLink>
        if @me.role is :chief {
          <NavLink section="people"><Icon name={icons.users}/>"People"</NavLink>
          <NavLink section="site"><Icon name={icons.globe}/>"Site"</NavLink>
        }
      </nav>
      <a class="row whoami" href="/account" aria-label="Your account">
        <span class="wide-only">{@me.name}<small>{@me.role.title}</small></span>
        <Avatar name={@me.name}/>
      </a>
    </header>
    <main class="flow">
      if @me.jobs.has(:set_time_zone) and @site_day.time_zone is none {
        <p class="alert">
          <span>"Days are counted in UTC for now. " <a href="/site">"Set the time zone"</a></span>
        </p>
      }
      <UnsavedTyping may_write_off={@me.jobs.has(:handle_cubes)}/>
      children()
    </main>
  </div>
  <dialog.ConfirmDialog/>
  <toasts.ToastList/>
}

view NavLink(section: Str, children: view()) {
  <a href="/{section}" aria-current={if router.segments().first() == section { "page" }}>
    children()
  </a>
}
