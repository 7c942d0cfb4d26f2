// The frame around the screens that need an account.
import avatar { Avatar }
import icons { Icon }
import router
import widgets/dialog
import widgets/toasts
import ../../src/account
import ./layout { Layout }

pub view Shell(children: view()) in Layout {
  live me = await Server.account.me()

  task live { await Server.follow_changes() }

  <div class="shell">
    <header>
      <a class="brand" href="/"><Icon name={icons.boxes} class="logo"/>"Curing Tank"</a>
      <nav>
        <NavLink section="mixes"><Icon name={icons.flask_conical}/>"Mixes"</NavLink>
        if @me.role is :chief {
          <NavLink section="people"><Icon name={icons.users}/>"People"</NavLink>
        }
      </nav>
      <a class="row whoami" href="/account" aria-label="Your account">
        <span class="wide-only">{@me.name}<small>{@me.role.title}</small></span>
        <Avatar name={@me.name}/>
      </a>
    </header>
    <main class="flow">children()</main>
  </div>
  <dialog.ConfirmDialog/>
  <toasts.ToastList/>
}

view NavLink(section: Str, children: view()) {
  <a href="/{section}" aria-current={if router.segments().first() == section { "page" }}>
    children()
  </a>
}
