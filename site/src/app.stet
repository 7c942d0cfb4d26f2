// The page. Each screen is a view with an address. To add one, write it in a file of its own and
// import that file here.
import calls { CallError }
import router
import site
import ../../src/account
import ./layout { Layout }
import ./shell { Shell }
import ./account_screen
import ./bench_screen
import ./certificate_screen
import ./mix_screens
import ./new_pour_screen
import ./people_screen
import ./pour_screen
import ./register_screen
import ./reset_screens
import ./sign_in { SignInForm }
import ./sign_off_screen
import ./site_screen
import ./tank_screen

const config = site.Config {}

// Each person starts at the screen that their day depends on.
view Home() at "/" in Shell {
  live me = await Server.account.me()

  task go_on {
    router.replace(if @me.jobs.has(:enter_results) { "/today" } else { "/tank" })
  }
}

// This takes a screen's place if there's no such address, or if a query that the screen awaits is
// refused.
view ErrorPage(error: CallError) at else in Layout {
  <main class="entrance">
    // If a session has just ended, the layout is already offering a sign-in.
    if error.kind is :signed_out and not Server.session_ended {
      <SignInForm/>
    } else {
      <div class="card stack sign-in">
        <h1>{error.message}</h1>
        <a href="/">"Back to the register"</a>
      </div>
    }
  </main>
}
