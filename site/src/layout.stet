// What the screens share.
import ./sign_in { SignInAgain }

// Goes around every screen.
pub view Layout(children: view()) {
  <title>"Curing Tank"</title>
  if Server.session_ended { <SignInAgain/> }

  // An invisible screen keeps its typing and its scroll position.
  <div class.signed-out={Server.session_ended}>children()</div>

  // The last title wins, and the screen's may be private.
  if Server.session_ended { <title>"Sign in again"</title> }
}

// Goes around the screens that need no account.
pub view Entrance(children: view()) in Layout {
  <main class="entrance"><div class="stack sign-in">children()</div></main>
}

// An input and its label. If what's typed is refused, Stet puts the reason after the label, inside
// the div.
pub view Field(label: Str, ...input) {<div><label>{label} <input .../></label></div>}

// The buttons at the end of a dialog's form.
pub view DialogButtons(accept: Str, decline: Str = "Cancel", on.close) {
  <footer>
    <button type="button" on.click={on.close()}>{decline}</button>
    <button class="primary">{accept}</button>
  </footer>
}
