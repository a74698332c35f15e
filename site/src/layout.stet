// What every screen shares, whether or not anyone is signed in.
import ./sign_in { SignInAgain }

pub view Layout(children: view()) {
  <title>"The Storeroom"</title>
  if Server.session_ended { <SignInAgain/> }

  // An invisible screen keeps its typing and its scroll position.
  <div class.signed-out={Server.session_ended}>children()</div>

  // The last title wins, and the screen's may be private.
  if Server.session_ended { <title>"Sign in again"</title> }
}

pub view VisitorLayout(children: view()) in Layout {
  <main class="flow narrow">children()</main>
}

// Keeps Enter in a field from sending its form. `on.keydown.enter` would miss Shift with Enter,
// which sends it too.
pub fn stop_enter_from_saving(event: KeyEvent) {
  if event.key == "Enter" and event.in_text_field { event.prevent_default() }
}

// An input and its label. If what's typed is refused, Stet puts the reason after the label, inside
// the div.
pub view Field(label: Str, ...input) {<div><label>{label} <input .../></label></div>}
