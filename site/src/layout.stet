// What every screen shares, whether or not anyone is signed in.
import ./sign_in { SignInAgain }

pub view Layout(children: view()) {
  <title>"The Storeroom"</title>
  if Server.session_ended { <SignInAgain/> }

  // An invisible screen keeps its typing and its scroll position.
  <div class.signed-out={Server.session_ended}>children()</div>

  // The last title wins, and the screen's may be private.
  if Server.session_ended { <title>"Sign in again"</title> }
}

pub view VisitorLayout(children: view()) in Layout {
  <main class="flow narrow">children()</main>
}
