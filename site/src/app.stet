// The page. Each screen is a view with an address. To add one, write it in a file of its own and
// import that file here.
import calls { CallError }
import site
import ./layout { Layout }
import ./account_screen
import ./design_screen
import ./guide_screen
import ./people_screen
import ./plan_screens
import ./reset_screens
import ./sign_in { SignInForm }
import ./sketches { FinishedTower }
import ./tower_screen
import ./town_screen

// The page's settings, which are all Stet's defaults.
const config = site.Config {}

// This takes a screen's place if there's no such address, or if a query that the screen awaits is
// refused.
view ErrorPage(error: CallError) at else in Layout {
  // If a session has just ended, the layout is already offering a sign-in.
  if error.kind is :signed_out and not Server.session_ended {
    <Welcome/>
  } else {
    <main class="flow narrow">
      <h1>{error.message}</h1>
      <a href="/">"Back to the towers"</a>
    </main>
  }
}

view Welcome() {
  <main class="flow">
    <hgroup>
      <h1>"Raise the Bell Tower"</h1>
      <p>"Lay a few stones a day with your neighbors, and keep them all in balance."</p>
    </hgroup>
    <div class="worksite">
      <div class="framed"><FinishedTower/></div>
      <SignInForm/>
    </div>
  </main>
}
