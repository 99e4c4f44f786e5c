// The page. Each screen is a view with an address, in one of the files that's imported here.
import calls { CallError }
import site
import ./layout { Layout, Masthead }
import ./absences_screen
import ./account_screen
import ./class_screen
import ./draw_screen
import ./explainer { Explainer, Introduction }
import ./home_screen
import ./register_screen
import ./settings_screen
import ./sign_in { SignInForm }
import ./week_screen
import ./winners_screen

const config = site.Config {}

// This takes a screen's place if there's no such address, or if a query that the screen awaits is
// refused.
view ErrorPage(error: CallError) at else in Layout {
  <Masthead><p>"A weekly prize for turning up"</p></Masthead>
  <main>
    // If a session has just ended, the layout is already offering a sign-in.
    if error.kind is :signed_out and not Server.session_ended {
      <div class="front-page">
        <Introduction/>
        <SignInForm/>
        <Explainer/>
      </div>
    } else {
      <h1>{error.message}</h1>
      <p><a href="/">"Go to the front page"</a></p>
    }
  </main>
}
