// The page. Each screen is a view with an address, in one of the files that's imported here.
import calls { CallError }
import site
import ./account_screen
import ./attention_screen
import ./guide_screen
import ./layout { Layout, Welcome }
import ./people_screen
import ./rankings_screen
import ./repair_form
import ./repair_screen
import ./repairs_screen
import ./replacement_screen
import ./reset_screens
import ./reviews_screen
import ./sign_in { SignInForm }
import ./visits_screen
import ./workshop_screen
import ./workshops_screen

// The browser draws every screen, so that dates follow the language in index.html.
const config = site.Config { render: :in_browser }

// This takes a screen's place if there's no such address, or if a query that the screen awaits is
// refused.
view ErrorPage(error: CallError) at else in Layout {
  // If a session has just ended, the layout is already offering a sign-in.
  if error.kind is :signed_out and not Server.session_ended {
    <Welcome><SignInForm/></Welcome>
  } else {
    <div class="refusal">
      <h1>{error.message}</h1>
      <a href="/">"Go to the rankings"</a>
    </div>
  }
}
