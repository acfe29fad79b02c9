// The page. Each screen is a view with an address, in one of the files that's imported here.
import calls { CallError }
import site
import ./layout { Layout }
import ./account_screen
import ./clashes_screen
import ./convert_screen
import ./formula_screen
import ./formulas_screen
import ./link_screen
import ./new_formula_screen
import ./paper_screen
import ./papers_screen
import ./people_screen
import ./quantities_screen
import ./quantity_screen
import ./record_screen
import ./reset_screens
import ./welcome { Welcome }

const config = site.Config {}

// This takes a screen's place if there's no such address, or if a query that the screen awaits is
// refused.
view ErrorPage(error: CallError) at else in Layout {
  // If a session has just ended, the layout is already offering a sign-in.
  if error.kind is :signed_out and not Server.session_ended {
    <Welcome/>
  } else {
    <div class="card stack refusal">
      <h1>{error.message}</h1>
      if error.code == "waiting" {
        <p>"Tell them that you've joined. The reference will open here once they have."</p>
      } else {
        <a href="/">"Back to the reference"</a>
      }
    </div>
  }
}
