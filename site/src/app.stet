// The page. Each screen is a view with an address, in one of the files that's imported here.
import calls { CallError }
import site
import ./layout { Brand, Layout }
import ./account_screen
import ./board_screen
import ./friends_screen
import ./home_screen
import ./matchmakers_screen
import ./people_screen
import ./profile_screen
import ./reset_screens
import ./ruled_out_screen
import ./welcome { Welcome }

// A profile's draft has a date of birth and contact details, and the device may be shared.
const config = site.Config { erase_unsent_at_sign_out: true }

// This takes a screen's place if there's no such address, or if a query that the screen awaits is
// refused.
view ErrorPage(error: CallError) at else in Layout {
  // If a session has just ended, the layout is already offering a sign-in.
  if error.kind is :signed_out and not Server.session_ended {
    <Welcome/>
  } else if layout.is_shell_drawn {
    // A screen that's refused keeps its layouts, so the logo is already in the top bar.
    <ErrorMessage error={error}/>
  } else {
    <main class="flow narrow"><Brand/><ErrorMessage error={error}/></main>
  }
}

view ErrorMessage(error: CallError) {
  <h1>{error.message}</h1>
  <a href="/">"Back to the circle"</a>
}
