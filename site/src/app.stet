// The page. Each screen is a view with an address. To add one, write it in a file of its own and
// import that file here.
import calls { CallError }
import router
import site
import ../../src/account
import ./layout { Brand, Layout, Shell }
import ./account_screen
import ./claim_screen
import ./desk_screen
import ./log_screen
import ./my_claims_screen
import ./new_claim_screen
import ./owed_more_screen
import ./payments_screen
import ./people_screen
import ./rates_screen
import ./reset_screens
import ./run_screen
import ./sales_screen
import ./ticket_sales_screen
import ./timetable_forms
import ./timetables_screen
import ./together_screen
import ./welcome { Welcome }

// The page's settings, which an ordinary app leaves as they are.
const config = site.Config {}

// Each person starts at the screen where they do their work.
view Home() at "/" in Shell {
  live me = await Server.account.me()

  task go_to_work {
    router.replace(match @me.role {
      :passenger => "/my-claims"
      :clerk => "/desk"
      :controller | :admin => "/log"
    })
  }
}

// This takes a screen's place if there's no such address, or if a query that the screen awaits is
// refused.
view ErrorPage(error: CallError) at else in Layout {
  // If a session has just ended, the layout is already offering a sign-in.
  if error.kind is :signed_out and not Server.session_ended {
    <Welcome/>
  } else {
    <main class="flow narrow">
      <Brand/>
      <h1>{error.message}</h1>
      <p><a href="/">"Go to the first screen"</a></p>
    </main>
  }
}
