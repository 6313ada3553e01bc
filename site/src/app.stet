// The page. Each screen is a view with an address, in one of the files that's imported here.
import calls { CallError }
import router
import site
import ./layout { Layout, Shell }
import ./account_screen
import ./correction_screen
import ./findings_screen
import ./interviews_screen
import ./people_screen
import ./record_screen
import ./reset_screens
import ./village_screen
import ./villages_screen
import ./welcome { Welcome }
import ../../src/account

const config = site.Config {}

// Sends each person to the screen that they use most.
view Home() at "/" in Shell {
  live me = await Server.account.me()

  task go_on {
    router.replace(if @me.is_coordinator { "/findings" } else { "/record" })
  }
}

// This takes a screen's place if there's no such address, or if a query that the screen awaits is
// refused.
view ErrorPage(error: CallError) at else in Layout {
  // If a session has just ended, the layout is already offering a sign-in.
  if error.kind is :signed_out and not Server.session_ended {
    <Welcome/>
  } else {
    <main class="flow narrow">
      <h1>{error.message}</h1>
      <a href="/">"Back to the start"</a>
    </main>
  }
}
