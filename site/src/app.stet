// The page. Each screen is a view with an address. To add one, write it in a file of its own and
// import that file here.
import calls { CallError }
import router
import site
import ../../src/account
import ./account_screen
import ./address_screen
import ./calendar_screen
import ./capacity_screen
import ./closed_screen
import ./desk_screen
import ./dig_form_screens
import ./digs_screen
import ./layout { Layout, Shell }
import ./my_repairs_screen
import ./people_screen
import ./plan_screen
import ./report_screen
import ./request_screen
import ./reset_screens
import ./settings_screen
import ./welcome { Welcome }

// The page's settings, which an ordinary app leaves as they are.
const config = site.Config {}

// Sends each person to the screen that they use most.
view Home() at "/" in Shell {
  live me = await Server.account.me()

  task go_on {
    router.replace(
      if @me.coordinates { "/desk" } else if @me.works_here { "/digs" } else { "/repairs" }
    )
  }
}

// This takes a screen's place if there's no such address, or if a query that the screen awaits is
// refused.
view ErrorPage(error: CallError) at else in Layout {
  // If a session has just ended, the layout is already offering a sign-in.
  if error.kind is :signed_out and not Server.session_ended {
    <Welcome/>
  } else {
    <main class="flow narrow">
      <h1>{error.message}</h1>
      <a href="/">"Go to the first page"</a>
    </main>
  }
}
