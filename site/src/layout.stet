// What the screens share.
import avatar { Avatar }
import icons { Icon }
import router
import widgets/dialog
import widgets/toasts
import ../../src/account
import ./sign_in { SignInAgain }

// Goes around every screen.
pub view Layout(children: view()) {
  <title>"When Will My Sidewalk Return"</title>
  if Server.session_ended { <SignInAgain/> }

  // An invisible screen keeps its typing and its scroll position.
  <div class.signed-out={Server.session_ended}>
    children()
    <dialog.ConfirmDialog/>
    <toasts.ToastList/>
  </div>

  // The last title wins, and the screen's may be private.
  if Server.session_ended { <title>"Sign in again"</title> }
}

// Goes around the screens that a visitor can use.
pub view Plain(children: view()) in Layout { <main class="flow narrow">children()</main> }

// Goes around the screens that need an account.
pub view Shell(children: view()) in Layout {
  live me = await Server.account.me()

  task live { await Server.follow_changes() }

  // Holds end as the days pass, even if nobody saves anything.
  task follow_the_date {
    loop {
      await sleep(1h)
      Server.refresh()
    }
  }

  <div class="shell">
    <header>
      <a class="brand" href="/"><Icon name={icons.traffic_cone}/>"Sidewalk Return"</a>
      <nav>
        if @me.coordinates {
          <NavLink to="desk"><Icon name={icons.inbox}/>"Desk"</NavLink>
          <NavLink to="plan"><Icon name={icons.list_checks}/>"Plan"</NavLink>
        }
        if @me.works_here {
          <NavLink to="digs"><Icon name={icons.shovel}/>"Digs"</NavLink>
          <NavLink to="calendar"><Icon name={icons.calendar_days}/>"Calendar"</NavLink>
        }
        if @me.coordinates {
          <NavLink to="people"><Icon name={icons.users}/>"People"</NavLink>
          <NavLink to="settings"><Icon name={icons.settings}/>"Settings"</NavLink>
        } else {
          <NavLink to="repairs"><Icon name={icons.house}/>"My repairs"</NavLink>
          <NavLink to="report"><Icon name={icons.map_pin_plus}/>"Report"</NavLink>
        }
      </nav>
      <div class="row">
        <a href="/account" class="row account-link" aria-label="Your account">
          <Avatar name={@me.name}/>
          <span class="wide-only">{@me.name}</span>
        </a>
        <button class="ghost small" on.click={Server.sign_out("/")}>"Sign out"</button>
      </div>
    </header>
    <main class="flow">children()</main>
  </div>
}

view NavLink(to: Str, children: view()) {
  <a href="/{to}" aria-current={if (router.segments().first() else "") == to { "page" }}>
    children()
  </a>
}

// An input and its label. If what's typed is refused, Stet puts the reason after the label, inside
// the div.
pub view Field(label: Str, ...input) {<div><label>{label} <input .../></label></div>}
