// What the screens share.
import avatar { Avatar }
import icons { Icon }
import router
import widgets/dialog
import widgets/menus
import widgets/toasts
import ../../src/account
import ./sign_in { SignInAgain }

// Goes around every screen, including the sign-in form.
pub view Layout(children: view()) {
  <title>"Guest Passes"</title>
  if Server.session_ended { <SignInAgain/> }

  // An invisible screen keeps its typing and its scroll position.
  <div class.signed-out={Server.session_ended}>
    children()
    <dialog.ConfirmDialog/>
    <toasts.ToastList/>
  </div>

  // The last title wins, and the screen's may be private.
  if Server.session_ended { <title>"Sign in again"</title> }
}

// Goes around the screens that a visitor can see.
pub view Entrance(children: view()) {
  <div class="entrance">
    <header>
      <a class="brand" href="/"><Icon name={icons.waves_ladder}/>"Guest Passes"</a>
      <p>"Bring your friends to the pool. The quieter the day, the further your points go."</p>
    </header>
    <main class="card stack">children()</main>
  </div>
}

// Goes around the screens that need an account.
pub view Shell(children: view()) in Layout {
  live me = await Server.account.me()

  task live { await Server.follow_changes() }

  <div class="shell">
    <header>
      <a class="brand" href="/"><Icon name={icons.waves_ladder}/>"Guest Passes"</a>
      <nav>
        if @me.may_book {
          <NavLink section="book"><Icon name={icons.calendar_plus}/>"Book"</NavLink>
          <NavLink section="guests"><Icon name={icons.tickets}/>"Our guests"</NavLink>
        }
        if @me.may_work_gate {
          <NavLink section="gate"><Icon name={icons.clipboard_check}/>"Gate"</NavLink>
        }
        if @me.may_manage {
          <NavLink section="days"><Icon name={icons.calendar_days}/>"Days"</NavLink>
          <NavLink section="households"><Icon name={icons.house}/>"Households"</NavLink>
          <NavLink section="people"><Icon name={icons.users}/>"People"</NavLink>
          <NavLink section="season"><Icon name={icons.sun}/>"Season"</NavLink>
        }
      </nav>
      <div class="row"><AccountMenu name={@me.name}/></div>
    </header>
    <main class="flow">children()</main>
  </div>
}

view NavLink(section: Str, children: view()) {
  <a href="/{section}" aria-current={if router.segments().first() == section { "page" }}>
    children()
  </a>
}

view AccountMenu(name: Str) {
  <menus.Menu class="ghost" aria-label="Your account">
    view label() {
      <Avatar name={name}/><span class="wide-only">{name}</span>
    }
    <menus.MenuLink href="/account">"Change your password"</menus.MenuLink>
    <menus.MenuItem on.click={Server.sign_out("/")}>"Sign out"</menus.MenuItem>
  </menus.Menu>
}

pub view NoSeason() {
  <div class="empty">
    <Icon name={icons.sun}/><p>"The manager hasn't started the season yet."</p>
  </div>
}

// An input and its label. If what's typed is refused, Stet puts the reason after the label, inside
// the div.
pub view Field(label: Str, ...input) {<div><label>{label} <input .../></label></div>}
