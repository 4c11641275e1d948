// What the screens share.
import avatar { Avatar }
import icons { Icon }
import router
import widgets/dialog
import widgets/menus
import widgets/toasts
import ../../src/account { Me }
import ../../src/people
import ../../src/reports
import ./sign_in { SignInAgain }

// Goes around every screen.
pub view Layout(children: view()) {
  <title>"Thanks Across Teams"</title>
  if Server.session_ended { <SignInAgain/> }

  // An invisible screen keeps its typing and its scroll position.
  <div class.signed-out={Server.session_ended}>children()</div>
  <dialog.ConfirmDialog/>
  <toasts.ToastList/>

  // The last title wins, and the screen's may be private.
  if Server.session_ended { <title>"Sign in again"</title> }
}

// Goes around the screens that need no account.
pub view Lobby(children: view()) in Layout { <main class="flow narrow">children()</main> }

// Goes around the screens that need an account.
pub view Shell(children: view()) in Layout {
  live me = await Server.account.me()

  // Shows what everyone else has done meanwhile.
  task live { await Server.follow_changes() }

  <div class="shell">
    <header>
      <a class="brand" href="/" aria-label="Thanks Across Teams">
        <Icon name={icons.heart_handshake}/><span>"Thanks Across Teams"</span>
      </a>
      <nav>
        <NavLink section=""><Icon name={icons.sticky_note}/>"Wall"</NavLink>
        <NavLink section="ranking"><Icon name={icons.award}/>"Ranking"</NavLink>
        <NavLink section="diagram"><Icon name={icons.shuffle}/>"Diagram"</NavLink>
        if @me.is_manager {
          <NavLink section="overlooked"><Icon name={icons.hourglass}/>"Overlooked"</NavLink>
          <NavLink section="teams"><Icon name={icons.users}/>"Teams"<WaitingCount/></NavLink>
          <NavLink section="reports"><Icon name={icons.flag}/>"Reports"<ReportCount/></NavLink>
        }
      </nav>
      <AccountMenu me={@me}/>
    </header>
    children()
  </div>
}

view NavLink(section: Str, children: view()) {
  live is_current = (router.segments().first() else "") == section

  <a
    href={if section.is_empty() { "/" } else { "/{section}" }}
    aria-current={if @is_current { "page" }}
  >
    children()
  </a>
}

view WaitingCount() {
  live waiting = Server.people.waiting_count()

  <Count count={@waiting} meaning="waiting"/>
}

view ReportCount() {
  live open = Server.reports.open_count()

  <Count count={@open} meaning="open"/>
}

view Count(count: Int?, meaning: Str) {
  if count is some(known) and known > 0 {
    <span class="nav-count">"{known}"<span class="sr-only">" {meaning}"</span></span>
  }
}

view AccountMenu(me: Me) {
  <div class="row">
    <menus.Menu class="ghost" aria-label="Your menu">
      view label() {
        <Avatar name={me.name}/> <span class="own-name">{me.name}</span>
      }
      <menus.MenuLink href="/account">"Your account"</menus.MenuLink>
      if me.is_manager {
        <menus.MenuLink href="/people">"People and invitations"</menus.MenuLink>
      }
      <menus.MenuItem on.click={Server.sign_out("/")}>"Sign out"</menus.MenuItem>
    </menus.Menu>
  </div>
}

// An input and its label. If what's typed is refused, Stet puts the reason after the label, inside
// the div.
pub view Field(label: Str, ...input) {<div><label>{label} <input .../></label></div>}
