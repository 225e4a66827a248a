// The frame around every screen.
import avatar { Avatar }
import icons { Icon }
import router
import widgets/dialog
import widgets/toasts
import ../../src/account { Me }
import ../../src/directory
import ./clock
import ./sign_in { SignInAgain }

pub view Layout(children: view()) {
  live me = await Server.account.me()

  // This is awaited, so that no screen has dates to judge before the time has come.
  live server_time = await Server.directory.server_time()

  task set_clock {
    restart on @server_time

    clock.hear(@server_time)
  }

  // This brings in other people's changes, and the deadlines that pass while a screen is open.
  task live { await Server.follow_changes() }

  <title>"Open Pantry"</title>
  if Server.session_ended { <SignInAgain/> }

  // An invisible screen keeps its typing and its scroll position.
  <div class="shell" class.signed-out={Server.session_ended}>
    <header>
      <a class="brand" href="/"><Icon name={icons.shopping_basket}/>"Open Pantry"</a>
      if @me is some(me) {
        <TeamLinks me={me}/>
        <a class="account-link" href="/account" aria-label="Your account">
          <Avatar name={me.name}/>
        </a>
      } else {
        <a class="account-link" href="/sign-in">"Volunteer sign-in"</a>
      }
    </header>
    <main class="flow">children()</main>
  </div>
  <dialog.ConfirmDialog/>
  <toasts.ToastList/>

  // The last title wins, and the screen's may be private.
  if Server.session_ended { <title>"Sign in again"</title> }
}

view TeamLinks(me: Me) {
  <nav>
    <NavLink section="" icon={icons.search} label="Directory"/>
    <NavLink section="calls" icon={icons.phone_call} label="Calls"/>
    <NavLink section="pantries" icon={icons.store} label="Pantries"/>
    if me.is_coordinator {
      <NavLink section="neighborhoods" icon={icons.map_pin} label="Coverage"/>
      <NavLink section="people" icon={icons.users} label="People"/>
      <NavLink section="settings" icon={icons.settings} label="Settings"/>
    }
  </nav>
}

view NavLink(section: Str, icon: icons.Drawing, label: Str) {
  live is_current = (router.segments().first() else "") == section
  live address: Href = if section == "" { "/" } else { "/{section}" }

  <a href={@address} aria-current={if @is_current { "page" }}>
    <Icon name={icon}/>{label}
  </a>
}

// An input and its label. If what's typed is refused, Stet puts the reason after the label, inside
// the div.
pub view Field(label: Str, ...input) {<div><label>{label} <input .../></label></div>}
