// The frame around every screen.
import avatar { Avatar }
import icons { Icon }
import router
import widgets/dialog
import widgets/toasts
import ../../src/account { Me }
import ./sign_in { SignInAgain }

pub view Layout(children: view()) {
  live me = await Server.account.me()

  // This brings in other people's changes, and the deadlines that pass while a screen is open.
  task live { await Server.follow_changes() }

  <title>"Open Pantry"</title>
  if Server.session_ended { <SignInAgain/> }

  // An invisible screen keeps its typing and its scroll position.
  <div class="shell" class.signed-out={Server.session_ended}>
    <header>
      <a class="brand" href="/"><Icon name={icons.shopping_basket}/>"Open Pantry"</a>
      if @me is some(me) {
        <TeamLinks me={me}/>
        <a class="account-link" href="/account" aria-label="Your account">
          <Avatar name={me.name}/>
        </a>
      } else {
        <a class="account-link" href="/sign-in">"Volunteer sign-in"</a>
      }
    </header>
    <main class="flow">children()</main>
  </div>
  <dialog.ConfirmDialog/>
  <toasts.ToastList/>

  // The last title wins, and the screen's may be private.
  if Server.session_ended { <title>"Sign in again"</title> }
}

view TeamLinks(me: Me) {
  live section = router.segments().first() else ""

  <nav>
    <a href="/" aria-current={if @section == "" { "page" }}>
      <Icon name={icons.search}/>"Directory"
    </a>
    <a href="/calls" aria-current={if @section == "calls" { "page" }}>
      <Icon name={icons.phone_call}/>"Calls"
    </a>
    if me.is_coordinator {
      <a href="/neighborhoods" aria-current={if @section == "neighborhoods" { "page" }}>
        <Icon name={icons.map_pin}/>"Neighborhoods"
      </a>
      <a href="/people" aria-current={if @section == "people" { "page" }}>
        <Icon name={icons.users}/>"People"
      </a>
    }
  </nav>
}

// An input and its label. If what's typed is refused, Stet puts the reason after the label, inside
// the div.
pub view Field(label: Str, ...input) {<div><label>{label} <input .../></label></div>}
