// The page. Each screen is a view with an address. To add one, write it in a file of its own and
// import that file here.
import calls { CallError }
import ./layout { Layout }
import ./account_screen
import ./call_list_screen
import ./call_sheet_screen
import ./directory_screen
import ./neighborhoods_screen
import ./pantries_screen
import ./pantry_forms
import ./people_screen
import ./policy_screen
import ./reset_screens
import ./sign_in { SignInForm }

// This takes a screen's place if there's no such address, or if a query that the screen awaits is
// refused.
view ErrorPage(error: CallError) at else in Layout {
  // If a session has just ended, the layout is already offering a sign-in.
  if error.kind is :signed_out and not Server.session_ended {
    <SignInForm/>
  } else {
    <h1>
      if error.kind is :forbidden { "That's only for coordinators." } else { "{error.message}" }
    </h1>
    <p><a href="/">"Go to the directory"</a></p>
  }
}
