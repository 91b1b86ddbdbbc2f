// The page. Each screen is a view with an address. To add one, write it in a file of its own and
// import that file here.
import calls { CallError }
import site
import widgets/dialog
import ../../src/granting
import ../../src/people
import ./layout { Layout }
import ./access_screen
import ./account_screen
import ./catalogue
import ./home_screen
import ./leaves_screen
import ./numberings_screen
import ./order_screen
import ./people_screen
import ./reading_screen
import ./reset_screens
import ./selection
import ./sign_in
import ./transcribe_screen
import ./welcome { Welcome }

// Every grant is sent with the numbering in which its range was chosen.
claim never uses granting.give except [selection.Selection.grant]

// No screen raises a role unless the admin has just agreed to. Lowering one is another call.
claim before Server.people.set_role(_, _) { dialog.confirm returned true }

// A screen can ask about unsaved work when it's left by a link, but not when code makes the move.
// So only these views may make one. SignInAgain just reloads, which the browser asks about, and
// TranscribeScreen only moves on once it has saved. The rest are never drawn beside unsaved work.
claim never uses Nav except [
  catalogue.NewVolumeDialog, leaves_screen.LeavesScreen, reading_screen.ReadingScreen,
  reset_screens.ChoosePassword, sign_in.SignInAgain, transcribe_screen.TranscribeScreen,
]

// A scholar may use a curator's browser next.
const config = site.Config { erase_unsent_at_sign_out: true }

// This takes a screen's place if there's no such address, or if a query that the screen awaits is
// refused.
view ErrorPage(error: CallError) at else in Layout {
  // If a session has just ended, the layout is already offering a sign-in.
  if error.kind is :signed_out and not Server.session_ended {
    <Welcome/>
  } else {
    <main class="flow narrow">
      <h1>{error.message}</h1>
      <a href="/">"Go to the reading room"</a>
    </main>
  }
}
