// The page. Each screen is a view with an address, in one of the files that's imported here.
import calls { CallError }
import router
import site
import ../../src/studio
import ./layout { Layout, Shell }
import ./account_screen
import ./chase_screen
import ./client_screen
import ./clients_screen
import ./coming_up_screen
import ./payments_screen
import ./queue_screen
import ./reset_screens
import ./sign_in { Welcome }
import ./studio_screen

const config = site.Config {}

// Each person starts on the screen where they do their work.
view Home() at "/" in Shell {
  live studio = await Server.studio.current()

  task go_to_work {
    if @studio.my_role is :bookkeeper { router.replace("/chase") } else { router.replace("/queue") }
  }

  <main></main>
}

// This takes a screen's place if there's no such address, or if a query that the screen awaits is
// refused.
view ErrorPage(error: CallError) at else in Layout {
  // If a session has just ended, the layout is already offering a sign-in.
  if error.kind is :signed_out and not Server.session_ended {
    <Welcome/>
  } else {
    <main class="flow narrow">
      <h1>{error.message}</h1>
      <a href="/">"Back to the studio"</a>
    </main>
  }
}
