// The page. Each screen is a view with an address, in one of the files that's imported here.
import calls { CallError }
import router
import site
import ../../src/moves
import ./hero { Hero }
import ./how_to_play { HowToPlay }
import ./layout { Layout }
import ./account_screen
import ./ask_screen
import ./game_screen
import ./history_screen
import ./home_screen
import ./join_screen
import ./match_screen
import ./open_screen
import ./people_screen
import ./reset_screens
import ./sign_in { SignInForm }
import ./turn_panel { was_cleared }

// No screen sends a wasted chime or a hopeless guess without asking first.
claim before Server.moves.hang(id, _, number) { was_cleared(id, :chime, number) }
claim before Server.moves.guess(id, number) { was_cleared(id, :guess, number) }

// The page's settings, which an ordinary app leaves as they are.
const config = site.Config {}

// This takes a screen's place if there's no such address, or if a query that the screen awaits is
// refused.
view ErrorPage(error: CallError) at else in Layout {
  <main class="flow">
    // If a session has just ended, the layout is already offering a sign-in.
    if error.kind is :signed_out and not Server.session_ended {
      <Welcome/>
    } else {
      <Hero>
        <h1>{error.message}</h1>
        <a class="button primary" href="/">"Go to your games"</a>
      </Hero>
    }
  </main>
}

view Welcome() {
  <div class="welcome">
    <Hero>
      <h1>"Chimes Before the Storm"</h1>
      <p>
        "A number guessing game for friends. Everyone hears whose wind chime rang, but only you know where you hung yours."
      </p>
      if router.segments().first() == "join" {
        <strong>"You're invited to a game. Sign in, or create an account, to see it."</strong>
      }
    </Hero>
    <SignInForm/>
  </div>
  <HowToPlay/>
}
