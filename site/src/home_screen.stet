// The first screen, where someone starts a game, joins one, or goes back to theirs.
import router
import widgets/relative_time { RelativeTime }
import ../../share/codes
import ../../src/games { ListedGame }
import ../../src/lobby
import ./hero { Hero }
import ./how_to_play { HowToPlay }
import ./layout { Shell }
import ./words

view HomeScreen() at "/" in Shell {
  live my_games = await Server.games.mine()

  <main class="flow">
    <Hero>
      <h1>"How strong is the wind?"</h1>
      <p>"Everyone hears whose chime rang. Only you know where you hung yours."</p>
      <div class="row">
        <a class="button primary" href="/ask">"Ask a question"</a>
        <a class="button" href="/open">"Open a match"</a>
      </div>
    </Hero>
    <header>
      <h2>"Your games"</h2>
      <form class="row" on.submit={await find_game(form)}>
        <div>
          <input
            name="code"
            aria-label="Game code"
            placeholder="A friend's code"
            autocapitalize="characters"
            autocomplete="off"
            required
          />
        </div>
        <button>"Find the game"</button>
      </form>
    </header>
    if @my_games.is_empty() {
      <p class="empty">"No games yet. Ask a question, or get a code from a friend."</p>
    } else {
      <ul class="games">
        for game in @my_games { <li><GameCard game={game}/></li> }
      </ul>
    }
    <HowToPlay/>
  </main>
}

// Looking first leaves a mistyped code in its field, where it can be corrected.
fn find_game(code: Text) {
  _ = await Server.lobby.invitation(code)
  router.push("/join/{codes.normalize(code)}")
}

view GameCard(game: ListedGame) {
  <a class="card stack" href="/games/{game.id}">
    <div class="row">
      <span class="badge" class.primary={not game.stage.is_over()}>
        {words.stage_name(game.stage)}
      </span>
      if game.is_my_move { <span class="badge warning">"Your move"</span> }
    </div>
    <h3>{game.question}</h3>
    <small class="muted">
      "Asked by {game.quizmaster}, " <RelativeTime at={game.asked_at} is_past={true}/>
    </small>
  </a>
}
