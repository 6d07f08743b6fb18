// The first screen, where someone starts a game, joins one, or goes back to theirs.
import router
import widgets/relative_time { RelativeTime }
import ../../share/codes
import ../../src/games { ListedGame }
import ../../src/lobby
import ../../src/match_list { ListedMatch }
import ./hero { Hero }
import ./how_to_play { HowToPlay }
import ./layout { Shell }
import ./words

view HomeScreen() at "/" in Shell {
  live my_games = await Server.games.mine()
  live my_matches = await Server.match_list.under_way()

  <main class="flow">
    <Hero>
      <h1>"How strong is the wind?"</h1>
      <p>"Everyone hears whose chime rang. Only you know where you hung yours."</p>
      <div class="row">
        <a class="button primary" href="/ask">"Ask a question"</a>
        <a class="button" href="/open">"Open a match"</a>
      </div>
    </Hero>
    if not @my_matches.is_empty() {
      <header><h2>"Your matches"</h2></header>
      <ul class="games matches">
        for listed in @my_matches { <li><MatchCard listed={listed}/></li> }
      </ul>
    }
    <header>
      <h2>"Your games"</h2>
      <form class="row" on.submit={await find_game(form)}>
        <div>
          <input
            name="code"
            aria-label="Game code"
            placeholder="A friend's code"
            autocapitalize="characters"
            autocomplete="off"
            required
          />
        </div>
        <button>"Find the game"</button>
      </form>
    </header>
    if @my_games.is_empty() {
      <p class="empty">"No games yet. Ask a question, or get a code from a friend."</p>
    } else {
      <ul class="games">
        for game in @my_games { <li><GameCard game={game}/></li> }
      </ul>
    }
    <HowToPlay/>
  </main>
}

// Looking first leaves a mistyped code in its field, where it can be corrected.
fn find_game(code: Text) {
  _ = await Server.lobby.invitation(code)
  router.push("/join/{codes.normalize(code)}")
}

view GameCard(game: ListedGame) {
  <a class="card stack" href="/games/{game.id}">
    <div class="row">
      <span class="badge" class.primary={not game.stage.is_over()}>
        {words.stage_name(game.stage)}
      </span>
      if game.is_my_move { <span class="badge warning">"Your move"</span> }
    </div>
    <h3>{game.question}</h3>
    <small class="muted">
      "Asked by {game.quizmaster}, " <RelativeTime at={game.asked_at} is_past={true}/>
    </small>
  </a>
}

view MatchCard(listed: ListedMatch) {
  <a class="card stack" href="/matches/{listed.id}">
    <div class="row">
      <span class="badge primary">
        if listed.stage is :gathering { "Gathering" } else { "Under way" }
      </span>
      if listed.is_my_turn { <span class="badge warning">"Your turn to ask"</span> }
      if listed.has_left { <span class="badge">"You left"</span> }
    </div>
    <h3>{words.match_name(listed.questions_each)}</h3>
    <small class="muted">
      "Hosted by {listed.host}, opened " <RelativeTime at={listed.opened_at} is_past={true}/>
    </small>
  </a>
}
