// The first screen lists the user's games.
import ../../src/games
import ./layout { Shell }

view HomeScreen() at "/" in Shell {
  live my_games = await Server.games.mine()

  <main class="flow">
    <h1>"Your games"</h1>
    <ul class="list">
      for game in @my_games { <li><h3>{game.question}</h3></li> }
    </ul>
  </main>
}
