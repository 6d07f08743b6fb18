// The chart of a finished game. Each chime hangs at the height of its number, and the wind rises
// to the answer, so the chimes that it reaches are the ones that rang.
import ../../share/game { Number }
import ../../src/board { Player }
import ./porch { Looks }
import ./scale { Scale }

pub view Chart(players: [Player], wind: Number) {
  var is_zoomed = false
  live scale = Scale(wind, players.flat_map(numbers_of), @is_zoomed)

  <section>
    <header>
      <h2>"Every chime"</h2>
      <div class="segmented" role="group" aria-label="Scale">
        <button aria-pressed={not @is_zoomed} on.click={@is_zoomed = false}>"To scale"</button>
        <button aria-pressed={@is_zoomed} on.click={@is_zoomed = true}>
          "Zoom in on the wind"
        </button>
      </div>
    </header>
    <div class="chart sky dark">
      <div class="lanes">
        for seat, player in players { <Lane seat={seat} player={player} scale={@scale}/> }
      </div>
      <ul class="legend">
        <li><span class="wind-sample"></span>"The wind, {wind.with_commas()}"</li>
        <li class="rang"><span class="dot"></span>"Rang"</li>
        <li class="silent"><span class="dot"></span>"Silent"</li>
        <li class="guess"><span class="dot"></span>"Final guess"</li>
      </ul>
      <Looks players={players}/>
    </div>
  </section>
}

fn numbers_of(player: Player) -> List<Number> {
  var numbers = player.chimes.filter_map(chime => chime.number)
  if player.guess is some(guess) { numbers.push(guess) }
  numbers
}

view Lane(seat: Int, player: Player, scale: Scale) {
  live longest_label = (numbers_of(player).max() else 0).with_commas()

  <div
    class="lane seat-{seat}"
    style.--label-width="{@longest_label.size}ch"
    role="group"
    aria-label="{player.name}'s chimes"
  >
    <div class="plot">
      <div class="wind" style.--height="{scale.height(scale.wind)}"></div>
      for chime in player.chimes {
        number = chime.number else continue
        outcome = if chime.status is :rang { "rang" } else { "was silent" }
        <div
          class="mark {chime.status.name}"
          role="img"
          aria-label="Chime {chime.round} {outcome} at {number.with_commas()}"
          style.--column="{chime.round}"
          style.--height="{scale.height(number)}"
        >
          <span class="dot">"{chime.round}"</span>
          <b>{number.with_commas()}</b>
        </div>
      }
      if player.guess is some(guess) {
        <div
          class="mark guess"
          class.over={guess > scale.wind}
          role="img"
          aria-label="Guessed {guess.with_commas()}"
          style.--height="{scale.height(guess)}"
        >
          <span class="dot"></span>
          <b>{guess.with_commas()}</b>
        </div>
      }
    </div>
    <h3>{player.name}</h3>
  </div>
}
