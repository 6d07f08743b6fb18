// When a round ends, a gust crosses the porch and rings its chimes one after another.
import icons { Icon }
import ../../share/stage { rounds }
import ../../src/board { Board, Player }
import ./sounds
import ./words

pub helper latest_gust(board: Board) {
  // This is 0 until the first round ends.
  pub live round = rounds.count(it => board.stage.is_past(it))
  pub live names = board.players.filter(player => rang_in(player, @round)).map(it => it.name)
  pub live is_blowing = blow.running
  pub var ringing_seat: Int? = none

  // A round that ended before the screen was opened isn't played unasked.
  var last_played = @round

  task play_new_round {
    restart on @round

    if @round > @last_played { blow() }
    @last_played = @round
  }

  pub action blow() {
    restart if running

    @ringing_seat = none
    rings = board.players.map(player => rang_in(player, @round))
    sounds.whoosh()
    await sleep(1s)
    for seat, does_ring in rings {
      if not does_ring { continue }
      @ringing_seat = seat
      sounds.ring(seat)
      await sleep(1s)
    }

    @ringing_seat = none
    await sleep(1s)
  }
}

fn rang_in(player: Player, round: Int) -> Bool {
  player.chimes.any(chime => chime.round == round and chime.status is :rang)
}

pub view GustReport(gust: latest_gust) {
  <div class="report">
    <p role="status">
      if gust.round == 0 {
        "The air is still."
      } else {
        "Round {gust.round}: the wind rang for {words.list(gust.names)}."
      }
    </p>
    if gust.round > 0 {
      <button class="small ghost" on.click={gust.blow()}>
        <Icon name={icons.wind}/>"Hear it again"
      </button>
    }
  </div>
  if gust.is_blowing {
    <svg class="streaks" viewBox="0 0 400 200" preserveAspectRatio="none" aria-hidden="true">
      for i in 0..5 {
        <path
          d="M0 {45 + i * 28}q50-16 100 0t100 0 100 0 100 0"
          style.animation-delay="{i * 370 % 900}ms"
        />
      }
    </svg>
  }
}
