// The porch, where each player's wind chime hangs from a beam.
import icons { Icon }
import widgets/dialog
import ../../share/stage { Round, Stage }
import ../../src/board { Board, Player }
import ../../src/moves
import ./chime_tag { ChimeTag }
import ./gathering { RemoveButton }
import ./gusts { GustReport, latest_gust }
import ./own_mark { OwnMark }
import ./sounds
import ./wind_chime { WindChime }

// The sky darkens as the storm comes nearer.
table weather(stage: Stage) -> Str {
  :round(2) => "clouding"
  :round(3) => "looming"
  :guessing => "storm"
  else      => "clear"
}

// The seat of the first player who has a Look button.
pub fn first_to_look_at(board: Board) -> Int? {
  board.players.find_where(player => player.chimes.any(chime => chime.may_look))
}

// On a phone the porch is off the screen. The focus goes to the player and not to a button, so that
// a second press of Enter does nothing.
pub fn show_look_buttons() {
  Window.focus("look-here")
  Window.scroll_to("look-here")
}

pub view Porch(board: Board) {
  live gust = latest_gust(board)
  live look_seat = first_to_look_at(board)

  <section class="porch sky dark" data-weather={weather(board.stage)} aria-label="The porch">
    <GustReport gust={@gust}/>
    if board.players.is_empty() {
      <p class="nobody">"The porch is empty. Each friend who joins gets a chime here."</p>
    }
    <ul class="players" tabindex="-1">
      for seat, player in board.players {
        <li class="player seat-{seat}" id={if @look_seat == seat { "look-here" }} tabindex="-1">
          <button class="plain" aria-label="Hear {player.name}'s note" on.click={sounds.ring(seat)}>
            <WindChime is_ringing={@gust.ringing_seat == seat}/>
          </button>
          <h3 class.me={player.is_me}>
            {player.name}
            if player.is_me { <OwnMark/> }
          </h3>
          if board.stage is not :gathering {
            <ol class="tags">
              for chime in player.chimes {
                <ChimeTag
                  chime={chime}
                  owner={player.name}
                  on.look={await look(board.id, player, chime.round)}
                />
              }
            </ol>
          }
          if player.may_remove {
            <RemoveButton
              class="ghost"
              group={:a_game(board.id)}
              person_id={player.id}
              name={player.name}
              is_me={player.is_me}
            />
          }
        </li>
      }
    </ul>
    <Looks players={board.players}/>
  </section>
}

fn look(game_id: Text, owner: Player, round: Round) {
  question = "Look at {owner.name}'s chime {round}?"
  detail = "You only get one look. Everyone will know where you looked, but not what you saw."
  if await dialog.confirm(question, detail: detail, accept: "Spend my look") {
    await Server.moves.look(game_id, owner.id, round)
  }
}

pub view Looks(players: [Player]) {
  <ul class="looks" aria-live="polite">
    for player in players {
      look = player.look else continue
      <li><Icon name={icons.eye}/>"{player.name} looked at {look.owner}'s chime {look.round}."</li>
    }
  </ul>
}
