// Where a match stands, with the one press that takes its reader on.
import ../../src/scoreboard { Scoreboard, ShownTurn }
import ./standings

// `children` are any other buttons.
pub view NextStep(shown: Scoreboard, children: view()) {
  <aside class="card row next-step" aria-label="What's next in the match" tabindex="-1">
    <div class="news" role="status">
      if shown.turn is some(turn) {
        <strong>{describe(turn)}</strong>
        if turn.next_asker is some(name) { <p class="muted">"Next to ask: {name}"</p> }
      } else if shown.stage is :ended {
        <strong>"The match is over."</strong>
        <p>{standings.verdict(shown)}</p>
      } else {
        <strong>"You've left this match."</strong>
      }
    </div>
    <div class="row">
      if shown.turn?.game_id is some(game_id) {
        <a class="button primary" href="/games/{game_id}">"Go to the game"</a>
      } else if shown.turn?.may_ask == true {
        <a class="button primary" href="/matches/{shown.id}/ask">"Ask your question"</a>
      }
      children()
    </div>
  </aside>
}

fn describe(turn: ShownTurn) -> Text {
  match (turn.game_id, turn.is_mine) {
    (none, true) => "It's your turn to ask."
    (none, false) => "It's {turn.asker}'s turn to ask."
    (some(_), true) => "Your game is under way."
    (some(_), false) => "{turn.asker}'s game is under way."
  }
}
