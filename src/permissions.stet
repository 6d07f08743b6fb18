// Who may do what. Each function returns why someone may not act, or none if they may. The board
// asks these too, so the page offers only what the server would allow.
import calls
import ../share/game { most_players }
import ./access { Viewer }
import ./state { Game }

pub fn enforce(refusal: Str?) {
  if refusal is some(reason) { fail calls.forbidden(reason) }
}

pub fn why_not_join(game: Game) -> Str? {
  if game.player_ids.size >= most_players { return "This game is full." }
  none
}

pub fn why_not_remove(viewer: Viewer, player_id: Str) -> Str? {
  if player_id != viewer.id and not viewer.is_quizmaster() {
    return "Only the quizmaster can remove another player."
  }

  none
}
