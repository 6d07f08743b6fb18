// Proves that a game's screen names whoever asks its next question as its board does. Nothing calls
// this.
import server/backend { Now, User }
import ../share/codes
import ./access
import ./board
import ./board { Board, are_apart }
import ./code_tries { TriedCode }
import ./invitations
import ./invitations { Invitation }
import ./state { State }

// The two replies that make up that screen.
pub fn names_the_next_asker(
  user: User,
  now: Now,
  db: State,
  id: Text,
  code: TriedCode,
) -> (Board, Invitation) {
  claim every next_id: Text {
    if succeeds
        and result.1.occasion is :a_game(_)
        and db.games.row(next_id) is some(next)
        and next.code == codes.normalize(code.typed) {
      fits_the_board(db, result.0, next.quizmaster_id, result.1.host)
    }
  }

  (shown, invited) = (board.show(user, now, db, id), invitations.show(user, db, code, id))

  // Both replies start from these same names.
  names = board.names_for(db, access.viewer(db, user, id))
  if invited.occasion is :a_game(_) {
    (_, asked) = access.invited_to(db, code)
    with_asker = (copy names).including(db, [asked.quizmaster_id])
    name = with_asker.name_of(asked.quizmaster_id)
    prove invited.host == name

    // The board shows those names, and including the asker changes none of them.
    prove db.games.row(id) is some(game) and shown.quizmaster == names.name_of(game.quizmaster_id)
    prove every player in shown.players { player.name == names.name_of(player.id) }
    prove db.games.row(id) is some(game)
      and shown.quizmaster == with_asker.name_of(game.quizmaster_id)
    prove every player in shown.players { player.name == with_asker.name_of(player.id) }
    prove fits_the_board(db, shown, asked.quizmaster_id, name)
  }

  (shown, invited)
}

// Someone has their name on the board, or if they aren't on it, one that nobody there has.
spec fn fits_the_board(db: State, shown: Board, id: Str, name: Str) -> Bool {
  game = db.games.row(shown.id) else return false
  are_apart(id, name, game.quizmaster_id, shown.quizmaster)
    and (if id == game.quizmaster_id { name == shown.quizmaster })
    and every player in shown.players {
      are_apart(id, name, player.id, player.name) and if id == player.id { name == player.name }
    }
}
