// Gathering a game's players.
import server/backend { Tx, User }
import ./access
import ./account
import ./permissions { enforce }
import ./state { Game, State }

// Where someone stands who has a game's code.
pub type Admission = open | inside(game_id: Text) | closed(reason: Text)

pub data Invitation { question: Text, quizmaster: Text, player_count: Int, admission: Admission }

export query invitation(user: User, db: State, code: Text) -> Invitation {
  (id, game) = access.invited_to(db, code)
  Invitation {
    question: game.question,
    quizmaster: account.name_of(db, game.quizmaster_id),
    player_count: game.player_ids.size,
    admission: admission(user, id, game),
  }
}

fn admission(user: User, id: Str, game: Game) -> Admission {
  if access.is_in(game, user.id) { return :inside(id) }
  if permissions.why_not_join(game) is some(reason) { :closed(reason) } else { :open }
}

// Returns the game's id. For someone who is in it already, nothing changes.
export mutation join(edit db: State, edit tx: Tx, code: Text) -> Text {
  (id, game) = access.invited_to(db, code)
  if access.is_in(game, tx.user_id) { return id }
  enforce(permissions.why_not_join(game))
  _ = db.games.update(id, saved => saved.player_ids.push(tx.user_id))
  id
}

// A player leaves by removing themselves.
export mutation remove(edit db: State, edit tx: Tx, id: Text, player_id: Text) {
  enforce(permissions.why_not_remove(access.actor(db, tx, id), player_id))
  _ = db.games.update(id, game => game.player_ids.retain(other => other != player_id))
}
