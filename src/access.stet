// Who may see what. Queries and mutations get their rows from these functions, and don't test the
// user themselves.
import calls
import server/backend { Tx, User }
import server/private_rows
import ../share/codes
import ../share/game { Number }
import ./state { Game, State }

// A game, and someone who is in it. Only this module can make one, so a query can't skip the check.
pub type Viewer { pub readonly id: Text, pub readonly game_id: Text, pub readonly game: Game }

pub fn Viewer.is_quizmaster(self) -> Bool { @id == @game.quizmaster_id }

pub fn is_in(game: Game, user_id: Str) -> Bool {
  game.quizmaster_id == user_id or game.player_ids.has(user_id)
}

// The caller of a query.
pub fn viewer(db: State, user: User, game_id: Str) -> Viewer { enter(db, user.id, game_id) }

// The caller of a mutation.
pub fn actor(db: State, tx: Tx, game_id: Str) -> Viewer { enter(db, tx.user_id, game_id) }

// A stranger can't tell whether the game exists.
fn enter(db: State, user_id: Str, game_id: Str) -> Viewer {
  if db.games.get(game_id) is some(game) and is_in(game, user_id) {
    return Viewer { id: user_id, game_id, game }
  }

  fail calls.not_found("You aren't in this game.")
}

// A code is an invitation to whoever has it. Returns the game with its id.
pub fn invited_to(db: State, code: Str) -> (Text, Game) {
  db.games.find(it => it.code, codes.normalize(code))
    else fail calls.not_found("No game has that code. Check it with your quizmaster.")
}

// The user's games, newest first.
pub fn games_of(db: State, user: User) -> List<Viewer> {
  db.games.all_with_key(it => it.member, user.id).reversed().map(row => {
    Viewer { id: user.id, game_id: row.key(), game: row.value() }
  })
}

// ## Secrets
// Each of these gives none if the viewer may not see the number.

pub fn answer(db: State, viewer: Viewer) -> Number? {
  claim (result is not none)
    == (db.answers.has(viewer.game_id) and viewer.id == viewer.game.quizmaster_id)

  if not viewer.is_quizmaster() { return none }
  sealed = try db.answers.get(viewer.game_id)
  sealed.read(private_rows.read_as(sealed.owner))
}
