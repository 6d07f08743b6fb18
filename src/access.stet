// Who may see what. Queries and mutations get their rows from these functions, and don't test the
// user themselves.
import server/backend { User }
import ./state { Game, State }

// A game, and someone who is in it. Only this module can make one, so a query can't skip the check.
pub type Viewer { pub readonly id: Text, pub readonly game_id: Text, pub readonly game: Game }

// The user's games, newest first.
pub fn games_of(db: State, user: User) -> List<Viewer> {
  db.games.all_with_key(it => it.member, user.id).reversed().map(row => {
    Viewer { id: user.id, game_id: row.key(), game: row.value() }
  })
}
