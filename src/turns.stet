// Moving a game from one stage to the next.
import server/backend { Tx }
import ./access
import ./permissions { enforce }
import ./state { State }

export mutation start(edit db: State, edit tx: Tx, id: Text) {
  enforce(permissions.why_not_start(access.actor(db, tx, id)))
  advance(edit db, id)
}

pub fn advance_if_all_have_moved(edit db: State, id: Str) {
  if db.games.get(id) is some(game) and db.all_have_moved(id, game) { advance(edit db, id) }
}

fn advance(edit db: State, id: Str) {
  _ = db.games.update(id, game => {
    game.stage = game.stage.next() else panic("a game that's over has no turns")
  })
}
