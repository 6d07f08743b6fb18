// Moving a game from one stage to the next.
import server/backend { Tx }
import ../share/stage { Stage }
import ./access
import ./permissions { enforce }
import ./state { State }

export mutation start(edit db: State, edit tx: Tx, id: Text) {
  enforce(permissions.why_not_start(access.actor(db, tx, id)))
  advance(edit db, tx, id)
}

// Goes on without the players who haven't moved. The page says which turn it showed, so that a
// press that crosses with the last move doesn't end the next turn too.
export mutation end_early(edit db: State, edit tx: Tx, id: Text, turn: Stage) {
  enforce(permissions.why_not_end_turn(db, access.actor(db, tx, id), turn, tx.now))
  advance(edit db, tx, id)
}

// Guessing never ends in a game that's called off, so its secrets are never revealed.
export mutation call_off(edit db: State, edit tx: Tx, id: Text) {
  enforce(permissions.why_not_call_off(access.actor(db, tx, id)))
  begin(edit db, tx, id, :called_off)
}

pub fn advance_if_all_have_moved(edit db: State, tx: Tx, id: Str) {
  if db.games.get(id) is some(game) and db.all_have_moved(id, game) { advance(edit db, tx, id) }
}

fn advance(edit db: State, tx: Tx, id: Str) {
  next = db.games.get(id)?.stage.next() else panic("only a game that's under way moves on")
  begin(edit db, tx, id, next)
}

fn begin(edit db: State, tx: Tx, id: Str, next: Stage) {
  _ = db.games.update(id, game => {
    game.stage = next
    game.stage_began = tx.now
  })
}
