// What a player does in a game.
import server/backend { Tx }
import server/private_rows { Private }
import ../share/game { Number }
import ../share/stage { Round, Stage }
import ./access
import ./permissions { enforce }
import ./state { Look, State }
import ./turns

// The page says which round it showed, so that a chime that arrives late isn't hung in the next.
export mutation hang(edit db: State, edit tx: Tx, id: Text, round: Round, number: Number) {
  claim db.differs_only_in_game(old db, id)

  // The rules would all hold if every chime were refused, or hung at some other number.
  claim succeeds
    == ((old db).games.row(id) is some(game)
      and game.stage == :round(round)
      and game.player_ids.has(tx.user_id)
      and not (old db).chimes.has((id, tx.user_id, round)))
  claim if succeeds {
    db.chimes.row((id, tx.user_id, round)) == some(Private(tx.user_id, number))
  }

  // The rules share `all_have_moved` with the code, so they wouldn't notice if it ended a turn
  // early.
  claim if succeeds and db.games.row(id) is some(game) {
    was_last = every player_id in game.player_ids { db.chimes.has((id, player_id, round)) }
    if was_last {
      Stage.round(round).next() == some(game.stage)
    } else {
      game.stage == :round(round)
    }
  }

  enforce(permissions.why_not_hang(db, access.actor(db, tx, id), round))
  db.chimes.insert((id, tx.user_id, round), Private(tx.user_id, number))
  turns.advance_if_all_have_moved(edit db, tx, id)
}

// The board then shows that chime's number to the caller.
export mutation look(edit db: State, edit tx: Tx, id: Text, owner_id: Text, round: Round) {
  claim db.differs_only_in_game(old db, id)
  claim succeeds
    == ((old db).games.row(id) is some(game)
      and game.stage is :round(_) | :guessing
      and game.player_ids.has(tx.user_id)
      and not (old db).looks.has((id, tx.user_id))
      and owner_id != tx.user_id
      and (old db).chimes.has((id, owner_id, round)))
  claim if succeeds {
    db.looks.row((id, tx.user_id)) == some(Look { owner_id, round })
  }

  // It never costs the caller the look that they have in another game.
  claim db.looks.differs_only_at(old db.looks, (id, tx.user_id))

  enforce(permissions.why_not_look(db, access.actor(db, tx, id), owner_id, round))
  db.looks.insert((id, tx.user_id), Look { owner_id, round })
}

export mutation guess(edit db: State, edit tx: Tx, id: Text, number: Number) {
  claim db.differs_only_in_game(old db, id)
  claim succeeds
    == ((old db).games.row(id) is some(game)
      and game.stage is :guessing
      and game.player_ids.has(tx.user_id)
      and not (old db).guesses.has((id, tx.user_id)))
  claim if succeeds {
    db.guesses.row((id, tx.user_id)) == some(Private(tx.user_id, number))
  }

  claim if succeeds and db.games.row(id) is some(game) {
    was_last = every player_id in game.player_ids { db.guesses.has((id, player_id)) }
    if was_last { game.stage is :revealed } else { game.stage is :guessing }
  }

  enforce(permissions.why_not_guess(db, access.actor(db, tx, id)))
  db.guesses.insert((id, tx.user_id), Private(tx.user_id, number))
  turns.advance_if_all_have_moved(edit db, tx, id)
}
