// Moving a game from one stage to the next.
import server/backend { Tx }
import ../share/stage { Stage }
import ./access
import ./match_state { Match }
import ./permissions { enforce }
import ./state { Game, State }

// The page says whom it showed, since nobody can leave or be removed afterward.
export mutation start(edit db: State, edit tx: Tx, id: Text, player_ids: List<Text>) {
  claim db.differs_only_in_game(old db, id)
  claim succeeds
    == ((old db).games.row(id) is some(game)
      and game.quizmaster_id == tx.user_id
      and game.stage is :gathering
      and game.player_ids == player_ids
      and player_ids.size >= 2)

  // Nobody is shut in or left out without the quizmaster's knowing.
  claim if succeeds {
    db.games.row(id) is some(begun) and begun.stage == :round(1) and begun.player_ids == player_ids
  }

  enforce(permissions.why_not_start(access.actor(db, tx, id), player_ids))
  advance(edit db, tx, id)
}

// Goes on without the players who haven't moved. The page says which turn it showed, so that a
// press that crosses with the last move doesn't end the next turn too.
export mutation end_early(edit db: State, edit tx: Tx, id: Text, turn: Stage) {
  claim db.differs_only_in_game(old db, id)
  claim succeeds
    == ((old db).games.row(id) is some(game)
      and game.stage == turn
      and (any player_id in game.player_ids { has_taken(old db, id, player_id, turn) })
      and (game.quizmaster_id == tx.user_id
        or (game.player_ids.has(tx.user_id)
          and has_taken(old db, id, tx.user_id, turn)
          and (tx.now >= game.stage_began + 24h or waits_for_no_member(old db, id, game)))))
  claim if succeeds { db.games.row(id)?.stage == turn.next() }

  // On its first day, no rival can cost someone their move, unless that person has left.
  claim if succeeds and (old db).games.row(id) is some(game) {
    every player_id in game.player_ids {
      if not has_taken(old db, id, player_id, turn) and not has_left(old db, game, player_id) {
        tx.user_id == game.quizmaster_id or tx.now - game.stage_began >= 24h
      }
    }
  }

  enforce(permissions.why_not_end_turn(db, access.actor(db, tx, id), turn, tx.now))
  advance(edit db, tx, id)
}

spec fn has_taken(db: State, id: Str, player_id: Str, turn: Stage) -> Bool {
  (turn is :round(round) and db.chimes.has((id, player_id, round)))
    or (turn is :guessing and db.guesses.has((id, player_id)))
}

// Whether it's a match's game, and every player who remains has taken this turn.
spec fn waits_for_no_member(db: State, id: Str, game: Game) -> Bool {
  game.match_id is some(match_id)
    and db.matches.has(match_id)
    and every player_id in game.player_ids {
      has_taken(db, id, player_id, game.stage) or has_left(db, game, player_id)
    }
}

spec fn has_left(db: State, game: Game, player_id: Str) -> Bool {
  game.match_id is some(match_id)
    and db.matches.row(match_id) is some(the_match)
    and the_match.dropped_ids.has(player_id)
}

// Guessing never ends in a game that's called off, so its secrets are never revealed.
export mutation call_off(edit db: State, edit tx: Tx, id: Text) {
  claim db.differs_only_in_game(old db, id)
  claim succeeds
    == ((old db).games.row(id) is some(game)
      and game.quizmaster_id == tx.user_id
      and game.stage is not :revealed | :called_off)
  claim if succeeds { db.games.row(id)?.stage == some(:called_off) }

  // In a match it's still their turn, unless they have left it or too few remain.
  claim if succeeds
      and (old db).games.row(id)?.match_id is some(match_id)
      and (old db).matches.row(match_id) is some(was)
      and not was.dropped_ids.has(was.asker_id)
      and was.member_ids.count(other => not was.dropped_ids.has(other)) >= 3 {
    db.matches.row(match_id) == some(Match { ..was, game_id: none })
  }

  enforce(permissions.why_not_call_off(access.actor(db, tx, id)))
  begin(edit db, tx, id, :called_off)
}

pub fn advance_if_all_have_moved(edit db: State, tx: Tx, id: Str) {
  if db.games.get(id) is some(game) and db.all_have_moved(id, game) { advance(edit db, tx, id) }
}

fn advance(edit db: State, tx: Tx, id: Str) {
  next = db.games.get(id)?.stage.next() else panic("only a game that's under way moves on")
  begin(edit db, tx, id, next)
}

fn begin(edit db: State, tx: Tx, id: Str, next: Stage) {
  _ = db.games.update(id, game => {
    game.stage = next
    game.stage_began = tx.now
  })

  if next.is_over() and db.games.get(id)?.match_id is some(match_id) {
    _ = db.matches.update(
      match_id,
      the_match => the_match.finish_game(id, next is :revealed, tx.now),
    )
  }
}
