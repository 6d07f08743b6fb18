// Taking turns to ask in a match. The page says which turn it showed, so that a press that comes
// late, or twice, never costs another.
import server/backend { Tx }
import server/private_rows { Private }
import ../share/game { Number, Question }
import ./access
import ./permissions { enforce }
import ./state { Game, State }

// Starts a game with the other members, and returns its id.
export mutation ask(
  edit db: State,
  edit tx: Tx,
  id: Text,
  turn: Int,
  question: Question,
  answer: Number,
) -> Text {
  claim succeeds
    == (is_between_games(old db, id, turn, tx.user_id)
      and (old db).matches.row(id)?.asker_id == some(tx.user_id)
      and (old db).count_daily_questions(tx.user_id, tx.now) < 100)
  claim if succeeds {
    not (old db).games.has(result)
      and db.differs_only_in_game(old db, result)
      and db.answers.row(result) == some(Private(tx.user_id, answer))
      and db.games.row(result) is some(asked)
      and asked.match_id == some(id)
      and asked.question == question
  }

  asker = access.match_actor(db, tx, id)
  enforce(permissions.why_not_ask_in_match(asker, turn))
  enforce(permissions.why_not_ask(db, tx.user_id, tx.now))
  game_id = tx.new_id()
  db.games.insert(game_id, Game {
    code: none,
    quizmaster_id: tx.user_id,
    question,
    asked_at: tx.now,
    player_ids: asker.the_match.player_ids(),
    stage: :round(1),
    stage_began: tx.now,
    match_id: id,
    match_turn: turn,
  })

  db.answers.insert(game_id, Private(tx.user_id, answer))
  _ = db.matches.update(id, the_match => the_match.game_id = game_id)
  game_id
}

// Passes one's own turn, or skips someone else's.
export mutation skip(edit db: State, edit tx: Tx, id: Text, turn: Int) {
  claim db.differs_only_in_match(old db, id)
  claim succeeds
    == (is_between_games(old db, id, turn, tx.user_id)
      and (old db).matches.row(id) is some(was)
      and (was.asker_id == tx.user_id
        or was.host_id() == tx.user_id
        or tx.now >= was.turn_began + 24h))

  // So the same press is refused the second time.
  claim if succeeds { db.matches.row(id)?.turn == some(turn + 1) }

  enforce(permissions.why_not_skip(access.match_actor(db, tx, id), turn, tx.now))
  _ = db.matches.update(id, the_match => the_match.move_on(tx.now))
}

// A member drops out by dropping themselves.
export mutation drop(edit db: State, edit tx: Tx, id: Text, person_id: Text) {
  claim db.differs_only_in_match(old db, id)
  claim succeeds
    == ((old db).matches.row(id) is some(was)
      and was.stage is :playing
      and was.member_ids.has(person_id)
      and not was.dropped_ids.has(person_id)
      and (person_id == tx.user_id or was.host_id() == tx.user_id))
  claim if succeeds and (old db).matches.row(id) is some(was) {
    db.matches.row(id)?.dropped_ids == some(was.dropped_ids + [person_id])
  }

  enforce(permissions.why_not_drop(access.match_actor(db, tx, id), person_id))
  _ = db.matches.update(id, the_match => the_match.drop(person_id, tx.now))
}

export mutation end(edit db: State, edit tx: Tx, id: Text) {
  claim db.differs_only_in_match(old db, id)
  claim succeeds
    == ((old db).matches.row(id) is some(was)
      and was.stage is :playing
      and was.game_id is none
      and was.host_id() == tx.user_id)
  claim if succeeds { db.matches.row(id)?.stage == some(:ended) }

  enforce(permissions.why_not_end_match(access.match_actor(db, tx, id)))
  _ = db.matches.update(id, the_match => the_match.end(tx.now))
}

// Whether that turn has yet to be used, in a match where this person remains.
spec fn is_between_games(db: State, id: Text, turn: Int, user_id: Str) -> Bool {
  db.matches.row(id) is some(the_match)
    and the_match.stage is :playing
    and the_match.turn == turn
    and the_match.game_id is none
    and the_match.member_ids.has(user_id)
    and not the_match.dropped_ids.has(user_id)
}
