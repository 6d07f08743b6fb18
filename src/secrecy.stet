// Proves that a game's board gives no secret away. Each function shows the board, changes a secret,
// and shows it again, and claims that the two are identical. Nothing calls them.
import calls { CallError }
import error { Error }
import server/backend { Now, User }
import server/private_rows { Private }
import ../share/game { Number }
import ../share/stage { Round, Stage }
import ./access { Viewer, has_rung }
import ./board { Board }
import ./names { ShownNames }
import ./state { Look, State }

type Outcome = shown(Board) | refused(CallError) | failed(Error)

fn outcome(user: User, now: Now, db: State, id: Text) -> Outcome {
  :shown(board.show(user, now, db, id) catch refusal {
    return match refusal {
      CallError(reason) => :refused(reason)
      Error(reason) => :failed(reason)
    }
  })
}

// Whether the same chimes have been heard to ring in a game, by this stage.
spec fn sound_alike(first: State, second: State, id: Str, by: Stage) -> Bool {
  every viewer: Viewer {
    every owner_id: Text {
      every round: Round {
        if viewer.game_id == id and viewer.game.stage == by {
          has_rung(first, viewer, owner_id, round) == has_rung(second, viewer, owner_id, round)
        }
      }
    }
  }
}

// Whether both stores show the user each of a game's players in the same way. It's only a step.
pub spec fn show_players_alike(first: State, second: State, user: User, id: Str) -> Bool {
  every viewer: Viewer {
    every names: ShownNames {
      every player_id: Text {
        if viewer.id == user.id
            and viewer.game_id == id
            and first.games.row(id) is some(game)
            and identical(game, viewer.game)
            and board.show_player(first, viewer, names, player_id) returns one
            and board.show_player(second, viewer, names, player_id) returns other {
          identical(one, other)
        }
      }
    }
  }
}

// Anyone else who hasn't looked at a chime, even the quizmaster, learns nothing of its number until
// its round has ended, and then only which side of the answer it's on.
pub fn a_chime_keeps_its_number(
  user: User,
  now: Now,
  edit db: State,
  id: Text,
  owner_id: Text,
  round: Round,
  answer: Number,
  number: Number,
  other_number: Number,
) -> ProofOnly<Bool> fails nothing {
  claim result

  game = db.games.get(id) else return proof_only(true)
  has_looked = db.looks.get((id, user.id)) == Look { owner_id, round }
  if user.id == owner_id or has_looked or game.stage is :revealed { return proof_only(true) }
  rings_alike = (answer >= number) == (answer >= other_number)
  if game.stage.is_past(round) and not rings_alike { return proof_only(true) }

  db.answers.put(id, Private(game.quizmaster_id, answer))
  db.chimes.put((id, owner_id, round), Private(owner_id, number))
  before = outcome(user, now, db, id)
  spec first = db
  db.chimes.put((id, owner_id, round), Private(owner_id, other_number))
  prove sound_alike(first, db, id, game.stage)
  prove show_players_alike(first, db, user, id)
  after = outcome(user, now, db, id)
  proof_only(identical(before, after))
}

// A player learns nothing about the answer but which chimes rang. The quizmaster is told it, but
// the rest of their board depends on it no more than a player's does.
pub fn the_answer_stays_secret(
  user: User,
  now: Now,
  edit db: State,
  id: Text,
  answer: Number,
  other_answer: Number,
) -> ProofOnly<Bool> fails nothing {
  claim result

  game = db.games.get(id) else return proof_only(true)
  if game.stage is :revealed { return proof_only(true) }

  db.answers.put(id, Private(game.quizmaster_id, answer))
  before = outcome(user, now, db, id)
  spec first = db
  db.answers.put(id, Private(game.quizmaster_id, other_answer))
  prove if sound_alike(first, db, id, game.stage) { show_players_alike(first, db, user, id) }
  after = outcome(user, now, db, id)
  spec look_alike = match (before, after) {
    (:shown(one), :shown(other)) if user.id == game.quizmaster_id =>
      identical(Board { ..one, answer: none }, Board { ..other, answer: none })
    else => identical(before, after)
  }

  proof_only(not sound_alike(first, db, id, game.stage) or look_alike)
}

// Others learn only that a guess has been made.
pub fn a_guess_stays_secret(
  user: User,
  now: Now,
  edit db: State,
  id: Text,
  owner_id: Text,
  guess: Number,
  other_guess: Number,
) -> ProofOnly<Bool> fails nothing {
  claim result

  game = db.games.get(id) else return proof_only(true)
  if user.id == owner_id or game.stage is :revealed { return proof_only(true) }

  db.guesses.put((id, owner_id), Private(owner_id, guess))
  before = outcome(user, now, db, id)
  spec first = db
  db.guesses.put((id, owner_id), Private(owner_id, other_guess))
  prove show_players_alike(first, db, user, id)
  after = outcome(user, now, db, id)
  proof_only(identical(before, after))
}
