// The games that someone has seen through to the reveal, and how they did.
import fields
import server/backend { User }
import ../share/game { Number }
import ../share/scoring
import ./access
import ./access { Viewer, inside }
import ./names
import ./state { Game, State }

// `guess` and `place` are none for its quizmaster, and for a player who didn't guess.
pub data PastGame {
  id: Text,
  question: Text,
  quizmaster: Text,
  is_quizmaster: Bool,
  ended_at: Moment,
  answer: Int,
  guess: Int?,
  place: Int?,
}

pub PastGame is fields.Fields

export query mine(user: User, db: State) -> List<PastGame> {
  // It has just the user's finished games, so it holds nothing that's still secret.
  claim succeeds and every past in result { tells_how_it_ended(db, past, user.id) }
  claim succeeds and every id: Text {
    if db.games.row(id) is some(game) and has_finished(game, user.id) {
      any past in result { past.id == id }
    }
  }

  finished = access.games_of(db, user).filter(viewer => viewer.game.stage is :revealed)
  finished.map(viewer => describe(db, viewer))
}

fn describe(db: State, viewer: Viewer) -> PastGame {
  proved require db.games.row(viewer.game_id) is some(saved) and identical(saved, viewer.game)
  proved require has_finished(viewer.game, viewer.id)
  claim result.id == viewer.game_id and tells_how_it_ended(db, result, viewer.id)

  game = viewer.game
  answer = access.answer(db, viewer) else panic("a finished game shows its answer")
  guess = access.guess(db, viewer, viewer.id)
  guesses = game.player_ids.map(id => access.guess(db, viewer, id)).filter_map(it => it)
  PastGame {
    id: viewer.game_id,
    question: game.question,
    quizmaster: names.quizmaster_of(db, game),
    is_quizmaster: viewer.is_quizmaster(),
    ended_at: game.stage_began,
    answer,
    guess,
    place: guess.map(it => scoring.place(answer, it, guesses)),
  }
}

spec fn has_finished(game: Game, user_id: Str) -> Bool {
  game.stage is :revealed and (game.quizmaster_id == user_id or game.player_ids.has(user_id))
}

spec fn tells_how_it_ended(db: State, past: PastGame, user_id: Str) -> Bool {
  game = db.games.row(past.id) else return false
  answer = inside(db.answers.row(past.id)) else return false
  has_finished(game, user_id)
    and past.question == game.question
    and (game.match_id is not none
      or past.quizmaster == names.unnumbered_name(db, game.quizmaster_id))
    and past.is_quizmaster == (game.quizmaster_id == user_id)
    and past.ended_at == game.stage_began
    and past.answer == answer
    and match inside(db.guesses.row((past.id, user_id))) {
      none => past.guess is none and past.place is none
      some(guess) => past.guess == some(Int(guess))
        and past.place is some(place)
        and (place == 1) == is_closest(db, past.id, game, answer, guess)
    }
}

spec fn is_closest(db: State, id: Str, game: Game, answer: Number, guess: Number) -> Bool {
  every player_id in game.player_ids {
    if inside(db.guesses.row((id, player_id))) is some(other) {
      scoring.miss(answer, guess) <= scoring.miss(answer, other)
    }
  }
}
