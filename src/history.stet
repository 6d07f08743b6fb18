// The games that someone has seen through to the reveal, and how they did.
import fields
import server/backend { User }
import ../share/scoring
import ./access
import ./access { Viewer }
import ./account
import ./state { State }

// `guess` and `place` are none for its quizmaster, and for a player who didn't guess.
pub data PastGame {
  id: Text,
  question: Text,
  quizmaster: Text,
  is_quizmaster: Bool,
  ended_at: Moment,
  answer: Int,
  guess: Int?,
  place: Int?,
}

pub PastGame is fields.Fields

export query mine(user: User, db: State) -> List<PastGame> {
  finished = access.games_of(db, user).filter(viewer => viewer.game.stage is :revealed)
  finished.map(viewer => describe(db, viewer))
}

fn describe(db: State, viewer: Viewer) -> PastGame {
  game = viewer.game
  answer = access.answer(db, viewer) else panic("a finished game shows its answer")
  guess = access.guess(db, viewer, viewer.id)
  guesses = game.player_ids.map(id => access.guess(db, viewer, id)).filter_map(it => it)
  PastGame {
    id: viewer.game_id,
    question: game.question,
    quizmaster: account.name_of(db, game.quizmaster_id),
    is_quizmaster: viewer.is_quizmaster(),
    ended_at: game.stage_began,
    answer,
    guess,
    place: guess.map(it => scoring.place(answer, it, guesses)),
  }
}
