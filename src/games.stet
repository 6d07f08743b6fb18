// Asking a question, which makes a game, and listing someone's games.
import server/backend { After, Tx, User }
import server/private_rows { Private }
import ../share/codes
import ../share/game { Number, Question }
import ./access
import ./account
import ./permissions { enforce }
import ./state { Game, State }

pub data ListedGame { key id: Text, question: Text, quizmaster: Text, asked_at: Moment }

export query mine(user: User, db: State) -> List<ListedGame> {
  access.games_of(db, user).map(viewer => ListedGame {
    id: viewer.game_id,
    question: viewer.game.question,
    quizmaster: account.name_of(db, viewer.game.quizmaster_id),
    asked_at: viewer.game.asked_at,
  })
}

// Returns the new game's id. A transaction can't draw random numbers, so the code is drawn first.
export mutation ask(
  _user: User,
  follows: Text?,
  question: Question,
  answer: Number,
) -> After<NewGame, Text> {
  After(NewGame { code: draw_code(), follows, question, answer })
}

fn draw_code() -> Text {
  var code = ""
  for _ in 0..codes.length {
    code.push_char(Char(codes.letters[Random.below(codes.letters.size)]))
  }

  code
}

data NewGame { code: Text, follows: Text?, question: Question, answer: Number }

NewGame is backend.Change {
  fn save(self, _user: User, edit db: State, edit tx: Tx) -> Text {
    if @follows is some(last_id) {
      enforce(permissions.why_not_ask_next(db, access.actor(db, tx, last_id)))
    }

    id = tx.new_id()
    game = Game {
      code: @code,
      quizmaster_id: tx.user_id,
      question: @question,
      asked_at: tx.now,
      stage_began: tx.now,
      follows: @follows,
    }

    db.games.insert(id, game)
    db.answers.insert(id, Private(tx.user_id, @answer))
    id
  }
}
