// Asking a question, which makes a game, and listing someone's games.
import server/backend { Tx, User }
import server/private_rows { Private }
import ../share/game { Number, Question }
import ./access
import ./account
import ./state { Game, State }

pub data ListedGame { key id: Text, question: Text, quizmaster: Text }

export query mine(user: User, db: State) -> List<ListedGame> {
  access.games_of(db, user).map(viewer => ListedGame {
    id: viewer.game_id,
    question: viewer.game.question,
    quizmaster: account.name_of(db, viewer.game.quizmaster_id),
  })
}

// Returns the new game's id.
export mutation ask(edit db: State, edit tx: Tx, question: Question, answer: Number) -> Text {
  id = tx.new_id()
  db.games.insert(id, Game { quizmaster_id: tx.user_id, question, asked_at: tx.now })
  db.answers.insert(id, Private(tx.user_id, answer))
  id
}
