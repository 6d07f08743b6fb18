// Asking a question, which makes a game, and listing someone's games.
import server/backend { After, Tx, User }
import server/private_rows { Private }
import ../share/codes
import ../share/game { Number, Question }
import ../share/stage { Stage }
import ./access
import ./access { Viewer }
import ./board
import ./names
import ./permissions { enforce }
import ./state { Game, State }

pub data ListedGame {
  key id: Text,
  question: Text,
  quizmaster: Text,
  asked_at: Moment,
  stage: Stage,
  is_my_move: Bool,
}

const most_ended_games = 3

// Every game of the user's that's under way, and then the last few to end.
export query mine(user: User, db: State) -> List<ListedGame> {
  all_games = access.games_of(db, user)
  under_way = all_games.filter(viewer => not viewer.game.stage.is_over())
  ended = all_games.filter(viewer => viewer.game.stage.is_over())
  var latest = ended.sorted_by(viewer => viewer.game.stage_began).reversed()
  latest.truncate(most_ended_games)
  (under_way + latest).map(viewer => describe(db, viewer))
}

// Nothing calls this. As a claim on `mine`, it would keep no_leaks.stet from seeing that code.
pub fn lists_own_games(user: User, db: State) -> ProofOnly<Bool> fails nothing {
  claim result

  own = access.games_of(db, user)
  listed = mine(user, db) catch _ { return proof_only(false) }
  spec has_no_others = every game in listed {
    any viewer in own { viewer.game_id == game.id }
  }

  spec has_all_under_way = every viewer in own {
    viewer.game.stage is :revealed | :called_off or any game in listed { game.id == viewer.game_id }
  }

  proof_only(has_no_others and has_all_under_way)
}

fn describe(db: State, viewer: Viewer) -> ListedGame {
  (id, game) = (viewer.game_id, viewer.game)
  ListedGame {
    id,
    question: game.question,
    quizmaster: names.quizmaster_of(db, game),
    asked_at: game.asked_at,
    stage: game.stage,
    is_my_move: viewer.is_player()
      and game.stage.is_turn()
      and not db.has_moved(id, viewer.id, game.stage),
  }
}

// Returns the new game's id. A transaction can't draw random numbers, so the code is drawn first.
export mutation ask(
  _user: User,
  follows: Text?,
  question: Question,
  answer: Number,
) -> After<NewGame, Text> {
  // What was sent reaches `save` as it is, and `save` claims the rest.
  claim succeeds
    and result.value.answer == answer
    and result.value.question == question
    and result.value.follows == follows

  After(NewGame { code: codes.draw(), follows, question, answer })
}

pub data NewGame { code: Text, follows: Text?, question: Question, answer: Number }

pub NewGame is backend.Change {
  fn save(self, _user: User, edit db: State, edit tx: Tx) -> Text {
    claim succeeds
      == ((old db).count_daily_questions(tx.user_id, tx.now) < 100
        and (@follows is none or (@follows is some(last) and may_follow(old db, last, tx.user_id))))
    claim if succeeds {
      not (old db).games.has(result)
        and db.differs_only_in_game(old db, result)
        and db.answers.row(result) == some(Private(tx.user_id, @answer))
        and db.games.row(result) is some(asked)
        and asked.quizmaster_id == tx.user_id
        and asked.question == @question
        and match @follows {
          none => asked.follows is none
          some(last_id) => asked.follows == some(board.leads_on_from(old db, last_id))
        }
    }

    var follows: Text? = none
    if @follows is some(last_id) {
      asker = access.actor(db, tx, last_id)
      enforce(permissions.why_not_ask_next(db, asker))
      follows = asker.followed_id()
    }

    enforce(permissions.why_not_ask(db, tx.user_id, tx.now))
    id = tx.new_id()
    game = Game {
      code: @code,
      quizmaster_id: tx.user_id,
      question: @question,
      asked_at: tx.now,
      stage_began: tx.now,
      follows,
    }

    db.games.insert(id, game)
    db.answers.insert(id, Private(tx.user_id, @answer))
    id
  }
}

// Anyone in a game that's over may ask its next question, unless one stands already. A match's game
// has none.
spec fn may_follow(db: State, last_id: Text, user_id: Str) -> Bool {
  db.games.row(last_id) is some(last)
    and last.stage is :revealed | :called_off
    and last.match_id is none
    and (last.quizmaster_id == user_id or last.player_ids.has(user_id))
    and every id: Text {
      if db.games.row(id) is some(next) and next.follows == some(board.leads_on_from(db, last_id)) {
        next.stage is :called_off
      }
    }
}
