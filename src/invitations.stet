// The invitation that a game's or a match's code leads to.
import server/backend { User }
import ../share/codes
import ./access
import ./board
import ./code_tries { TriedCode }
import ./match_state { Match }
import ./names { ShownNames, quizmaster_of }
import ./permissions
import ./state { Game, State }

// Where someone stands who has a code.
pub type Admission = open | inside(id: Text) | closed(reason: Text)

pub type Occasion = a_game(question: Text) | a_match(questions_each: Int)

// A game's host is its quizmaster, and its head count is of the players.
pub data Invitation { occasion: Occasion, host: Text, head_count: Int, admission: Admission }

// `shown_in` is the game on whose screen this will be drawn, as its next question. The asker then
// has the name that they have there.
pub fn show(user: User, db: State, code: TriedCode, shown_in: Text?) -> Invitation {
  claim if succeeds and result.occasion is :a_game(question) {
    any game_id: Text {
      db.games.row(game_id) is some(saved)
        and saved.code == codes.normalize(code.typed)
        and question == saved.question
        and result.head_count == saved.player_ids.size
    }
  }

  claim if succeeds and result.occasion is :a_match(questions_each) {
    any match_id: Text {
      db.matches.row(match_id) is some(saved)
        and saved.code == codes.normalize(code.typed)
        and questions_each == saved.questions_each
        and result.head_count == saved.member_ids.size
    }
  }

  if access.invited_to_match(db, code) is some((match_id, the_match)) {
    return Invitation {
      occasion: :a_match(the_match.questions_each),
      host: ShownNames.in_match(db, the_match).name_of(the_match.shown_host_id()),
      head_count: the_match.member_ids.size,
      admission: match_admission(user, match_id, the_match),
    }
  }

  (id, game) = access.invited_to(db, code)
  host = match shown_in {
    none => quizmaster_of(db, game)
    some(last_id) => board.names_for(db, access.invited_from(db, user, last_id, game))
      .including(db, [game.quizmaster_id])
      .name_of(game.quizmaster_id)
  }

  Invitation {
    occasion: :a_game(game.question),
    host,
    head_count: game.player_ids.size,
    admission: admission(user, id, game),
  }
}

fn admission(user: User, id: Str, game: Game) -> Admission {
  if access.is_in(game, user.id) { return :inside(id) }
  if permissions.why_not_join(game, user.id) is some(reason) { :closed(reason) } else { :open }
}

fn match_admission(user: User, id: Str, the_match: Match) -> Admission {
  if the_match.member_ids.has(user.id) { return :inside(id) }
  reason = permissions.why_not_join_match(the_match, user.id) else return :open
  :closed(reason)
}
