// A game as one person sees it.
import server/backend { User }
import ../share/game { Number }
import ./access
import ./access { Viewer }
import ./account
import ./permissions
import ./state { State }

pub data Board {
  id: Text,
  code: Text,
  question: Text,
  quizmaster: Text,
  is_quizmaster: Bool,
  answer: Number?,
  players: List<Player>,
}

pub data Player { key id: Text, name: Text, is_me: Bool, may_remove: Bool }

export query show(user: User, db: State, id: Text) -> Board {
  viewer = access.viewer(db, user, id)
  game = viewer.game
  Board {
    id,
    code: game.code,
    question: game.question,
    quizmaster: account.name_of(db, game.quizmaster_id),
    is_quizmaster: viewer.is_quizmaster(),
    answer: access.answer(db, viewer),
    players: game.player_ids.map(player_id => show_player(db, viewer, player_id)),
  }
}

fn show_player(db: State, viewer: Viewer, id: Str) -> Player {
  Player {
    id,
    name: account.name_of(db, id),
    is_me: id == viewer.id,
    may_remove: permissions.why_not_remove(viewer, id) is none,
  }
}
