// A game as one person sees it.
import server/backend { Now, User }
import ../share/game { Number }
import ../share/stage { Round, Stage, rounds }
import ./access
import ./access { Viewer }
import ./account
import ./permissions
import ./state { State }

pub data Board {
  id: Text,
  code: Text,
  question: Text,
  quizmaster: Text,
  is_quizmaster: Bool,
  answer: Number?,
  stage: Stage,
  players: List<Player>,
  next_code: Text?,
  may_start: Bool,
  may_end_turn: Bool,
  may_call_off: Bool,
}

pub data Player {
  key id: Text,
  name: Text,
  is_me: Bool,
  has_moved: Bool,      // in this turn
  chimes: List<Chime>,  // one for each round
  look: SpentLook?,
  guess: Number?,
  may_remove: Bool,
}

// Everyone sees where a player looked, but not what they saw.
pub data SpentLook { owner: Text, round: Round }

pub type ChimeStatus = not_hung | waiting | rang | silent

pub data Chime { key round: Round, status: ChimeStatus, number: Number?, may_look: Bool }

export query show(user: User, now: Now, db: State, id: Text) -> Board {
  claim if succeeds {
    db.games.row(id) is some(saved)
      and (saved.quizmaster_id == user.id or saved.player_ids.has(user.id))
  }

  viewer = access.viewer(db, user, id)
  game = viewer.game
  Board {
    id,
    code: game.code,
    question: game.question,
    quizmaster: account.name_of(db, game.quizmaster_id),
    is_quizmaster: viewer.is_quizmaster(),
    answer: access.answer(db, viewer),
    stage: game.stage,
    players: game.player_ids.map(player_id => show_player(db, viewer, player_id)),
    next_code: access.next_code(db, viewer),
    may_start: permissions.why_not_start(viewer) is none,
    may_end_turn: permissions.why_not_end_turn(db, viewer, game.stage, now) is none,
    may_call_off: permissions.why_not_call_off(viewer) is none,
  }
}

fn show_player(db: State, viewer: Viewer, id: Str) -> Player {
  Player {
    id,
    name: account.name_of(db, id),
    is_me: id == viewer.id,
    has_moved: db.has_moved(viewer.game_id, id, viewer.game.stage),
    chimes: rounds.map(round => show_chime(db, viewer, id, round)),
    look: db.looks.get((viewer.game_id, id)).map(look => {
      SpentLook { owner: account.name_of(db, look.owner_id), round: look.round }
    }),
    guess: access.guess(db, viewer, id),
    may_remove: permissions.why_not_remove(viewer, id) is none,
  }
}

fn show_chime(db: State, viewer: Viewer, owner_id: Str, round: Round) -> Chime {
  Chime {
    round,
    status: match access.has_rung(db, viewer, owner_id, round) {
      some(true) => :rang
      some(false) => :silent
      none => if db.has_moved(viewer.game_id, owner_id, :round(round)) {
        :waiting
      } else {
        :not_hung
      }
    },
    number: access.chime_number(db, viewer, owner_id, round),
    may_look: permissions.why_not_look(db, viewer, owner_id, round) is none,
  }
}
