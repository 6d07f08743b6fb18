// A game as one person sees it.
import server/backend { Now, User }
import ../share/game { Number }
import ../share/stage { Round, Stage, rounds }
import ./access
import ./access { Viewer, inside }
import ./direction { without_controls }
import ./names { ShownNames }
import ./permissions
import ./state { State }

pub data Board {
  id: Text,
  code: Text,  // empty in a match, where a game never gathers
  match_id: Text?,
  question: Text,
  quizmaster: Text,
  is_quizmaster: Bool,
  answer: Number?,
  stage: Stage,
  players: List<Player>,
  barred: List<BarredPerson>,
  next_code: Text?,
  may_start: Bool,
  may_end_turn: Bool,
  may_call_off: Bool,
}

pub data Player {
  key id: Text,
  name: Text,
  is_me: Bool,
  has_moved: Bool,      // in this turn
  chimes: List<Chime>,  // one for each round
  look: SpentLook?,
  guess: Number?,
  may_remove: Bool,
}

pub data BarredPerson { key id: Text, name: Text }

// Everyone sees where a player looked, but not what they saw.
pub data SpentLook { owner: Text, round: Round }

pub type ChimeStatus = not_hung | waiting | rang | silent

pub data Chime { key round: Round, status: ChimeStatus, number: Number?, may_look: Bool }

export query show(user: User, now: Now, db: State, id: Text) -> Board {
  claim succeeds
    == (db.games.row(id) is some(saved)
      and (saved.quizmaster_id == user.id or saved.player_ids.has(user.id)))
  claim if succeeds { result.id == id and shows_the_game(db, result) }
  claim if succeeds {
    every player in result.players { player.is_me == (player.id == user.id) }
  }

  claim if succeeds { rings_truly(db, result) }
  claim if succeeds { shows_the_answer(db, result, user.id) }
  claim if succeeds { shows_the_numbers(db, result, user.id) }
  claim if succeeds { shows_the_guesses(db, result, user.id) }
  claim if succeeds { shows_the_next_code(db, result) }
  claim if succeeds { shows_the_bars(db, result, user.id) }
  claim if succeeds { tells_people_apart(db, result) }
  claim if succeeds { names_each_look(db, result) }

  viewer = access.viewer(db, user, id)
  game = viewer.game
  barred_ids = access.barred_ids(viewer)
  names = names_for(db, viewer)
  Board {
    id,
    code: game.code else "",
    match_id: game.match_id,
    question: game.question,
    quizmaster: names.name_of(game.quizmaster_id),
    is_quizmaster: viewer.is_quizmaster(),
    answer: access.answer(db, viewer),
    stage: game.stage,
    players: game.player_ids.map(player_id => show_player(db, viewer, names, player_id)),
    barred: barred_ids.map(person_id => BarredPerson {
      id: person_id,
      name: names.name_of(person_id),
    }),
    next_code: access.next_code(db, viewer),
    may_start: permissions.why_not_start(viewer, game.player_ids) is none,
    may_end_turn: permissions.why_not_end_turn(db, viewer, game.stage, now) is none,
    may_call_off: permissions.why_not_call_off(viewer) is none,
  }
}

// The names on this viewer's board.
pub fn names_for(db: State, viewer: Viewer) -> ShownNames {
  ShownNames.in_game(db, viewer.game).including(db, access.barred_ids(viewer))
}

pub fn show_player(db: State, viewer: Viewer, names: ShownNames, id: Str) -> Player {
  Player {
    id,
    name: names.name_of(id),
    is_me: id == viewer.id,
    has_moved: db.has_moved(viewer.game_id, id, viewer.game.stage),
    chimes: rounds.map(round => show_chime(db, viewer, id, round)),
    look: db.looks.get((viewer.game_id, id)).map(look => {
      SpentLook { owner: names.name_of(look.owner_id), round: look.round }
    }),
    guess: access.guess(db, viewer, id),
    may_remove: permissions.why_not_remove(viewer, id) is none,
  }
}

fn show_chime(db: State, viewer: Viewer, owner_id: Str, round: Round) -> Chime {
  Chime {
    round,
    status: match access.has_rung(db, viewer, owner_id, round) {
      some(true) => :rang
      some(false) => :silent
      none => if db.has_moved(viewer.game_id, owner_id, :round(round)) {
        :waiting
      } else {
        :not_hung
      }
    },
    number: access.chime_number(db, viewer, owner_id, round),
    may_look: permissions.why_not_look(db, viewer, owner_id, round) is none,
  }
}

// ## What a board has to show
// secrecy.stet proves that the rest of it gives nothing away.

// It has every player, each with three chimes, so the rules below leave none out.
spec fn shows_the_game(db: State, board: Board) -> Bool {
  db.games.row(board.id) is some(game)
    and board.code == (game.code else "")
    and board.match_id == game.match_id
    and board.question == game.question
    and board.stage == game.stage
    and board.players.map(player => player.id) == game.player_ids
    and every player in board.players { player.chimes.map(chime => chime.round) == [1, 2, 3] }
}

// Once its round has ended, a chime rings exactly when the answer is at least its number.
spec fn rings_truly(db: State, board: Board) -> Bool {
  answer = inside(db.answers.row(board.id)) else return true  // The rules give every game one.
  every player in board.players {
    every chime in player.chimes {
      match inside(db.chimes.row((board.id, player.id, chime.round))) {
        none => chime.status is :not_hung
        some(_) if not board.stage.is_past(chime.round) => chime.status is :waiting
        some(number) if answer >= number => chime.status is :rang
        some(_) => chime.status is :silent
      }
    }
  }
}

spec fn shows_the_answer(db: State, board: Board, user_id: Str) -> Bool {
  is_quizmaster = db.games.row(board.id) is some(game) and game.quizmaster_id == user_id
  may_see = is_quizmaster or board.stage is :revealed
  board.answer == if may_see { inside(db.answers.row(board.id)) } else { none }
}

spec fn shows_the_numbers(db: State, board: Board, user_id: Str) -> Bool {
  every player in board.players {
    every chime in player.chimes {
      has_looked = db.looks.row((board.id, user_id)) is some(look)
        and look.owner_id == player.id
        and look.round == chime.round
      may_see = user_id == player.id or has_looked or board.stage is :revealed
      number = inside(db.chimes.row((board.id, player.id, chime.round)))
      chime.number == if may_see { number } else { none }
    }
  }
}

spec fn shows_the_guesses(db: State, board: Board, user_id: Str) -> Bool {
  every player in board.players {
    may_see = user_id == player.id or board.stage is :revealed
    player.guess == if may_see { inside(db.guesses.row((board.id, player.id))) } else { none }
  }
}

spec fn shows_the_bars(db: State, board: Board, user_id: Str) -> Bool {
  game = db.games.row(board.id) else return false
  if game.quizmaster_id != user_id or game.stage is not :gathering {
    return board.barred.is_empty()
  }

  board.barred.map(person => person.id) == game.barred_ids
}

// No two people are shown under the same name, whatever their accounts are called.
spec fn tells_people_apart(db: State, board: Board) -> Bool {
  game = db.games.row(board.id) else return false
  (every one in board.players {
    are_apart(one.id, one.name, game.quizmaster_id, board.quizmaster)
      and (every other in board.players { are_apart(one.id, one.name, other.id, other.name) })
      and (every other in board.barred { are_apart(one.id, one.name, other.id, other.name) })
  })
    and every one in board.barred {
      are_apart(one.id, one.name, game.quizmaster_id, board.quizmaster)
        and every other in board.barred { are_apart(one.id, one.name, other.id, other.name) }
    }
}

pub spec fn are_apart(id: Str, name: Str, other_id: Str, other_name: Str) -> Bool {
  (one, other) = (without_controls(name), without_controls(other_name))
  id == other_id or one.trim().lower_ascii() != other.trim().lower_ascii()
}

// A look calls a chime's owner what the rest of the board does.
spec fn names_each_look(db: State, board: Board) -> Bool {
  every player in board.players {
    every owner in board.players {
      if db.looks.row((board.id, player.id)) is some(look) and look.owner_id == owner.id {
        player.look is some(shown) and shown.owner == owner.name
      }
    }
  }
}

// A code lets its holder in, so the only other one on a board is that of its next question.
spec fn shows_the_next_code(db: State, board: Board) -> Bool {
  every code: Text {
    (board.next_code == some(code)) == (any id: Text {
      db.games.row(id) is some(next)
        and next.code == code
        and next.follows == some(leads_on_from(db, board.id))
        and next.stage is not :called_off
    })
  }
}

// A next question follows the game that it's asked from, or replaces that if it was a next question
// itself and was called off.
pub spec fn leads_on_from(db: State, id: Text) -> Text {
  game = db.games.row(id) else return id
  match (game.stage, game.follows) {
    (:called_off, some(earlier_id)) => earlier_id
    else => id
  }
}
