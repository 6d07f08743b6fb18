// Gathering a game's players, and the invitation that a game's or a match's code leads to.
import server/backend { After, Now, Request, Tx, User }
import server/private_rows
import ../share/codes
import ./access
import ./account
import ./board
import ./board { Board, are_apart }
import ./code_tries
import ./code_tries { TriedCode }
import ./match_state { Match }
import ./names { ShownNames, host_of }
import ./permissions { enforce }
import ./state { Game, State, database }

// Where someone stands who has a code.
pub type Admission = open | inside(id: Text) | closed(reason: Text)

pub type Occasion = a_game(question: Text) | a_match(questions_each: Int)

// A game's host is its quizmaster, and its head count is of the players.
pub data Invitation { occasion: Occasion, host: Text, head_count: Int, admission: Admission }

// `shown_in` is the game on whose screen this will be drawn, as its next question.
export query invitation(
  request: Request,
  user: User,
  code: Text,
  shown_in: Text? = none,
) -> Invitation {
  claim never uses private_rows.read_as

  tried = code_tries.count(user, code)
  database.read(request, db => show_invitation(user, db, tried, shown_in))
}

pub fn show_invitation(user: User, db: State, code: TriedCode, shown_in: Text?) -> Invitation {
  claim if succeeds and result.occasion is :a_game(question) {
    any game_id: Text {
      db.games.row(game_id) is some(saved)
        and saved.code == codes.normalize(code.typed)
        and question == saved.question
        and result.head_count == saved.player_ids.size
    }
  }

  claim if succeeds and result.occasion is :a_match(questions_each) {
    any match_id: Text {
      db.matches.row(match_id) is some(saved)
        and saved.code == codes.normalize(code.typed)
        and questions_each == saved.questions_each
        and result.head_count == saved.member_ids.size
    }
  }

  if access.invited_to_match(db, code) is some((match_id, the_match)) {
    return Invitation {
      occasion: :a_match(the_match.questions_each),
      host: host_of(db, the_match),
      head_count: the_match.member_ids.size,
      admission: match_admission(user, match_id, the_match),
    }
  }

  (id, game) = access.invited_to(db, code)
  Invitation {
    occasion: :a_game(game.question),
    host: name_asker(user, db, game, shown_in),
    head_count: game.player_ids.size,
    admission: admission(user, id, game),
  }
}

fn name_asker(user: User, db: State, game: Game, shown_in: Text?) -> Text {
  last_id = shown_in else return account.name_of(db, game.quizmaster_id)
  viewer = access.invited_from(db, user, last_id, game)
  ShownNames.in_game(db, viewer.game, access.barred_ids(viewer))
    .name_of_anyone(db, game.quizmaster_id)
}

// The two replies that make up a game's screen once it has a next question. Nothing calls this.
pub fn names_the_next_asker(
  user: User,
  now: Now,
  db: State,
  id: Text,
  code: TriedCode,
) -> (Board, Invitation) {
  claim every next_id: Text {
    if succeeds
        and result.1.occasion is :a_game(_)
        and db.games.row(next_id) is some(next)
        and next.code == codes.normalize(code.typed) {
      fits_the_board(db, result.0, next.quizmaster_id, result.1.host)
    }
  }

  (shown, invited) = (board.show(user, now, db, id), show_invitation(user, db, code, id))

  // Both replies start from these same names.
  viewer = access.viewer(db, user, id)
  names = ShownNames.in_game(db, viewer.game, access.barred_ids(viewer))
  if invited.occasion is :a_game(_) {
    (_, asked) = access.invited_to(db, code)
    name = names.name_of_anyone(db, asked.quizmaster_id)
    prove invited.host == name
    prove fits_the_board(db, shown, asked.quizmaster_id, name)
  }

  (shown, invited)
}

// Someone has their name on the board, or if they aren't on it, one that nobody there has.
spec fn fits_the_board(db: State, shown: Board, id: Str, name: Str) -> Bool {
  game = db.games.row(shown.id) else return false
  are_apart(id, name, game.quizmaster_id, shown.quizmaster)
    and (if id == game.quizmaster_id { name == shown.quizmaster })
    and every player in shown.players {
      are_apart(id, name, player.id, player.name) and if id == player.id { name == player.name }
    }
}

fn admission(user: User, id: Str, game: Game) -> Admission {
  if access.is_in(game, user.id) { return :inside(id) }
  if permissions.why_not_join(game, user.id) is some(reason) { :closed(reason) } else { :open }
}

fn match_admission(user: User, id: Str, the_match: Match) -> Admission {
  if the_match.member_ids.has(user.id) { return :inside(id) }
  reason = permissions.why_not_join_match(the_match, user.id) else return :open
  :closed(reason)
}

// Returns the game's id. For someone who is in it already, nothing changes. A transaction can't
// count a try, so that's done first.
export mutation join(user: User, code: Text) -> After<Joining, Text> {
  claim never uses private_rows.read_as
  claim if succeeds { result.value.code.typed == code }

  After(Joining { code: code_tries.count(user, code) })
}

pub data Joining { code: TriedCode }

pub Joining is backend.Change {
  fn save(self, _user: User, edit db: State, edit tx: Tx) -> Text {
    // A code gets its caller into its own game and no other, if that has a place for them.
    claim every game_id: Text {
      if (old db).games.row(game_id) is some(was) and was.code == codes.normalize(@code.typed) {
        succeeds
          == (was.quizmaster_id == tx.user_id
            or was.player_ids.has(tx.user_id)
            or (was.stage is :gathering
              and was.player_ids.size < 10
              and not was.barred_ids.has(tx.user_id)))
      }
    }

    claim if succeeds {
      db.differs_only_in_game(old db, result)
        and db.games.row(result) is some(joined)
        and joined.code == codes.normalize(@code.typed)
        and (joined.quizmaster_id == tx.user_id or joined.player_ids.has(tx.user_id))
    }

    (id, game) = access.invited_to(db, @code)
    if access.is_in(game, tx.user_id) { return id }
    enforce(permissions.why_not_join(game, tx.user_id))
    _ = db.games.update(id, saved => saved.player_ids.push(tx.user_id))
    id
  }
}

// A player leaves by removing themselves. One whom the quizmaster removes is barred, even if they
// have just left. Any other id is ignored, or a quizmaster could save whatever text they liked.
export mutation remove(edit db: State, edit tx: Tx, id: Text, player_id: Text) {
  claim db.differs_only_in_game(old db, id)
  claim succeeds
    == ((old db).games.row(id) is some(was)
      and was.stage is :gathering
      and (was.quizmaster_id == tx.user_id
        or (player_id == tx.user_id and was.player_ids.has(player_id))))
  claim if succeeds and (old db).games.row(id) is some(was) {
    db.games.row(id) is some(left) and every other: Text {
      left.player_ids.has(other) == (was.player_ids.has(other) and other != player_id)
    }
  }

  claim if succeeds and (old db).games.row(id) is some(was) {
    is_put_out = player_id != tx.user_id and has_joined(was, player_id)
    db.games.row(id) is some(left) and every other: Text {
      has_joined(left, other) == has_joined(was, other)
        and left.barred_ids.has(other)
          == (was.barred_ids.has(other) or (other == player_id and is_put_out))
    }
  }

  enforce(permissions.why_not_remove(access.actor(db, tx, id), player_id))
  _ = db.games.update(id, game => game.remove(player_id, player_id != tx.user_id))
}

spec fn has_joined(game: Game, user_id: Str) -> Bool {
  game.player_ids.has(user_id) or game.former_ids.has(user_id)
}

// This seats nobody. They can join again if they like.
export mutation lift_bar(edit db: State, edit tx: Tx, id: Text, person_id: Text) {
  claim db.differs_only_in_game(old db, id)
  claim succeeds
    == ((old db).games.row(id) is some(was)
      and was.stage is :gathering
      and was.quizmaster_id == tx.user_id)
  claim if succeeds and (old db).games.row(id) is some(was) {
    db.games.row(id) is some(game) and game.player_ids == was.player_ids and every other: Text {
      game.barred_ids.has(other) == (was.barred_ids.has(other) and other != person_id)
    }
  }

  enforce(permissions.why_not_lift_bar(access.actor(db, tx, id)))
  _ = db.games.update(id, game => game.barred_ids.retain(other => other != person_id))
}
