// Gathering a game's players.
import server/backend { After, Request, Tx, User }
import server/private_rows
import ../share/codes
import ./access
import ./code_tries
import ./code_tries { TriedCode }
import ./invitations
import ./invitations { Invitation }
import ./permissions { enforce }
import ./state { Game, State, database }

// This serves a match's code too. It's in this file because a call's address comes from its file.
export query invitation(
  request: Request,
  user: User,
  code: Text,
  shown_in: Text? = none,
) -> Invitation {
  claim never uses private_rows.read_as

  tried = code_tries.count(user, code)
  database.read(request, db => invitations.show(user, db, tried, shown_in))
}

// Returns the game's id. For someone who is in it already, nothing changes. A transaction can't
// count a try, so that's done first.
export mutation join(user: User, code: Text) -> After<Joining, Text> {
  claim never uses private_rows.read_as
  claim if succeeds { result.value.code.typed == code }

  After(Joining { code: code_tries.count(user, code) })
}

pub data Joining { code: TriedCode }

pub Joining is backend.Change {
  fn save(self, _user: User, edit db: State, edit tx: Tx) -> Text {
    // A code gets its caller into its own game and no other, if that has a place for them.
    claim every game_id: Text {
      if (old db).games.row(game_id) is some(was) and was.code == codes.normalize(@code.typed) {
        succeeds
          == (was.quizmaster_id == tx.user_id
            or was.player_ids.has(tx.user_id)
            or (was.stage is :gathering
              and was.player_ids.size < 10
              and not was.barred_ids.has(tx.user_id)))
      }
    }

    claim if succeeds {
      db.differs_only_in_game(old db, result)
        and db.games.row(result) is some(joined)
        and joined.code == codes.normalize(@code.typed)
        and (joined.quizmaster_id == tx.user_id or joined.player_ids.has(tx.user_id))
    }

    (id, game) = access.invited_to(db, @code)
    if access.is_in(game, tx.user_id) { return id }
    enforce(permissions.why_not_join(game, tx.user_id))
    _ = db.games.update(id, saved => saved.player_ids.push(tx.user_id))
    id
  }
}

// A player leaves by removing themselves. One whom the quizmaster removes is barred, even if they
// have just left. Any other id is ignored, or a quizmaster could save whatever text they liked.
export mutation remove(edit db: State, edit tx: Tx, id: Text, player_id: Text) {
  claim db.differs_only_in_game(old db, id)
  claim succeeds
    == ((old db).games.row(id) is some(was)
      and was.stage is :gathering
      and (was.quizmaster_id == tx.user_id
        or (player_id == tx.user_id and was.player_ids.has(player_id))))
  claim if succeeds and (old db).games.row(id) is some(was) {
    db.games.row(id) is some(left) and every other: Text {
      left.player_ids.has(other) == (was.player_ids.has(other) and other != player_id)
    }
  }

  claim if succeeds and (old db).games.row(id) is some(was) {
    is_put_out = player_id != tx.user_id and has_joined(was, player_id)
    db.games.row(id) is some(left) and every other: Text {
      has_joined(left, other) == has_joined(was, other)
        and left.barred_ids.has(other)
          == (was.barred_ids.has(other) or (other == player_id and is_put_out))
    }
  }

  enforce(permissions.why_not_remove(access.actor(db, tx, id), player_id))
  _ = db.games.update(id, game => game.remove(player_id, player_id != tx.user_id))
}

spec fn has_joined(game: Game, user_id: Str) -> Bool {
  game.player_ids.has(user_id) or game.former_ids.has(user_id)
}

// This seats nobody. They can join again if they like.
export mutation lift_bar(edit db: State, edit tx: Tx, id: Text, person_id: Text) {
  claim db.differs_only_in_game(old db, id)
  claim succeeds
    == ((old db).games.row(id) is some(was)
      and was.stage is :gathering
      and was.quizmaster_id == tx.user_id)
  claim if succeeds and (old db).games.row(id) is some(was) {
    db.games.row(id) is some(game) and game.player_ids == was.player_ids and every other: Text {
      game.barred_ids.has(other) == (was.barred_ids.has(other) and other != person_id)
    }
  }

  enforce(permissions.why_not_lift_bar(access.actor(db, tx, id)))
  _ = db.games.update(id, game => game.barred_ids.retain(other => other != person_id))
}
