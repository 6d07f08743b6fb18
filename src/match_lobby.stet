// Opening a match and gathering its members, which goes as it does for a game in lobby.stet.
import calls
import server/backend { After, Tx, User }
import server/private_rows
import ../share/codes
import ../share/game { QuestionsEach }
import ./access
import ./code_tries
import ./code_tries { TriedCode }
import ./match_state { Match }
import ./permissions { enforce }
import ./state { State }

// Returns the new match's id. A transaction can't draw random numbers, so the code is drawn first.
export mutation open(_user: User, questions_each: QuestionsEach) -> After<NewMatch, Text> {
  claim succeeds and result.value.questions_each == questions_each

  After(NewMatch { code: codes.draw(), questions_each })
}

pub data NewMatch { code: Text, questions_each: QuestionsEach }

pub NewMatch is backend.Change {
  fn save(self, _user: User, edit db: State, edit tx: Tx) -> Text {
    claim succeeds == ((old db).count_daily_questions(tx.user_id, tx.now) < 100)
    claim if succeeds {
      not (old db).matches.has(result)
        and db.differs_only_in_match(old db, result)
        and db.matches.row(result) is some(opened)
        and opened.member_ids == [tx.user_id]
        and opened.questions_each == @questions_each
    }

    enforce(permissions.why_not_ask(db, tx.user_id, tx.now))
    id = tx.new_id()
    db.matches.insert(id, Match {
      code: @code,
      opener_id: tx.user_id,
      opened_at: tx.now,
      questions_each: @questions_each,
      member_ids: [tx.user_id],
      turn_began: tx.now,
      asker_id: tx.user_id,
    })

    id
  }
}

// Returns the match's id. For someone who is in it already, nothing changes.
export mutation join(user: User, code: Text) -> After<JoiningMatch, Text> {
  claim never uses private_rows.read_as
  claim if succeeds { result.value.code.typed == code }

  After(JoiningMatch { code: code_tries.count(user, code) })
}

pub data JoiningMatch { code: TriedCode }

pub JoiningMatch is backend.Change {
  fn save(self, _user: User, edit db: State, edit tx: Tx) -> Text {
    claim every match_id: Text {
      if (old db).matches.row(match_id) is some(was) and was.code == codes.normalize(@code.typed) {
        succeeds
          == (was.member_ids.has(tx.user_id)
            or (was.stage is :gathering
              and was.member_ids.size < 11
              and not was.barred_ids.has(tx.user_id)))
      }
    }

    claim if succeeds {
      db.differs_only_in_match(old db, result)
        and db.matches.row(result) is some(joined)
        and joined.code == codes.normalize(@code.typed)
        and joined.member_ids.has(tx.user_id)
    }

    (id, the_match) =
      access.invited_to_match(db, @code) else fail calls.not_found(access.wrong_code)
    if the_match.member_ids.has(tx.user_id) { return id }
    enforce(permissions.why_not_join_match(the_match, tx.user_id))
    _ = db.matches.update(id, saved => saved.member_ids.push(tx.user_id))
    id
  }
}

// A member leaves by removing themselves. One whom the host removes is barred, even if they have
// just left. Any other id is ignored.
export mutation remove(edit db: State, edit tx: Tx, id: Text, person_id: Text) {
  claim db.differs_only_in_match(old db, id)
  claim succeeds
    == ((old db).matches.row(id) is some(was)
      and was.stage is :gathering
      and was.member_ids.has(tx.user_id)
      and (was.host_id() == tx.user_id) == (person_id != tx.user_id))
  claim if succeeds and (old db).matches.row(id) is some(was) {
    is_put_out =
      person_id != tx.user_id and (was.member_ids.has(person_id) or was.former_ids.has(person_id))
    db.matches.row(id) is some(left) and every other: Text {
      left.member_ids.has(other) == (was.member_ids.has(other) and other != person_id)
        and left.barred_ids.has(other)
          == (was.barred_ids.has(other) or (other == person_id and is_put_out))
    }
  }

  enforce(permissions.why_not_remove_member(access.match_actor(db, tx, id), person_id))
  _ = db.matches.update(id, the_match => the_match.remove(person_id, person_id != tx.user_id))
}

export mutation lift_bar(edit db: State, edit tx: Tx, id: Text, person_id: Text) {
  claim db.differs_only_in_match(old db, id)
  claim succeeds == is_gathering_for(old db, id, tx.user_id)
  claim if succeeds and (old db).matches.row(id) is some(was) {
    db.matches.row(id) is some(lifted)
      and lifted.member_ids == was.member_ids
      and every other: Text {
        lifted.barred_ids.has(other) == (was.barred_ids.has(other) and other != person_id)
      }
  }

  enforce(permissions.why_not_manage_gathering(access.match_actor(db, tx, id)))
  _ = db.matches.update(id, the_match => the_match.barred_ids.retain(other => other != person_id))
}

export mutation call_off(edit db: State, edit tx: Tx, id: Text) {
  claim db.differs_only_in_match(old db, id)
  claim succeeds == is_gathering_for(old db, id, tx.user_id)
  claim if succeeds { db.matches.row(id)?.stage == some(:called_off) }

  enforce(permissions.why_not_manage_gathering(access.match_actor(db, tx, id)))
  _ = db.matches.update(id, the_match => the_match.stage = :called_off)
}

// The page says whom it showed, since nobody can join afterward.
export mutation start(edit db: State, edit tx: Tx, id: Text, member_ids: List<Text>) {
  claim db.differs_only_in_match(old db, id)
  claim succeeds
    == (is_gathering_for(old db, id, tx.user_id)
      and (old db).matches.row(id)?.member_ids == some(member_ids)
      and member_ids.size >= 3)
  claim if succeeds {
    db.matches.row(id) is some(begun) and begun.stage is :playing and begun.member_ids == member_ids
  }

  enforce(permissions.why_not_start_match(access.match_actor(db, tx, id), member_ids))
  _ = db.matches.update(id, the_match => the_match.start(tx.now))
}

spec fn is_gathering_for(db: State, id: Text, host_id: Str) -> Bool {
  db.matches.row(id) is some(the_match)
    and the_match.stage is :gathering
    and the_match.host_id() == host_id
}
