// The rules about saved matches, which rules.stet runs after every change.
part of state

fn matches_stay(before: State, after: State, tx: saved_state.Tx) -> Bool {
  after.matches.all_changes(before.matches, (_, old_match, new_match) => {
    the_match = new_match else return false
    was = old_match
      else return the_match.opener_id == tx.user_id
        and the_match.member_ids == [tx.user_id]
        and the_match.barred_ids.is_empty()
        and the_match.dropped_ids.is_empty()
        and the_match.stage is :gathering

    the_match.code == was.code
      and the_match.opener_id == was.opener_id
      and the_match.opened_at == was.opened_at
      and the_match.questions_each == was.questions_each
  })
}

fn members_choose(before: State, after: State, tx: saved_state.Tx) -> Bool {
  after.matches.all_changes(before.matches, (_, old_match, new_match) => {
    the_match = new_match else return true
    was = old_match else return true
    (ids, barred_ids) = (the_match.member_ids, the_match.barred_ids)
    if was.stage is not :gathering {
      return ids == was.member_ids and barred_ids == was.barred_ids
    }

    may_join = was.member_ids.size < most_members and not was.barred_ids.has(tx.user_id)
    (was.host_id() == tx.user_id or barred_ids == was.barred_ids)
      and ids.all(id => was.member_ids.has(id) or (id == tx.user_id and may_join))
      and was.member_ids.all(id => ids.has(id) or id == tx.user_id or barred_ids.has(id))
  })
}

fn match_stages_follow(before: State, after: State, tx: saved_state.Tx) -> Bool {
  after.matches.all_changes(before.matches, (_, old_match, new_match) => {
    the_match = new_match else return true
    was = old_match else return true
    is_host = was.host_id() == tx.user_id
    match (was.stage, the_match.stage) {
      (:gathering, :playing) => is_host and the_match.member_ids.size >= fewest_members
      (:gathering, :called_off) => is_host
      (:playing, :ended) => the_match.game_id is none
        and (is_host or the_match.later_ids.is_empty() or the_match.has_too_few())
      else => the_match.stage == was.stage
    }
  })
}

fn asked_in_turn(before: State, after: State, tx: saved_state.Tx) -> Bool {
  after.games.all_changes(before.games, (id, old_game, new_game) => {
    if old_game is not none { return true }
    game = new_game else return true
    match_id = game.match_id else return true
    was = before.matches.get(match_id) else return false
    was.stage is :playing
      and was.game_id is none
      and was.asker_id == tx.user_id
      and was.remains(tx.user_id)
      and game.match_turn == was.turn
      and game.code is none
      and game.player_ids
        == was.member_ids.filter(other => other != tx.user_id and not was.dropped_ids.has(other))
      and after.matches.get(match_id)?.game_id == some(id)
  })
}

fn drops_stay(before: State, after: State, tx: saved_state.Tx) -> Bool {
  after.matches.all_changes(before.matches, (_, old_match, new_match) => {
    dropped_ids = new_match?.dropped_ids else return true
    was = old_match else return true
    was.dropped_ids.all(id => dropped_ids.has(id)) and dropped_ids.all(id => {
      was.dropped_ids.has(id)
        or (was.stage is :playing and (id == tx.user_id or was.host_id() == tx.user_id))
    })
  })
}

fn turns_go_round(before: State, after: State, tx: saved_state.Tx) -> Bool {
  after.matches.all_changes(before.matches, (_, old_match, new_match) => {
    the_match = new_match else return true
    was = old_match else return true
    if was.stage is not :playing { return true }
    if the_match.turn == was.turn {
      return the_match.asker_id == was.asker_id and the_match.turn_began == was.turn_began
    }

    may_skip = was.asker_id == tx.user_id
      or was.host_id() == tx.user_id
      or (was.remains(tx.user_id) and was.has_stalled(tx.now))
    is_stranded = the_match.dropped_ids.has(was.asker_id) or the_match.has_too_few()
    is_due = was.game_id is not none or may_skip or is_stranded
    is_due and the_match.turn - 1 == was.turn and the_match.game_id is none
  })
}

fn codes_differ(before: State, after: State) -> Bool {
  games_differ = after.games.all_changes(before.games, (_, _, game) => {
    code = game?.code else return true
    after.matches.count_by(it => it.code, code) == 0
  })

  games_differ and after.matches.all_changes(before.matches, (_, _, the_match) => {
    code = the_match?.code else return true
    after.games.count_by(it => it.code, code) == 0
  })
}
