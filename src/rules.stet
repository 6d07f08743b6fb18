// The rules about saved data. They run after every change, and if one is broken nothing is saved.
// Each `proved require` has `stet prove` show that no mutation can break its rule.
part of state

pub State is saved_state.Stored {
  keeps_members = true
  keeps_jobs = true
  staff_role = Role.staff.rank()  // The lowest rank for an export that takes `Staff`.

  fn rules(before: State, after: State, edit tx: saved_state.Tx) {
    State { names, games, answers } = after

    only_own_name = names.all_changes(before.names, (member_id, _, _) => member_id == tx.user_id)
    tx.guard_rule(
      "only staff can set someone else's name",
      only_own_name or tx.role >= Role.staff.rank(),
    )

    asked_fairly = games.all_changes(before.games, (id, old_game, new_game) => {
      match (old_game, new_game) {
        (none, some(game)) => game.quizmaster_id == tx.user_id and answers.has(id)
        (some(was), some(game)) =>
          game.quizmaster_id == was.quizmaster_id and game.question == was.question
        (_, none) => false
      }
    })

    kept_questions =
      tx.keeps_rule("a question is asked with its answer, and stays as it was asked", asked_fairly)
    proved require kept_questions

    answers_stay = answers.all_old_rows(before.answers, _ => false)
    kept_answers = tx.keeps_rule("nobody can change an answer", answers_stay)
    proved require kept_answers

    seated_fairly = games.all_changes(before.games, (_, old_game, new_game) => {
      game = new_game else return true
      was = old_game else return game.player_ids.is_empty()
      may_change_players(was, game.player_ids, tx.user_id)
    })

    kept_players = tx.keeps_rule("players join and leave by their own choice", seated_fairly)
    proved require kept_players
  }
}

// The quizmaster may also take someone out, but may not play.
fn may_change_players(was: Game, player_ids: [Text], user_id: Str) -> Bool {
  is_quizmaster = user_id == was.quizmaster_id
  player_ids.all(id => was.player_ids.has(id) or (id == user_id and not is_quizmaster))
    and was.player_ids.all(id => player_ids.has(id) or id == user_id or is_quizmaster)
}
