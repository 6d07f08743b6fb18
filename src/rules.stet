// The rules about saved data. They run after every change, and if one is broken nothing is saved.
// Each `proved require` has `stet prove` show that no mutation can break its rule.
part of state

pub State is saved_state.Stored {
  keeps_members = true
  keeps_jobs = true
  staff_role = Role.staff.rank()  // The lowest rank for an export that takes `Staff`.

  fn rules(before: State, after: State, edit tx: saved_state.Tx) {
    // A new table won't compile until it's listed here, which is the time to give it a rule.
    State { names, answers, games: _, chimes: _, looks: _, guesses: _, matches: _ } = after

    only_own_name = names.all_changes(before.names, (member_id, _, _) => member_id == tx.user_id)
    tx.guard_rule(
      "only staff can set someone else's name",
      only_own_name or tx.role >= Role.staff.rank(),
    )

    kept_questions = tx.keeps_rule(
      "a question is asked with its answer, and stays as it was asked",
      questions_stay(before, after, tx),
    )
    proved require kept_questions

    kept_pace = tx.keeps_rule(
      "an account asks at most 100 questions in any 24 hours",
      asking_is_limited(before, after, tx),
    )
    proved require kept_pace

    answers_stay = answers.all_old_rows(before.answers, _ => false)
    kept_answers = tx.keeps_rule("nobody can change an answer", answers_stay)
    proved require kept_answers

    kept_players = tx.keeps_rule(
      "players join and leave before the start, and only the quizmaster removes another",
      players_choose(before, after, tx),
    )
    proved require kept_players

    kept_bars = tx.keeps_rule(
      "whoever the quizmaster removes is barred and has no seat, until the quizmaster lifts that",
      bars_hold(before, after, tx),
    )
    proved require kept_bars

    kept_seats = tx.keeps_rule(
      "a game has at most ten players, each in one seat, and starts with at least two",
      seats_fit(before, after),
    )
    proved require kept_seats

    kept_stages = tx.keeps_rule(
      "a game moves on one stage at a time, when it's due",
      stages_follow(before, after, tx),
    )
    proved require kept_stages

    kept_chimes = tx.keeps_rule(
      "a player hangs one chime in each round, and it stays there",
      chimes_stay(before, after, tx),
    )
    proved require kept_chimes

    kept_looks = tx.keeps_rule(
      "a player looks once, at a chime that a rival has hung",
      looks_stay(before, after, tx),
    )
    proved require kept_looks

    kept_guesses = tx.keeps_rule(
      "a player makes one final guess, after the third round",
      guesses_stay(before, after, tx),
    )
    proved require kept_guesses

    kept_turns = tx.keeps_rule("a turn ends with its last move", turns_end(before, after))
    proved require kept_turns

    kept_matches = tx.keeps_rule(
      "a match begins with just its host, and stays as it was opened",
      matches_stay(before, after, tx),
    )
    proved require kept_matches

    kept_members = tx.keeps_rule(
      "members join a match by themselves and before the start, and only its host removes or bars",
      members_choose(before, after, tx),
    )
    proved require kept_members

    kept_match_stages = tx.keeps_rule(
      "a match is started or called off by its host, ends between games, and never goes back",
      match_stages_follow(before, after, tx),
    )
    proved require kept_match_stages

    kept_match_games = tx.keeps_rule(
      "a match's game is asked in turn, and seats just the other members who remain",
      asked_in_turn(before, after, tx),
    )
    proved require kept_match_games

    kept_drops = tx.keeps_rule(
      "a member drops out for good, by their own choice or the host's",
      drops_stay(before, after, tx),
    )
    proved require kept_drops

    kept_match_turns = tx.keeps_rule(
      "turns to ask end one at a time, with their game or by someone who may skip them",
      turns_go_round(before, after, tx),
    )
    proved require kept_match_turns

    // Each table's index refuses a code that it has already. By chance, the other could have it.
    tx.guard_rule(
      "no game has the same code as a match",
      codes_differ(before, after),
      message: "That didn't work. Try again.",
    )

    // This leaves out the tests that break a rule on purpose.
    if not tx.skips_proof {
      proved require if before.has_valid_games() and before.has_valid_matches() {
        after.has_valid_games()
      }

      proved require if before.has_valid_matches() { after.has_valid_matches() }
      proved require if before.keeps_games_in_step() { after.keeps_games_in_step() }
    }
  }
}

fn questions_stay(before: State, after: State, tx: saved_state.Tx) -> Bool {
  after.games.all_changes(before.games, (id, old_game, new_game) => {
    game = new_game else return false
    was = old_game else return game.quizmaster_id == tx.user_id and after.answers.has(id)
    game.quizmaster_id == was.quizmaster_id
      and game.question == was.question
      and game.asked_at == was.asked_at
      and game.code == was.code
      and game.follows == was.follows
      and game.match_id == was.match_id
      and game.match_turn == was.match_turn
  })
}

fn asking_is_limited(before: State, after: State, tx: saved_state.Tx) -> Bool {
  has_room = before.count_daily_questions(tx.user_id, tx.now) < most_daily_questions
  after.games.all_changes(before.games, (_, old_game, new_game) => {
    old_game is not none or (has_room and new_game?.asked_at == some(tx.now))
  })
    and after.matches.all_changes(before.matches, (_, old_match, new_match) => {
      old_match is not none or (has_room and new_match?.opened_at == some(tx.now))
    })
}

fn players_choose(before: State, after: State, tx: saved_state.Tx) -> Bool {
  after.games.all_changes(before.games, (_, old_game, new_game) => {
    players = new_game?.player_ids else return true
    was = old_game else return players.is_empty() or new_game?.match_id is not none
    if was.stage is not :gathering { return players == was.player_ids }

    is_quizmaster = tx.user_id == was.quizmaster_id
    players.all(id => was.player_ids.has(id) or (id == tx.user_id and not is_quizmaster))
      and was.player_ids.all(id => players.has(id) or id == tx.user_id or is_quizmaster)
  })
}

fn bars_hold(before: State, after: State, tx: saved_state.Tx) -> Bool {
  after.games.all_changes(before.games, (_, old_game, new_game) => {
    game = new_game else return true
    was = old_game else return game.barred_ids.is_empty()
    may_bar = tx.user_id == was.quizmaster_id and was.stage is :gathering
    (may_bar or game.barred_ids == was.barred_ids)
      and was.player_ids.all(id => {
        game.player_ids.has(id) or id == tx.user_id or game.barred_ids.has(id)
      })
      and (game.keeps_barred_out() or not was.keeps_barred_out())
  })
}

fn Game.keeps_barred_out(self) -> Bool { @barred_ids.all(id => not @player_ids.has(id)) }

// A proof starts from any rows at all, so this asks that players who did fit still do. A new game
// has none, or else its match's.
fn seats_fit(before: State, after: State) -> Bool {
  after.games.all_changes(before.games, (_, old_game, new_game) => {
    game = new_game else return true
    was = old_game else return true
    is_starting = was.stage is :gathering and game.stage is :round(_)
    if is_starting and game.player_ids.size < fewest_players { return false }
    all_fit(game.player_ids) or not all_fit(was.player_ids)
  })
}

fn all_fit(player_ids: [Text]) -> Bool {
  player_ids.size <= most_players
    and player_ids.all(id => player_ids.count(other => other == id) <= 1)
}

fn stages_follow(before: State, after: State, tx: saved_state.Tx) -> Bool {
  after.games.all_changes(before.games, (id, old_game, new_game) => {
    game = new_game else return true
    was = old_game
      else return game.stage == if game.match_id is none { :gathering } else { :round(1) }
    if game.stage == was.stage { return game.stage_began == was.stage_began }

    is_quizmaster = tx.user_id == was.quizmaster_id
    if game.stage is :called_off { return is_quizmaster and not was.stage.is_over() }

    may_go_on = before.has_moved(id, tx.user_id, was.stage)
      and (was.has_stalled(tx.now) or before.waits_only_for_leavers(id, was))
    is_due = is_quizmaster or may_go_on or after.all_have_moved(id, was)
    is_due and was.stage.next() == game.stage and game.stage_began == tx.now
  })
}

fn chimes_stay(before: State, after: State, tx: saved_state.Tx) -> Bool {
  after.chimes.all_changes(before.chimes, ((game_id, player_id, round), old_chime, _) => {
    old_chime is none
      and player_id == tx.user_id
      and stage_for(before, game_id, player_id) is some(:round(current))
      and current == round
  })
}

fn looks_stay(before: State, after: State, tx: saved_state.Tx) -> Bool {
  after.looks.all_changes(before.looks, ((game_id, player_id), old_look, new_look) => {
    old_look is none
      and player_id == tx.user_id
      and stage_for(before, game_id, player_id) is some(:round(_) | :guessing)
      and new_look is some(look)
      and look.owner_id != player_id
      and before.chimes.has((game_id, look.owner_id, look.round))
  })
}

fn guesses_stay(before: State, after: State, tx: saved_state.Tx) -> Bool {
  after.guesses.all_changes(before.guesses, ((game_id, player_id), old_guess, _) => {
    old_guess is none
      and player_id == tx.user_id
      and stage_for(before, game_id, player_id) is some(:guessing)
  })
}

fn turns_end(before: State, after: State) -> Bool {
  after.chimes.all_changes(before.chimes, ((id, _, _), _, _) => ends_if_done(before, after, id))
    and after.guesses.all_changes(
      before.guesses,
      ((id, _), _, _) => ends_if_done(before, after, id),
    )
}

fn ends_if_done(before: State, after: State, id: Str) -> Bool {
  was = before.games.get(id) else return true
  not after.all_have_moved(id, was) or after.games.get(id)?.stage == was.stage.next()
}

// A game's stage, or none if that person isn't one of its players.
fn stage_for(db: State, game_id: Str, player_id: Str) -> Stage? {
  game = try db.games.get(game_id)
  if game.player_ids.has(player_id) { game.stage } else { none }
}
