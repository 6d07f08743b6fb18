// What's true of every saved game and match, however it got there. A new server starts out valid,
// and rules.stet proves that each change keeps it so. This shares no limit or helper with the
// mutations.
part of state

pub proof fn a_new_server_is_valid() {
  claim State {}.has_valid_games() and State {}.has_valid_matches()
  claim State {}.keeps_games_in_step()
}

spec fn State.has_valid_games(self) -> Bool {
  (every id: Text {
    if @games.row(id) is some(game) {
      is_well_seated(game) and not @is_stuck(id, game) and @answers.has(id)
    }
  }) and @has_no_early_moves()
}

spec fn is_well_seated(game: Game) -> Bool {
  ids = game.player_ids
  ids.size <= 10
    and (ids.size >= 2 or game.stage is :gathering | :called_off)
    and not ids.has(game.quizmaster_id)
    and (every id in game.barred_ids { not ids.has(id) })
    and every id in ids { ids.count(other => other == id) <= 1 }
}

// Whether the game is waiting for a move that nobody is left to make.
spec fn State.is_stuck(self, id: Str, game: Game) -> Bool {
  claim if result and game.player_ids.size > 0 { @has_moved(id, game.player_ids[0], game.stage) }

  match game.stage {
    :round(round) => every player_id in game.player_ids { @chimes.has((id, player_id, round)) }
    :guessing => every player_id in game.player_ids { @guesses.has((id, player_id)) }
    else => false
  }
}

// No move is saved before its turn, so a turn can't be stuck as it begins.
spec fn State.has_no_early_moves(self) -> Bool {
  every id: Text {
    every player_id: Text {
      reached = turns_begun(@games.row(id)?.stage else :gathering)
      (every round: Int {
        if @chimes.has((id, player_id, round)) { 1 <= round <= reached }
      }) and if @guesses.has((id, player_id)) { reached == 4 }
    }
  }
}

// At most this many turns have begun.
spec fn turns_begun(stage: Stage) -> Int {
  match stage {
    :gathering => 0
    :round(round) => round
    :guessing | :revealed | :called_off => 4
  }
}

// ## Matches

spec fn State.has_valid_matches(self) -> Bool {
  every id: Text {
    if @matches.row(id) is some(the_match) { is_valid_match(the_match) }
  }
}

// Each of Match's methods claims to keep this true.
pub spec fn is_valid_match(the_match: Match) -> Bool {
  is_well_filled(the_match) and can_go_on(the_match)
}

spec fn is_well_filled(the_match: Match) -> Bool {
  ids = the_match.member_ids
  ids.size <= 11
    and (every id in ids { ids.count(other => other == id) <= 1 })
    and (every id in the_match.barred_ids { not ids.has(id) })
    and (the_match.stage is not :gathering or the_match.dropped_ids.is_empty())
}

// A match never waits for a question from someone who has left, or has too few to play it.
spec fn can_go_on(the_match: Match) -> Bool {
  if the_match.stage is not :playing { return the_match.game_id is none }

  (ids, dropped_ids) = (the_match.member_ids, the_match.dropped_ids)
  (every id in the_match.later_ids { ids.has(id) and not dropped_ids.has(id) })
    and ids.has(the_match.asker_id)
    and if the_match.game_id is none {
      not dropped_ids.has(the_match.asker_id) and ids.count(id => not dropped_ids.has(id)) >= 3
    }
}

spec fn State.keeps_games_in_step(self) -> Bool {
  (every id: Text {
    if @matches.row(id) is some(the_match) { @has_its_game(id, the_match) }
  })
    and (every id: Text {
      if @games.row(id) is some(game) { @is_in_step(id, game) }
    })
    and @scores_each_turn_once()
}

// A match never waits for a game that's over.
spec fn State.has_its_game(self, id: Text, the_match: Match) -> Bool {
  game_id = the_match.game_id else return true
  @games.row(game_id) is some(game)
    and game.match_id == some(id)
    and game.stage is :round(_) | :guessing
}

// A game that's under way is the one that its match waits for, so a match has no second. Once one
// is revealed, its turn is over.
spec fn State.is_in_step(self, id: Text, game: Game) -> Bool {
  match_id = game.match_id else return true
  the_match = @matches.row(match_id) else return false
  match game.stage {
    :gathering => false
    :round(_) | :guessing => the_match.game_id == some(id) and the_match.turn == game.match_turn
    :revealed => game.match_turn < the_match.turn
    :called_off => true
  }
}

spec fn State.scores_each_turn_once(self) -> Bool {
  every id: Text {
    every other_id: Text {
      if @games.row(id) is some(game)
          and @games.row(other_id) is some(other)
          and game.match_id is not none
          and game.match_id == other.match_id
          and game.match_turn == other.match_turn
          and game.stage is :revealed
          and other.stage is :revealed {
        id == other_id
      }
    }
  }
}
