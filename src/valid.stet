// What's true of every saved game, however it got there. A new server starts out valid, and
// rules.stet proves that each change keeps it so. This shares no limit or helper with the
// mutations.
part of state

pub proof fn a_new_server_is_valid() { claim State {}.is_valid() }

spec fn State.is_valid(self) -> Bool {
  (every id: Text {
    if @games.row(id) is some(game) {
      is_well_seated(game) and not @is_stuck(id, game) and @answers.has(id)
    }
  }) and @has_no_early_moves()
}

spec fn is_well_seated(game: Game) -> Bool {
  ids = game.player_ids
  ids.size <= 10
    and (ids.size >= 2 or game.stage is :gathering | :called_off)
    and not ids.has(game.quizmaster_id)
    and (every id in game.barred_ids { not ids.has(id) })
    and every id in ids { ids.count(other => other == id) <= 1 }
}

// Whether the game is waiting for a move that nobody is left to make.
spec fn State.is_stuck(self, id: Str, game: Game) -> Bool {
  match game.stage {
    :round(round) => every player_id in game.player_ids { @chimes.has((id, player_id, round)) }
    :guessing => every player_id in game.player_ids { @guesses.has((id, player_id)) }
    else => false
  }
}

// No move is saved before its turn, so a turn can't be stuck as it begins.
spec fn State.has_no_early_moves(self) -> Bool {
  every id: Text {
    every player_id: Text {
      reached = turns_begun(@games.row(id)?.stage else :gathering)
      (every round: Int {
        if @chimes.has((id, player_id, round)) { 1 <= round <= reached }
      }) and if @guesses.has((id, player_id)) { reached == 4 }
    }
  }
}

// At most this many turns have begun.
spec fn turns_begun(stage: Stage) -> Int {
  match stage {
    :gathering => 0
    :round(round) => round
    :guessing | :revealed | :called_off => 4
  }
}
