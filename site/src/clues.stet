// What a player can work out about the wind, from the chimes whose numbers they know.
import ../../share/game { Number, largest_number }
import ../../share/stage { Round }
import ../../src/board { Board }

pub data Clue { owner: Text, is_mine: Bool, round: Round, number: Number, has_rung: Bool }

// Both ends are included.
pub data Bounds { low: Int = 0, high: Int = largest_number }

pub fn on_board(board: Board) -> List<Clue> {
  // Each chime that has been heard and shows its number is a clue, and nothing else is.
  claim every clue: Clue {
    result.has(clue) == (any player in board.players {
      any chime in player.chimes {
        clue.owner == player.name
          and clue.is_mine == player.is_me
          and clue.round == chime.round
          and chime.number == some(clue.number)
          and if clue.has_rung { chime.status is :rang } else { chime.status is :silent }
      }
    })
  }

  board.players.flat_map(player => player.chimes.filter_map(chime => {
    if chime.status is not :rang | :silent { return none }
    Clue {
      owner: player.name,
      is_mine: player.is_me,
      round: chime.round,
      number: try chime.number,
      has_rung: chime.status is :rang,
    }
  }))
}

pub fn bounds(clues: [Clue]) -> Bounds {
  // The bounds hold every wind that fits the clues, and no other.
  claim every wind: Number {
    (result.low <= wind <= result.high)
      == (every clue in clues { clue.has_rung == (wind >= clue.number) })
  }

  var known = Bounds {}
  for clue in clues {
    if clue.has_rung {
      known.low = max(known.low, clue.number)
    } else {
      known.high = min(known.high, clue.number - 1)
    }
  }

  known
}

pub fn Bounds.sentence(self) -> Text {
  (low, high) = (@low.with_commas(), @high.with_commas())
  if @low == @high { return "The wind is exactly {low}." }
  match (@low > 0, @high < largest_number) {
    (true, true) => "The wind is from {low} to {high}."
    (true, false) => "The wind is at least {low}."
    (false, true) => "The wind is at most {high}."
    (false, false) => "The wind could be anything."
  }
}
