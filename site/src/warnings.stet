// Whether a player already knows that a chime is wasted, or that a final guess is hopeless.
//
// This goes by their own board, which has no number that they may not see. So a warning can't give
// away a rival's chime, and the server never hears of one.
import ../../share/game { Number }
import ../../src/board { Board, Chime, Player }
import ./clues
import ./clues { Clue }

pub type Move = chime | guess

// What to tell a player who sends this number, or none if it goes straight through.
pub fn warning(board: Board, move: Move, number: Number) -> Text? {
  claim (result is not none) == (any clue in clues.on_board(board) { settles(clue, move, number) })
  claim if result is some(text) {
    any player in board.players {
      any chime in player.chimes { is_true_of(text, player, chime) }
    }
  }

  // It stops no guess that could be the answer, and no chime that could tell the player anything.
  claim if move is :guess and could_be_the_answer(board, number) { result is none }
  claim every lower: Number {
    every higher: Number {
      if could_be_the_answer(board, lower) and could_be_the_answer(board, higher) {
        if lower < number <= higher { result is none }
      }
    }
  }

  settling_clue(clues.on_board(board), move, number).map(clue => describe(clue))
}

fn settling_clue(known: [Clue], move: Move, number: Number) -> Clue? {
  claim (result is not none) == (any clue in known { settles(clue, move, number) })

  // It's the highest that rang, or the lowest that stayed silent.
  claim if result is some(named) {
    known.has(named)
      and settles(named, move, number)
      and every other in known {
        if other.has_rung and named.has_rung { other.number <= named.number }
      }
      and every other in known {
        if not other.has_rung and not named.has_rung { other.number >= named.number }
      }
  }

  if known.filter(it => it.has_rung).max_by(it => it.number) is some(highest) {
    // A chime rings at the answer itself, so that number is still worth a guess.
    if number < highest.number or (number == highest.number and move is :chime) { return highest }
  }

  known.filter(it => not it.has_rung and it.number <= number).min_by(it => it.number)
}

fn describe(clue: Clue) -> Text {
  whose = if clue.is_mine { "Your" } else { "{clue.owner}'s" }
  outcome = if clue.has_rung { "rang" } else { "stayed silent" }
  "{whose} chime {clue.round} {outcome} at {clue.number.with_commas()}."
}

// ## What a warning has to say

spec fn settles(clue: Clue, move: Move, number: Number) -> Bool {
  match (clue.has_rung, move) {
    (true, :chime) => clue.number >= number
    (true, :guess) => clue.number > number
    (false, _) => clue.number <= number
  }
}

spec fn is_true_of(text: Str, player: Player, chime: Chime) -> Bool {
  number = chime.number else return false
  whose = if player.is_me { "Your" } else { "{player.name}'s" }
  match chime.status {
    :rang => text == "{whose} chime {chime.round} rang at {number.with_commas()}."
    :silent => text == "{whose} chime {chime.round} stayed silent at {number.with_commas()}."
    :not_hung | :waiting => false
  }
}

// src/board.stet proves that a board rings truly, so the game's real answer always passes this.
spec fn could_be_the_answer(board: Board, wind: Number) -> Bool {
  every player in board.players {
    every chime in player.chimes {
      if chime.number is some(number) {
        (if chime.status is :rang { wind >= number })
          and if chime.status is :silent { wind < number }
      }
    }
  }
}
