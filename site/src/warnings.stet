// Whether a player already knows that a chime is wasted, or that a final guess is hopeless.
//
// This goes by their own board, which has no number that they may not see. So a warning can't give
// away a rival's chime, and the server never hears of one.
import ../../share/game { Number }
import ../../src/board { Board }
import ./clues
import ./clues { Clue }

pub type Move = chime | guess

// What to tell a player who sends this number, or none if it goes straight through.
pub fn warning(board: Board, move: Move, number: Number) -> Text? {
  settling_clue(clues.on_board(board), move, number).map(clue => describe(clue))
}

fn settling_clue(known: [Clue], move: Move, number: Number) -> Clue? {
  if known.filter(it => it.has_rung).max_by(it => it.number) is some(highest) {
    // A chime rings at the answer itself, so that number is still worth a guess.
    if number < highest.number or (number == highest.number and move is :chime) { return highest }
  }

  known.filter(it => not it.has_rung and it.number <= number).min_by(it => it.number)
}

fn describe(clue: Clue) -> Text {
  whose = if clue.is_mine { "Your" } else { "{clue.owner}'s" }
  outcome = if clue.has_rung { "rang" } else { "stayed silent" }
  "{whose} chime {clue.round} {outcome} at {clue.number.with_commas()}."
}
