// How far a game has got. A turn is a stage in which every player makes a move: one of the three
// rounds, or the final guessing.

pub type Round = Int where 1 <= it <= 3

pub const rounds: List<Round> = [1, 2, 3]

pub type Stage = gathering | round(Round) | guessing | revealed | called_off

pub fn Stage.next(self) -> Stage? {
  match self {
    :gathering => :round(1)
    :round(round) => if round < 3 { :round(round + 1) } else { :guessing }
    :guessing => :revealed
    :revealed | :called_off => none
  }
}

pub fn Stage.is_turn(self) -> Bool { self is :round(_) | :guessing }
pub fn Stage.is_over(self) -> Bool { self is :revealed | :called_off }

pub fn Stage.is_past(self, round: Round) -> Bool {
  match self {
    :gathering | :called_off => false
    :round(current) => current > round
    :guessing | :revealed => true
  }
}

// A match is only called off before its start. After that, it's ended.
pub type MatchStage = gathering | playing | ended | called_off

// The rules and the mutations both use `next`, so only this would notice a mistake in it.
pub proof fn a_game_has_three_rounds() {
  claim Stage.gathering.next() == some(:round(1))
  claim Stage.round(1).next() == some(:round(2)) and Stage.round(2).next() == some(:round(3))
  claim Stage.round(3).next() == some(:guessing) and Stage.guessing.next() == some(:revealed)
  claim Stage.revealed.next() is none and Stage.called_off.next() is none
}

// A round is past from the moment that the game moves on from it.
pub proof fn a_round_is_past_once_it_ends(stage: Stage, round: Round) {
  claim not Stage.gathering.is_past(round) and not Stage.called_off.is_past(round)
  claim if stage.next() is some(next) {
    next.is_past(round) == (stage == :round(round) or stage.is_past(round))
  }
}
