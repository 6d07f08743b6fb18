// What a match's points have to be. access.stet works them out afresh from the guesses each time,
// so no total is saved, and none can be saved wrongly.
import ./access { inside }
import ./state { State }

// What someone scores in a game, in the words of the rules.
pub spec fn earned(db: State, game_id: Str, person_id: Str) -> Int {
  game = db.games.row(game_id) else return 0
  answer = inside(db.answers.row(game_id)) else return 0
  if game.stage is not :revealed { return 0 }
  if person_id == game.quizmaster_id {
    return game.player_ids.count(id => inside(db.guesses.row((game_id, id))) is not none)
  }

  own = inside(db.guesses.row((game_id, person_id))) else return 0
  game.player_ids.count(id => {
    inside(db.guesses.row((game_id, id))) is some(other)
      and (other - answer).abs() >= (own - answer).abs()
  })
}

pub spec fn total_earned(db: State, match_id: Str, person_id: Str) -> Int {
  revealed_ids(db, match_id).sum(game_id => earned(db, game_id, person_id))
}

// Each of a match's revealed games, once.
pub fn revealed_ids(db: State, match_id: Str) -> List<Text> {
  claim every id: Text {
    result.has(id)
      == (db.games.row(id) is some(game)
        and game.match_id == some(match_id)
        and game.stage is :revealed)
  }

  claim every i in 0..result.size {
    every j in 0..i { result[i] != result[j] }
  }

  db.games.all_with_key(it => it.scored_in, match_id).keys()
}
