// Who may see what. Queries and mutations get their rows from these functions, and don't test the
// user themselves.
import calls
import server/backend { Tx, User }
import server/private_rows { Private }
import ../share/codes
import ../share/game { Number }
import ../share/scoring
import ../share/stage { Round }
import ./code_tries { TriedCode }
import ./match_state { Match }
import ./points { earned, total_earned }
import ./state { Game, Look, State }

// A game, and someone who is in it. Only this module can make one, so a query can't skip the check.
pub type Viewer { pub readonly id: Text, pub readonly game_id: Text, pub readonly game: Game }

pub fn Viewer.is_quizmaster(self) -> Bool { @id == @game.quizmaster_id }
pub fn Viewer.is_player(self) -> Bool { @game.player_ids.has(@id) }

pub fn is_in(game: Game, user_id: Str) -> Bool {
  game.quizmaster_id == user_id or game.player_ids.has(user_id)
}

// The caller of a query.
pub fn viewer(db: State, user: User, game_id: Str) -> Viewer { enter(db, user.id, game_id) }

// The caller of a mutation.
pub fn actor(db: State, tx: Tx, game_id: Str) -> Viewer { enter(db, tx.user_id, game_id) }

// A stranger can't tell whether the game exists.
fn enter(db: State, user_id: Str, game_id: Str) -> Viewer {
  if db.games.get(game_id) is some(game) and is_in(game, user_id) {
    return Viewer { id: user_id, game_id, game }
  }

  fail calls.not_found("You aren't in this game.")
}

// A code is an invitation to whoever has it. Returns the game with its id.
pub fn invited_to(db: State, code: TriedCode) -> (Text, Game) {
  spec wanted = codes.normalize(code.typed)
  claim every id: Text {
    (succeeds and result.0 == id) == (db.games.row(id) is some(game) and game.code == wanted)
  }

  claim if succeeds {
    db.games.row(result.0) is some(game) and identical(game, result.1)
  }

  db.games.find(it => it.code, codes.normalize(code.typed)) else fail calls.not_found(wrong_code)
}

pub const wrong_code = "No game has that code. Check it with your quizmaster."

// The game that the viewer's next question follows. One that's called off gives up its place, so
// its people share a next question with those who were invited to it.
pub fn Viewer.followed_id(self) -> Text {
  if @game.stage is :called_off and @game.follows is some(id) { id } else { @game_id }
}

// Everyone in a game gets the code of its next question.
pub fn next_code(db: State, viewer: Viewer) -> Text? {
  (_, next) = try db.games.find(it => it.follows, viewer.followed_id())
  next.code
}

// One of the user's games, whose people were invited to `next` as its next question.
pub fn invited_from(db: State, user: User, game_id: Str, next: Game) -> Viewer {
  found = viewer(db, user, game_id)
  if next.follows != found.followed_id() {
    fail calls.not_found("That isn't this game's next question.")
  }

  found
}

// Only the quizmaster sees who is barred, and only until the start.
pub fn barred_ids(viewer: Viewer) -> List<Text> {
  if viewer.is_quizmaster() and viewer.game.stage is :gathering {
    viewer.game.barred_ids
  } else {
    []
  }
}

// The user's games, newest first.
pub fn games_of(db: State, user: User) -> List<Viewer> {
  claim every found in result {
    found.id == user.id
      and db.games.row(found.game_id) is some(game)
      and identical(game, found.game)
      and (game.quizmaster_id == user.id or game.player_ids.has(user.id))
  }

  claim every id: Text {
    if db.games.row(id) is some(game)
        and (game.quizmaster_id == user.id or game.player_ids.has(user.id)) {
      any found in result { found.game_id == id }
    }
  }

  db.games.all_with_key(it => it.member, user.id).reversed().map(row => {
    Viewer { id: user.id, game_id: row.key(), game: row.value() }
  })
}

// ## Matches

// A match, and someone who is in it or has dropped out. Only this module can make one.
pub type Member {
  pub readonly id: Text,
  pub readonly match_id: Text,
  pub readonly the_match: Match,
}

pub fn Member.is_host(self) -> Bool { @the_match.host_id() == @id }
pub fn Member.has_left(self) -> Bool { @the_match.dropped_ids.has(@id) }

pub fn match_viewer(db: State, user: User, match_id: Str) -> Member {
  enter_match(db, user.id, match_id)
}

pub fn match_actor(db: State, tx: Tx, match_id: Str) -> Member {
  enter_match(db, tx.user_id, match_id)
}

// A stranger can't tell whether the match exists.
fn enter_match(db: State, user_id: Str, match_id: Str) -> Member {
  if db.matches.get(match_id) is some(the_match) and the_match.member_ids.has(user_id) {
    return Member { id: user_id, match_id, the_match }
  }

  fail calls.not_found("You aren't in this match.")
}

// The user's matches, newest first.
pub fn matches_of(db: State, user: User) -> List<Member> {
  claim every found in result {
    found.id == user.id
      and db.matches.row(found.match_id) is some(the_match)
      and identical(the_match, found.the_match)
      and the_match.member_ids.has(user.id)
  }

  claim every id: Text {
    if db.matches.row(id) is some(the_match) and the_match.member_ids.has(user.id) {
      any found in result { found.match_id == id }
    }
  }

  db.matches.all_with_key(it => it.member, user.id).reversed().map(row => {
    Member { id: user.id, match_id: row.key(), the_match: row.value() }
  })
}

// The match that has this code, with its id.
pub fn invited_to_match(db: State, code: TriedCode) -> (Text, Match)? {
  spec wanted = codes.normalize(code.typed)
  claim every id: Text {
    (result is some(found) and found.0 == id)
      == (db.matches.row(id) is some(the_match) and the_match.code == wanted)
  }

  claim if result is some(found) {
    db.matches.row(found.0) is some(the_match) and identical(the_match, found.1)
  }

  db.matches.find(it => it.code, codes.normalize(code.typed))
}

// Only the host sees who is barred, and only until the start.
pub fn Member.barred_ids(self) -> List<Text> {
  if @is_host() and @the_match.stage is :gathering { @the_match.barred_ids } else { [] }
}

// Someone who has left follows the turns only until the end of a game that they're in.
pub fn sees_the_turn(db: State, member: Member) -> Bool {
  if not member.has_left() { return true }
  game_id = member.the_match.game_id else return false
  db.games.get(game_id) is some(game) and is_in(game, member.id)
}

// The match's revealed games that the member was in, oldest first.
pub fn scored_games(db: State, member: Member) -> List<Viewer> {
  claim every found in result {
    found.id == member.id
      and db.games.row(found.game_id) is some(game)
      and identical(game, found.game)
      and game.match_id == some(member.match_id)
      and game.stage is :revealed
      and (game.quizmaster_id == member.id or game.player_ids.has(member.id))
  }

  viewers = db.games.all_with_key(it => it.scored_in, member.match_id).map(row => {
    Viewer { id: member.id, game_id: row.key(), game: row.value() }
  })

  prove every found in viewers {
    found.id == member.id
      and db.games.row(found.game_id) is some(game)
      and identical(game, found.game)
      and game.match_id == some(member.match_id)
      and game.stage is :revealed
  }

  viewers.filter(it => is_in(it.game, member.id))
}

// ## Secrets
// The first four give none if there's no such thing, or if the viewer may not know it yet.

pub fn answer(db: State, viewer: Viewer) -> Number? {
  spec may_see = viewer.id == viewer.game.quizmaster_id or viewer.game.stage is :revealed
  claim result == if may_see { inside(db.answers.row(viewer.game_id)) } else { none }

  if not (viewer.is_quizmaster() or viewer.sees_everything()) { return none }
  unseal(db.answers.get(viewer.game_id))
}

pub fn chime_number(db: State, viewer: Viewer, owner_id: Str, round: Round) -> Number? {
  spec may_see = viewer.id == owner_id
    or viewer.game.stage is :revealed
    or (db.looks.row((viewer.game_id, viewer.id)) is some(spent)
      and spent.owner_id == owner_id
      and spent.round == round)
  claim result
    == if may_see { inside(db.chimes.row((viewer.game_id, owner_id, round))) } else { none }

  has_looked = db.looks.get((viewer.game_id, viewer.id)) == Look { owner_id, round }
  if not (viewer.id == owner_id or has_looked or viewer.sees_everything()) { return none }
  unseal(db.chimes.get((viewer.game_id, owner_id, round)))
}

pub fn has_rung(db: State, viewer: Viewer, owner_id: Str, round: Round) -> Bool? {
  claim if viewer.game.stage.is_past(round)
      and inside(db.answers.row(viewer.game_id)) is some(the_answer)
      and inside(db.chimes.row((viewer.game_id, owner_id, round))) is some(its_number) {
    result == some(the_answer >= its_number)
  } else {
    result is none
  }

  if not viewer.game.stage.is_past(round) { return none }
  number = try unseal(db.chimes.get((viewer.game_id, owner_id, round)))
  wind = try unseal(db.answers.get(viewer.game_id))
  wind >= number
}

pub fn guess(db: State, viewer: Viewer, owner_id: Str) -> Number? {
  spec may_see = viewer.id == owner_id or viewer.game.stage is :revealed
  claim result == if may_see { inside(db.guesses.row((viewer.game_id, owner_id))) } else { none }

  if not (viewer.id == owner_id or viewer.sees_everything()) { return none }
  unseal(db.guesses.get((viewer.game_id, owner_id)))
}

fn Viewer.sees_everything(self) -> Bool { @game.stage is :revealed }

// Each member's total, in the order that they joined.
pub fn totals(db: State, member: Member) -> List<Int> {
  claim result == member.the_match.member_ids.map(id => total_earned(db, member.match_id, id))

  member_ids = member.the_match.member_ids
  by_game = points.revealed_ids(db, member.match_id).map(id => score(db, id, member_ids))
  List.filled_by(member_ids.size, i => by_game.sum(scores => scores[i]))
}

// What each of these people scored in the viewer's game.
pub fn scores(db: State, viewer: Viewer, person_ids: [Text]) -> List<Int> {
  claim result == person_ids.map(id => earned(db, viewer.game_id, id))

  score(db, viewer.game_id, person_ids)
}

// Nobody scores until the reveal, so this opens no number that's still secret.
fn score(db: State, game_id: Str, person_ids: [Text]) -> List<Int> {
  claim result == person_ids.map(id => earned(db, game_id, id))

  game = db.games.get(game_id) else panic("no game is removed")
  if game.stage is not :revealed { return person_ids.map(_ => 0) }

  wind = unseal(db.answers.get(game_id)) else panic("every game has an answer")
  guesses = game.player_ids.map(id => unseal(db.guesses.get((game_id, id))))
  person_ids.map(id => {
    if id == game.quizmaster_id { return guesses.count(it => it is not none) }
    own = unseal(db.guesses.get((game_id, id))) else return 0
    scoring.points(wind, own, guesses)
  })
}

// main.stet lists the functions that may call this.
fn unseal(row: Private<Number>?) -> Number? {
  sealed = try row
  sealed.read(private_rows.read_as(sealed.owner))
}

// The number that a row holds, for claims.
pub spec fn inside(row: Private<Number>?) -> Number? {
  if row is some(sealed) { sealed.read(private_rows.read_as(sealed.owner)) } else { none }
}

// `inside` is written much as `unseal` is, so only this would notice the same mistake in both.
pub proof fn a_row_holds_what_was_sealed(owner_id: Str, number: Number) {
  claim inside(some(Private(owner_id, number))) == some(number)
}
