// Proves that no other route of the game gives a secret away, as secrecy.stet does of its board.
// Each public function makes one call on two stores that differ only in a game's secrets, and
// claims that nobody can tell them apart by it. Nothing calls them. Add one for each new route.
import server/backend { Now, Tx, User }
import server/private_rows { Private }
import server/store
import ../share/game { Number, Question }
import ../share/stage { Round, Stage }
import ./access { Member, Viewer, chime_number, has_rung }
import ./board
import ./code_tries { TriedCode }
import ./games
import ./invitations
import ./lobby
import ./match_list
import ./match_lobby
import ./match_turns
import ./moves
import ./points { earned, total_earned }
import ./scoreboard
import ./secrecy { show_players_alike }
import ./state { State }
import ./turns

pub type Twins { first: State, second: State, game_id: Text }
  claim differ_in_secrets(@first, @second, @game_id)

// Whether two stores are the same, but for the numbers in that game's answer, chimes and guesses.
spec fn differ_in_secrets(first: State, second: State, id: Str) -> Bool {
  // A new table won't compile until it's listed here.
  State { names, games: all_games, looks, answers, chimes, guesses, matches } = first
  identical(names, second.names)
    and identical(all_games, second.games)
    and identical(looks, second.looks)
    and identical(matches, second.matches)
    and (every key: Text { agree(answers.row(key), second.answers.row(key), key == id) })
    and (every key: (Text, Text, Int) {
      agree(chimes.row(key), second.chimes.row(key), key.0 == id)
    })
    and (every key: (Text, Text) {
      agree(guesses.row(key), second.guesses.row(key), key.0 == id)
    })
}

spec fn agree(one: Private<Number>?, other: Private<Number>?, is_secret: Bool) -> Bool {
  if is_secret { (one is none) == (other is none) } else { identical(one, other) }
}

// Changing any secret to any number makes Twins. Without this, a slip above could leave so few of
// them that the proofs below said nothing.
pub fn change_secrets(
  db: State,
  id: Text,
  owner_id: Text,
  round: Round,
  other: Private<Number>,
) -> Twins {
  var second = copy db
  if db.answers.has(id) { second.answers.put(id, other) }
  if db.chimes.has((id, owner_id, round)) { second.chimes.put((id, owner_id, round), other) }
  if db.guesses.has((id, owner_id)) { second.guesses.put((id, owner_id), other) }
  Twins { first: copy db, second, game_id: id }
}

type Outcome<T, E> = replied(T) | refused(E)
pub type Proved = ProofOnly<Bool>

fn outcome<T, E>(call: fn() -> T fails E) -> Outcome<T, E> {
  :replied(call() catch refusal { return :refused(refusal) })
}

// ## Queries
// The history isn't here, since history.stet proves that it has only games that were revealed.

fn Twins.read_alike<T, E>(self, call: fn(State) -> T fails E) -> Proved {
  one = outcome(() => call(@first))
  other = outcome(() => call(@second))
  proof_only(identical(one, other))
}

pub fn by_another_board(twins: Twins, user: User, now: Now, id: Text) -> Proved fails nothing {
  claim result

  if id == twins.game_id { return proof_only(true) }
  prove hear_alike(twins.first, twins.second, id)
  prove show_players_alike(twins.first, twins.second, user, id)
  twins.read_alike(db => board.show(user, now, db, id))
}

// Whether a game's people are told the same of its chimes by both stores.
spec fn hear_alike(first: State, second: State, id: Str) -> Bool {
  every viewer: Viewer {
    every owner_id: Text {
      every round: Round {
        if viewer.game_id == id {
          has_rung(first, viewer, owner_id, round) == has_rung(second, viewer, owner_id, round)
            and chime_number(first, viewer, owner_id, round)
              == chime_number(second, viewer, owner_id, round)
        }
      }
    }
  }
}

pub fn by_the_list_of_games(twins: Twins, user: User) -> Proved fails nothing {
  claim result

  twins.read_alike(db => games.mine(user, db))
}

// Counting a try comes first, and uses a port. lobby.stet claims that it opens no secret.
pub fn by_an_invitation(twins: Twins, user: User, code: TriedCode, shown_in: Text?) -> Proved
    fails nothing {
  claim result

  twins.read_alike(db => invitations.show(user, db, code, shown_in))
}

// A match shows its revealed games' points, so these two are about any other game.
fn Twins.is_revealed(self) -> Bool { @first.games.get(@game_id)?.stage == some(:revealed) }

proof fn score_alike(twins: Twins) {
  require not twins.is_revealed()

  claim every id: Text {
    every person_id: Text {
      earned(twins.first, id, person_id) == earned(twins.second, id, person_id)
    }
  }

  claim every id: Text {
    every person_id: Text {
      total_earned(twins.first, id, person_id) == total_earned(twins.second, id, person_id)
    }
  }
}

pub fn by_a_scoreboard(twins: Twins, user: User, now: Now, id: Text) -> Proved fails nothing {
  claim result

  if twins.is_revealed() { return proof_only(true) }
  proof score_alike(twins)
  twins.read_alike(db => scoreboard.show(user, now, db, id))
}

pub fn by_past_matches(twins: Twins, user: User) -> Proved fails nothing {
  claim result

  if twins.is_revealed() { return proof_only(true) }
  proof score_alike(twins)
  prove every member: Member {
    if match_list.look_back(twins.first, member) returns one {
      if match_list.look_back(twins.second, member) returns other { identical(one, other) }
    }
  }

  twins.read_alike(db => match_list.past(user, db))
}

pub fn by_the_list_of_matches(twins: Twins, user: User) -> Proved fails nothing {
  claim result

  twins.read_alike(db => match_list.under_way(user, db))
}

// ## Mutations

// Neither the reply nor the refusal depends on a secret, and nor does anything that's saved.
fn Twins.change_alike<T, E>(self, tx: Tx, call: fn(edit State, edit Tx) -> T fails E) -> Proved {
  var first = copy @first, first_tx = copy tx
  var second = copy @second, second_tx = copy tx

  // allow(lost-edit): this is a dry run.
  one = outcome(() => call(edit first, edit first_tx))

  // allow(lost-edit): and so is this.
  other = outcome(() => call(edit second, edit second_tx))
  proof_only(
    identical(one, other)
      and differ_in_secrets(first, second, @game_id)
      and stay_alike(@first.answers, @second.answers, first.answers, second.answers)
      and stay_alike(@first.chimes, @second.chimes, first.chimes, second.chimes)
      and stay_alike(@first.guesses, @second.guesses, first.guesses, second.guesses),
  )
}

type Secrets<K: store.SavedKey> = store.Table<K, Private<Number>>

// Whether each row that was the same in both stores still is, so that no secret was copied into it.
spec fn stay_alike<K: store.SavedKey>(
  first: Secrets<K>,
  second: Secrets<K>,
  first_after: Secrets<K>,
  second_after: Secrets<K>,
) -> Bool {
  every key: K {
    if identical(first.row(key), second.row(key)) {
      identical(first_after.row(key), second_after.row(key))
    }
  }
}

pub fn by_asking(twins: Twins, caller: Tx, user: User, asked: games.NewGame) -> Proved
    fails nothing {
  claim result

  twins.change_alike(caller, (db, tx) => asked.save(user, edit db, edit tx))
}

pub fn by_joining(twins: Twins, caller: Tx, user: User, joining: lobby.Joining) -> Proved
    fails nothing {
  claim result

  twins.change_alike(caller, (db, tx) => joining.save(user, edit db, edit tx))
}

pub fn by_removing(twins: Twins, caller: Tx, id: Text, player_id: Text) -> Proved fails nothing {
  claim result

  twins.change_alike(caller, (db, tx) => lobby.remove(edit db, edit tx, id, player_id))
}

pub fn by_lifting_a_bar(twins: Twins, caller: Tx, id: Text, person_id: Text) -> Proved
    fails nothing {
  claim result

  twins.change_alike(caller, (db, tx) => lobby.lift_bar(edit db, edit tx, id, person_id))
}

pub fn by_starting(twins: Twins, caller: Tx, id: Text, player_ids: List<Text>) -> Proved
    fails nothing {
  claim result

  twins.change_alike(caller, (db, tx) => turns.start(edit db, edit tx, id, player_ids))
}

pub fn by_ending_a_turn(twins: Twins, caller: Tx, id: Text, turn: Stage) -> Proved fails nothing {
  claim result

  twins.change_alike(caller, (db, tx) => turns.end_early(edit db, edit tx, id, turn))
}

pub fn by_calling_off(twins: Twins, caller: Tx, id: Text) -> Proved fails nothing {
  claim result

  twins.change_alike(caller, (db, tx) => turns.call_off(edit db, edit tx, id))
}

pub fn by_hanging(twins: Twins, caller: Tx, id: Text, round: Round, number: Number) -> Proved
    fails nothing {
  claim result

  twins.change_alike(caller, (db, tx) => moves.hang(edit db, edit tx, id, round, number))
}

pub fn by_looking(twins: Twins, caller: Tx, id: Text, owner_id: Text, round: Round) -> Proved
    fails nothing {
  claim result

  twins.change_alike(caller, (db, tx) => moves.look(edit db, edit tx, id, owner_id, round))
}

pub fn by_guessing(twins: Twins, caller: Tx, id: Text, number: Number) -> Proved fails nothing {
  claim result

  twins.change_alike(caller, (db, tx) => moves.guess(edit db, edit tx, id, number))
}

// ## A match's mutations

pub fn by_opening_a_match(
  twins: Twins,
  caller: Tx,
  user: User,
  opened: match_lobby.NewMatch,
) -> Proved fails nothing {
  claim result

  twins.change_alike(caller, (db, tx) => opened.save(user, edit db, edit tx))
}

pub fn by_joining_a_match(
  twins: Twins,
  caller: Tx,
  user: User,
  joining: match_lobby.JoiningMatch,
) -> Proved fails nothing {
  claim result

  twins.change_alike(caller, (db, tx) => joining.save(user, edit db, edit tx))
}

pub fn by_removing_a_member(twins: Twins, caller: Tx, id: Text, person_id: Text) -> Proved
    fails nothing {
  claim result

  twins.change_alike(caller, (db, tx) => match_lobby.remove(edit db, edit tx, id, person_id))
}

pub fn by_letting_a_member_back(twins: Twins, caller: Tx, id: Text, person_id: Text) -> Proved
    fails nothing {
  claim result

  twins.change_alike(caller, (db, tx) => match_lobby.lift_bar(edit db, edit tx, id, person_id))
}

pub fn by_calling_off_a_match(twins: Twins, caller: Tx, id: Text) -> Proved fails nothing {
  claim result

  twins.change_alike(caller, (db, tx) => match_lobby.call_off(edit db, edit tx, id))
}

pub fn by_starting_a_match(twins: Twins, caller: Tx, id: Text, member_ids: List<Text>) -> Proved
    fails nothing {
  claim result

  twins.change_alike(caller, (db, tx) => match_lobby.start(edit db, edit tx, id, member_ids))
}

pub fn by_asking_in_turn(
  twins: Twins,
  caller: Tx,
  id: Text,
  turn: Int,
  question: Question,
  answer: Number,
) -> Proved fails nothing {
  claim result

  twins.change_alike(
    caller,
    (db, tx) => match_turns.ask(edit db, edit tx, id, turn, question, answer),
  )
}

pub fn by_skipping(twins: Twins, caller: Tx, id: Text, turn: Int) -> Proved fails nothing {
  claim result

  twins.change_alike(caller, (db, tx) => match_turns.skip(edit db, edit tx, id, turn))
}

pub fn by_dropping(twins: Twins, caller: Tx, id: Text, person_id: Text) -> Proved fails nothing {
  claim result

  twins.change_alike(caller, (db, tx) => match_turns.drop(edit db, edit tx, id, person_id))
}

pub fn by_ending_a_match(twins: Twins, caller: Tx, id: Text) -> Proved fails nothing {
  claim result

  twins.change_alike(caller, (db, tx) => match_turns.end(edit db, edit tx, id))
}
