// What the server saves. Rows are held in memory, and each change is synced to a log on disk before
// the reply is sent. rules.stet has the rules that every change follows.
part rules
part match_rules
part valid

import server/members
import server/private_rows { Private }
import server/saved_state
import server/store
import ../share/game {
  Number, Question, fewest_members, fewest_players, most_daily_questions, most_members,
  most_players,
}
import ../share/stage { Round, Stage }
import ./match_state { Match, MatchIndexes }
import ./roles { Role }

// A form shows the message that follows each `where`.
pub type UserName = Text
  where not it.is_blank() and it.char_count() <= 100, "Enter a name of up to 100 characters."

pub data Game {
  code: Text?,  // A match's game has none, since nobody can be invited to it.
  quizmaster_id: Text,
  question: Question,
  asked_at: Moment,
  player_ids: List<Text> = [],  // in the order that they joined
  stage: Stage = :gathering,
  stage_began: Moment,
  follows: Text? = none,        // the id of a game whose people are invited to this one
  barred_ids: List<Text> = [],  // in the order that the quizmaster removed them
  former_ids: List<Text> = [],  // whoever has ever left or been removed, even if they came back
  match_id: Text? = none,
  match_turn: Int = 0,  // which of that match's turns it was asked in
}

// After a day, the players needn't wait for the quizmaster to end a turn.
pub fn Game.has_stalled(self, now: Moment) -> Bool { now >= @stage_began + 24h }

// Before the start. Only someone who has joined can be barred.
pub fn Game.remove(edit self, id: Str, bars_them: Bool) {
  if @player_ids.has(id) { add_once(edit @former_ids, id) }
  @player_ids.retain(other => other != id)
  if bars_them and @former_ids.has(id) { add_once(edit @barred_ids, id) }
}

pub fn add_once(edit ids: List<Text>, id: Str) {
  if not ids.has(id) { ids.push(id) }
}

pub data GameIndexes {
  code: store.Index<Text>,
  member: store.Index<Text>,
  follows: store.Index<Text>,
  asked: store.Index<(Text, Moment)>,  // by whom, and when
  scored_in: store.Index<Text>,        // a revealed game's match
}

pub GameIndexes is store.Indexes<Text, Game> {
  fn add_keys(edit self, _id: Text, game: Game) {
    claim every code: Text {
      @code.has(code) == ((old @code).has(code) or game.code == some(code))
    }

    claim every id: Text {
      @member.has(id)
        == ((old @member).has(id) or id == game.quizmaster_id or game.player_ids.has(id))
    }

    claim every id: Text {
      @follows.has(id)
        == ((old @follows).has(id) or (game.follows == some(id) and game.stage is not :called_off))
    }

    claim every id: Text {
      @scored_in.has(id)
        == ((old @scored_in).has(id) or (game.match_id == some(id) and game.stage is :revealed))
    }

    if game.code is some(code) { @code.add_unique(code) }
    @asked.add((game.quizmaster_id, game.asked_at))
    @member.add(game.quizmaster_id)
    for id in game.player_ids { @member.add(id) }
    if game.follows is some(id) and game.stage is not :called_off { @follows.add_unique(id) }
    if game.match_id is some(id) and game.stage is :revealed { @scored_in.add(id) }
  }
}

// The chime that a player spent their look on.
pub data Look { owner_id: Text, round: Round }

// Each secret number is Private, so only access.stet can look inside it.
pub type State {
  // By user id. Show these to others, and not email addresses.
  pub names: store.Table<Text, UserName> = store.Table(),
  pub games: store.Table<Text, Game, store.InMemory, GameIndexes> = store.Table(),  // by id
  pub answers: store.Table<Text, Private<Number>> = store.Table(),                  // by game

  // By game, player and round. Whether a chime rang isn't saved, so it can't be saved wrongly.
  pub chimes: store.Table<(Text, Text, Int), Private<Number>> = store.Table(),
  pub looks: store.Table<(Text, Text), Look> = store.Table(),               // by game and player
  pub guesses: store.Table<(Text, Text), Private<Number>> = store.Table(),  // by game and player

  pub matches: store.Table<Text, Match, store.InMemory, MatchIndexes> = store.Table(),  // by id
}

pub State is store.Tables

// Whether a player has made their move in the given turn. Everyone in the game may know that.
pub fn State.has_moved(self, game_id: Str, player_id: Str, turn: Stage) -> Bool {
  match turn {
    :round(round) => @chimes.has((game_id, player_id, round))
    :guessing => @guesses.has((game_id, player_id))
    else => false
  }
}

pub fn State.all_have_moved(self, game_id: Str, game: Game) -> Bool {
  game.stage.is_turn() and game.player_ids.all(id => @has_moved(game_id, id, game.stage))
}

// Whether everyone who has yet to take this turn has left the game's match.
pub fn State.waits_only_for_leavers(self, game_id: Str, game: Game) -> Bool {
  match_id = game.match_id else return false
  the_match = @matches.get(match_id) else return false
  game.player_ids.all(id => @has_moved(game_id, id, game.stage) or the_match.dropped_ids.has(id))
}

// Whether nothing has changed but that one game, with its answer, its moves and any match that
// it's in.
pub spec fn State.differs_only_in_game(self, was: State, id: Text) -> Bool {
  // A new table won't compile until it's listed here.
  State { names, games, answers, chimes, looks, guesses, matches } = self
  identical(names, was.names)
    and (every key: Text {
      games.row(id)?.match_id == some(key) or identical(matches.row(key), was.matches.row(key))
    })
    and (every key: Text { key == id or identical(games.row(key), was.games.row(key)) })
    and (every key: Text {
      key == id or identical(answers.row(key), was.answers.row(key))
    })
    and (every key: (Text, Text, Int) {
      key.0 == id or identical(chimes.row(key), was.chimes.row(key))
    })
    and (every key: (Text, Text) { key.0 == id or identical(looks.row(key), was.looks.row(key)) })
    and (every key: (Text, Text) {
      key.0 == id or identical(guesses.row(key), was.guesses.row(key))
    })
}

// Whether nothing has changed but that one match. Even its games are as they were.
pub spec fn State.differs_only_in_match(self, was: State, id: Text) -> Bool {
  identical(self, State { ..was, matches: @matches }) and every key: Text {
    key == id or identical(@matches.row(key), was.matches.row(key))
  }
}

// How many questions someone has asked in the last 24 hours, with one for each match that they've
// opened. No game or match is ever removed, so this has those that were called off too.
pub fn State.count_daily_questions(self, user_id: Str, now: Moment) -> Int {
  asked = @games.all_by(it => it.asked).under(user_id).after((user_id, now - 24h)).count()
  opened = @matches.all_by(it => it.opened).under(user_id).after((user_id, now - 24h)).count()
  asked + opened
}

pub const database = saved_state.Database<State>.new()

// Users sign in with an email address that they've shown is theirs. Their session is in a cookie.
pub const store_options: saved_state.Options = saved_state.Options {
  members: members.Options {
    token_transport: :cookie,
    names: :confirmed_emails,
    // So that an admin who leaves can be removed by another. Any admin can then demote or disable
    // the rest, so say that in your README.
    top_role: Role.admin.rank(),
  },
}
