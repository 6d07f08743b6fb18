// Telling apart the people in a game or a match who have the same name.
import server/store
import ./account
import ./direction { isolated, without_controls }
import ./match_state { Match }
import ./state { Game, State, UserName }

// The name that each person is shown under, by id. No two of them match.
pub type ShownNames { by_id: Map<Text, Text> }
  claim all_differ(@by_id)

spec fn all_differ(by_id: Map<Text, Text>) -> Bool {
  every id, name in by_id {
    every other_id, other in by_id { id == other_id or match_key(name) != match_key(other) }
  }
}

type OwnNames = store.Table<Text, UserName>

// The barred come last, so the quizmaster sees the same names for the players as they do.
pub fn ShownNames.in_game(db: State, game: Game, barred_ids: [Text]) -> ShownNames {
  if game.match_id is some(id) {
    return ShownNames.in_match(db, db.matches.get(id) else panic("no match is removed"), [])
  }

  tell_apart(db.names, [game.quizmaster_id] + game.player_ids + barred_ids)
}

// A match's list of members is fixed at the start, so its games all have the same names.
pub fn ShownNames.in_match(db: State, the_match: Match, barred_ids: [Text]) -> ShownNames {
  tell_apart(db.names, the_match.member_ids + barred_ids)
}

// If everyone has dropped out, this is whoever opened it.
pub fn host_of(db: State, the_match: Match) -> Text {
  ShownNames.in_match(db, the_match, []).name_of(the_match.host_id() else the_match.opener_id)
}

// Only in a match can a quizmaster have a number.
pub fn quizmaster_of(db: State, game: Game) -> Text {
  if game.match_id is none { return account.name_of(db, game.quizmaster_id) }
  ShownNames.in_game(db, game, []).name_of(game.quizmaster_id)
}

// Of those whose names match, whoever comes first in `ids` keeps theirs.
fn tell_apart(own_names: OwnNames, ids: [Text]) -> ShownNames {
  var by_id = Map<Text, Text>(), taken = Set<Text>()
  for id in ids {
    invariant all_differ(by_id) and every _, name in by_id { taken.has(match_key(name)) }

    name = first_free(own_names.get(id) else "", taken)
    taken.add(match_key(name))
    by_id[id] = name
  }

  ShownNames { by_id }
}

pub fn ShownNames.name_of(self, id: Str) -> Text {
  @by_id.get(id) else panic("a board names only its own people")
}

// For someone who may not be one of these people, and is then numbered after them all.
pub fn ShownNames.name_of_anyone(self, db: State, id: Str) -> Text {
  claim every other_id, other in @by_id {
    if other_id == id { result == other } else { match_key(result) != match_key(other) }
  }

  if @by_id.get(id) is some(name) { return name }
  first_free(db.names.get(id) else "", Set.of(@by_id.values().map(name => match_key(name))))
}

fn first_free(name: Str, taken: Set<Text>) -> Text {
  claim not taken.has(match_key(result))

  unnumbered = isolated(name)
  if not taken.has(match_key(unnumbered)) { return unnumbered }

  // Without the trim, "Sam " would become "Sam  (2)", which a page draws just like "Sam (2)".
  trimmed = isolated(without_controls(name).trim())
  var number = 2
  loop {
    numbered: Text = "{trimmed} ({number})"
    if not taken.has(match_key(numbered)) { return numbered }
    number += 1
  }
}

fn match_key(name: Str) -> Text { without_controls(name).trim().lower_ascii() }
