// People's names as they're shown. To name people on a new screen, start from the game or the match
// that it's about, and ask that for each name:
//
//     names = ShownNames.in_game(db, game)
//     names.name_of(id)
//
// Namesakes then have the same numbers as on every other screen, and each name is safe to put among
// other words.
import server/store
import ./direction { stripped_and_isolated, without_controls }
import ./match_state { Match }
import ./state { Game, State, UserName }

// The name that each person is shown under, by id. No two of them match.
pub type ShownNames { by_id: Map<Text, Text> = Map(), taken: Set<Text> = Set() }
  claim all_differ(@by_id)
  claim every _, name in @by_id { @taken.has(match_key(name)) }

spec fn all_differ(by_id: Map<Text, Text>) -> Bool {
  every id, name in by_id {
    every other_id, other in by_id { id == other_id or match_key(name) != match_key(other) }
  }
}

// Its quizmaster and its players, or for a match's game, all of that match's members.
pub fn ShownNames.in_game(db: State, game: Game) -> ShownNames {
  if game.match_id is some(id) {
    return ShownNames.in_match(db, db.matches.get(id) else panic("no match is removed"))
  }

  ShownNames {}.including(db, [game.quizmaster_id] + game.player_ids)
}

// A match's list of members is fixed at the start, so its games all have the same names.
pub fn ShownNames.in_match(db: State, the_match: Match) -> ShownNames {
  ShownNames {}.including(db, the_match.member_ids)
}

// Adds any of these people who aren't named yet, such as the barred. They're numbered after the
// rest, so nobody's name changes.
pub fn ShownNames.including(take self, db: State, ids: [Text]) -> ShownNames {
  add_in_order(self, db.names, ids)
}

pub fn ShownNames.name_of(self, id: Str) -> Text {
  @by_id.get(id) else panic("someone from outside the game or match needs `including`")
}

// ## Two special cases

// What `ShownNames.in_game` calls the quizmaster, but quick enough for a long list of games.
// Outside a match they come first, so nobody else needs naming.
pub fn quizmaster_of(db: State, game: Game) -> Text {
  if game.match_id is none { return unnumbered_name(db, game.quizmaster_id) }
  ShownNames.in_game(db, game).name_of(game.quizmaster_id)
}

// Only for a screen that's about no game or match, since it doesn't tell namesakes apart.
pub fn unnumbered_name(db: State, id: Str) -> Text {
  stripped_and_isolated(db.names.get(id) else "")
}

// ## Numbering namesakes

type OwnNames = store.Table<Text, UserName>

fn add_in_order(take earlier: ShownNames, own_names: OwnNames, ids: [Text]) -> ShownNames {
  claim every id, name in earlier.by_id { result.by_id.get(id) == name }
  claim every id in ids { result.by_id.has(id) }

  var by_id = earlier.by_id, taken = earlier.taken
  for id in ids {
    invariant all_differ(by_id) and every _, name in by_id { taken.has(match_key(name)) }

    if by_id.has(id) { continue }
    name = first_free(own_names.get(id) else "", taken)
    taken.add(match_key(name))
    by_id[id] = name
  }

  ShownNames { by_id, taken }
}

fn first_free(name: Str, taken: Set<Text>) -> Text {
  claim not taken.has(match_key(result))

  unnumbered = stripped_and_isolated(name)
  if not taken.has(match_key(unnumbered)) { return unnumbered }

  // Without the trim, "Sam " would become "Sam  (2)", which a page draws just like "Sam (2)".
  trimmed = stripped_and_isolated(without_controls(name).trim())
  var number = 2
  loop {
    numbered: Text = "{trimmed} ({number})"
    if not taken.has(match_key(numbered)) { return numbered }
    number += 1
  }
}

fn match_key(name: Str) -> Text { without_controls(name).trim().lower_ascii() }
