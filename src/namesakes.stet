// Telling apart the people in a game or a match who have the same name.
import server/store
import ./match_state { Match }
import ./state { Game, UserName }

// The name that each person is shown under, by id. No two of them match.
pub type ShownNames { by_id: Map<Text, Text> }
  claim all_differ(@by_id)

spec fn all_differ(by_id: Map<Text, Text>) -> Bool {
  every id, name in by_id {
    every other_id, other in by_id { id == other_id or match_key(name) != match_key(other) }
  }
}

type OwnNames = store.Table<Text, UserName>

// The barred come last, so the quizmaster sees the same names for the players as they do.
pub fn ShownNames.new(own_names: OwnNames, game: Game, barred_ids: [Text]) -> ShownNames {
  tell_apart(own_names, [game.quizmaster_id] + game.player_ids + barred_ids)
}

pub fn ShownNames.in_match(
  own_names: OwnNames,
  the_match: Match,
  barred_ids: [Text],
) -> ShownNames {
  tell_apart(own_names, the_match.member_ids + barred_ids)
}

// Of those whose names match, whoever comes first in `ids` keeps theirs.
fn tell_apart(own_names: OwnNames, ids: [Text]) -> ShownNames {
  var by_id = Map<Text, Text>(), taken = Set<Text>()
  for id in ids {
    invariant all_differ(by_id) and every _, name in by_id { taken.has(match_key(name)) }

    name = first_free(own_names.get(id) else "", taken)
    taken.add(match_key(name))
    by_id[id] = name
  }

  ShownNames { by_id }
}

pub fn ShownNames.name_of(self, id: Str) -> Text {
  @by_id.get(id) else panic("a board names only its own people")
}

fn first_free(name: Str, taken: Set<Text>) -> Text {
  claim not taken.has(match_key(result))

  if not taken.has(match_key(name)) { return name }

  // Without the trim, "Sam " would become "Sam  (2)", which a page draws just like "Sam (2)".
  var number = 2
  loop {
    numbered: Text = "{name.trim()} ({number})"
    if not taken.has(match_key(numbered)) { return numbered }
    number += 1
  }
}

fn match_key(name: Str) -> Text { name.trim().lower_ascii() }
