fn shown(names: [Str]) -> List<Text> {
  ids = List.filled_by(names.size, i => Text("{i}"))
  var own_names = OwnNames()
  for i, name in names { own_names.put(ids[i], name) }
  shown_names = tell_apart(own_names, ids)
  ids.map(id => shown_names.name_of(id))
}

expect shown(["Sam", "Sam", "Sam (2)"]) == ["Sam", "Sam (2)", "Sam (2) (2)"]
expect shown(["Sam (3)", "Sam", "Sam", "Sam"]) == ["Sam (3)", "Sam", "Sam (2)", "Sam (4)"]
expect shown([" Sam", "SAM  ", "Sam"]) == [" Sam", "SAM (2)", "Sam (3)"]
expect shown(["Émile", "émile", "Jo Ann", "JoAnn"]) == ["Émile", "émile", "Jo Ann", "JoAnn"]

// Controls aren't shown, so they don't tell two people apart. A number stays outside an isolate.
expect shown(["Eve", "Eve \u{202e}", "\u{2067}eve"]) == ["Eve", "Eve (2)", "eve (3)"]

expect shown(["דנה", " דנה", "דנה (2)"])
  == ["\u{2068}דנה\u{2069}", "\u{2068}דנה\u{2069} (2)", "\u{2068}דנה (2)\u{2069} (2)"]

const alike: List<Text> = ["Sam", "sam", " SAM ", "Sam (2)", "sam (3) ", "Sam (2) (2)", "Samuel"]

test "each gets their own name, or else the lowest number that's free" (picks: [u8; 11]) {
  names = picks.map(pick => alike[Int(pick) % alike.size][..])
  all_shown = shown(names)
  for i, name in names {
    choices = [Text(name)] + List.filled_by(11, n => Text("{name.trim()} ({n + 2})"))
    first = choices.first_where(choice => {
      not all_shown[..i].any(earlier => earlier.trim().equals_no_case_ascii(choice.trim()))
    })

    expect first == all_shown[i]
  }
}
