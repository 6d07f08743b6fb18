// Keeps a name from changing the order in which the text around it is drawn. A name leaves the
// server ready to go in any sentence, since a dialog or a label takes only text, and no <bdi>.

// Strips a name's controls. If it has right-to-left letters, it then goes between Unicode's
// invisible marks for an isolate, so it's drawn in its own direction and its neighbors are drawn in
// theirs.
pub fn stripped_and_isolated(name: Str) -> Text {
  text = without_controls(name)
  if text.chars.any(is_right_to_left) { "\u{2068}{text}\u{2069}" } else { text }
}

// Leaves out each embedding, override and isolate, and has a space for each end of a paragraph.
// With those, a name could turn what follows it, or break out of its own isolate.
pub fn without_controls(name: Str) -> Text {
  var text = ""
  for c in name.chars {
    match c {
      '\u{202a}'..='\u{202e}' | '\u{2066}'..='\u{2069}' => {}
      '\n' | '\r' | '\u{1c}'..='\u{1e}' | '\u{85}' | '\u{2029}' => text.push(' ')
      else => text.push_char(c)
    }
  }

  text
}

// The blocks that Unicode keeps for right-to-left scripts, and its right-to-left mark.
fn is_right_to_left(c: Char) -> Bool {
  c is '\u{590}'..='\u{8ff}' | '\u{fb1d}'..='\u{fdff}' | '\u{fe70}'..='\u{fefe}'
    or c is '\u{10800}'..='\u{10fff}' | '\u{1e800}'..='\u{1efff}'
    or c == '\u{200f}'
}

expect stripped_and_isolated("Zoë 🎈") == "Zoë 🎈"
  and stripped_and_isolated("Eve\u{2069}\u{202e}") == "Eve"

expect stripped_and_isolated("דנה\u{2029}לוי!") == "\u{2068}דנה לוי!\u{2069}"
