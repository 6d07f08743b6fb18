// The code of a game or a match, which is saved as BCDFGHJK and shown as BCDF-GHJK.

// There are no vowels, so a code can't spell a word, or have a letter that looks like a digit.
pub const letters = "BCDFGHJKLMNPQRSTVWXZ"
pub const length = 8

pub fn draw() -> Text {
  var code = ""
  for _ in 0..length { code.push_char(Char(letters[Random.below(letters.size)])) }
  code
}

// Keeps just the letters, since a pasted code may bring any kind of space or dash.
pub fn normalize(typed: Str) -> Text {
  var code = ""
  for byte in typed.upper_ascii().bytes {
    if byte is 'A'..='Z' { code.push(byte) }
  }

  code
}

pub fn with_dash(code: Str) -> Text {
  start = code.first_bytes(length / 2)
  "{start}-{code[start.size..]}"
}

expect with_dash("BCDFGHJK") == "BCDF-GHJK"
expect normalize(" bcdf-GHjk ") == "BCDFGHJK"

test "a code is found among any spaces and marks" (marks: [Char; 9]) {
  var pasted = ""
  for i, mark in marks {
    if mark is not 'a'..='z' | 'A'..='Z' { pasted.push_char(mark) }
    if i < length { pasted.push_char(Char("bcdfGHJK"[i])) }
  }

  expect normalize(pasted) == "BCDFGHJK"
}
