// The game's vocabulary, which the server and the page both use. A form shows the message that
// follows each `where`.

pub const largest_number = 999_999_999_999
pub const fewest_players = 2
pub const most_players = 10
pub const most_daily_questions = 100

// An answer, a chime's number or a final guess.
pub type Number = Int
  where 0 <= it <= largest_number, "Enter a whole number from 0 to 999,999,999,999."

pub type Question = Text
  where not it.is_blank() and it.char_count() <= 200, "Ask a question of up to 200 characters."
