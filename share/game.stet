// The game's vocabulary, which the server and the page both use. A form shows the message that
// follows each `where`.

pub const largest_number = 999_999_999_999
pub const fewest_players = 2
pub const most_players = 10
pub const most_daily_questions = 100

// A match's game needs a quizmaster as well as its players.
pub const fewest_members = fewest_players + 1
pub const most_members = most_players + 1

pub type QuestionsEach = Int where 1 <= it <= 3, "Choose 1, 2 or 3 questions each."

// An answer, a chime's number or a final guess.
pub type Number = Int
  where 0 <= it <= largest_number, "Enter a whole number from 0 to 999,999,999,999."

pub type Question = Text
  where not it.is_blank() and it.char_count() <= 200, "Ask a question of up to 200 characters."
