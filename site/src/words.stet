// Phrases that several screens use.
import ../../share/stage { Stage }

pub fn stage_name(stage: Stage) -> Text {
  match stage {
    :gathering => "Gathering"
    :round(round) => "Round {round}"
    :guessing => "Final guess"
    :revealed => "Finished"
    :called_off => "Called off"
  }
}

pub fn match_name(questions_each: Int) -> Text {
  "A match of {questions_each.with_noun("question", "questions")} each"
}

// A game has too few players to need a 21st.
pub fn ordinal(place: Int) -> Text {
  match place {
    1 => "1st"
    2 => "2nd"
    3 => "3rd"
    else => "{place}th"
  }
}

pub fn list(names: [Text]) -> Text {
  last = names.last() else return "nobody"
  if names.size == 1 { last } else { "{names[..names.size - 1].join(", ")} and {last}" }
}

expect list([]) == "nobody" and list(["Ann"]) == "Ann"
expect list(["Ann", "Bo", "Cy"]) == "Ann, Bo and Cy"
