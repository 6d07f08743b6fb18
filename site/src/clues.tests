pub fn rang(number: Number) -> Clue {
  Clue { owner: "Ann", is_mine: true, round: 1, number, has_rung: true }
}

pub fn silent(number: Number) -> Clue { Clue { ..rang(number), has_rung: false } }

expect bounds([]).sentence() == "The wind could be anything."
expect bounds([rang(0)]).sentence() == "The wind could be anything."
expect bounds([rang(5000), rang(20)]).sentence() == "The wind is at least 5,000."
expect bounds([silent(50), silent(90)]).sentence() == "The wind is at most 49."
expect bounds([silent(100), rang(50)]).sentence() == "The wind is from 50 to 99."
expect bounds([rang(84), silent(85)]).sentence() == "The wind is exactly 84."
expect bounds([silent(1)]).sentence() == "The wind is exactly 0."
