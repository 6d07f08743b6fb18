import ../../share/game { largest_number }
import ./clues { rang, silent }

test "a number is settled by the highest chime that rang, or the lowest that stayed silent" {
  known = [rang(20), silent(500), rang(50), silent(100), rang(30), silent(200)]
  for move in Move.all {
    for number in [0, 10, 25, 49] { expect settling_clue(known, move, number) == rang(50) }
    for number in [51, 84, 99] { expect settling_clue(known, move, number) is none }
    for number in [100, 300, 840] { expect settling_clue(known, move, number) == silent(100) }
  }

  expect settling_clue(known, :chime, 50) == rang(50) and settling_clue(known, :guess, 50) is none
}

test "only a chime settles a number, even at the ends of the range" {
  for move in Move.all {
    for number in [0, largest_number] { expect settling_clue([], move, number) is none }
  }

  expect settling_clue([rang(0)], :chime, 0) == rang(0)
  expect settling_clue([rang(0), silent(1)], :guess, 0) is none
  expect settling_clue([rang(largest_number)], :guess, largest_number) is none
}

expect describe(rang(50)) == "Your chime 1 rang at 50."

expect describe(Clue { ..silent(1200), owner: "Bo", is_mine: false, round: 2 })
  == "Bo's chime 2 stayed silent at 1,200."
