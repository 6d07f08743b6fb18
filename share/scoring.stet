// Comparing the final guesses with the answer, and the totals in a match with each other.
import ./game { Number }

pub fn miss(answer: Number, guess: Number) -> Int {
  claim result >= 0 and (guess + result == answer or guess - result == answer)

  (guess - answer).abs()
}

// Equally close guesses share a place, and the next place is skipped, as in 1, 1, 3.
pub fn place(answer: Number, guess: Number, guesses: [Number]) -> Int {
  // A guess wins exactly when no other is closer.
  claim (result == 1) == (every other in guesses { miss(answer, guess) <= miss(answer, other) })

  1 + guesses.count(other => miss(answer, other) < miss(answer, guess))
}

// What a guess scores in a match. `guesses` includes it, and has none for anyone who didn't guess.
pub fn points(answer: Number, guess: Number, guesses: [Number?]) -> Int {
  guesses.count(it => it is some(other) and miss(answer, other) >= miss(answer, guess))
}

// Equal totals share a place in the same way.
pub fn place_by_total(total: Int, totals: [Int]) -> Int {
  claim (result == 1) == (every other in totals { other <= total })

  1 + totals.count(other => other > total)
}

// Nobody is worse off for guessing closer, for guessing at all, or for asking and not passing.
pub proof fn points_are_fair(answer: Number, near: Number, far: Number, guesses: [Number?]) {
  require guesses.has(some(near)) and miss(answer, near) <= miss(answer, far)

  claim points(answer, near, guesses) >= points(answer, far, guesses)
  claim 1 <= points(answer, near, guesses) <= guesses.count(it => it is not none)
}

test "equally close guesses score the same, and equal totals share a place" {
  guesses: List<Number?> = [8, 12, none, 20]
  expect guesses.filter_map(it => it).map(guess => points(10, guess, guesses)) == [3, 3, 1]
  totals: List<Int> = [3, 2, 1, 3]
  expect totals.map(total => place_by_total(total, totals)) == [1, 3, 4, 1]
}

test "places go by distance, above or below" {
  guesses: List<Number> = [90, 80, 88, 0]
  expect guesses.map(guess => place(84, guess, guesses)) == [3, 1, 1, 4]
}

test "someone wins, and a closer guess always does better" (answer: Number, guesses: List<Number>) {
  expect guesses.is_empty() or guesses.any(guess => place(answer, guess, guesses) == 1)
  for near in guesses {
    for far in guesses.filter(it => miss(answer, it) > miss(answer, near)) {
      expect place(answer, near, guesses) < place(answer, far, guesses)
    }
  }
}
