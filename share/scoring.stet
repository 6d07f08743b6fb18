// Comparing the final guesses with the answer.
import ./game { Number }

pub fn miss(answer: Number, guess: Number) -> Int {
  claim result >= 0 and (guess + result == answer or guess - result == answer)

  (guess - answer).abs()
}

// Equally close guesses share a place, and the next place is skipped, as in 1, 1, 3.
pub fn place(answer: Number, guess: Number, guesses: [Number]) -> Int {
  // A guess wins exactly when no other is closer.
  claim (result == 1) == (every other in guesses { miss(answer, guess) <= miss(answer, other) })

  1 + guesses.count(other => miss(answer, other) < miss(answer, guess))
}

test "places go by distance, above or below" {
  guesses: List<Number> = [90, 80, 88, 0]
  expect guesses.map(guess => place(84, guess, guesses)) == [3, 1, 1, 4]
}

test "someone wins, and a closer guess always does better" (answer: Number, guesses: List<Number>) {
  expect guesses.is_empty() or guesses.any(guess => place(answer, guess, guesses) == 1)
  for near in guesses {
    for far in guesses.filter(it => miss(answer, it) > miss(answer, near)) {
      expect place(answer, near, guesses) < place(answer, far, guesses)
    }
  }
}
