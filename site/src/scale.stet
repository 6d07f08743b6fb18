// Where a number goes on the chart.
import ../../share/game { Number }

// A zoomed scale stretches the numbers near the wind, so that one wild chime can't flatten the
// rest.
pub data Scale { wind: Number, lowest: Number, highest: Number, is_zoomed: Bool }

pub fn Scale.new(wind: Number, numbers: [Number], is_zoomed: Bool) -> Scale {
  Scale {
    wind,
    lowest: min(wind, numbers.min() else wind),
    highest: max(wind, numbers.max() else wind),
    is_zoomed,
  }
}

// From 0 for the lowest number to 1 for the highest.
pub fn Scale.height(self, number: Number) -> F64 {
  if @lowest == @highest { return 0.5 }
  (@offset(number) - @offset(@lowest)) / (@offset(@highest) - @offset(@lowest))
}

fn Scale.offset(self, number: Number) -> F64 {
  distance = F64(number - @wind)
  if not @is_zoomed { return distance }
  if distance < 0.0 { -(1.0 - distance).ln() } else { (1.0 + distance).ln() }
}

test "the wind is on the chart, even if every number is on one side of it" {
  expect Scale(0, [50, 200], false).height(50) == 0.25
  expect Scale(400, [0, 100], false).height(100) == 0.25
  expect Scale(7, [7], each(false, true)).height(7) == 0.5
}

test "zooming keeps neighbors of the wind apart, beside the wildest chime" {
  zoomed = Scale(84, [83, 85, 999_999_999_999], true)
  expect zoomed.height(84) - zoomed.height(83) > 0.02
  expect zoomed.height(85) - zoomed.height(84) > 0.02
}

test "every number is on the chart, and above the wind exactly when it's greater" (
  wind: Number,
  numbers: List<Number>,
  is_zoomed: Bool,
) {
  scale = Scale(wind, numbers, is_zoomed)
  for number in numbers {
    expect 0.0 <= scale.height(number) <= 1.0
    expect (scale.height(number) > scale.height(wind)) == (number > wind)
  }
}
