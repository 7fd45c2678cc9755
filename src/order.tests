import ./balance { Readings }
import ./fixtures { hour_row, number_of }

// Returns the numbers of the hours, once they're sorted.
fn sorted(text: Str) -> List<Int> {
  var hours = [
    hour_row(0, 500, 60, Readings { makeup: 100, basin: 1000 }),
    hour_row(1, 90, 60, Readings {}),
    hour_row(2, 500, 60, Readings { makeup: 100, basin: 250 }),
    hour_row(3, 0, 60, Readings { makeup: 100, basin: 250 }),
  ]
  sort(edit hours, parse(text, :hours, :l))
  hours.map(hour => number_of(hour))
}

expect sorted("") == [0, 1, 2, 3]
expect sorted("-hour") == [3, 2, 1, 0]

test "ties stay in time order, and empty figures go last, in both directions" {
  expect sorted("cycles") == [2, 3, 0, 1]
  expect sorted("-cycles") == [0, 2, 3, 1]
}

test "a later key breaks an earlier one's ties" {
  expect sorted("-blowdown_l, cycles") == [2, 0, 1, 3]
  expect sorted("cycles,blowdown_l") == [3, 2, 0, 1]
}

test "a mistake is refused" {
  mistake = each("cycle", "cycles desc", "cycles.x", "cycles,", "-", "start", "shift", "span_s")
  expect parse(mistake, :hours, :l) fails Mistake { .. }
}
