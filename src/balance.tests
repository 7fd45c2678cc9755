import ./fixtures { hour_row }

// The valve passes a litre a second.
fn hour_with(open: Seconds, makeup: Conductivity?, basin: Conductivity?) -> Row {
  hour_row(0, open, 60, Readings { makeup, basin })
}

test "an ordinary hour" {
  hour = hour_with(300, 400, 1600)
  expect hour.cycles == 4 and hour.blowdown == 300
  expect hour.makeup == 1200 and hour.evaporation == 900
}

test "cycles round down, and makeup rounds up" {
  expect hour_with(1, 300, 800).cycles == 2.66
  expect hour_with(1, 300, 700).makeup == 2.4
}

test "blowdown rounds to the nearest tenth of a litre" {
  expect hour_with(1.249999, none, none).blowdown == 1.2
  expect hour_with(1.25, none, none).blowdown == 1.3
}

test "without both conductivities there's only blowdown" {
  hour = each(hour_with(300, none, 1600), hour_with(300, 400, none), hour_with(300, none, none))
  expect hour.blowdown == 300
  expect hour.cycles is none and hour.makeup is none and hour.evaporation is none
}

test "without blowdown there are cycles, but nothing to estimate from" {
  hour = hour_with(each(0, 0.01), 400, 2800)
  expect hour.cycles == 7 and hour.makeup is none and hour.evaporation is none
}

test "a basin that's weaker than its makeup has no evaporation" {
  hour = hour_with(300, 400, 360)
  expect hour.cycles == 0.9 and hour.makeup == 300 and hour.evaporation == 0
}

test "a figure that doesn't fit is refused" {
  expect hour_with(0, 0.01, 90_000_000_000_000_000) fails TooLarge { start: Moment.epoch() }
  expect hour_with(3600, 1, 9_000_000_000_000_000) fails TooLarge { start: Moment.epoch() }
}

test "the largest blowdown that fits is accepted, and the next is refused" {
  largest = Flow.units(Int.max_value())
  expect hour_row(0, 6000, largest, Readings {}).blowdown.units == Int.max_value()
  expect hour_row(0, 6000.000001, largest, Readings {}) fails TooLarge { start: Moment.epoch() }
}
