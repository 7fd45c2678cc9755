fn between(from: Duration, to: Duration) -> Interval {
  Interval { from: Moment.epoch() + from, to: Moment.epoch() + to }
}

test "an interval is cut at each hour that it crosses" {
  expect split([between(50m, 2h + 1500ms)], 0, 3) == [600_000_000, 3_600_000_000, 1_500_000, 0]
}

test "an interval that ends on the hour gives the next hour nothing" {
  expect split([between(1h, 2h)], 0, 2) == [0, 3_600_000_000, 0]
}

test "intervals in one hour add up, and an empty one adds nothing" {
  expect split([between(0s, 1s), between(2s, 2s), between(5s, 7s)], 0, 0) == [3_000_000]
}

test "hours before 1970 are split in the same way" {
  expect split([between(-1s, 2s)], -1, 0) == [1_000_000, 2_000_000]
  expect start_of(-1) == Moment.epoch() - 1h
}

expect label(-1) == "1969-12-31T23:00:00Z"
