fn between(from: Duration, to: Duration) -> Interval {
  Interval { from: Moment.epoch() + from, to: Moment.epoch() + to }
}

fn hours(first: Int, last: Int) -> List<Period> { hours_of(between(first * 1h, last * 1h)) }

test "an interval is cut at each hour that it crosses" {
  expect split([between(50m, 2h + 1500ms)], hours(0, 3))
    == [600_000_000, 3_600_000_000, 1_500_000, 0]
}

test "an interval that ends on the hour gives the next hour nothing" {
  expect split([between(1h, 2h)], hours(0, 2)) == [0, 3_600_000_000, 0]
}

test "intervals in one hour add up, and an empty one adds nothing" {
  expect split([between(0s, 1s), between(2s, 2s), between(5s, 7s)], hours(0, 0)) == [3_000_000]
}

test "hours before 1970 are split in the same way" {
  expect split([between(-1s, 2s)], hours(-1, 0)) == [1_000_000, 2_000_000]
  expect whole_hour(-1).start == Moment.epoch() - 1h
}

test "periods of any length are split in the same way" {
  edges = [0s, 90m, 91m, 26h].map(since => Moment.epoch() + since)
  periods = List.filled_by(3, i => Period { start: edges[i], end: edges[i + 1] })
  expect split([between(89m, 91m + 1us)], periods) == [60_000_000, 60_000_000, 1]
}

expect label(Moment.epoch() - 1h) == "1969-12-31T23:00:00Z"
