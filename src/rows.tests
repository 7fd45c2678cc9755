import ./balance { Readings }
import ./events { Conductivity }

fn event(since_1970: Duration, change: events.Change) -> Event {
  Event { at: Moment.epoch() + since_1970, change }
}

fn hours_of(log: [Event]) -> List<Row> { rebuild(log, 60, :hours).rows }

expect hours_of([]).is_empty()

test "hours with no events still appear" {
  hours = hours_of([event(4h, :sampled(:basin, none)), event(119m, :sampled(:basin, 900))])
  expect hours.map(hour => hour_of(hour.period.start)) == [1, 2, 3, 4]
  expect hours.all(hour => hour.open == 0 and hour.cycles is none)
}

test "events are put in time order" {
  hours = hours_of([event(2h + 0.25s, :closed), event(59m, :opened)])
  expect hours.map(hour => hour.open) == [60, 3600, 0.25]
}

test "an open and a close at one moment cancel out, but not a microsecond apart" {
  end = event(10m, :sampled(:basin, none))
  expect hours_of([end, event(0s, :opened), event(0s, :closed)])[0].open == 0
  expect hours_of([end, event(0s, :closed), event(0s, :opened)])[0].open == 0
  expect hours_of([end, event(0s, :closed), event(1us, :opened)])[0].open == 599.999999
}

test "events that cancel out still set the first and last hours" {
  pulses = [0s, 2h + 1s].flat_map(at => [event(at, :opened), event(at, :closed)])
  expect hours_of(pulses + [event(1h, :opened)]).map(hour => hour.open) == [0, 3600, 1]
}

test "an hour has the mean of its own readings, and no others" {
  hours = hours_of([
    event(0s, :sampled(:makeup, 400)),
    event(10m, :sampled(:basin, 1000)),
    event(20m, :sampled(:basin, none)),
    event(1h - 1us, :sampled(:basin, 1400.01)),
    event(1h, :sampled(:basin, 2000)),
  ])
  expect hours.map(hour => hour.readings)
    == [Readings { makeup: 400, basin: 1200.01 }, Readings { basin: 2000 }]
  expect hours[0].cycles == 3 and hours[1].cycles is none
}

test "equal readings a microsecond apart both count" {
  low = event(0s, :sampled(:basin, 1000))
  high = event(0s, :sampled(:basin, 1600))
  expect hours_of([low, high, low])[0].readings.basin == 1300
  expect hours_of([low, high, event(1us, low.change)])[0].readings.basin == 1200
}

test "the mean of the largest readings doesn't overflow" {
  largest = Conductivity.units(Int.max_value())
  samples = [0s, 1s].map(at => event(at, :sampled(:basin, largest)))
  expect hours_of(samples)[0].readings.basin == largest
}
