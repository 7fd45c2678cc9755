fn minute(n: Int) -> Moment { Moment.epoch() + n * 1m }

// Replays one event a minute.
fn history_of(changes: [events.Change]) -> History {
  replay(List.filled_by(changes.size, n => Event { at: minute(n), change: changes[n] }))
}

fn minutes(from: Int, to: Int) -> Interval { Interval { from: minute(from), to: minute(to) } }

test "each open is paired with the next close" {
  expect history_of([:opened, :sampled(:basin, 900), :closed, :opened, :closed])
    == History { open: [minutes(0, 2), minutes(3, 4)], warnings: Warnings {} }
}

test "a second open doesn't restart the interval" {
  history = history_of([:opened, :opened, :closed])
  expect history.open == [minutes(0, 2)]
  expect history.warnings == Warnings { opened_twice: [minute(1)] }
}

test "a close with no open counts nothing" {
  expect history_of([:sampled(:basin, 900), :closed])
    == History { open: [], warnings: Warnings { never_opened: [minute(1)] } }
}

test "a valve that never closes counts until the last event" {
  history = history_of([:opened, :sampled(:basin, 900), :sampled(:makeup, none)])
  expect history.open == [minutes(0, 2)]
  expect history.warnings == Warnings { never_closed: [minute(0)] }
}

test "the warnings are about what a moment's events come to" {
  moments: List<List<events.Change>> = [
    [:opened, :opened],
    [:opened, :closed, :opened, :opened],
    [:closed, :opened],
    [:closed, :closed],
    [:opened, :closed],
    [:closed, :closed],
  ]
  var log = List<Event>()
  for n, changes in moments {
    log.append(changes.map(change => Event { at: minute(n), change }))
  }

  expect replay(log) == History {
    open: [minutes(0, 3)],
    warnings: Warnings { opened_twice: [minute(1)], never_opened: [minute(5)] },
  }
}

expect history_of([]) == History { open: [], warnings: Warnings {} }
