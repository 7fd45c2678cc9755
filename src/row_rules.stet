// Rules about the rows that follow from `rebuild`'s claims. Nothing here is run, so it's a part and
// not a module, which a release would leave out of its proofs because nothing imports it.
part of rows

// Each row has just the part of each open interval that lies in it.
pub proof fn intervals_are_split_exactly(log: [Event], flow: Flow, by: Schedule) {
  claim if rebuild(log, flow, by) returns rebuilt and valve.replay(log) returns history {
    every row in rebuilt.rows {
      row.open.units == history.open.sum(interval => interval.micros_in(row.period))
    }
  }

  if rebuild(log, flow, by) returns rebuilt and valve.replay(log) returns history {
    prove every row in rebuilt.rows {
      row.open.units == history.open.sum(interval => interval.micros_in(row.period))
    } by {
      timeline.micros_are_counted(history.open, row.period, micro => valve.was_open(log, micro))
    }
  }
}

// However the logs are cut into rows, they have the same open time in all.
pub proof fn open_time_is_the_hours(log: [Event], flow: Flow, by: Schedule) {
  claim if rebuild(log, flow, by) returns cut and rebuild(log, flow, :hours) returns hourly {
    cut.rows.sum(row => row.open.units) == hourly.rows.sum(row => row.open.units)
  }
}

// Every moment from the first event to the last lies in just one row.
pub proof fn each_moment_has_one_row(log: [Event], flow: Flow, by: Schedule, at: Moment) {
  require log.any(event => event.at <= at) and log.any(event => at <= event.at)
  claim if rebuild(log, flow, by) returns rebuilt {
    rebuilt.rows.count(row => row.period.has(at)) == 1
  }

  if rebuild(log, flow, by) returns rebuilt {
    timeline.has_each_moment_once(rebuilt.rows.map(row => row.period), at)
  }
}

// A row has cycles just when both probes gave a reading in it.
pub proof fn cycles_need_both_probes(log: [Event], flow: Flow, by: Schedule) {
  claim if rebuild(log, flow, by) returns rebuilt {
    every row in rebuilt.rows {
      (row.cycles is not none)
        == (means.was_read(log, row.period, :makeup) and means.was_read(log, row.period, :basin))
    }
  }

  if rebuild(log, flow, by) returns rebuilt {
    prove every row in rebuilt.rows {
      (row.cycles is not none)
        == (means.was_read(log, row.period, :makeup) and means.was_read(log, row.period, :basin))
    } by {
      means.is_read_if_it_has_readings(log, row.period, :makeup)
      means.is_read_if_it_has_readings(log, row.period, :basin)
    }
  }
}

// Whether two logs give the same rows and warnings, and neither is refused if the other isn't.
spec fn are_rebuilt_alike(a: [Event], b: [Event], flow: Flow, by: Schedule) -> Bool {
  (if rebuild(a, flow, by) returns of_a and rebuild(b, flow, by) returns of_b { of_a == of_b })
    and (if rebuild(a, flow, by) returns _ and rebuild(b, flow, by) fails _ { false })
    and (if rebuild(a, flow, by) fails _ and rebuild(b, flow, by) returns _ { false })
}

// The order of the events never changes the rows or the warnings.
pub proof fn order_is_ignored(log: [Event], shuffled: [Event], flow: Flow, by: Schedule) {
  require is_permutation(shuffled, log)
  claim are_rebuilt_alike(shuffled, log, flow, by)

  same_outcome(shuffled, log, flow, by)
}

// Nor does a second copy of the events in any stretch of time, wherever its lines are put.
pub proof fn overlap_is_ignored(
  log: [Event],
  stretch: Interval,
  overlapped: [Event],
  flow: Flow,
  by: Schedule,
) {
  require is_permutation(overlapped, log + log.filter(event => stretch.has(event.at.micros())))
  claim are_rebuilt_alike(overlapped, log, flow, by)

  // A moment's events are all copied or none are, so no majority changes.
  same_outcome(overlapped, log, flow, by)
}

// Logs with the same events and the same majorities can't be told apart by what's rebuilt.
proof fn same_outcome(a: [Event], b: [Event], flow: Flow, by: Schedule) {
  require every event: Event { a.has(event) == b.has(event) }
  require valve.have_same_majorities(a, b)
  claim are_rebuilt_alike(a, b, flow, by)

  events.only_members_matter(a, b)
  valve.only_majorities_matter(a, b)
}
