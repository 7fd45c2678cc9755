// What the operator is warned of.

// A sign that the logs are incomplete or wrong, and anything that was done about it.
pub table Oddity | message: Str {
  opened_twice   | "the valve opened while already open, and is counted as open throughout"
  never_opened   | "the valve closed with no open before it, so that time isn't counted"
  never_closed   | "the valve opened and never closed, and is counted as open until the last event"
  missing        | "the valve's log may be missing: the valve is counted as closed for more than 24 hours, or has no events"
  unlikely       | "the cycles are unlikely: they're below 1.00 or above 20.00, so a probe may be faulty"
  stuck          | "the valve may be stuck, or a time mistyped: it's counted as open for more than 24 hours"
}

pub data Warning { oddity: Oddity, at: Moment }

pub spec fn count_of(warnings: [Warning], oddity: Oddity) -> Int {
  warnings.count(warning => warning.oddity == oddity)
}

pub spec fn times_of(warnings: [Warning], oddity: Oddity) -> [Moment] {
  warnings.filter(warning => warning.oddity == oddity).map(warning => warning.at)
}

// Adds a kind of warning that isn't there yet, and leaves the other kinds as they are.
pub fn with_kind(warnings: [Warning], oddity: Oddity, times: [Moment]) -> List<Warning> {
  proved require count_of(warnings, oddity) == 0
  claim times_of(result, oddity) == times
  claim every other: Oddity {
    if other != oddity {
      times_of(result, other) == times_of(warnings, other)
        and count_of(result, other) == count_of(warnings, other)
    }
  }

  warnings + times.map(at => Warning { oddity, at })
}
