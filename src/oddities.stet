// What the operator is warned of.

// A sign that the logs are incomplete or wrong, and anything that was done about it.
pub table Oddity | message: Str {
  opened_twice   | "the valve opened while already open, and is counted as open throughout"
  never_opened   | "the valve closed with no open before it, so that time isn't counted"
  never_closed   | "the valve opened and never closed, and is counted as open until the last event"
  missing        | "the valve's log may be missing: the valve is counted as closed for more than 24 hours, or has no events"
  unlikely       | "the cycles are unlikely: they're below 1.00 or above 20.00, so a probe may be faulty"
  stuck          | "the valve may be stuck, or a time mistyped: it's counted as open for more than 24 hours"
}

pub data Warning { oddity: Oddity, at: Moment }

pub spec fn count_of(warnings: [Warning], oddity: Oddity) -> Int {
  warnings.count(warning => warning.oddity == oddity)
}

pub spec fn times_of(warnings: [Warning], oddity: Oddity) -> [Moment] {
  warnings.filter(warning => warning.oddity == oddity).map(warning => warning.at)
}

pub fn warnings_at(times: [Moment], oddity: Oddity) -> List<Warning> {
  times.map(at => Warning { oddity, at })
}
