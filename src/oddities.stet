// What the operator is warned of.
import ./balance { Row }

// A sign that the logs are incomplete or wrong, and anything that was done about it.
pub table Oddity | message: Str {
  opened_twice   | "the valve opened while already open, and is counted as open throughout"
  never_opened   | "the valve closed with no open before it, so that time isn't counted"
  never_closed   | "the valve opened and never closed, and is counted as open until the last event"
  missing        | "the valve's log may be missing: the valve is counted as closed for more than 24 hours, or has no events"
  unlikely       | "the cycles are unlikely: they're below 1.00 or above 20.00, so a probe may be faulty"
  stuck          | "the valve may be stuck, or a time mistyped: it's counted as open for more than 24 hours"
}

// When each oddity arose, in time order.
pub data Warnings {
  opened_twice: List<Moment> = [],
  never_opened: List<Moment> = [],
  never_closed: List<Moment> = [],
  missing: List<Moment> = [],
  unlikely: List<Moment> = [],
  stuck: List<Moment> = [],
}

pub fn Warnings.times(self, oddity: Oddity) -> [Moment] {
  match oddity {
    :opened_twice => @opened_twice
    :never_opened => @never_opened
    :never_closed => @never_closed
    :missing => @missing
    :unlikely => @unlikely
    :stuck => @stuck
  }
}

pub fn unlikely_times(rows: [Row]) -> List<Moment> {
  // Cycles that no tower would have are never passed in silence, and no others are doubted.
  claim result
    == rows
      .filter(row => row.cycles is some(cycles) and not (100 <= cycles.units <= 2000))
      .map(row => row.period.start)

  rows
    .filter(row => row.cycles is some(cycles) and (cycles < 1 or cycles > 20))
    .map(row => row.period.start)
}
