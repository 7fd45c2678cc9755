// Rows for the other modules' tests.
import ./balance { Flow, Readings, Row, Seconds }
import ./timeline

// A whole hour, by its number since the start of 1970.
pub fn hour_row(number: Int, open: Seconds, flow: Flow, readings: Readings) -> Row {
  Row(timeline.whole_hour(number), 3600, open, flow, readings)
}

pub fn number_of(row: Row) -> Int { timeline.hour_of(row.period.start) }
