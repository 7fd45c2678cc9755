// The warnings' words, for the model and for the tests that are written by hand. This calls none of
// the code.

pub table Kind | message: Str {
  opened_twice | "the valve opened while already open, and is counted as open throughout"
  never_opened | "the valve closed with no open before it, so that time isn't counted"
  never_closed | "the valve opened and never closed, and is counted as open until the last event"
  missing      | "the valve's log may be missing: the valve is counted as closed for more than 24 hours, or has no events"
  unlikely     | "the cycles are unlikely: they're below 1.00 or above 20.00, so a probe may be faulty"
  stuck        | "the valve may be stuck, or a time mistyped: it's counted as open for more than 24 hours"
}

// `first` is the first time as it's printed, and `others` counts the rest.
pub fn warning(kind: Kind, first: Str, others: Int = 0) -> Text {
  also = match others {
    0 => ""
    1 => " and 1 other time"
    else => " and {others} other times"
  }

  "blowdown: warning: at {first}{also}, {kind.message}"
}

// Returns a line for each kind that has any times.
pub fn lines(found: [(Kind, List<Text>)]) -> List<Text> {
  found.filter_map(((kind, times)) => warning(kind, try times.first(), times.size - 1))
}
