// When days and shifts begin on the plant's clock. A *wall time* is a date and time that the clock
// might show, counted in seconds from midnight on 1970-01-01. zone's own `LocalTime` isn't used,
// since a row can begin just outside the years 0 to 9999.
import time
import zone { Zone }
import ./timeline { Interval, Period }

const seconds_per_day = 86_400
const max_offset = 611_999  // of any `zone.OffsetSeconds`

pub type StartTime = Int where 0 <= it < seconds_per_day  // in seconds after midnight

// Whether the clock shows this wall time at this moment, or a later one.
pub spec fn has_reached(clock: Zone, at: Moment, wall: Int) -> Bool {
  at.micros() + 1_000_000 * clock.offset_at(at).seconds >= 1_000_000 * wall
}

pub spec fn first_reaches(clock: Zone, at: Moment, wall: Int) -> Bool {
  has_reached(clock, at, wall) and every earlier: Moment {
    if earlier < at { not has_reached(clock, earlier, wall) }
  }
}

// A wall time that's skipped begins at the jump, and one that's repeated at its first showing.
fn beginning(clock: Zone, wall: Int) -> Moment {
  claim first_reaches(clock, result, wall)

  // Each stretch with one offset is tried in turn, from the soonest that any clock could get there.
  var from = Moment.from_seconds(wall - max_offset)
  loop {
    at = max(from, Moment.from_seconds(wall - clock.offset_at(from).seconds))
    change = clock.next_change(from) else return at
    if at < change { return at }
    from = change
  }
}

pub fn start_of_day(clock: Zone, date: time.Date) -> Moment {
  claim first_reaches(clock, result, date.day_number() * 86_400)

  beginning(clock, date.day_number() * seconds_per_day)
}

// Returns the first wall time after this one that's a start time, and that start time's index.
fn next_start(starts: [StartTime], wall: Int) -> (Int, Int) {
  proved require not starts.is_empty()

  waits = starts.map(start => (start - wall - 1).floor_mod(seconds_per_day) + 1)
  index = waits.find_min_by(wait => wait) else panic("there's a start time")
  (wall + waits[index], index)
}

// Returns the periods from one start time to the next, from the span's first to its last.
pub fn periods(clock: Zone, starts: [StartTime], span: Interval) -> List<Period> {
  proved require not starts.is_empty()

  claim timeline.covers(result, span)

  // Some start time was shown in the day up to the span, so that one has already begun.
  shown = span.from.seconds() + clock.offset_at(span.from).seconds
  var (wall, index) = next_start(starts, shown - seconds_per_day)
  var start = beginning(clock, wall), found = List<Period>()
  while start <= span.to {
    (next_wall, next_index) = next_start(starts, wall)
    end = beginning(clock, next_wall)
    if start < end and span.from < end {
      found.push(Period { start, end, offset: clock.offset_at(start).seconds, shift: index + 1 })
    }

    wall = next_wall
    index = next_index
    start = end
  }

  found
}
