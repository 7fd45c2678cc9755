// The clock's hours, and how a length of time is split among them. An hour is known by its number,
// which counts hours since the start of 1970 in UTC.
import time

const micros_per_hour = 3_600_000_000

pub data Interval { from: Moment, to: Moment } where from <= to

pub spec fn Interval.micros(self) -> Int { @to.micros() - @from.micros() }

pub spec fn Interval.has(self, micro: Int) -> Bool { @from.micros() <= micro < @to.micros() }

// How much of the interval lies in this hour.
pub spec fn Interval.micros_in(self, hour: Int) -> Int {
  max(min(@to.micros(), (hour + 1) * 3_600_000_000) - max(@from.micros(), hour * 3_600_000_000), 0)
}

pub fn hour_of(at: Moment) -> Int {
  claim result * 3_600_000_000 <= at.micros() < (result + 1) * 3_600_000_000

  at.micros().floor_div(micros_per_hour)
}

pub fn start_of(hour: Int) -> Moment { Moment.from_seconds(hour * 3600) }

// Returns how many microseconds of the intervals lie in each hour from `first` to `last`.
pub fn split(intervals: [Interval], first: Int, last: Int) -> List<Int> {
  proved require last - first < 200_000  // A span that's too long is refused before this.
  require first <= last
  require intervals.all(part => first <= hour_of(part.from) and hour_of(part.to) <= last)
  claim result.size == last - first + 1
  claim result.sum() == intervals.sum(interval => interval.micros())
  claim every i in 0..result.size {
    result[i] == intervals.sum(interval => interval.micros_in(first + i))
  }

  var by_hour = List.filled(last - first + 1, 0)
  for interval in intervals { add_interval(edit by_hour, first, interval) }
  by_hour
}

fn add_interval(edit by_hour: [Int], first: Int, interval: Interval) {
  require first <= hour_of(interval.from) and hour_of(interval.to) - first < by_hour.size
  claim by_hour.sum() == (old by_hour).sum() + interval.micros()
  claim every i in 0..by_hour.size {
    by_hour[i] == (old by_hour)[i] + interval.micros_in(first + i)
  }

  var from = interval.from.micros()
  for hour in hour_of(interval.from)..hour_of(interval.to) + 1 {
    to = min(interval.to.micros(), (hour + 1) * micros_per_hour)
    by_hour[hour - first] += to - from
    from = to
  }
}

// Returns the hour's start, as in 2027-01-05T08:00:00Z.
pub fn label(hour: Int) -> Text {
  // Times can only be read or written in the years 0 to 9999.
  claim if time.min_millis <= hour * 3_600_000 <= time.max_millis {
    time.parse(result) is some(read) and read.micros() == hour * 3_600_000_000
  }

  start = start_of(hour)
  "{time.date(start)}T{time.time_of_day(start).hour.zero_pad(2)}:00:00Z"
}

// Intervals that don't overlap have as much time in an hour as they have microseconds there.
pub proof fn micros_are_counted(intervals: [Interval], hour: Int, is_open: fn(Int) -> Bool) {
  spec start = hour * 3_600_000_000
  spec end = (hour + 1) * 3_600_000_000

  require every micro in start..end {
    intervals.count(interval => interval.has(micro)) == Int(is_open(micro))
  }

  claim intervals.sum(interval => interval.micros_in(hour)) == range_list(start, end).count(is_open)

  counted_between(intervals, start, end, is_open)
}

spec fn Interval.micros_between(self, start: Int, end: Int) -> Int {
  max(min(@to.micros(), end) - max(@from.micros(), start), 0)
}

proof fn counted_between(intervals: [Interval], start: Int, end: Int, is_open: fn(Int) -> Bool) {
  decreases end - start
  require start <= end
  require every micro in start..end {
    intervals.count(interval => interval.has(micro)) == Int(is_open(micro))
  }

  claim intervals.sum(interval => interval.micros_between(start, end))
    == range_list(start, end).count(is_open)

  if start < end {
    counted_between(intervals, start, end - 1, is_open)
    one_more_micro(intervals, start, end - 1)
  }
}

proof fn one_more_micro(intervals: [Interval], start: Int, micro: Int) {
  require start <= micro
  claim intervals.sum(interval => interval.micros_between(start, micro + 1))
    == intervals.sum(interval => interval.micros_between(start, micro))
      + intervals.count(interval => interval.has(micro))
}
