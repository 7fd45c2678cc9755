// The periods that the table's rows cover, and how a length of time is split among them. An hour is
// known by its number, which counts hours since the start of 1970 in UTC.
import time
import zone { OffsetSeconds }

const micros_per_hour = 3_600_000_000

pub data Interval { from: Moment, to: Moment } where from <= to

pub spec fn Interval.micros(self) -> Int { @to.micros() - @from.micros() }

pub spec fn Interval.has(self, micro: Int) -> Bool { @from.micros() <= micro < @to.micros() }

// The time that one row is about. Its end belongs to the next one.
pub data Period {
  start: Moment,
  end: Moment,
  offset: OffsetSeconds = 0,  // of the plant's clock, at the start
  shift: Int = 1,             // the start time's place in the operator's list, if there is one
} where start < end

// No hour, day or shift is longer, in any real zone. The next start time is at most a day later on
// the clock, and each end is at most a day off that. It's why no real tower's figures overflow.
pub const max_period_micros = 72 * micros_per_hour

pub spec fn Period.has(self, at: Moment) -> Bool { @start <= at < @end }

pub spec fn Period.micros(self) -> Int { @end.micros() - @start.micros() }

pub spec fn Period.is_whole_hour(self) -> Bool {
  @start.micros() % 3_600_000_000 == 0 and @micros() == 3_600_000_000 and @offset == 0
}

pub fn Period.overlap_micros(self, interval: Interval) -> Int {
  claim result == interval.micros_in(self)

  max(min(@end, interval.to).micros() - max(@start, interval.from).micros(), 0)
}

// How much of the interval lies in this period.
pub spec fn Interval.micros_in(self, period: Period) -> Int {
  @micros_between(period.start.micros(), period.end.micros())
}

// Whether each period starts just as the one before it ends, so that no two overlap.
pub spec fn are_consecutive(periods: [Period]) -> Bool {
  (every i in 1..periods.size { periods[i - 1].end == periods[i].start })
    and every j in 0..periods.size {
      every i in 0..j { periods[i].end <= periods[j].start }
    }
}

// Whether they run from the period that has the span's first moment to the one that has its last.
pub spec fn covers(periods: [Period], span: Interval) -> Bool {
  periods.size > 0
    and periods[0].has(span.from)
    and periods[periods.size - 1].has(span.to)
    and are_consecutive(periods)
}

spec fn Interval.is_within(self, periods: [Period]) -> Bool {
  periods.size > 0 and periods[0].start <= @from and @to <= periods[periods.size - 1].end
}

pub fn hour_of(at: Moment) -> Int {
  claim result * 3_600_000_000 <= at.micros() < (result + 1) * 3_600_000_000

  at.micros().floor_div(micros_per_hour)
}

pub fn whole_hour(number: Int) -> Period {
  claim result.start.micros() == number * 3_600_000_000 and result.is_whole_hour()

  Period {
    start: Moment.from_seconds(number * 3600),
    end: Moment.from_seconds((number + 1) * 3600),
  }
}

pub fn hours_of(span: Interval) -> List<Period> {
  // A span that's too long is refused before this.
  proved require hour_of(span.to) - hour_of(span.from) < 200_000

  claim covers(result, span) and result.size <= 200_000
  claim every period in result { period.is_whole_hour() }

  first = hour_of(span.from)
  List.filled_by(hour_of(span.to) - first + 1, i => whole_hour(first + i))
}

// Returns how many microseconds of the intervals lie in each period.
pub fn split(intervals: [Interval], periods: [Period]) -> List<Int> {
  proved require are_consecutive(periods), intervals.all(interval => interval.is_within(periods))
  claim result.size == periods.size
  claim result.sum() == intervals.sum(interval => interval.micros())
  claim every i in 0..result.size {
    result[i] == intervals.sum(interval => interval.micros_in(periods[i]))
  }

  var by_period = List.filled(periods.size, 0)
  for interval in intervals { add_interval(edit by_period, periods, interval) }
  by_period
}

fn add_interval(edit by_period: [Int], periods: [Period], interval: Interval) {
  proved require by_period.size == periods.size
  proved require are_consecutive(periods), interval.is_within(periods)
  claim by_period.sum() == (old by_period).sum() + interval.micros()
  claim every i in 0..by_period.size {
    by_period[i] == (old by_period)[i] + interval.micros_in(periods[i])
  }

  var i = periods.partition_point(period => period.end <= interval.from), from = interval.from
  while from < interval.to {
    invariant if from < interval.to {
      i < periods.size and from == max(interval.from, periods[i].start) and from < periods[i].end
    }

    invariant by_period.sum() == (old by_period).sum() + from.micros() - interval.from.micros()
    invariant every k in 0..periods.size {
      by_period[k] == (old by_period)[k] + if k < i { interval.micros_in(periods[k]) } else { 0 }
    }

    invariant if from == interval.to {
      every k in i..periods.size { interval.micros_in(periods[k]) == 0 }
    }

    to = min(interval.to, periods[i].end)
    by_period[i] += to.micros() - from.micros()
    from = to
    i += 1
  }
}

// Returns a whole second as a clock with this offset shows it, as in 2027-01-05T09:00:00+01:00.
pub fn label(at: Moment, offset: OffsetSeconds = 0) -> Text {
  // A time can only be read in the years 0 to 9999, and with an offset that a log could have.
  claim if at.micros() % 1_000_000 == 0
      and offset % 60 == 0
      and -86_400 < offset < 86_400
      and time.min_millis <= at.ms() <= time.max_millis
      and time.min_millis <= at.ms() + 1000 * offset <= time.max_millis {
    time.parse(result) == at
  }

  if fits_rfc_3339(at, offset) { return rfc_3339(at, offset / 60) }

  // Timestamp would move this time to one that it can write.
  shown = "{at + offset * 1s}"
  shown.trim_suffix(".000Z") + offset_label(offset)
}

// That format has only the years 0 to 9999, and offsets of whole minutes that are less than a day.
fn fits_rfc_3339(at: Moment, offset: OffsetSeconds) -> Bool {
  offset % 60 == 0
    and offset.abs() < 86_400
    and time.min_millis <= at.ms() <= time.max_millis
    and time.min_millis <= at.ms() + 1000 * offset <= time.max_millis
}

fn rfc_3339(at: Moment, minutes: time.Offset) -> Text {
  proved require time.min_millis <= at.ms() <= time.max_millis

  claim if at.micros() % 1_000_000 == 0 { time.parse(result) == at }

  proof time.timestamp_round_trip(at.seconds(), [], minutes)
  time.Timestamp.of(at).format_with_offset(minutes)
}

fn offset_label(offset: OffsetSeconds) -> Text {
  if offset == 0 { return "Z" }
  sign = if offset < 0 { "-" } else { "+" }
  size = offset.abs()
  seconds = if size % 60 == 0 { "" } else { ":{(size % 60).zero_pad(2)}" }
  "{sign}{(size / 3600).zero_pad(2)}:{(size / 60 % 60).zero_pad(2)}{seconds}"
}

// Periods that follow one another have each moment from their start to their end just once.
pub proof fn has_each_moment_once(periods: [Period], at: Moment) {
  decreases periods.size
  require periods.size > 0, are_consecutive(periods)
  claim periods.count(period => period.has(at))
    == Int(periods[0].start <= at < periods[periods.size - 1].end)

  if periods.size > 1 { has_each_moment_once(periods[..periods.size - 1], at) }
}

// Intervals that don't overlap have as much time in a period as they have microseconds there.
pub proof fn micros_are_counted(intervals: [Interval], period: Period, is_open: fn(Int) -> Bool) {
  spec start = period.start.micros()
  spec end = period.end.micros()

  require every micro in start..end {
    intervals.count(interval => interval.has(micro)) == Int(is_open(micro))
  }

  claim intervals.sum(interval => interval.micros_in(period))
    == range_list(start, end).count(is_open)

  counted_between(intervals, start, end, is_open)
}

spec fn Interval.micros_between(self, start: Int, end: Int) -> Int {
  max(min(@to.micros(), end) - max(@from.micros(), start), 0)
}

proof fn counted_between(intervals: [Interval], start: Int, end: Int, is_open: fn(Int) -> Bool) {
  decreases end - start
  require start <= end
  require every micro in start..end {
    intervals.count(interval => interval.has(micro)) == Int(is_open(micro))
  }

  claim intervals.sum(interval => interval.micros_between(start, end))
    == range_list(start, end).count(is_open)

  if start < end {
    counted_between(intervals, start, end - 1, is_open)
    one_more_micro(intervals, start, end - 1)
  }
}

proof fn one_more_micro(intervals: [Interval], start: Int, micro: Int) {
  require start <= micro
  claim intervals.sum(interval => interval.micros_between(start, micro + 1))
    == intervals.sum(interval => interval.micros_between(start, micro))
      + intervals.count(interval => interval.has(micro))
}
