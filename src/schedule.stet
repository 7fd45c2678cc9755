// What the table has a row for, as `--by` and `--zone` say.
import time
import tzdata
import zone { Zone }
import ./plant_clock { StartTime }
import ./timeline { Interval, Period, hour_of }

const max_shifts = 24

pub type Schedule = hours | days(Zone) | shifts(Zone, StartTimes)

// In the operator's order.
pub type StartTimes = List<StartTime> where 1 <= it.size <= max_shifts

// `--by` or `--zone` can't be used. The message names which.
pub data BadSchedule { message: Text }

pub fn parse(by: Str?, zone_name: Str?) -> Schedule {
  wanted = by else {
    if zone_name is not none { fail BadSchedule { message: "--zone needs --by" } }
    return :hours
  }

  clock = if zone_name is some(name) { clock_named(name) } else { Zone.new_utc() }
  if wanted == "day" { return :days(clock) }
  starts = parse_start_times(wanted) else fail BadSchedule {
    message: "--by: expected day, or 1 to {max_shifts} different start times, as in 06:00,14:00,22:00",
  }

  :shifts(clock, starts)
}

fn parse_start_times(text: Str) -> StartTimes? {
  var starts = List<StartTime>()
  for typed in text.split(',') {
    if typed.size != "HH:MM".size { return none }
    start = (try time.TimeOfDay.parse(typed)).ms_since_midnight() / 1000
    if starts.has(start) { return none }
    starts.push(start)
  }

  StartTimes.of(starts)
}

fn clock_named(name: Str) -> Zone {
  tzdata.load(name) else fail BadSchedule {
    message: "--zone: there's no zone called {name}. Use an IANA name, such as Europe/Berlin",
  }
}

// Whether the period is one of this schedule's hours, days or shifts.
pub spec fn Schedule.has(self, period: Period) -> Bool {
  match self {
    :hours => period.is_whole_hour()
    :days(clock) => plant_clock.is_shift(period, clock, [0])
    :shifts(clock, starts) => plant_clock.is_shift(period, clock, starts)
  }
}

pub spec fn Schedule.is_within_a_day_of_utc(self) -> Bool {
  match self {
    :hours => true
    :days(clock) | :shifts(clock, _) => plant_clock.is_within_a_day_of_utc(clock)
  }
}

pub fn Schedule.periods(self, span: Interval) -> List<Period> {
  // A span that's too long is refused before this.
  proved require hour_of(span.to) - hour_of(span.from) < 200_000

  claim timeline.covers(result, span)
  claim every period in result { @has(period) }
  claim if self is :hours { result.size <= 200_000 }
  claim if @is_within_a_day_of_utc() {
    every period in result { period.micros() <= timeline.max_period_micros }
  }

  match self {
    :hours => timeline.hours_of(span)
    :days(clock) => plant_clock.periods(clock, [0], span)
    :shifts(clock, starts) => plant_clock.periods(clock, starts, span)
  }
}

// As in "1 day" or "2,000 hours".
pub fn Schedule.counted(self, rows: Int) -> Text {
  match self {
    :hours => rows.with_noun("hour", "hours")
    :days(_) => rows.with_noun("day", "days")
    :shifts(_, _) => rows.with_noun("shift", "shifts")
  }
}
