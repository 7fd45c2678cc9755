// Rebuilds every row of the table. row_rules.stet proves what follows from the claims here.
part row_rules

import ./balance { Flow, Row, Seconds }
import ./events { Event }
import ./means
import ./oddities { Warnings }
import ./schedule { Schedule }
import ./timeline { Interval, Period, hour_of }
import ./valve

// Nearly 23 years. Every hour takes memory, so without a limit one mistyped year could use it all.
pub const max_hours = 200_000

pub data Rebuilt { rows: List<Row>, warnings: Warnings }

// The logs span more than `max_hours`.
pub data TooLong { span: Interval }

// The events may be in any order.
pub fn rebuild(log: [Event], flow: Flow, by: Schedule) -> Rebuilt {
  // The rows follow one another, from the first event's to the last event's.
  claim if succeeds { result.rows.is_empty() == log.is_empty() }
  claim if succeeds and events.span(log) is some(span) {
    timeline.covers(result.rows.map(row => row.period), span)
  }

  // Each is one of the hours, days or shifts that were asked for, and has the log's own figures.
  claim if succeeds {
    every row in result.rows { by.has(row.period) and has_figures_of(row, log, flow) }
  }

  // No open time is lost.
  claim if succeeds {
    result.rows.sum(row => row.open.units)
      == valve.replay(log).open.sum(interval => interval.micros())
  }

  // The warnings are all of the valve's, and those about these rows' cycles.
  claim if succeeds {
    result.warnings
      == Warnings { ..valve.replay(log).warnings, unlikely: oddities.unlikely_times(result.rows) }
  }

  // No log, however wrong its times, makes more hours than the limit.
  claim if succeeds and by is :hours { result.rows.size <= 200_000 }

  // Logs are refused for their span just when it's over that.
  claim (fails TooLong(_)) == is_too_long(log)
  claim if fails TooLong(refusal) { events.span(log) == refusal.span }

  // Within that span, no real tower's logs are refused.
  claim if not is_too_long(log)
      and by.is_within_a_day_of_utc()
      and flow <= 1_000_000
      and log.all(event => is_plausible(event)) {
    succeeds
  }

  span = events.span(log) else return Rebuilt { rows: [], warnings: Warnings {} }
  if hour_of(span.to) - hour_of(span.from) + 1 > max_hours { fail TooLong { span } }

  periods = by.periods(span)
  history = valve.replay(log)
  open_micros = timeline.split(history.open, periods)
  prove every period in periods {
    history.open.sum(interval => interval.micros_in(period)) == micros_open(log, period)
  } by {
    timeline.micros_are_counted(history.open, period, micro => valve.was_open(log, micro))
  }

  rows = balance_each(periods, span, open_micros, events.distinct(log), flow)
  warnings = Warnings { ..history.warnings, unlikely: oddities.unlikely_times(rows) }
  Rebuilt { rows, warnings }
}

// Whether the row's seconds, conductivities and blowdown are the log's, with a repeated sample
// counted once. The rest of a Row follows from those.
spec fn has_figures_of(row: Row, log: [Event], flow: Flow) -> Bool {
  events.span(log) is some(span)
    and row.span.units == span.micros_in(row.period)
    and row.open.units == micros_open(log, row.period)
    and is_measured(row, events.distinct(log), flow)
}

// Counts each of the period's microseconds in which the log has the valve open.
spec fn micros_open(log: [Event], period: Period) -> Int {
  claim 0 <= result <= period.micros()

  range_list(period.start.micros(), period.end.micros()).count(micro => valve.was_open(log, micro))
}

// Whether the hours from some event's to another's, inclusive, number more than the limit.
spec fn is_too_long(log: [Event]) -> Bool {
  any early in log {
    any late in log { hour_of(late.at) - hour_of(early.at) + 1 > 200_000 }
  }
}

// Sea water is about 50,000 microsiemens.
spec fn is_plausible(event: Event) -> Bool {
  if event.change is :sampled(_, some(reading)) { reading <= 1_000_000 } else { true }
}

// Whether its conductivities are the means of its own readings, and its blowdown follows from the
// flow.
spec fn is_measured(row: Row, log: [Event], flow: Flow) -> Bool {
  means.are_those_of(row.readings, log, row.period)
    and row.blowdown.units == balance.exact_blowdown(row.open, flow)
}

fn balance_each(
  periods: [Period],
  span: Interval,
  open_micros: [Int],
  log: [Event],
  flow: Flow,
) -> List<Row> {
  proved require open_micros.size == periods.size, means.is_in_time_order(log)

  claim if succeeds { result.map(row => row.period) == periods }
  claim if succeeds { result.map(row => row.open.units) == open_micros }
  claim if succeeds {
    every row in result {
      row.span.units == span.micros_in(row.period) and is_measured(row, log, flow)
    }
  }

  claim if flow <= 1_000_000
      and log.all(event => is_plausible(event))
      and open_micros.all(micros => 0 <= micros <= timeline.max_period_micros) {
    succeeds
  }

  var rows = List<Row>()
  rows.reserve(periods.size)
  for i, period in periods {
    readings = means.of(log, period)
    logged = Seconds.units(period.overlap_micros(span))
    rows.push(Row(period, logged, Seconds.units(open_micros[i]), flow, readings))
  }

  rows
}
