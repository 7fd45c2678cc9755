// Rebuilds every hour of the logs.
import ./balance { Flow, Row, Readings, Seconds }
import ./events { Conductivity, Event, Probe }
import ./timeline { Interval, hour_of }
import ./valve

// Nearly 23 years. Every hour takes memory, so without a limit one mistyped year could use it all.
pub const max_hours = 200_000

pub data Rebuilt { rows: List<Row>, valve: valve.History }

// The logs span more than `max_hours`.
pub data TooLong { span: Interval }

// The events may be in any order.
pub fn rebuild(log: [Event], flow: Flow) -> Rebuilt {
  // The hours follow one another, from the first event's to the last event's.
  claim if succeeds {
    every i in 0..result.rows.size { result.rows[i].number == result.rows[0].number + i }
  }

  claim if succeeds { result.rows.is_empty() == log.is_empty() }
  claim if succeeds and not log.is_empty() {
    spans(log, result.rows[0].number, result.rows[result.rows.size - 1].number)
  }

  // An hour's open time counts each of its microseconds in which the log has the valve open.
  claim if succeeds {
    every row in result.rows { row.open.units == micros_open(log, row.number) }
  }

  // Each hour has just the open time that lies in it, and none is lost.
  claim if succeeds {
    every row in result.rows {
      row.open.units == result.valve.open.sum(interval => interval.micros_in(row.number))
    }
  }

  claim if succeeds {
    result.rows.sum(row => row.open.units) == result.valve.open.sum(interval => interval.micros())
  }

  // The valve's history is the log's own, with all of its warnings.
  claim if succeeds { result.valve == valve.replay(log) }

  // An hour has cycles just when both probes gave a reading in it.
  claim if succeeds {
    every row in result.rows {
      (row.cycles is not none)
        == (was_read(log, row.number, :makeup) and was_read(log, row.number, :basin))
    }
  }

  // Its conductivities are the means of those readings, with a repeated sample counted once, and
  // its blowdown follows from the flow.
  claim if succeeds {
    every row in result.rows { is_measured(row, events.distinct(log), flow) }
  }

  // No log, however wrong its times, makes more hours than the limit.
  claim if succeeds { result.rows.size <= 200_000 }

  // Logs are refused for their span just when it's over that.
  claim (fails TooLong(_)) == is_too_long(log)
  claim if fails TooLong(refusal) { events.span(log) == refusal.span }

  // Within that span, no real tower's logs are refused.
  claim if not is_too_long(log) and flow <= 1_000_000 and log.all(event => is_plausible(event)) {
    succeeds
  }

  span = events.span(log) else return Rebuilt { rows: [], valve: valve.replay(log) }
  first = hour_of(span.from)
  last = hour_of(span.to)
  if last - first + 1 > max_hours { fail TooLong { span } }

  history = valve.replay(log)
  open_micros = timeline.split(history.open, first, last)
  prove every hour in first..last + 1 {
    history.open.sum(interval => interval.micros_in(hour)) == micros_open(log, hour)
  } by {
    timeline.micros_are_counted(history.open, hour, micro => valve.was_open(log, micro))
  }

  prove every i in 0..open_micros.size { open_micros[i] == micros_open(log, first + i) }
  prove open_micros.all(micros => 0 <= micros <= 3_600_000_000)
  samples = Samples(events.distinct(log))
  Rebuilt { rows: balance_each(first, open_micros, samples, flow), valve: history }
}

// The order of the events never changes the hours or the warnings.
pub proof fn order_is_ignored(log: [Event], shuffled: [Event], flow: Flow) {
  require is_permutation(shuffled, log)
  claim (some(rebuild(shuffled, flow)) catch _ { none })
    == (some(rebuild(log, flow)) catch _ { none })

  same_outcome(shuffled, log, flow)
}

// Nor does a second copy of the events in any stretch of time, wherever its lines are put.
pub proof fn overlap_is_ignored(log: [Event], stretch: Interval, overlapped: [Event], flow: Flow) {
  require is_permutation(overlapped, log + log.filter(event => stretch.has(event.at.micros())))
  claim (some(rebuild(overlapped, flow)) catch _ { none })
    == (some(rebuild(log, flow)) catch _ { none })

  // A moment's events are all copied or none are, so no majority changes.
  same_outcome(overlapped, log, flow)
}

// Logs with the same events and the same majorities are both refused, or rebuilt alike.
proof fn same_outcome(a: [Event], b: [Event], flow: Flow) {
  require every event: Event { a.has(event) == b.has(event) }
  require valve.have_same_majorities(a, b)
  claim (some(rebuild(a, flow)) catch _ { none }) == (some(rebuild(b, flow)) catch _ { none })

  events.only_members_matter(a, b)
  valve.only_majorities_matter(a, b)
}

spec fn micros_open(log: [Event], hour: Int) -> Int {
  claim 0 <= result <= 3_600_000_000

  range_list(hour * 3_600_000_000, (hour + 1) * 3_600_000_000)
    .count(micro => valve.was_open(log, micro))
}

// Whether these are the hours of the earliest event and of the latest.
spec fn spans(log: [Event], first: Int, last: Int) -> Bool {
  log.all(event => first <= hour_of(event.at) <= last)
    and log.any(event => hour_of(event.at) == first)
    and log.any(event => hour_of(event.at) == last)
}

// Whether the hours from some event's to another's, inclusive, number more than the limit.
spec fn is_too_long(log: [Event]) -> Bool {
  any early in log {
    any late in log { hour_of(late.at) - hour_of(early.at) + 1 > 200_000 }
  }
}

// Sea water is about 50,000 microsiemens.
spec fn is_plausible(event: Event) -> Bool {
  if event.change is :sampled(_, some(reading)) { reading <= 1_000_000 } else { true }
}

spec fn was_read(log: [Event], hour: Int, probe: Probe) -> Bool {
  log.any(
    event => event.change is :sampled(source, some(_))
      and source == probe
      and hour_of(event.at) == hour
  )
}

// What the probe read in this hour.
spec fn readings_in(log: [Event], hour: Int, probe: Probe) -> List<Conductivity> {
  log.flat_map(event => {
    if event.change is :sampled(source, some(reading))
        and source == probe
        and hour_of(event.at) == hour {
      [reading]
    } else {
      []
    }
  })
}

// The mean is to the nearest hundredth, and a half goes up. Without readings there's none.
spec fn is_mean(mean: Conductivity?, readings: [Conductivity]) -> Bool {
  found = mean else return readings.is_empty()
  total = readings.sum(reading => reading.units)
  (2 * found.units - 1) * readings.size <= 2 * total < (2 * found.units + 1) * readings.size
}

spec fn is_measured(row: Row, log: [Event], flow: Flow) -> Bool {
  is_mean(row.readings.makeup, readings_in(log, row.number, :makeup))
    and is_mean(row.readings.basin, readings_in(log, row.number, :basin))
    and row.blowdown.units == balance.exact_blowdown(row.open, flow)
}

fn balance_each(first: Int, open_micros: [Int], samples: Samples, flow: Flow) -> List<Row> {
  proved require open_micros.size <= 200_000  // A span that's too long is refused before this.

  claim if succeeds { result.size == open_micros.size }
  claim if succeeds {
    every i in 0..result.size {
      result[i].number == first + i and result[i].open.units == open_micros[i]
    }
  }

  claim if succeeds { result.sum(row => row.open.units) == open_micros.sum() }
  claim if succeeds {
    every row in result {
      (row.cycles is not none)
        == (samples.readings.has((row.number, :makeup))
          and samples.readings.has((row.number, :basin)))
    }
  }

  claim if succeeds {
    every row in result {
      is_mean(row.readings.makeup, samples.of(row.number, :makeup))
        and is_mean(row.readings.basin, samples.of(row.number, :basin))
        and row.blowdown.units == balance.exact_blowdown(row.open, flow)
    }
  }

  claim if flow <= 1_000_000
      and samples.are_plausible()
      and open_micros.all(micros => 0 <= micros <= 3_600_000_000) {
    succeeds
  }

  var rows = List<Row>()
  rows.reserve(open_micros.size)
  for i, micros in open_micros {
    number = first + i
    readings = Readings {
      makeup: samples.mean(number, :makeup),
      basin: samples.mean(number, :basin),
    }

    rows.push(Row(number, Seconds.units(micros), flow, readings))
  }

  rows
}

// Each probe's readings, by their hour.
type Samples { readings: Map<(Int, Probe), List<Conductivity>> }

spec fn Samples.of(self, hour: Int, probe: Probe) -> List<Conductivity> {
  @readings.get((hour, probe)) else []
}

spec fn Samples.are_plausible(self) -> Bool {
  every _, readings in @readings { readings.all(reading => reading <= 1_000_000) }
}

fn Samples.new(log: [Event]) -> Samples {
  claim every hour: Int {
    every probe: Probe {
      result.readings.has((hour, probe)) == was_read(log, hour, probe)
    }
  }

  claim every hour: Int {
    every probe: Probe { result.of(hour, probe) == readings_in(log, hour, probe) }
  }

  claim if log.all(event => is_plausible(event)) { result.are_plausible() }

  var readings = Map<(Int, Probe), List<Conductivity>>()
  for event in log {
    if event.change is :sampled(probe, some(reading)) {
      readings.get_or_insert((hour_of(event.at), probe), []).push(reading)
    }
  }

  Samples { readings }
}

// Rounds half up. A reading says nothing about any hour but its own.
fn Samples.mean(self, hour: Int, probe: Probe) -> Conductivity? {
  claim is_mean(result, @of(hour, probe))

  claim if @are_plausible() and result is some(mean) { mean <= 1_000_000 }

  readings = try @readings.get((hour, probe))
  total = readings.sum(reading => i128(reading.units))
  Conductivity.units(Int((total + readings.size / 2) / readings.size))
}
