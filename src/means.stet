// Each probe's mean reading in a row.
import ./balance { Readings }
import ./events { Conductivity, Event, Probe }
import ./timeline { Period }

// What the probe read in this period.
spec fn readings_in(log: [Event], period: Period, probe: Probe) -> List<Conductivity> {
  log.flat_map(event => {
    if event.change is :sampled(source, some(reading))
        and source == probe
        and period.has(event.at) {
      [reading]
    } else {
      []
    }
  })
}

// The mean is to the nearest hundredth, and a half goes up. Without readings there's none.
spec fn is_mean(mean: Conductivity?, readings: [Conductivity]) -> Bool {
  found = mean else return readings.is_empty()
  total = readings.sum(reading => reading.units)
  (2 * found.units - 1) * readings.size <= 2 * total < (2 * found.units + 1) * readings.size
}

pub spec fn are_those_of(means: Readings, log: [Event], period: Period) -> Bool {
  is_mean(means.makeup, readings_in(log, period, :makeup))
    and is_mean(means.basin, readings_in(log, period, :basin))
}

pub spec fn is_in_time_order(log: [Event]) -> Bool {
  every j in 0..log.size {
    every i in 0..j { log[i].at <= log[j].at }
  }
}

pub fn of(log: [Event], period: Period) -> Readings {
  proved require is_in_time_order(log)

  claim are_those_of(result, log, period)

  own = events_in(log, period)
  Readings { makeup: mean(own, :makeup), basin: mean(own, :basin) }
}

spec fn readings_of(log: [Event], probe: Probe) -> List<Conductivity> {
  log.flat_map(event => {
    if event.change is :sampled(source, some(reading)) and source == probe { [reading] } else { [] }
  })
}

// A reading says nothing about any row but its own.
fn events_in(log: [Event], period: Period) -> [Event] {
  proved require is_in_time_order(log)

  claim every probe: Probe {
    readings_of(result, probe) == readings_in(log, period, probe)
  }

  first = log.partition_point(event => event.at < period.start)
  end = log.partition_point(event => event.at < period.end)
  log[first..end]
}

// Rounds half up.
fn mean(log: [Event], probe: Probe) -> Conductivity? {
  claim is_mean(result, readings_of(log, probe))

  var total: i128 = 0, count = 0
  for done, event in log {
    invariant count == readings_of(log[..done], probe).size
    invariant total == readings_of(log[..done], probe).sum(reading => reading.units)

    if event.change is :sampled(source, some(reading)) and source == probe {
      total += reading.units
      count += 1
    }
  }

  if count == 0 { return none }
  Conductivity.units(Int((total + count / 2) / count))
}

pub spec fn was_read(log: [Event], period: Period, probe: Probe) -> Bool {
  log.any(
    event => event.change is :sampled(source, some(_)) and source == probe and period.has(event.at)
  )
}

// Dropping the repeated samples never drops a probe's last reading.
pub proof fn is_read_if_it_has_readings(log: [Event], period: Period, probe: Probe) {
  claim was_read(log, period, probe)
    == not readings_in(events.distinct(log), period, probe).is_empty()
}
