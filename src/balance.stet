// One row's water balance. Minerals come in with the makeup and leave only with the blowdown, so
//
//     cycles = basin conductivity / makeup conductivity
//     makeup = blowdown * cycles
//     evaporation = makeup - blowdown
//
// Each figure is kept exactly as it's printed, so the claims hold of what the operator sees.
import ./events { Conductivity }
import ./timeline { Period }

pub type Seconds = Decimal(6) where it >= 0
pub type Flow = Decimal(3) where it > 0  // litres a minute
pub type Litres = Decimal(1)
pub type Cycles = Decimal(2)

const micros_per_minute = 60_000_000

// The mean of each probe's readings in a row, if it had any.
pub data Readings { makeup: Conductivity? = none, basin: Conductivity? = none }

pub type Row {
  pub readonly period: Period,
  pub readonly span: Seconds,  // how much of the period lies between the first and last events
  pub readonly open: Seconds,
  pub readonly readings: Readings,
  pub readonly cycles: Cycles?,
  pub readonly blowdown: Litres,
  pub readonly makeup: Litres?,
  pub readonly evaporation: Litres?,
}
  claim (@cycles is none) == (@readings.makeup is none or @readings.basin is none)
  claim (@makeup is none) == (@cycles is none or @blowdown == 0)
  claim (@evaporation is none) == (@makeup is none)

  // Cycles are basin / makeup conductivity, rounded down to a hundredth.
  claim if @readings.makeup is some(incoming) and @readings.basin is some(basin) {
    @cycles is some(cycles) and cycles.units == 100 * basin.units / incoming.units
  }

  // Makeup is the blowdown times that ratio, rounded up to a tenth, and at least the blowdown.
  claim if @readings.makeup is some(incoming) and @readings.basin is some(basin) {
    if @makeup is some(makeup) {
      makeup.units == exact_makeup(@blowdown.units, incoming.units, basin.units)
    }
  }

  // Cycles never exceed makeup / blowdown.
  claim if @cycles is some(cycles) and @makeup is some(makeup) {
    cycles.units * @blowdown.units <= 100 * makeup.units
  }

  // Nor is makeup overstated. It's within a rounding of the cycles times the blowdown.
  claim if @cycles is some(cycles) and @makeup is some(makeup) {
    100 * (makeup.units - 1) < max(cycles.units + 1, 100) * @blowdown.units
  }

  // All of the water is accounted for, and no volume is negative.
  claim @blowdown >= 0
  claim if @makeup is some(makeup) and @evaporation is some(evaporation) {
    evaporation >= 0 and makeup.units == @blowdown.units + evaporation.units
  }

// In tenths of a litre, to the nearest. A flow is in thousandths of a litre for each 60 seconds.
pub spec fn exact_blowdown(open: Seconds, flow: Flow) -> Int {
  (open.units * flow.units + 3_000_000_000) / 6_000_000_000
}

spec fn exact_makeup(blowdown: Int, incoming: Int, basin: Int) -> Int {
  if basin <= incoming or incoming <= 0 { return blowdown }
  (blowdown * basin).ceil_div(incoming)
}

// Whether each of a row's figures would fit in a Decimal.
pub spec fn fits(open: Seconds, flow: Flow, readings: Readings) -> Bool {
  blowdown = exact_blowdown(open, flow)
  if blowdown > Int.max_value() { return false }
  incoming = readings.makeup else return true
  basin = readings.basin else return true
  100 * basin.units / incoming.units <= Int.max_value()
    and exact_makeup(blowdown, incoming.units, basin.units) <= Int.max_value()
}

// One of this row's figures needs more digits than a Decimal has.
pub data TooLarge { start: Moment }

pub fn Row.new(
  period: Period,
  span: Seconds,
  open: Seconds,
  flow: Flow,
  readings: Readings,
) -> Row {
  claim if succeeds {
    result.period == period
      and result.span == span
      and result.open == open
      and result.readings == readings
  }

  claim if succeeds { result.blowdown.units == exact_blowdown(open, flow) }

  // A row is only refused if a figure really is too large.
  claim succeeds == fits(open, flow, readings)
  claim if open.units <= timeline.max_period_micros
      and flow <= 1_000_000
      and (readings.basin else 1) <= 1_000_000 {
    succeeds
  }

  blowdown = blowdown_of(open, flow) else fail TooLarge { start: period.start }
  var cycles: Cycles? = none, makeup: Litres? = none, evaporation: Litres? = none
  if readings.makeup is some(incoming) and readings.basin is some(basin) {
    ratio = cycles_of(incoming, basin) else fail TooLarge { start: period.start }
    cycles = ratio
    if blowdown > 0 {
      volume = makeup_of(blowdown, incoming, basin) else fail TooLarge { start: period.start }
      proof rounded_apart(ratio.units, volume.units, blowdown.units, incoming.units, basin.units)
      proof rounded_close(ratio.units, volume.units, blowdown.units, incoming.units, basin.units)
      makeup = volume
      evaporation = volume - blowdown
    }
  }

  Row { period, span, open, readings, cycles, blowdown, makeup, evaporation }
}

fn blowdown_of(open: Seconds, flow: Flow) -> Litres? {
  spec exact = exact_blowdown(open, flow)
  claim if result is some(blowdown) { blowdown.units == exact } else { exact > Int.max_value() }

  // A flow's units are a hundredth of a volume's.
  Litres.units(try flow.units.mul_div(open.units, 100 * micros_per_minute, :half_up))
}

// Cycles round down and makeup rounds up, or else rounding could put cycles above their ratio.
fn cycles_of(incoming: Conductivity, basin: Conductivity) -> Cycles? {
  claim if result is some(cycles) {
    cycles.units * incoming.units <= 100 * basin.units < (cycles.units + 1) * incoming.units
  }

  Cycles.from_ratio(basin.units, incoming.units, :floor)
}

// A basin that reads below its makeup, as after rain, still needs its blowdown replaced.
fn makeup_of(blowdown: Litres, incoming: Conductivity, basin: Conductivity) -> Litres? {
  require blowdown > 0
  claim if result is some(makeup) {
    makeup >= blowdown and makeup.units * incoming.units >= blowdown.units * basin.units
  }

  spec exact = exact_makeup(blowdown.units, incoming.units, basin.units)
  claim if result is some(makeup) { makeup.units == exact } else { exact > Int.max_value() }

  if basin <= incoming { return blowdown }
  blowdown.mul_div(basin.units, incoming.units, :ceiling)
}

// The conductivities' exact ratio lies between the rounded cycles and the volumes' ratio.
proof fn rounded_apart(cycles: Int, makeup: Int, blowdown: Int, incoming: Int, basin: Int) {
  require blowdown > 0, incoming > 0
  require cycles * incoming <= 100 * basin, blowdown * basin <= makeup * incoming
  claim cycles * blowdown <= 100 * makeup
}

// Each of the two is only a rounding away from that ratio.
proof fn rounded_close(cycles: Int, makeup: Int, blowdown: Int, incoming: Int, basin: Int) {
  require blowdown > 0, incoming > 0
  require 100 * basin < (cycles + 1) * incoming
  require makeup == blowdown or (makeup - 1) * incoming < blowdown * basin
  claim 100 * (makeup - 1) < max(cycles + 1, 100) * blowdown
}
