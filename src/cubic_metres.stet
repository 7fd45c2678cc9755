// A row's volumes in cubic metres. They're rounded from its litres, as those are printed.
import ./balance { Litres, Row }

pub type CubicMetres = Decimal(3)

// In thousandths of a cubic metre, to the nearest. A half goes up.
spec fn exact_nearest(volume: Litres) -> Int { (volume.units + 5) / 10 }

pub spec fn exact_blowdown(row: Row) -> Int { exact_nearest(row.blowdown) }

// The nearest figure, unless that's less than the cycles times the blowdown.
pub spec fn exact_makeup(row: Row) -> Int? {
  litres = row.makeup else return none
  cycles = row.cycles else return none
  if exact_blowdown(row) == 0 { return none }
  max(exact_nearest(litres), (cycles.units * exact_blowdown(row)).ceil_div(100))
}

pub spec fn exact_evaporation(row: Row) -> Int? {
  made_up = exact_makeup(row) else return none
  made_up - exact_blowdown(row)
}

pub fn blowdown(row: Row) -> CubicMetres {
  claim result.units == exact_blowdown(row)

  nearest(row.blowdown)
}

// If blowdown rounds up or makeup rounds down, their ratio can fall below the cycles. It never may,
// so makeup is then raised.
pub fn makeup(row: Row) -> CubicMetres? {
  claim result?.units == exact_makeup(row)

  litres = try row.makeup
  cycles = try row.cycles
  drained = blowdown(row)
  if drained == 0 { return none }
  least = drained.mul(cycles, :ceiling) else panic("the same product fitted in tenths of a litre")
  max(nearest(litres), least)
}

pub fn evaporation(row: Row) -> CubicMetres? {
  claim result?.units == exact_evaporation(row)

  (try makeup(row)) - blowdown(row)
}

// A thousandth of a cubic metre is a litre.
fn nearest(volume: Litres) -> CubicMetres { CubicMetres.units(volume.to_int(:half_up)) }
