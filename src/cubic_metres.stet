// A row's volumes in cubic metres. They're rounded from its litres, as those are printed.
import ./balance { Litres, Row }

pub type CubicMetres = Decimal(3)

// In thousandths of a cubic metre, to the nearest. A half goes up.
spec fn exact_nearest(volume: Litres) -> Int { (volume.units + 5) / 10 }

pub spec fn exact_blowdown(row: Row) -> Int { exact_nearest(row.blowdown) }

// The nearest figure, unless that's less than the cycles times the blowdown.
pub spec fn exact_makeup(row: Row) -> Int? {
  litres = row.makeup else return none
  cycles = row.cycles else return none
  if exact_blowdown(row) == 0 { return none }
  max(exact_nearest(litres), (cycles.units * exact_blowdown(row)).ceil_div(100))
}

pub spec fn exact_evaporation(row: Row) -> Int? {
  made_up = exact_makeup(row) else return none
  made_up - exact_blowdown(row)
}

pub fn blowdown(row: Row) -> CubicMetres {
  claim result.units == exact_blowdown(row)

  nearest(row.blowdown)
}

// If blowdown rounds up or makeup rounds down, their ratio can fall below the cycles. It never may,
// so makeup is then raised.
pub fn makeup(row: Row) -> CubicMetres? {
  claim result?.units == exact_makeup(row)
  claim never panics

  litres = try row.makeup
  cycles = try row.cycles
  drained = blowdown(row)
  if drained == 0 { return none }
  least = drained.mul(cycles, :ceiling) else panic("the same product fitted in tenths of a litre")
  max(nearest(litres), least)
}

pub fn evaporation(row: Row) -> CubicMetres? {
  claim result?.units == exact_evaporation(row)

  (try makeup(row)) - blowdown(row)
}

// A thousandth of a cubic metre is a litre.
fn nearest(volume: Litres) -> CubicMetres { CubicMetres.units(volume.to_int(:half_up)) }

// Whether the cubic metres are within half a litre of the litres, and above them on a tie.
spec fn is_nearest(thousandths: Int, litres: Litres) -> Bool {
  10 * thousandths - 5 <= litres.units < 10 * thousandths + 5
}

// Each volume is the nearest to its litres. Makeup may be more, but only if a litre less would put
// the cycles above the ratio, and never by more than half the cycles and a litre.
pub proof fn volumes_stay_close_to_the_litres(row: Row) {
  claim is_nearest(blowdown(row).units, row.blowdown)
  claim if makeup(row) is some(made_up) {
    row.makeup is some(litres)
      and row.cycles is some(cycles)
      and litres.units < 10 * made_up.units + 5
      and (is_nearest(made_up.units, litres)
        or cycles.units * blowdown(row).units > 100 * (made_up.units - 1))
      and 200 * made_up.units < 20 * litres.units + cycles.units + 200
  }
}

// All of the water is accounted for, no volume is negative, and only a blowdown of 0.000 loses a
// row its estimate.
pub proof fn volumes_balance(row: Row) {
  claim (makeup(row) is none) == (row.makeup is none or blowdown(row) == 0)
  claim (evaporation(row) is none) == (makeup(row) is none)
  claim blowdown(row) >= 0
  claim if makeup(row) is some(made_up) and evaporation(row) is some(evaporated) {
    evaporated >= 0 and made_up.units == blowdown(row).units + evaporated.units
  }
}
