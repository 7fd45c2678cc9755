// Adds up the water of several rows.
import ./balance { Row, Litres }
import ./columns { Column, Unit }
import ./cubic_metres { CubicMetres }

// In tenths of a litre, or thousandths of a cubic metre. Those are whole numbers, which floats add
// exactly below `exact_limit`.
pub data Volumes { makeup: F64 = 0, blowdown: F64 = 0, evaporation: F64 = 0 }

Volumes is vector

const exact_limit = 1_000_000_000_000_000  // a round number that leaves room below 2^53

// An empty figure adds nothing.
pub spec fn column_sum(rows: [Row], column: Column) -> Int {
  rows.sum(row => columns.figure(row, column) else 0)
}

// A total is exact, or else it and the true sum have both reached the limit.
spec fn stands_for(added: F64, sum: Int) -> Bool {
  sum >= 0 and if sum < exact_limit { added == F64(sum) } else { added >= F64(exact_limit) }
}

pub spec fn Volumes.is_total_of(self, rows: [Row], unit: Unit) -> Bool {
  stands_for(@makeup, column_sum(rows, unit.makeup))
    and stands_for(@blowdown, column_sum(rows, unit.blowdown))
    and stands_for(@evaporation, column_sum(rows, unit.evaporation))
}

pub fn total(rows: [Row], unit: Unit) -> Volumes {
  claim result.is_total_of(rows, unit)

  var sum = Volumes {}
  for done, row in rows {
    // The steps below extend this by one row.
    invariant sum.is_total_of(rows[..done], unit)

    // The vector adds each of its three parts on its own.
    proof adds_exactly(
      sum.makeup,
      column_sum(rows[..done], unit.makeup),
      unit.makeup.units(row) else 0,
    )
    proof adds_exactly(
      sum.blowdown,
      column_sum(rows[..done], unit.blowdown),
      unit.blowdown.units(row) else 0,
    )
    proof adds_exactly(
      sum.evaporation,
      column_sum(rows[..done], unit.evaporation),
      unit.evaporation.units(row) else 0,
    )
    sum += volumes_of(row, unit)
  }

  sum
}

fn volumes_of(row: Row, unit: Unit) -> Volumes {
  Volumes {
    makeup: F64(unit.makeup.units(row) else 0),
    blowdown: F64(unit.blowdown.units(row) else 0),
    evaporation: F64(unit.evaporation.units(row) else 0),
  }
}

pub fn Volumes.in_words(self, unit: Unit) -> Text {
  // An estimate of makeup is never 0, so this is a total of rows that had none.
  if @makeup == 0 { return "blowdown {with_unit(@blowdown, unit)}" }

  "makeup {with_unit(@makeup, unit)}, blowdown {with_unit(@blowdown, unit)}, "
    + "evaporation {with_unit(@evaporation, unit)}"
}

fn with_unit(added: F64, unit: Unit) -> Text {
  match unit {
    :l => "{in_litres(added)} l"
    :m3 => "{in_cubic_metres(added)} m3"
  }
}

fn in_litres(tenths: F64) -> Text {
  claim every sum in 0..exact_limit {
    if tenths == F64(sum) { Litres.read(result)?.units == sum }
  }

  claim if tenths >= F64(exact_limit) { result.starts_with("about ") }

  units = tenths.to_int(0, exact_limit - 1) else return "about {(tenths / 10).to_fixed(0)}"
  Litres.units(units).text()
}

// A total is "about" from the same volume as in litres.
fn in_cubic_metres(thousandths: F64) -> Text {
  claim every sum in 0..100_000_000_000_000 {
    if thousandths == F64(sum) { CubicMetres.read(result)?.units == sum }
  }

  claim if thousandths >= 100_000_000_000_000 { result.starts_with("about ") }

  units = thousandths.to_int(0, exact_limit / 10 - 1)
    else return "about {(thousandths / 1000).to_fixed(3)}"
  CubicMetres.units(units).text()
}

proof fn adds_exactly(added: F64, sum: Int, more: Int) {
  require stands_for(added, sum), 0 <= more <= Int.max_value()
  claim stands_for(added + F64(more), sum + more)

  if sum >= exact_limit {
    stays_past_limit(added, F64(more))
  } else if more >= exact_limit {
    // This figure may itself be rounded, but it reaches the limit alone.
    stays_past_limit(F64(more), added)
  } else {
    prove F64(sum) + F64(more) == F64(sum + more)
  }
}

proof fn stays_past_limit(added: F64, more: F64) {
  require added >= F64(exact_limit), more >= 0
  claim added + more >= F64(exact_limit) and more + added >= F64(exact_limit)
}
