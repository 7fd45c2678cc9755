// Adds up the water of several rows.
import ./balance { Row, Litres }
import ./columns { Column, Unit }
import ./cubic_metres { CubicMetres }

// In tenths of a litre, or thousandths of a cubic metre. Those are whole numbers, which floats add
// exactly below `exact_limit`.
pub data Volumes { makeup: F64 = 0, blowdown: F64 = 0, evaporation: F64 = 0 }

Volumes is vector

const exact_limit = 1_000_000_000_000_000  // a round number that leaves room below 2^53

// An empty figure adds nothing.
pub spec fn column_sum(rows: [Row], column: Column) -> Int {
  rows.sum(row => columns.figure(row, column) else 0)
}

// A total is exact, or else it and the true sum have both reached the limit.
spec fn stands_for(added: F64, sum: Int) -> Bool {
  sum >= 0 and if sum < exact_limit { added == F64(sum) } else { added >= F64(exact_limit) }
}

pub spec fn Volumes.is_total_of(self, rows: [Row], unit: Unit) -> Bool {
  stands_for(@makeup, column_sum(rows, unit.makeup))
    and stands_for(@blowdown, column_sum(rows, unit.blowdown))
    and stands_for(@evaporation, column_sum(rows, unit.evaporation))
}

pub fn total(rows: [Row], unit: Unit) -> Volumes {
  claim result.is_total_of(rows, unit)

  var sum = Volumes {}
  for done, row in rows {
    // The steps below extend this by one row.
    invariant sum.is_total_of(rows[..done], unit)

    // The vector adds each of its three parts on its own.
    proof adds_exactly(
      sum.makeup,
      column_sum(rows[..done], unit.makeup),
      unit.makeup.units(row) else 0,
    )
    proof adds_exactly(
      sum.blowdown,
      column_sum(rows[..done], unit.blowdown),
      unit.blowdown.units(row) else 0,
    )
    proof adds_exactly(
      sum.evaporation,
      column_sum(rows[..done], unit.evaporation),
      unit.evaporation.units(row) else 0,
    )
    sum += volumes_of(row, unit)
  }

  sum
}

fn volumes_of(row: Row, unit: Unit) -> Volumes {
  Volumes {
    makeup: F64(unit.makeup.units(row) else 0),
    blowdown: F64(unit.blowdown.units(row) else 0),
    evaporation: F64(unit.evaporation.units(row) else 0),
  }
}

pub fn Volumes.in_words(self, unit: Unit) -> Text {
  // An estimate of makeup is never 0, so this is a total of rows that had none.
  if @makeup == 0 { return "blowdown {with_unit(@blowdown, unit)}" }

  "makeup {with_unit(@makeup, unit)}, blowdown {with_unit(@blowdown, unit)}, "
    + "evaporation {with_unit(@evaporation, unit)}"
}

fn with_unit(added: F64, unit: Unit) -> Text { "{printed(added, unit)} {unit.name}" }

// From this volume on, a total is "about" in either unit. It's where litres stop adding exactly.
const rough_litres = exact_limit / Unit.l.steps_per_litre

fn printed(added: F64, unit: Unit) -> Text {
  // That's 100 trillion litres, or 100 billion cubic metres.
  spec limit = if unit is :l { 1_000_000_000_000_000 } else { 100_000_000_000_000 }
  claim every sum in 0..limit {
    if added == F64(sum) { unit.steps_in(result) == sum }
  }

  claim if added >= F64(limit) { result.starts_with("about ") }

  steps = added.to_int(0, rough_litres * unit.steps_per_litre - 1)
    else return "about {to_a_litre(added, unit)}"
  match unit {
    :l => Litres.units(steps).text()
    :m3 => CubicMetres.units(steps).text()
  }
}

fn to_a_litre(added: F64, unit: Unit) -> Text {
  match unit {
    :l => (added / 10).to_fixed(0)
    :m3 => (added / 1000).to_fixed(3)
  }
}

proof fn adds_exactly(added: F64, sum: Int, more: Int) {
  require stands_for(added, sum), 0 <= more <= Int.max_value()
  claim stands_for(added + F64(more), sum + more)

  if sum >= exact_limit {
    stays_past_limit(added, F64(more))
  } else if more >= exact_limit {
    // This figure may itself be rounded, but it reaches the limit alone.
    stays_past_limit(F64(more), added)
  } else {
    prove F64(sum) + F64(more) == F64(sum + more)
  }
}

proof fn stays_past_limit(added: F64, more: F64) {
  require added >= F64(exact_limit), more >= 0
  claim added + more >= F64(exact_limit) and more + added >= F64(exact_limit)
}
