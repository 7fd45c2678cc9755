// Adds up the water of several rows.
import ./balance { Row, Litres }
import ./columns { Column }

// In tenths of a litre. Those are whole numbers, which floats add exactly below `exact_limit`.
pub data Volumes { makeup: F64 = 0, blowdown: F64 = 0, evaporation: F64 = 0 }

Volumes is vector

const exact_limit = 1_000_000_000_000_000  // a round number that leaves room below 2^53

// An empty figure adds nothing.
pub spec fn column_sum(rows: [Row], column: Column) -> Int {
  rows.sum(row => columns.figure(row, column) else 0)
}

// A total is exact, or else it and the true sum have both reached the limit.
spec fn stands_for(tenths: F64, sum: Int) -> Bool {
  sum >= 0 and if sum < exact_limit { tenths == F64(sum) } else { tenths >= F64(exact_limit) }
}

pub spec fn Volumes.is_total_of(self, rows: [Row]) -> Bool {
  stands_for(@makeup, column_sum(rows, :makeup_l))
    and stands_for(@blowdown, column_sum(rows, :blowdown_l))
    and stands_for(@evaporation, column_sum(rows, :evaporation_l))
}

pub fn total(rows: [Row]) -> Volumes {
  claim result.is_total_of(rows)

  var sum = Volumes {}
  for done, row in rows {
    invariant sum.is_total_of(rows[..done])

    // The vector adds each of its three parts on its own.
    proof adds_exactly(sum.makeup, column_sum(rows[..done], :makeup_l), row.makeup?.units else 0)
    proof adds_exactly(sum.blowdown, column_sum(rows[..done], :blowdown_l), row.blowdown.units)
    proof adds_exactly(
      sum.evaporation,
      column_sum(rows[..done], :evaporation_l),
      row.evaporation?.units else 0,
    )
    sum += volumes_of(row)
  }

  sum
}

fn volumes_of(row: Row) -> Volumes {
  Volumes {
    makeup: F64(row.makeup?.units else 0),
    blowdown: F64(row.blowdown.units),
    evaporation: F64(row.evaporation?.units else 0),
  }
}

pub fn Volumes.in_words(self) -> Text {
  // An estimate of makeup is never 0, so this is a total of rows that had none.
  if @makeup == 0 { return "blowdown {in_litres(@blowdown)} l" }

  "makeup {in_litres(@makeup)} l, blowdown {in_litres(@blowdown)} l, "
    + "evaporation {in_litres(@evaporation)} l"
}

fn in_litres(tenths: F64) -> Text {
  claim every sum in 0..exact_limit {
    if tenths == F64(sum) { Litres.read(result)?.units == sum }
  }

  claim if tenths >= F64(exact_limit) { result.starts_with("about ") }

  units = tenths.to_int(0, exact_limit - 1) else return "about {(tenths / 10).to_fixed(0)}"
  Litres.units(units).text()
}

proof fn adds_exactly(tenths: F64, sum: Int, more: Int) {
  require stands_for(tenths, sum), 0 <= more <= Int.max_value()
  claim stands_for(tenths + F64(more), sum + more)

  if sum >= exact_limit {
    stays_past_limit(tenths, F64(more))
  } else if more >= exact_limit {
    // This figure may itself be rounded, but it reaches the limit alone.
    stays_past_limit(F64(more), tenths)
  } else {
    prove F64(sum) + F64(more) == F64(sum + more)
  }
}

proof fn stays_past_limit(tenths: F64, more: F64) {
  require tenths >= F64(exact_limit), more >= 0
  claim tenths + more >= F64(exact_limit) and more + tenths >= F64(exact_limit)
}
