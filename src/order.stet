// The operator's sort order, such as `-blowdown_l,cycles`.
import filters
import ./balance { Row }
import ./columns { Column, Mistake, Unit }
import ./schedule { Schedule }

pub data SortKey { column: Column, descending: Bool }

pub fn parse(text: Str, by: Schedule, unit: Unit) -> List<SortKey> {
  sorts = filters.parse_sort(text) catch e { fail Mistake { message: e.public_message() } }
  sorts.map(sort => SortKey {
    column: columns.named(sort.path.join("."), by, unit),
    descending: sort.descending,
  })
}

// The first key on which two rows differ decides, with an empty figure last. If they differ on
// none, the earlier row is first.
pub spec fn goes_before(a: Row, b: Row, keys: [SortKey]) -> Bool {
  key = keys.first() else return a.period.start < b.period.start
  in_a = columns.figure(a, key.column)
  in_b = columns.figure(b, key.column)
  if in_a == in_b { return goes_before(a, b, keys[1..]) }
  x = in_a else return false
  y = in_b else return true
  if key.descending { x > y } else { x < y }
}

// With no keys, this is time order.
pub spec fn is_sorted_by(rows: [Row], keys: [SortKey]) -> Bool {
  every j in 0..rows.size {
    every i in 0..j { goes_before(rows[i], rows[j], keys) }
  }
}

// Rows that tie on every key stay in the order that they had.
pub fn sort(edit rows: [Row], keys: [SortKey]) {
  claim is_permutation(rows, old rows)
  claim if keys.is_empty() { rows == old rows }
  claim if is_sorted_by(old rows, []) { is_sorted_by(rows, keys) }

  // Each sort is stable, so the last one to run decides first.
  for at, key in reverse keys {
    invariant if is_sorted_by(old rows, []) { is_sorted_by(rows, keys[at..]) }

    rows.sort_by(row => key.rank(row))
  }
}

// An empty figure goes last in either direction, so that the extremes are at the top.
fn SortKey.rank(self, row: Row) -> (Bool, Int) {
  units = @column.units(row) else return (true, 0)
  (false, if @descending { -units } else { units })
}
