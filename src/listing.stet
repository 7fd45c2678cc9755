// Chooses the rows that the operator asked for, and puts them in order.
import ./balance { Row }
import ./condition { Condition }
import ./order { SortKey }

pub fn choose(take rows: List<Row>, wanted: [Condition], keys: [SortKey]) -> List<Row> {
  proved require order.is_sorted_by(rows, [])

  claim is_listing(result, old rows, wanted, keys)

  // With no condition and no order, every row is listed, just as it was rebuilt.
  claim if wanted.is_empty() and keys.is_empty() { result == old rows }

  // No row is listed twice.
  claim every j in 0..result.size {
    every i in 0..j { result[i].period.start != result[j].period.start }
  }

  // If any condition compares cycles, every listed row has them.
  claim if wanted.any(rule => condition.has_cycles_comparison(rule.typed)) {
    every row in result { row.cycles is not none }
  }

  rows.retain(row => wanted.all(rule => rule.matches(row)))
  order.sort(edit rows, keys)
  rows
}

pub fn count_skipped(rows: [Row], wanted: [Condition]) -> Int {
  // It's every row with no cycles, whatever else the conditions say.
  claim result
    == if wanted.any(rule => condition.has_cycles_comparison(rule.typed)) {
      rows.count(row => row.cycles is none)
    } else {
      0
    }

  rows.count(row => wanted.any(rule => rule.skips(row)))
}

// Whether these are just the rows that match every condition, in the keys' order.
pub spec fn is_listing(listed: [Row], rows: [Row], wanted: [Condition], keys: [SortKey]) -> Bool {
  is_permutation(listed, rows.filter(row => wanted.all(rule => rule.matches(row))))
    and order.is_sorted_by(listed, keys)
}
