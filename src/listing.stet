// Chooses the hours that the operator asked for, and puts them in order.
import ./balance { Hour }
import ./condition { Condition }
import ./order { SortKey }

pub fn choose(take hours: List<Hour>, wanted: [Condition], keys: [SortKey]) -> List<Hour> {
  proved require order.is_sorted_by(hours, [])

  claim is_listing(result, old hours, wanted, keys)

  // With no condition and no order, every hour is listed, just as it was rebuilt.
  claim if wanted.is_empty() and keys.is_empty() { result == old hours }

  // No hour is listed twice.
  claim every j in 0..result.size {
    every i in 0..j { result[i].number != result[j].number }
  }

  // If any condition compares cycles, every listed hour has them.
  claim if wanted.any(rule => condition.has_cycles_comparison(rule.typed)) {
    every hour in result { hour.cycles is not none }
  }

  hours.retain(hour => wanted.all(rule => rule.matches(hour)))
  order.sort(edit hours, keys)
  hours
}

// Whether these are just the hours that match every condition, in the keys' order.
pub spec fn is_listing(
  listed: [Hour],
  hours: [Hour],
  wanted: [Condition],
  keys: [SortKey],
) -> Bool {
  is_permutation(listed, hours.filter(hour => wanted.all(rule => rule.matches(hour))))
    and order.is_sorted_by(listed, keys)
}
