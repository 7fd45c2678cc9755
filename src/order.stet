// The operator's sort order, such as `-blowdown_l,cycles`.
import filters
import ./balance { Hour }
import ./columns { Column, Mistake }

pub data SortKey { column: Column, descending: Bool }

pub fn parse(text: Str) -> List<SortKey> {
  sorts = filters.parse_sort(text) catch e { fail Mistake { message: e.public_message() } }
  sorts.map(sort => SortKey {
    column: columns.named(sort.path.join(".")),
    descending: sort.descending,
  })
}

// Hours that tie on every key stay in the order that they had.
pub fn sort(edit hours: [Hour], keys: [SortKey]) {
  claim is_permutation(hours, old hours)
  claim if keys.is_empty() { hours == old hours }

  // Each sort is stable, so the last one to run decides first.
  for key in reverse keys { hours.sort_by(hour => key.rank(hour)) }
}

// An empty figure goes last in either direction, so that the extremes are at the top.
fn SortKey.rank(self, hour: Hour) -> (Bool, Int) {
  units = @column.units(hour) else return (true, 0)
  (false, if @descending { -units } else { units })
}
