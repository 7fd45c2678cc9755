import ./balance { Readings }
import ./fixtures { hour_row, number_of }

// Returns the numbers of the hours that are listed.
fn listed(conditions: [Str], sort: Str) -> List<Int> {
  hours: List<Row> = [
    hour_row(0, 100, 60, Readings { makeup: 100, basin: 250 }),
    hour_row(1, 500, 60, Readings {}),
    hour_row(2, 500, 60, Readings { makeup: 100, basin: 250 }),
    hour_row(3, 500, 60, Readings { makeup: 100, basin: 700 }),
  ]
  wanted = conditions.map(text => condition.parse(text, :hours, :l))
  choose(hours, wanted, order.parse(sort, :hours, :l)).map(hour => number_of(hour))
}

expect listed([], "") == [0, 1, 2, 3]
expect listed(["open_s > 100"], "-cycles") == [3, 2, 1]
expect listed(["open_s > 100", "cycles < 3 or true"], "-hour") == [3, 2]
expect listed(["cycles = null", "cycles != 3"], "").is_empty()
