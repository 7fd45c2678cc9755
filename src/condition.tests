import ./balance { Readings }
import ./fixtures { hour_row, number_of }
import ./model { Field }
import ./model_conditions { Term }

// Returns the numbers of the hours that match.
fn search(text: Str) -> List<Int> {
  condition = parse(text, :hours, :l)
  hours = [
    hour_row(0, 500, 60, Readings { makeup: 400, basin: 1000 }),    // 2.5 cycles
    hour_row(1, 100.5, 60, Readings { makeup: 400, basin: 1200 }),  // 3 cycles
    hour_row(2, 500, 60, Readings { makeup: 400 }),                 // no cycles
    hour_row(3, 0, 60, Readings { makeup: 400, basin: 2800 }),      // 7 cycles, and no makeup
  ]
  hours.filter(hour => condition.matches(hour)).map(hour => number_of(hour))
}

expect search("cycles < 3 and blowdown_l > 400") == [0]
expect search("Cycles >= 3 AND open_s = 100.5") == [1]
expect search("cycles in (2.5, 7)") == [0, 3]
expect search("evaporation_l > blowdown_l") == [0, 1]
expect search("hour > 1970-01-01T00:00:00Z and hour < 1970-01-01T05:00:00+02:00") == [1, 2]
expect search("hour > 1970-01-01").is_empty()
expect search("true") == [0, 1, 2, 3]
expect search("open_s = 0 or not open_s < 500 and basin_us = null") == [2, 3]

test "no condition that compares cycles matches an hour without them" {
  expect search("cycles != 3") == [0, 3]
  expect search("not cycles < 3") == [1, 3]
  expect search("cycles not in (3)") == [0, 3]
  expect search("3 > CYCLES or blowdown_l > 400") == [0]
  expect search("not (cycles < 3 and blowdown_l < 0)") == [0, 1, 3]
  expect search("cycles = null or cycles > 5") == [3]
}

test "any other empty figure is unknown, so the rest of the condition has to decide" {
  expect search("makeup_l != 1250") == [1]
  expect search("not basin_us > 1100") == [0]
  expect search("makeup_l > 1000 or cycles > 5") == [0, 3]
  expect search("makeup_l > 1000 or blowdown_l > 400") == [0, 2]
}

test "null finds the empty figures" {
  expect search("cycles = null") == [2]
  expect search("makeup_l = null and cycles != null") == [3]
}

test "a mistake is refused, even in a part that wouldn't be reached" {
  mistake = each(
    "",
    "cycles <",
    "cycle < 3",
    "cycle = null",
    "cycles",
    "`row date` = 0",
    "open_s > 2027-01-05",
    "^cycles < 3",
    "cycles.x = 3",
    `cycles = "3"`,
    "cycles contains 3",
    "cycles in (3, 2027-01-05)",
    "hour > 8",
    "hour = cycles",
    "1 = null",
    "start > 2027-01-05",
    "shift = 1",
    "span_s = null",
  )
  expect parse(each("", "true or ") + mistake, :hours, :l) fails Mistake { .. }
}

test "a deeply nested condition is answered or refused, and never misread" {
  depth = each(0..=110)
  text = "false or true and not (".repeat(depth) + "cycles != null" + ")".repeat(depth)
  found = search(text) catch Mistake(_) {
    expect depth > 50
    return
  }

  expect depth <= 50
  expect found == if depth % 2 == 0 { [0, 1, 3] } else { [2] }
}

test "dates among times are answered at the limit of nesting" {
  innermost = "false or true and hour not in (1969-12-31, 1970-01-01T01:00:00Z)"
  expect search("false or true and (".repeat(100) + innermost + ")".repeat(100)) == [0, 2, 3]
}

fn row_of(hour: Row, unit: Unit) -> model.Row {
  var row = Map<Field, Int>()
  for column in columns.of(:hours, unit)[1..] {
    field = Field.from_name(column.name.trim_suffix("_{unit.name}"))
      else panic("the model has every column")
    if column.units(hour) is some(units) { row[field] = units }
  }

  row[:start] = (number_of(hour) + 24) * model.hour  // The model counts from the midnight before.
  row
}

// Here every draw meets each way of lacking a figure, which a generated log seldom has at once.
fn check_term(term: Term) {
  (unit, modelled) = each((Unit.l, model.Unit.l), (Unit.m3, model.Unit.m3))
  hours = [
    hour_row(-2, 500.000001, 60, Readings { makeup: 400.01, basin: 1000 }),
    hour_row(-1, 2.5, 60, Readings { makeup: 400 }),
    hour_row(0, 0, 60, Readings { makeup: 400, basin: 2800 }),
    hour_row(1, 7, 60, Readings { basin: 7 }),
  ]
  rows = hours.map(hour => row_of(hour, unit))
  text = term.text(rows, :epoch, modelled)
  if term.is_too_deep() {
    expect parse(text, :hours, unit) fails Mistake {
      message: "the filter is nested more than 100 deep",
    }

    return
  }

  condition = parse(text, :hours, unit)
  expect hours.map(hour => condition.matches(hour))
    == rows.map(row => term.wants(row, rows, modelled))
}

test "a generated condition means what the model says" (term: Term) { check_term(term) }

test "so does one at the limit of nesting, or just past it" {
  check_term(model_conditions.nested(each(100, 101)))
}
