import tasks
import ./sheets { Sheet }

const header = "time,source,value\n"

fn change_of(source_and_value: Str) -> Change {
  parse("{header}2027-01-05T08:00:00Z,{source_and_value}\n")[0].change
}

fn bad_line_in(log: Str) -> Int? {
  _ = parse(log) catch bad { return bad.line }
  none
}

test "each kind of line is read" {
  expect change_of("valve,open") == :opened
  expect change_of(each("valve,close", "valve,closed", " Valve , CLOSE ")) == :closed
  expect change_of("makeup,412.5") == :sampled(:makeup, 412.5)
  expect change_of("basin,1500.005") == :sampled(:basin, 1500.01)
}

test "a blank or zero sample is no reading" {
  expect change_of("basin," + each("", "0", "0.004")) == :sampled(:basin, none)
}

test "columns are found by name, and a time may have any offset" {
  log = "\u{feff}Value,note,Time,Source\r\n\r\nopen,\"a, b\",1970-01-01T02:00:01.5+02:00,valve\r\n"
  expect parse(log) == [Event { at: Moment.epoch() + 1.5s, change: :opened }]
}

test "spaces around a quoted cell don't matter" {
  expect change_of(each(` "basin", "900"`, `basin,"900" `, "basin,\t\"900\""))
    == :sampled(:basin, 900)
}

test "extra columns may share a name" {
  names = each("unit,unit", "Note,note")
  log = "time,source,value,{names}\n1970-01-01T00:00:00Z,valve,open,a,b\n"
  expect parse(log) == [Event { at: Moment.epoch(), change: :opened }]
}

fn events_of(sheet: Sheet) -> List<Event> {
  List.filled_by(sheet.rows.size, i => Event {
    at: Moment.epoch() + (i + 1) * 1m,
    change: match sheet.rows[i].said {
      :opened => :opened
      :closed => :closed
      :reading => :sampled(:basin, 900.5)
      :no_reading => :sampled(:makeup, none)
    },
  })
}

test "a log gives just its events, however it's laid out" (sheet: Sheet) {
  expect parse(sheet.text(sheet.cells())) == events_of(sheet)
}

test "a column that's needed can't be there twice" {
  name = each("time", " Source", "VALUE")
  expect parse("time,source,value,{name}\n") fails BadLine {
    line: 1,
    problem: "two columns have the same name",
  }
}

test "a bad line is refused, with its number" {
  bad = each(
    "2027-01-05T08:00:00,valve,open",
    "2027-02-30T08:00:00Z,valve,open",
    "2027-01-05T08:00:00Z,pump,open",
    "2027-01-05T08:00:00Z,valve,",
    "2027-01-05T08:00:00Z,valve",
    "2027-01-05T08:00:00Z,basin,1,500",
    "2027-01-05T08:00:00Z,basin,-0.001",
    "2027-01-05T08:00:00Z,basin,NaN",
    "2027-01-05T08:00:00Z,basin,inf",
    "2027-01-05T08:00:00Z,basin,1e30",
    "2027-01-05T08:00:00Z,basin,open",
  )
  expect parse("{header}2027-01-05T07:00:00Z,valve,open\n\n{bad}\n") fails BadLine { line: 4, .. }
}

test "a line that's swallowed by stray quotes is reported" {
  log = """
    time,source,value,note
    2027-01-05T08:00:00Z,valve,open,by hand
    2027-01-05T08:10:00Z,valve,close,"
    2027-01-05T08:20:00Z,valve,open,"
    2027-01-05T08:50:00Z,basin,900,
    """
  expect bad_line_in(log) == 3
}

// One stray quote is never closed, so it takes two to hide a line.
test "stray quotes never lose or change an event in silence" (sheet: Sheet) {
  cells = sheet.cells()
  width = cells[0].size
  for closed_at in 0..cells.size * width {
    for opened_at in 0..=closed_at {
      var damaged = copy cells
      damaged[opened_at / width][opened_at % width].insert(0, `"`)
      damaged[closed_at / width][closed_at % width].add(`"`)
      found = parse(sheet.text(damaged)) catch BadLine(_) { continue }
      expect found == events_of(sheet)
    }
  }
}

test "a log needs its header" {
  log = each("", "time,value\n", "2027-01-05T08:00:00Z,valve,open\n")
  expect parse(log) fails BadLine { line: 1, .. }
  expect parse(header).is_empty()
}

test "a bad header is reported on its own line" {
  bad = each("time,value", "time,source,value,Time")
  expect parse("\n\n{bad}\n") fails BadLine { line: 3, .. }
}

test "whichever row is bad, it's refused with the line that it starts on" (sheet: Sheet) {
  for row in 0..=sheet.rows.size {
    var misspelled = sheet.cells()
    misspelled[row][sheet.time_column()] = "tmie"
    expect bad_line_in(sheet.text(misspelled)) == sheet.line_of(row)

    if row > 0 {
      var too_long = sheet.cells(), too_short = sheet.cells()
      too_long[row].push("")
      _ = too_short[row].pop()
      expect bad_line_in(sheet.text(too_long)) == sheet.line_of(row)
      expect bad_line_in(sheet.text(too_short)) == sheet.line_of(row)
    }
  }
}

test "a damaged log is read or refused, without a panic or a hang" (position: u16, byte: u8?) {
  var log = concat([header, "2027-01-05T08:00:00Z,valve,open\n2027-01-05T08:00:00Z,basin,1.5\n"])
  index = Int(position) % log.size
  if byte is some(new) { log[index] = new } else { log.truncate(index) }
  _ = tasks.isolated(limits: tasks.Limits { cpu: :total(1s), memory: 1 << 28 }, () => {
    _ = parse(log.utf8_lossy()) catch BadLine(_) {}
  })
}

test "a sample is rounded once, from the digits that were written" {
  expect change_of("basin,1.00499999999999999999") == :sampled(:basin, 1)
  expect change_of("basin,90000000000000.01") == :sampled(:basin, 90_000_000_000_000.01)
  expect change_of("basin," + each("0.005", ".0149", "+5e-3", "0.00001E3"))
    == :sampled(:basin, 0.01)
  expect change_of("basin," + each("999.995", "1e3", "1000.", "0001000")) == :sampled(:basin, 1000)
  expect change_of("basin," + each("-0", "0e999", "1e-999")) == :sampled(:basin, none)
  expect change_of("basin,92233720368547758.074")
    == :sampled(:basin, Conductivity.units(Int.max_value()))
  expect change_of(
    "basin," + each("-1e-999", "92233720368547758.075", "1e999", ".", "1e")
  ) fails BadLine { line: 2, .. }
}

type Hundredths = Int where 1 <= it < Int.max_value()
type Digit = Int where 0 <= it <= 9

test "only a sample's third decimal place decides its rounding" (
  units: Hundredths,
  rest: List<Digit>,
) {
  written = "{units / 100}.{(units % 100).zero_pad(2)}" + rest.map(digit => "{digit}").join("")
  rounded = if rest.first() is some(third) and third >= 5 { units + 1 } else { units }
  expect change_of("basin,{written}") == :sampled(:basin, Conductivity.units(rounded))
}
