// A slow, plain model of the whole tool, for the tests. It works from SPEC.md, README.md and
// NOTES.md, and calls none of the code, nor std's calendar or decimals.
import ./model_warnings

pub const minute = 60_000_000
pub const hour = 60 * minute

// A log runs for four hours, from 22:00 on one day into the next. Times count from that first
// day's midnight in UTC, in microseconds.
pub table Night | yesterday: Str  | today: Str   | tomorrow: Str {
  new_year      | "2026-12-30"    | "2026-12-31" | "2027-01-01"
  epoch         | "1969-12-30"    | "1969-12-31" | "1970-01-01"
  leap_day      | "2028-02-27"    | "2028-02-28" | "2028-02-29"
  no_leap_day   | "1900-02-27"    | "1900-02-28" | "1900-03-01"
  earliest      | "-000001-12-31" | "0000-01-01" | "0000-01-02"
  latest        | "9999-12-29"    | "9999-12-30" | "9999-12-31"
  spring        | "2027-03-26"    | "2027-03-27" | "2027-03-28"
  autumn        | "2027-10-29"    | "2027-10-30" | "2027-10-31"
}

// To the second.
pub fn Night.clock(self, at: Int) -> Text {
  day = if at < 0 { @yesterday } else if at < 24 * hour { @today } else { @tomorrow }
  time = at.floor_mod(24 * hour)
  parts = [time / hour, time / minute % 60, time / 1_000_000 % 60]
  "{day}T{parts.map(part => part.zero_pad(2)).join(":")}"
}

pub table Zone | suffix: Str | minutes: Int {
  utc          | "Z"         | 0
  india        | "+05:30"    | 330
  pacific      | "-08:00"    | -480
}

// Events gather at the quarter hours, so that they often tie and often fall beside an hour's edge.
pub type Quarter = Int where 0 <= it <= 15
pub type Micros = Int where 0 <= it < 15 * minute
pub type Offset = at_start | at_end | inside(Micros)

// In thousandths. The usual ones give a few cycles, and the odd ones include 0 and what rounds to
// it.
pub type Usual = Int where 300_000 <= it <= 3_000_000
pub type Odd = Int where 0 <= it <= 1_000_000_000
pub type Level = usual(Usual) | odd(Odd) | blank
pub type Flow = Int where 1 <= it <= 4_000_000  // volumes.tests has the totals that aren't exact

pub type Logged = open | close | makeup(Level) | basin(Level) | both(Level, Level)
pub type File = a | b | c
pub data Entry { quarter: Quarter, offset: Offset, logged: Logged, zone: Zone, file: File }

pub fn Entry.at(self) -> Int {
  22 * hour + @quarter * 15 * minute + match @offset {
    :at_start => 0
    :at_end => 15 * minute - 1
    :inside(micros) => micros
  }
}

fn Level.thousandths(self) -> Int? {
  match self {
    :usual(level) => level
    :odd(level) => level
    :blank => none
  }
}

pub fn with_point(units: Int, places: Int) -> Text {
  digits = units.abs().zero_pad(places + 1)
  sign = if units < 0 { "-" } else { "" }
  "{sign}{digits[..digits.size - places]}.{digits[digits.size - places..]}"
}

fn Level.text(self) -> Text { @thousandths().map(level => with_point(level, 3)) else "" }

fn Entry.lines(self, night: Night) -> Text {
  local = @at() + @zone.minutes * minute
  at = "{night.clock(local)}.{(local % 1_000_000).zero_pad(6)}{@zone.suffix}"
  match @logged {
    :open => "{at},valve,open\n"
    :close => "{at},valve,close\n"
    :makeup(level) => "{at},makeup,{level.text()}\n"
    :basin(level) => "{at},basin,{level.text()}\n"
    :both(makeup, basin) => "{at},makeup,{makeup.text()}\n{at},basin,{basin.text()}\n"
  }
}

pub table Unit | option: Str  | places: Int {
  l            | ""           | 1
  m3           | "--units m3" | 3
}

// The flow is in thousandths of a litre a minute, whatever unit the site wants its volumes in.
pub data Site { night: Night, entries: List<Entry>, flow: Flow, unit: Unit }

// The files are named in this order, which isn't that of their names.
pub const files: [File] = [:b, :c, :a]

pub fn Site.log(self, file: File) -> Text {
  lines = @entries.filter(entry => entry.file == file).map(entry => entry.lines(@night))
  "time,source,value\n" + lines.join("")
}

// The first two of these round alike, and the third doesn't.
const few_levels: [Usual] = [900_000, 900_004, 900_005, 2_000_000]

fn Level.crowded(self) -> Level {
  if self is :usual(level) { :usual(few_levels[level % few_levels.size]) } else { self }
}

// The same entries at six moments around an hour's edge, and with few levels, so that many tie.
pub fn Site.crowded(self) -> Site {
  entries = @entries.map(entry => Entry {
    ..entry,
    quarter: 3 + entry.quarter % 3,
    offset: if entry.offset is :at_end { :at_end } else { :at_start },
    logged: match entry.logged {
      :open | :close => entry.logged
      :makeup(level) => :makeup(level.crowded())
      :basin(level) => :basin(level.crowded())
      :both(makeup, basin) => :both(makeup.crowded(), basin.crowded())
    },
  })

  Site { ..self, entries }
}

data Move { at: Int, is_open: Bool }

// What the opens and closes at each moment come to, in time order.
fn Site.moves(self) -> List<Move> {
  Set.of(@entries.map(entry => entry.at())).keys().sorted().filter_map(at => {
    opens = @entries.count(entry => entry.at() == at and entry.logged is :open)
    closes = @entries.count(entry => entry.at() == at and entry.logged is :close)
    if opens == closes { none } else { Move { at, is_open: opens > closes } }
  })
}

// Nothing changes between one event or edge of the row and the next, so this adds up those spans.
fn Site.micros_open(self, start: Int, end: Int) -> Int {
  last_event = @entries.map(entry => entry.at()).max() else return 0
  var cuts = @entries.map(entry => entry.at()).filter(at => start < at < end)
  cuts.extend([start, end])
  cuts.sort()

  moves = @moves()
  var open = 0
  for i in 1..cuts.size {
    is_open = moves.last_where(move => move.at <= cuts[i - 1])?.is_open else false
    if is_open and cuts[i] <= last_event { open += cuts[i] - cuts[i - 1] }
  }

  open
}

pub type Field = start | open_s | makeup | blowdown | evaporation | makeup_us | basin_us | cycles

// A table of hours calls its rows' start `hour`, and the other tables don't.
pub fn Field.heading(self, unit: Unit, start_heading: Str = "hour") -> Text {
  match self {
    :start => start_heading
    :makeup | :blowdown | :evaporation => "{@name}_{unit.name}"
    else => @name
  }
}

pub fn Field.places(self, unit: Unit) -> Int {
  match self {
    :start | :open_s => 6
    :makeup | :blowdown | :evaporation => unit.places
    :makeup_us | :basin_us | :cycles => 2
  }
}

// Each figure counts its last decimal place, so the start is in microseconds. An empty figure is
// left out.
pub type Row = Map<Field, Int>

// Of one probe's samples, each with its time.
fn mean(levels: [(Int, Level)]) -> Int? {
  rounded = levels.map(((at, level)) => (at, ((level.thousandths() else 0) + 5) / 10))
  read = Set.of(rounded).map(((_, level)) => level).filter(level => level > 0)
  if read.is_empty() { none } else { (2 * read.sum() + read.size) / (2 * read.size) }
}

pub fn Site.rows(self) -> List<Row> {
  first = @entries.map(entry => entry.at()).min() else return []
  last = @entries.map(entry => entry.at()).max() else return []
  var rows = List<Row>()
  for number in first / hour..=last / hour { rows.push(@row(number * hour, (number + 1) * hour)) }
  rows
}

pub fn Site.row(self, start: Int, end: Int) -> Row {
  var fed_levels = List<(Int, Level)>(), basin_levels = List<(Int, Level)>()
  for entry in @entries.filter(entry => start <= entry.at() < end) {
    if entry.logged is :makeup(level) | :both(level, _) { fed_levels.push((entry.at(), level)) }
    if entry.logged is :basin(level) | :both(_, level) { basin_levels.push((entry.at(), level)) }
  }

  open = @micros_open(start, end)
  blowdown = (open * @flow / minute + 50) / 100
  var row = Map<Field, Int>()
  row[:start] = start
  row[:open_s] = open
  row[:blowdown] = blowdown
  if mean(fed_levels) is some(fed) { row[:makeup_us] = fed }
  if mean(basin_levels) is some(basin) { row[:basin_us] = basin }
  if mean(fed_levels) is some(fed) and mean(basin_levels) is some(basin) {
    row[:cycles] = 100 * basin / fed
    if blowdown > 0 {
      row[:makeup] = max(blowdown, (blowdown * basin).ceil_div(fed))
      row[:evaporation] = row[:makeup] - blowdown
    }
  }

  if @unit is :m3 { in_cubic_metres(row) } else { row }
}

fn in_cubic_metres(litres: Row) -> Row {
  var row = copy litres
  row.retain((field, _) => field is not :makeup | :evaporation)
  row[:blowdown] = (litres[:blowdown] + 5) / 10
  if litres.has(:makeup) and row[:blowdown] > 0 {
    row[:makeup] = (litres[:makeup] + 5) / 10

    // NOTES.md's rule 3.
    excess = row[:cycles] * row[:blowdown] - 100 * row[:makeup]
    if excess > 0 { row[:makeup] += (excess + 99) / 100 }
    row[:evaporation] = row[:makeup] - row[:blowdown]
  }

  row
}

pub data Key { field: Field, descending: Bool }

pub fn Key.text(self, unit: Unit, start_heading: Str) -> Text {
  "{if @descending { "-" } else { "" }}{@field.heading(unit, start_heading)}"
}

pub fn sorted(rows: [Row], keys: [Key]) -> List<Row> {
  rows.sorted_by(row => {
    ranks = keys.map(key => {
      figure = row.get(key.field) else return Int.max_value()
      if key.descending { -figure } else { figure }
    })

    (ranks, row[:start])
  })
}

pub fn Site.cell(self, field: Field, figure: Int) -> Text {
  text = with_point(figure, field.places(@unit))
  match field {
    :start => "{@night.clock(figure)}Z"
    :open_s => text.trim_end_chars("0").trim_suffix(".")
    else => text
  }
}

// The heading, and then the cells.
pub fn Site.column(self, field: Field, listed: [Row]) -> List<Text> {
  var cells: List<Text> = [field.heading(@unit)]
  for row in listed {
    cells.push(row.get(field).map(figure => @cell(field, figure)) else "")
  }

  cells
}

pub fn Site.table(self, listed: [Row]) -> Text {
  lay_out(Field.all.map(field => @column(field, listed)))
}

pub fn lay_out(columns: [List<Text>]) -> Text {
  var lines = List.filled(columns[0].size, Text())
  for place, cells in columns {
    width = cells.map(cell => cell.size).max() else 0
    for i, cell in cells {
      gap = " ".repeat(width - cell.size)
      lines[i].add(if place == 0 { "{cell}{gap}" } else { "  {gap}{cell}" })
    }
  }

  lines.map(line => "{line.trim_end()}\n").join("")
}

fn counted(count: Int, noun: Str) -> Text { "{count} {noun}{if count == 1 { "" } else { "s" }}" }

pub fn summary(listed: [Row], all: [Row], compares_cycles: Bool, noun: Str, unit: Unit) -> Text {
  var text = totals_of(listed, all.size, noun, unit)
  lacking = all.count(row => not row.has(:cycles))
  if compares_cycles and lacking > 0 {
    text.add("The search skipped {counted(lacking, noun)} with no cycles.\n")
  }

  text
}

fn totals_of(listed: [Row], row_count: Int, noun: Str, unit: Unit) -> Text {
  var text = "{listed.size} of {counted(row_count, noun)} listed"
  if listed.is_empty() { return "{text}.\n" }

  unknown = listed.count(row => not row.has(:makeup))
  totals = [Field.makeup, :blowdown, :evaporation]
    .filter(field => field is :blowdown or unknown < listed.size)
    .map(field => {
      total = listed.sum(row => row.get(field) else 0)
      "{field.name} {with_point(total, unit.places)} {unit.name}"
    })

  text.add(": {totals.join(", ")}.\n")
  if unknown > 0 {
    text.add("Makeup and evaporation leave out {counted(unknown, noun)} with no estimate.\n")
  }

  text
}

pub fn Site.warnings(self, rows: [Row]) -> Text {
  var twice = List<Int>(), stray = List<Int>(), unclosed = List<Int>()
  for move in @moves() {
    match (move.is_open, unclosed.is_empty()) {
      (true, true) => unclosed.push(move.at)
      (true, false) => twice.push(move.at)
      (false, true) => stray.push(move.at)
      (false, false) => unclosed.clear()
    }
  }

  // Four hours are too few for a long stretch, so model_stretches.tests has those.
  has_valve = @entries.any(entry => entry.logged is :open | :close)
  missing = if has_valve { [] } else { @entries.map(entry => entry.at()).sorted().first_items(1) }
  unlikely = rows.filter(row => row.has(:cycles) and (row[:cycles] < 100 or row[:cycles] > 2000))

  lines = model_warnings.lines([
    (:opened_twice, twice.map(at => @night.moment(at))),
    (:never_opened, stray.map(at => @night.moment(at))),
    (:never_closed, unclosed.map(at => @night.moment(at))),
    (:missing, missing.map(at => @night.moment(at))),
    (:unlikely, unlikely.map(row => @night.moment(row[:start]))),
  ])
  lines.map(line => "{line}\n").join("")
}

// As a warning gives it.
fn Night.moment(self, at: Int) -> Text {
  "{@clock(at)}.{at.floor_mod(1_000_000).zero_pad(6).trim_suffix("000")}Z"
}
