// Reads a log, which is a CSV file with the columns time, source and value.
import csv
import decimal
import time
import ./timeline { Interval }

pub type Microsiemens = Decimal(2)  // per centimetre
pub type Conductivity = Microsiemens where it > 0

pub type Probe = makeup | basin

pub type Change =
  | opened
  | closed
  | sampled(Probe, Conductivity?)  // none if the probe gave no reading

pub data Event { at: Moment, change: Change }

// From the earliest event to the latest, if there are any.
pub fn span(log: [Event]) -> Interval? {
  claim (result is none) == log.is_empty()
  claim if result is some(found) {
    log.all(event => found.from <= event.at <= found.to)
      and log.any(event => event.at == found.from)
      and log.any(event => event.at == found.to)
  }

  earliest = try log.min_by(event => event.at)
  latest = try log.max_by(event => event.at)
  Interval { from: earliest.at, to: latest.at }
}

// Returns each event once. The order depends only on which events there are.
pub fn distinct(log: [Event]) -> List<Event> {
  claim every event: Event { result.has(event) == log.has(event) }
  claim result.strictly_sorted(is_before)

  var sorted = copy log
  sorted.sort_with(is_before)
  sorted.dedup()
  sorted
}

// Only equal events tie, so sorting brings the copies of one together.
fn is_before(a: Event, b: Event) -> Bool {
  if a.at != b.at { a.at < b.at } else { a.change.rank() < b.change.rank() }
}

fn Change.rank(self) -> (Int, Int) {
  match self {
    :opened => (0, 0)
    :closed => (1, 0)
    :sampled(:makeup, reading) => (2, reading?.units else 0)
    :sampled(:basin, reading) => (3, reading?.units else 0)
  }
}

// Neither the order of a log's events nor how often each one comes makes a difference to these.
pub proof fn only_members_matter(a: [Event], b: [Event]) {
  require every event: Event { a.has(event) == b.has(event) }
  claim span(a) == span(b)
  claim identical(distinct(a), distinct(b))

  same_members_sorted(distinct(a), distinct(b), is_before)
}

pub data BadLine { line: Int, problem: Text }

// Returns the log's events in the order of its lines.
pub fn parse(log: Str) -> List<Event> {
  strict = csv.repair(log, ',', csv.Leniency { trim_around_quotes: true })
  read_rows(strict) catch csv.ParseError(e) {
    fail BadLine { line: e.line, problem: "{e.kind.message()}" }
  }
}

// `csv.named_reader` isn't used, since it would refuse extra columns that share a name.
fn read_rows(log: Str) -> List<Event> {
  var rows = csv.reader(log, ','), events = List<Event>()
  {
    if not rows.next() { fail Problem.no_header }
    header = read_header(rows.row)
    while rows.next() { events.push(header.read_row(rows.row)) }
  } catch Problem(problem) {
    fail BadLine { line: rows.line, problem: problem.message }
  }

  events
}

table Problem       | message: Str {
  no_header         | "expected a header with the columns time, source and value"
  repeated_column   | "two columns have the same name"
  wrong_cell_count  | "a row has a different number of cells than the header"
  swallowed_event   | "a quote here is closed on a later line, with an event in between"
  bad_time          | "expected a time with its offset, such as 2027-01-05T08:30:00Z"
  bad_source        | "expected the source to be valve, makeup or basin"
  bad_position      | "expected the valve's value to be open or close"
  bad_conductivity  | "expected a conductivity, which is a number that isn't negative"
  huge_conductivity | "the conductivity is too large to work with"
}

// How many cells a row has, and which of them are read.
type Header { cell_count: Int, time_at: Int, source_at: Int, value_at: Int }

fn read_header(cells: [Text]) -> Header {
  // A header can be of any length, so an event that it swallowed may be spread over its cells.
  if hides_event(cells.join(",")) { fail Problem.swallowed_event }

  names = cells.map(cell => cell.trim().lower_ascii())
  Header {
    cell_count: cells.size,
    time_at: find_column(names, "time"),
    source_at: find_column(names, "source"),
    value_at: find_column(names, "value"),
  }
}

fn find_column(names: [Text], wanted: Str) -> Int {
  if names.count(name => name == wanted) > 1 { fail Problem.repeated_column }
  names.find_where(name => name == wanted) else fail Problem.no_header
}

fn Header.read_row(self, cells: [Text]) -> Event {
  if cells.size != @cell_count { fail Problem.wrong_cell_count }
  if cells.any(cell => hides_event(cell)) { fail Problem.swallowed_event }
  parse_event(cells[@time_at].trim(), cells[@source_at].trim(), cells[@value_at].trim())
}

const separators = ascii_set(",\n")

// A quoted note may span lines. But two stray quotes, such as ditto marks, also make one cell of
// all the lines between them, and then it has a time and a source among its commas.
fn hides_event(text: Str) -> Bool {
  if not text.has('\n') { return false }
  parts = text.split_in(separators).map(part => part.trim().lower_ascii())
  parts.any(part => time.parse(part) is not none)
    and parts.any(part => part is "valve" | "makeup" | "basin")
}

fn parse_event(timestamp: Str, source: Str, value: Str) -> Event {
  at = time.parse(timestamp) else fail Problem.bad_time
  change: Change = match (source.lower_ascii(), value.lower_ascii()) {
    ("valve", "open") => :opened
    ("valve", "close" | "closed") => :closed
    ("valve", _) => fail Problem.bad_position
    ("makeup", _) => :sampled(:makeup, parse_reading(value))
    ("basin", _) => :sampled(:basin, parse_reading(value))
    else => fail Problem.bad_source
  }

  Event { at, change }
}

// All water conducts, so a probe that reads 0 is dry or unplugged, and has given no reading.
fn parse_reading(value: Str) -> Conductivity? {
  if value.is_empty() { return none }
  number = decimal.split(value) else fail Problem.bad_conductivity
  (digits, scale) = number.significant()
  if digits.is_empty() { return none }
  if number.is_negative { fail Problem.bad_conductivity }
  units = hundredths(digits, scale) else fail Problem.huge_conductivity
  Conductivity.of(Microsiemens.units(units))
}

// Rounds `digits` times 10^`scale` half up, or returns none if that's too large. Going through a
// float would round twice. The first digit isn't 0, so the loop ends within 20 of them.
fn hundredths(digits: Str, scale: Int) -> Int? {
  kept = digits.size + scale + 2
  if kept < 0 { return 0 }

  var units = 0
  for at in 0..kept {
    digit = Int(digits.get(at) else '0') - '0'
    units = try (try units.checked_mul(10)).checked_add(digit)
  }

  units.checked_add(Int((digits.get(kept) else '0') >= '5'))
}
