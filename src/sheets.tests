// Generated logs, in all the layouts that NOTES.md allows. This calls none of the code.

pub table Said | source: Str | value: Str {
  opened       | "valve"     | "open"
  closed       | "valve"     | "close"
  reading      | "basin"     | "900.5"
  no_reading   | "makeup"    | ""
}

pub table Heading | text: Str {
  unnamed         | ""
  unit            | "unit"
  capitalized     | "Unit"
  near_miss       | "time zone"
  two_lines       | "valve,\nsite"
}

// What a row has in each of its extra columns.
pub table Note | text: Str {
  nothing      | ""
  word         | "manual"
  commas       | "pump, valve, basin"
  inches       | `2" pipe`
  two_lines    | "checked the pump,\nvalve, basin"
  timestamp    | "2027-01-05T09:00:00Z"
}

pub type Few = Int where 0 <= it <= 2
pub type Place = Int where 0 <= it <= 5

pub data Style { empty_lines_before: Few, is_quoted: Bool, is_shouted: Bool, spaces: Few }
pub data Row { said: Said, note: Note, style: Style }
pub data Extra { place: Place, heading: Heading }

pub type Rows = List<Row> where it.size <= 4
pub type Extras = List<Extra> where it.size <= 3

// Row n's event is n minutes into 1970.
pub data Sheet {
  header: Style,
  rows: Rows,
  order: Place,  // which of the six orders time, source and value are in
  extras: Extras,
  has_byte_order_mark: Bool,
  has_carriage_returns: Bool,
}

pub type Cells = List<List<Text>>

fn Sheet.arranged(self, needed: [Str], extra: fn(Extra) -> Text) -> List<Text> {
  var cells = List.filled_by(3, i => copy needed[(i + @order) % 3])
  if @order >= 3 { cells.reverse() }
  for column in @extras { cells.insert(min(column.place, cells.size), extra(column)) }
  cells
}

fn Sheet.style(self, row: Int) -> Style {
  if row == 0 { @header } else { @rows[row - 1].style }
}

fn Style.written(self, cell: Str) -> Text {
  var text = if @is_shouted { cell.upper_ascii() } else { copy cell }
  if @is_quoted or text.has(',') or text.has('"') or text.has('\n') {
    text = `"` + text.replace(`"`, `""`) + `"`
  }

  gap = " ".repeat(@spaces)
  "{gap}{text}{gap}"
}

// Each cell as it's written. The header is row 0.
pub fn Sheet.cells(self) -> Cells {
  var rows: Cells = [@arranged(["time", "source", "value"], column => copy column.heading.text)]
  for i, row in @rows {
    at = "1970-01-01T00:0{i + 1}:00Z"
    rows.push(@arranged([at, row.said.source, row.said.value], _ => copy row.note.text))
  }

  List.filled_by(rows.size, i => rows[i].map(cell => @style(i).written(cell)))
}

// Where the time is in each row.
pub fn Sheet.time_column(self) -> Int {
  @arranged(["time", "", ""], _ => "").find("time") else panic("a sheet has a time")
}

pub fn Sheet.text(self, cells: [List<Text>]) -> Text {
  var text = if @has_byte_order_mark { "\u{feff}" } else { "" }
  for i, row in cells {
    text.add("\n".repeat(@style(i).empty_lines_before) + row.join(",") + "\n")
  }

  if @has_carriage_returns { text.replace("\n", "\r\n") } else { text }
}

// The number of the line on which this row starts.
pub fn Sheet.line_of(self, row: Int) -> Int {
  @text(@cells()[..row]).count("\n") + @style(row).empty_lines_before + 1
}
