// Words what the operator reads.
import ./balance { Row }
import ./columns { Column, Unit }
import ./oddities { Oddity, Warnings }
import ./schedule { Schedule }
import ./volumes

// The columns and their widths. A table can have 200,000 rows, so the cells are measured and then
// made again a row at a time, rather than kept.
pub type Layout { columns: List<Column>, widths: List<Int> }
  claim @widths.size == @columns.size

pub fn Layout.new(rows: [Row], by: Schedule, unit: Unit) -> Layout {
  claim result.columns == columns.of(by, unit)

  // Every heading and cell fits, so none is pushed under another column.
  claim every i, column in result.columns { column.name.size <= result.widths[i] }
  claim every row in rows {
    every i, column in result.columns {
      if column.cell(row) is some(cell) { cell.size <= result.widths[i] }
    }
  }

  printed = columns.of(by, unit)
  var widths = printed.map(column => column.name.size)
  for row in rows {
    for i, column in printed {
      if column.cell(row) is some(cell) { widths[i] = max(widths[i], cell.size) }
    }
  }

  Layout { columns: printed, widths }
}

pub fn Layout.headings(self) -> Text {
  claim result == laid_out(@widths, @columns.map(column => copy column.name))

  line(@widths, @columns.map(column => copy column.name))
}

pub fn Layout.row(self, row: Row) -> Text {
  claim result == laid_out(@widths, @columns.map(column => column.cell(row) else ""))

  line(@widths, @columns.map(column => column.cell(row) else ""))
}

// The first cell is at its column's left. Each other one is at its right, after two spaces or more.
spec fn laid_out(widths: [Int], cells: [Text]) -> [u8] {
  padded(widths, cells, min(cells.size, widths.size)).trim_end_chars(" ") + "\n"
}

spec fn padded(widths: [Int], cells: [Text], count: Int) -> [u8] {
  if count <= 0 or count > min(cells.size, widths.size) { return [] }
  if count == 1 { return cells[0].pad_end(widths[0], ' ') }
  padded(widths, cells, count - 1) + cells[count - 1].pad_start(widths[count - 1] + 2, ' ')
}

fn line(widths: [Int], cells: [Text]) -> Text {
  require cells.size == widths.size
  claim result == laid_out(widths, cells)

  var text = ""
  for i, cell in cells {
    invariant text == padded(widths, cells, i)

    text.add(if i == 0 { cell.pad_end(widths[i]) } else { cell.pad_start(widths[i] + 2) })
  }

  "{text.trim_end_chars(" ")}\n"
}

pub fn summary_lines(
  listed: [Row],
  row_count: Int,
  skipped: Int,
  by: Schedule,
  unit: Unit,
) -> List<Text> {
  var lines = total_lines(listed, row_count, by, unit)
  if skipped > 0 {
    lines.push("The search skipped {by.counted(skipped)} with no cycles.")
  }

  lines
}

// Says how many rows were listed, and what their volumes add up to.
fn total_lines(listed: [Row], row_count: Int, by: Schedule, unit: Unit) -> List<Text> {
  count = "{listed.size.with_commas()} of {by.counted(row_count)} listed"
  if listed.is_empty() { return ["{count}."] }

  var lines: List<Text> = ["{count}: {volumes.total(listed, unit).in_words(unit)}."]
  unknown = listed.count(row => unit.makeup.units(row) is none)
  if unknown > 0 {
    lines.push("Makeup and evaporation leave out {by.counted(unknown)} with no estimate.")
  }

  lines
}

// Returns one line for each kind of warning, however often it arose.
pub fn warning_lines(warnings: Warnings) -> List<Text> {
  // This names each kind, so that a slip in `Warnings.times` can't silence one.
  claim result.size
    == Int(not warnings.opened_twice.is_empty())
      + Int(not warnings.never_opened.is_empty())
      + Int(not warnings.never_closed.is_empty())
      + Int(not warnings.missing.is_empty())
      + Int(not warnings.unlikely.is_empty())
      + Int(not warnings.stuck.is_empty())

  Oddity.all.filter_map(oddity => {
    times = warnings.times(oddity)
    first = try times.first()
    others = times.size - 1
    also = if others > 0 { " and {others.with_noun("other time", "other times")}" } else { "" }
    "at {first}{also}, {oddity.message}"
  })
}
