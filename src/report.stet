// Words what the operator reads.
import ./balance { Hour }
import ./columns { Column }
import ./valve
import ./volumes

// Passes `print` one line at a time. A clock that was once set wrong can put millions of hours in a
// log, so the cells are measured and then made again, rather than kept.
pub fn print_table<E>(hours: [Hour], print: fn(Str) fails E) {
  var widths = Column.all.map(column => column.name.size)
  for hour in hours {
    for i, column in Column.all {
      if column.cell(hour) is some(cell) { widths[i] = max(widths[i], cell.size) }
    }
  }

  print(line(widths, column => copy column.name))
  for hour in hours { print(line(widths, column => column.cell(hour) else "")) }
}

fn line(widths: [Int], cell_in: fn(Column) -> Text) -> Text {
  var text = ""
  for i, column in Column.all {
    cell = cell_in(column)
    text.add(if column is :hour { cell.pad_end(widths[i]) } else { cell.pad_start(widths[i] + 2) })
  }

  "{text.trim_end()}\n"
}

// Says how many hours were listed, and what their volumes add up to.
pub fn summary_lines(listed: [Hour], hour_count: Int) -> List<Text> {
  count = "{listed.size.with_commas()} of {hour_count.with_noun("hour", "hours")} listed"
  if listed.is_empty() { return ["{count}."] }

  var lines: List<Text> = ["{count}: {volumes.total(listed).in_words()}."]
  unknown = listed.count(hour => hour.makeup is none)
  if unknown > 0 {
    lines.push(
      "Makeup and evaporation leave out {unknown.with_noun("hour", "hours")} with no estimate."
    )
  }

  lines
}

// Returns one line for each kind of warning, however often it arose.
pub fn warning_lines(warnings: [valve.Warning]) -> List<Text> {
  valve.Oddity.all.filter_map(oddity => {
    first = try warnings.first_where(warning => warning.oddity == oddity)
    others = warnings.count(warning => warning.oddity == oddity) - 1
    also = if others > 0 { " and {others.with_noun("other time", "other times")}" } else { "" }
    "at {first.at}{also}, {oddity.message}"
  })
}
