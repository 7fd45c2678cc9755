// The table's columns. Printing, searching and sorting all read a row through these.
import ./balance { Row, Litres }
import ./cubic_metres { CubicMetres }
import ./schedule { Schedule }
import ./timeline

pub type Column =
  | hour
  | start
  | shift
  | span_s
  | open_s
  | makeup_l
  | blowdown_l
  | evaporation_l
  | makeup_m3
  | blowdown_m3
  | evaporation_m3
  | makeup_us
  | basin_us
  | cycles

// What the volumes are shown in, and the columns that hold them. A volume's last place is a *step*.
pub table Unit | makeup: Column | blowdown: Column | evaporation: Column | steps_per_litre: Int {
  l            | :makeup_l      | :blowdown_l      | :evaporation_l      | 10
  m3           | :makeup_m3     | :blowdown_m3     | :evaporation_m3     | 1
}

// How many steps a reader takes this printed volume for.
pub spec fn Unit.steps_in(self, printed: Str) -> Int? {
  match self {
    :l => Litres.read(printed)?.units
    :m3 => CubicMetres.read(printed)?.units
  }
}

// Returns the columns of the table, from left to right.
pub fn of(by: Schedule, unit: Unit) -> List<Column> {
  when: List<Column> = match by {
    :hours => [:hour]
    :days(_) => [:start, :span_s]
    :shifts(_, _) => [:start, :shift, :span_s]
  }

  when + [:open_s, unit.makeup, unit.blowdown, unit.evaporation, :makeup_us, :basin_us, :cycles]
}

// What each heading stands for, in the figure's smallest unit.
pub spec fn figure(row: Row, column: Column) -> Int? {
  match column {
    :hour | :start => row.period.start.micros()
    :shift => row.period.shift
    :span_s => row.span.units
    :open_s => row.open.units
    :blowdown_l => row.blowdown.units
    :makeup_l => row.makeup?.units
    :evaporation_l => row.evaporation?.units
    :blowdown_m3 => cubic_metres.exact_blowdown(row)
    :makeup_m3 => cubic_metres.exact_makeup(row)
    :evaporation_m3 => cubic_metres.exact_evaporation(row)
    :cycles => row.cycles?.units
    :makeup_us => row.readings.makeup?.units
    :basin_us => row.readings.basin?.units
  }
}

// Returns the figure as a count of its smallest unit, or none if the row lacks it.
pub fn Column.units(self, row: Row) -> Int? {
  claim result == figure(row, self)

  match self {
    :hour | :start => row.period.start.micros()
    :shift => row.period.shift
    :span_s => row.span.units
    :open_s => row.open.units
    :makeup_l => row.makeup?.units
    :blowdown_l => row.blowdown.units
    :evaporation_l => row.evaporation?.units
    :makeup_m3 => cubic_metres.makeup(row)?.units
    :blowdown_m3 => cubic_metres.blowdown(row).units
    :evaporation_m3 => cubic_metres.evaporation(row)?.units
    :makeup_us => row.readings.makeup?.units
    :basin_us => row.readings.basin?.units
    :cycles => row.cycles?.units
  }
}

// Returns the figure as it's printed, or none if the row lacks it.
pub fn Column.cell(self, row: Row) -> Text? {
  claim (result is none) == (figure(row, self) is none)
  claim if result is some(text) { shows(text, row, self) }

  units = try @units(row)
  match self {
    :hour | :start => timeline.label(row.period.start, row.period.offset)
    :shift => "{units}"
    :span_s => row.span.text().without_trailing_zeros()
    :open_s => row.open.text().without_trailing_zeros()
    :makeup_l | :blowdown_l | :evaporation_l => Litres.units(units).text()
    :makeup_m3 | :blowdown_m3 | :evaporation_m3 => CubicMetres.units(units).text()
    :makeup_us | :basin_us | :cycles => Hundredths.units(units).text()
  }
}

type Hundredths = Decimal(2)

// Whether a reader of this cell gets the row's own figure, with nothing rounded away.
spec fn shows(cell: Str, row: Row, column: Column) -> Bool {
  match column {
    :hour | :start => cell == timeline.label(row.period.start, row.period.offset)
    :shift => cell.to_int() == row.period.shift
    :span_s => cell == row.span.text().without_trailing_zeros()
    :open_s => cell == row.open.text().without_trailing_zeros()
    :makeup_l | :blowdown_l | :evaporation_l => Litres.read(cell)?.units == figure(row, column)
    :makeup_m3 | :blowdown_m3 | :evaporation_m3 =>
      CubicMetres.read(cell)?.units == figure(row, column)
    :makeup_us | :basin_us | :cycles => Hundredths.read(cell)?.units == figure(row, column)
  }
}

// The rule about cycles, on the three cells that an operator would check it with.
pub proof fn printed_cycles_are_within_the_ratio(row: Row, unit: Unit) {
  claim if Column.cycles.cell(row) is some(cycles_cell)
      and unit.makeup.cell(row) is some(makeup_cell) {
    unit.blowdown.cell(row) is some(blowdown_cell)
      and Hundredths.read(cycles_cell) is some(cycles)
      and unit.steps_in(makeup_cell) is some(makeup)
      and unit.steps_in(blowdown_cell) is some(blowdown)
      and blowdown > 0
      and cycles.units * blowdown <= 100 * makeup
  }
}

// The rows and their cells know nothing of the unit, so this is all that it does to a table.
pub proof fn unit_changes_only_the_volumes(by: Schedule) {
  claim of(by, :m3) == of(by, :l).map(column => match column {
    :makeup_l => Column.makeup_m3
    :blowdown_l => Column.blowdown_m3
    :evaporation_l => Column.evaporation_m3
    else => column
  })
}

// The operator's condition or sort order can't be used.
pub data Mistake { message: Text }

pub fn named(name: Str, by: Schedule, unit: Unit) -> Column {
  claim if succeeds {
    result.name == name.lower_ascii() and of(by, unit).has(result)
  }

  printed = of(by, unit)
  printed.first_where(column => column.name == name.lower_ascii()) else {
    names = printed.map(column => column.name).join(", ")
    fail Mistake { message: "there's no column called {name}. The columns are {names}" }
  }
}
