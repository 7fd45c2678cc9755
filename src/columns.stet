// The table's columns. Printing, searching and sorting all read an hour through these.
import ./balance { Hour, Litres }
import ./timeline

pub type Column =
  | hour
  | open_s
  | makeup_l
  | blowdown_l
  | evaporation_l
  | makeup_us
  | basin_us
  | cycles

// What each heading stands for, in the figure's smallest unit.
pub spec fn figure(hour: Hour, column: Column) -> Int? {
  match column {
    :hour => hour.number
    :open_s => hour.open.units
    :blowdown_l => hour.blowdown.units
    :makeup_l => hour.makeup?.units
    :evaporation_l => hour.evaporation?.units
    :cycles => hour.cycles?.units
    :makeup_us => hour.readings.makeup?.units
    :basin_us => hour.readings.basin?.units
  }
}

// Returns the figure as a count of its smallest unit, or none if the hour lacks it.
pub fn Column.units(self, hour: Hour) -> Int? {
  claim result == figure(hour, self)

  match self {
    :hour => hour.number
    :open_s => hour.open.units
    :makeup_l => hour.makeup?.units
    :blowdown_l => hour.blowdown.units
    :evaporation_l => hour.evaporation?.units
    :makeup_us => hour.readings.makeup?.units
    :basin_us => hour.readings.basin?.units
    :cycles => hour.cycles?.units
  }
}

// Returns the figure as it's printed, or none if the hour lacks it.
pub fn Column.cell(self, hour: Hour) -> Text? {
  claim (result is none) == (figure(hour, self) is none)
  claim if result is some(text) { shows(text, hour, self) }

  units = try @units(hour)
  match self {
    :hour => timeline.label(units)
    :open_s => hour.open.text().without_trailing_zeros()
    :makeup_l | :blowdown_l | :evaporation_l => Litres.units(units).text()
    :makeup_us | :basin_us | :cycles => Hundredths.units(units).text()
  }
}

type Hundredths = Decimal(2)

// Whether a reader of this cell gets the hour's own figure, with nothing rounded away.
spec fn shows(cell: Str, hour: Hour, column: Column) -> Bool {
  match column {
    :hour => cell == timeline.label(hour.number)
    :open_s => cell == hour.open.text().without_trailing_zeros()
    :makeup_l | :blowdown_l | :evaporation_l => Litres.read(cell)?.units == figure(hour, column)
    :makeup_us | :basin_us | :cycles => Hundredths.read(cell)?.units == figure(hour, column)
  }
}

// The rule about cycles, on the three cells that an operator would check it with.
pub proof fn printed_cycles_are_within_the_ratio(hour: Hour) {
  claim if Column.cycles.cell(hour) is some(cycles_cell)
      and Column.makeup_l.cell(hour) is some(makeup_cell) {
    Column.blowdown_l.cell(hour) is some(blowdown_cell)
      and Hundredths.read(cycles_cell) is some(cycles)
      and Litres.read(makeup_cell) is some(makeup)
      and Litres.read(blowdown_cell) is some(blowdown)
      and blowdown > 0
      and cycles.units * blowdown.units <= 100 * makeup.units
  }
}

// The operator's condition or sort order can't be used.
pub data Mistake { message: Text }

pub fn named(name: Str) -> Column {
  claim if succeeds { result.name == name.lower_ascii() }

  Column.from_name(name.lower_ascii()) else {
    names = Column.all.map(column => column.name).join(", ")
    fail Mistake { message: "there's no column called {name}. The columns are {names}" }
  }
}
