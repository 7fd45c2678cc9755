// The table's columns. Printing, searching and sorting all read an hour through these.
import decimal
import ./balance { Hour }
import ./timeline

pub type Column =
  | hour
  | open_s
  | makeup_l
  | blowdown_l
  | evaporation_l
  | makeup_us
  | basin_us
  | cycles

// What each heading stands for, in the figure's smallest unit.
pub spec fn figure(hour: Hour, column: Column) -> Int? {
  match column {
    :hour => hour.number
    :open_s => hour.open.units
    :blowdown_l => hour.blowdown.units
    :makeup_l => hour.makeup?.units
    :evaporation_l => hour.evaporation?.units
    :cycles => hour.cycles?.units
    :makeup_us => hour.readings.makeup?.units
    :basin_us => hour.readings.basin?.units
  }
}

// Returns the figure as a count of its smallest unit, or none if the hour lacks it.
pub fn Column.units(self, hour: Hour) -> Int? {
  claim result == figure(hour, self)

  match self {
    :hour => hour.number
    :open_s => hour.open.units
    :makeup_l => hour.makeup?.units
    :blowdown_l => hour.blowdown.units
    :evaporation_l => hour.evaporation?.units
    :makeup_us => hour.readings.makeup?.units
    :basin_us => hour.readings.basin?.units
    :cycles => hour.cycles?.units
  }
}

// Returns the figure as it's printed, or none if the hour lacks it.
pub fn Column.cell(self, hour: Hour) -> Text? {
  units = try @units(hour)
  match self {
    :hour => timeline.label(units)
    :open_s => decimal.text(units, 6).without_trailing_zeros()
    :makeup_l | :blowdown_l | :evaporation_l => decimal.text(units, 1)
    :makeup_us | :basin_us | :cycles => decimal.text(units, 2)
  }
}

// The operator's condition or sort order can't be used.
pub data Mistake { message: Text }

pub fn named(name: Str) -> Column {
  claim if succeeds { result.name == name.lower_ascii() }

  Column.from_name(name.lower_ascii()) else {
    names = Column.all.map(column => column.name).join(", ")
    fail Mistake { message: "there's no column called {name}. The columns are {names}" }
  }
}
