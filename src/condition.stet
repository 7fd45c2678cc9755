// The operator's condition, such as `cycles < 3 and blowdown_l > 400`.
//
// In `filters`, a comparison with a null is false, so `cycles != 3` would be true of a row that
// has no cycles. Here an empty figure is given to it as unknown instead, which `not` leaves
// unknown.
import decimal
import filters { Filter, Name, Operand, Value }
import ./balance { Row }
import ./columns { Column, Mistake, Unit }
import ./dates
import ./schedule { Schedule }

pub type Condition {
  pub readonly typed: ProofOnly<Filter>,  // as `filters` read it
  filter: Filter,                         // with its nulls and dates rewritten
  compares_cycles: Bool,
}
  claim @compares_cycles == has_cycles_comparison(@typed)
  claim if dates.is_comparison(@typed) {
    dates.is_resolved(@typed, @filter) and not @compares_cycles
  }

// Whether cycles are on either side of a comparison, or before an `in`, anywhere in the filter.
pub spec fn has_cycles_comparison(filter: Filter) -> Bool {
  match filter {
    :all_of(parts) | :any_of(parts) | :none_of(parts) => {
      parts.any(part => has_cycles_comparison(part))
    }
    :compare(left, _, right) => is_cycles(left) or is_cycles(right)
    :one_of(operand, _) => is_cycles(operand)
    :is_null(_) => false
    :exists(_, inner) => has_cycles_comparison(inner)
  }
}

spec fn is_cycles(operand: Operand) -> Bool {
  operand is :field(name) and name.text.lower_ascii() == "cycles"
}

// Finds any mistake now, so that it can't pass for a search that matched nothing.
pub fn parse(text: Str, by: Schedule, unit: Unit) -> Condition {
  claim if succeeds {
    filters.parse(text) returns read and identical(result.typed, read)
  }

  typed = filters.parse(text) catch e { fail Mistake { message: e.public_message() } }
  check(typed, by, unit)
  filter = without_nulls(dates.resolve(typed, by))
  if filter.paths() is none {
    fail Mistake { message: "the condition is nested too deeply" }
  }

  Condition { typed: proof_only(typed), filter, compares_cycles: compares_cycles(typed) }
}

// Whether the row is passed over untested, because it has no cycles to compare.
pub fn Condition.skips(self, row: Row) -> Bool { @compares_cycles and row.cycles is none }

pub fn Condition.matches(self, row: Row) -> Bool {
  claim if has_cycles_comparison(@typed)
      and (row.readings.makeup is none or row.readings.basin is none) {
    not result
  }

  claim if dates.verdict(@typed, row.period) is some(expected) { result == expected }

  // Even if the other side of an `or` is true.
  if @skips(row) { return false }

  verdict = @filter.evaluate(
    name => value_of(name, row),
    (name, _) => known_column(name).units(row) is not none,
  )
  verdict == true
}

fn known_column(name: Name) -> Column {
  Column.from_name(name.text.lower_ascii()) else panic("`check` has seen every name")
}

// A number is read back from its cell, so that the condition is about just what's printed.
fn value_of(name: Name, row: Row) -> Value? {
  if dates.value_of(name, row.period) is some(date) { return date }
  column = known_column(name)
  if column is :hour | :start { return :time(row.period.start) }
  :decimal(decimal.Unbounded.read(try column.cell(row)) else panic("a cell is a number"))
}

fn compares_cycles(filter: Filter) -> Bool {
  claim result == has_cycles_comparison(filter)

  match filter {
    :all_of(parts) | :any_of(parts) | :none_of(parts) => parts.any(part => compares_cycles(part))
    :compare(left, _, right) => names_cycles(left) or names_cycles(right)
    :one_of(operand, _) => names_cycles(operand)
    :is_null(_) => false
    :exists(_, inner) => compares_cycles(inner)
  }
}

fn names_cycles(operand: Operand) -> Bool {
  operand is :field(name) and name.text.lower_ascii() == Column.cycles.name
}

// Replaces `x = null` by `not exists x`, since whether x is there is never unknown.
fn without_nulls(filter: Filter) -> Filter {
  claim if filter is :compare(_, _, _) { identical(result, filter) }

  match filter {
    :all_of(parts) => :all_of(parts.map(part => without_nulls(part)))
    :any_of(parts) => :any_of(parts.map(part => without_nulls(part)))
    :none_of(parts) => :none_of(parts.map(part => without_nulls(part)))
    :is_null(:field(name)) => :none_of([:exists(name, filters.everything())])
    else => filter
  }
}

// Refuses a name that isn't one of the table's columns, and a comparison that makes no sense.
fn check(filter: Filter, by: Schedule, unit: Unit) {
  claim if succeeds and dates.is_comparison(filter) { not has_cycles_comparison(filter) }

  match filter {
    :all_of(parts) | :any_of(parts) | :none_of(parts) => for part in parts { check(part, by, unit) }
    :compare(_, :contains | :starts_with | :like, _) => {
      fail Mistake { message: "no column holds text, so use =, !=, <, <=, > or >=" }
    }
    :compare(left, _, right) => check_comparable([left, right], by, unit)
    :one_of(operand, values) => {
      check_comparable([operand] + values.map(value => Operand.value(value)), by, unit)
    }
    :is_null(:field(name)) => _ = column_of(name, by, unit)
    :is_null(:value(_)) => fail Mistake { message: "only a column can be null" }
    :exists(name, _) => fail Mistake { message: "{name.text} can't be followed by a dot" }
  }
}

type Kind = number | time

fn check_comparable(operands: [Operand], by: Schedule, unit: Unit) {
  kinds = operands.map(operand => kind_of(operand, by, unit))
  if kinds.has(:number) and kinds.has(:time) {
    when = if by is :hours { "hour" } else { "start" }
    fail Mistake {
      message: "compare {when} with a time such as 2027-01-05T08:00:00Z, and the other columns with numbers",
    }
  }
}

fn kind_of(operand: Operand, by: Schedule, unit: Unit) -> Kind {
  match operand {
    :field(name) => if column_of(name, by, unit) is :hour | :start { :time } else { :number }
    :value(:int(_) | :float(_) | :decimal(_)) => :number
    :value(:date(_) | :time(_)) => :time
    :value(:null | :bool(_) | :text(_)) => {
      fail Mistake { message: "compare each column with a number or a time, without quotes" }
    }
  }
}

fn column_of(name: Name, by: Schedule, unit: Unit) -> Column {
  if name.levels_up > 0 {
    fail Mistake { message: "a column's name can't start with ^" }
  }

  columns.named(name.text, by, unit)
}
