// The operator's condition, such as `cycles < 3 and blowdown_l > 400`.
//
// In `filters`, a comparison with a null is false, so `cycles != 3` would be true of a row that
// has no cycles. Here an empty figure is given to it as unknown instead, which `not` leaves
// unknown.
import decimal
import filters { Comparison, Filter, Name, Operand, Value }
import ./balance { Row }
import ./columns { Column, Mistake, Unit }
import ./schedule { Schedule }

pub type Condition {
  pub readonly typed: ProofOnly<Filter>,  // as `filters` read it, before `prepare`
  filter: Filter,
  compares_cycles: Bool,
}
  claim @compares_cycles == has_cycles_comparison(@typed)
  claim keeps_date_comparison(@typed, @filter)

// Whether cycles are on either side of a comparison, or before an `in`, anywhere in the filter.
pub spec fn has_cycles_comparison(filter: Filter) -> Bool {
  match filter {
    :all_of(parts) | :any_of(parts) | :none_of(parts) => {
      parts.any(part => has_cycles_comparison(part))
    }
    :compare(left, _, right) => is_cycles(left) or is_cycles(right)
    :one_of(operand, _) => is_cycles(operand)
    :is_null(_) => false
    :exists(_, inner) => has_cycles_comparison(inner)
  }
}

spec fn is_cycles(operand: Operand) -> Bool {
  operand is :field(name) and name.text.lower_ascii() == "cycles"
}

// If all that was typed is a column, a sign and a date, this is whether the row's date fits it.
spec fn date_verdict(typed: Filter, row: Row) -> Bool? {
  match typed {
    :compare(:field(_), sign, :value(:date(date))) =>
      holds(row.period.day_number(), sign, date.day_number())
    :compare(:value(:date(date)), sign, :field(_)) =>
      holds(date.day_number(), sign, row.period.day_number())
    else => none
  }
}

spec fn holds(left: Int, sign: Comparison, right: Int) -> Bool? {
  match sign {
    :equal => left == right
    :less => left < right
    :at_most => left <= right
    :greater => left > right
    :at_least => left >= right
    :contains | :starts_with | :like => none
  }
}

// Whether such a comparison is now of two counts of days, with its sign and its sides as they were.
spec fn keeps_date_comparison(typed: Filter, prepared: Filter) -> Bool {
  :compare(left, sign, right) = typed else return true
  (:field(_), :value(:date(_))) | (:value(:date(_)), :field(_)) = (left, right) else return true
  :compare(new_left, new_sign, new_right) = prepared else return false
  new_sign == sign and is_in_days(left, new_left) and is_in_days(right, new_right)
}

spec fn is_in_days(typed: Operand, prepared: Operand) -> Bool {
  if typed is :value(:date(date)) {
    return prepared is :value(:int(day)) and day == date.day_number()
  }

  not is_cycles(typed) and prepared is :field(name) and name.text == day_number
}

// Finds any mistake now, so that it can't pass for a search that matched nothing.
pub fn parse(text: Str, by: Schedule, unit: Unit) -> Condition {
  claim if succeeds {
    filters.parse(text) returns read and identical(result.typed, read)
  }

  typed = filters.parse(text) catch e { fail Mistake { message: e.public_message() } }
  var compared = Set<Column>()
  filter = prepare(typed, by, unit, edit compared)
  if filter.paths() is none {
    fail Mistake { message: "the condition is nested too deeply" }
  }

  Condition { typed: proof_only(typed), filter, compares_cycles: compared.has(:cycles) }
}

// Whether the row is passed over untested, because it has no cycles to compare.
pub fn Condition.skips(self, row: Row) -> Bool { @compares_cycles and row.cycles is none }

pub fn Condition.matches(self, row: Row) -> Bool {
  claim if has_cycles_comparison(@typed)
      and (row.readings.makeup is none or row.readings.basin is none) {
    not result
  }

  claim if date_verdict(@typed, row) is some(expected) { result == expected }

  // Even if the other side of an `or` is true.
  if @skips(row) { return false }

  verdict = @filter.evaluate(
    name => value_of(name, row),
    (name, _) => known_column(name).units(row) is not none,
  )
  verdict == true
}

fn known_column(name: Name) -> Column {
  Column.from_name(name.text.lower_ascii()) else panic("`prepare` has checked every name")
}

// A field for the date in a row's `hour` or `start`. It's no column, so only `prepare` can name it.
const day_number = "day number"

// A number is read back from its cell, so that the condition is about just what's printed.
fn value_of(name: Name, row: Row) -> Value? {
  if name.text == day_number { return :int(row.period.day_number()) }
  column = known_column(name)
  if column is :hour | :start { return :time(row.period.start) }
  :decimal(decimal.Unbounded.read(try column.cell(row)) else panic("a cell is a number"))
}

// Checks the filter's names and values, and adds each column that it compares to `compared`. In the
// result, `x = null` is replaced by `not exists x`, since whether x is there is never unknown.
// No date is left either, since `filters` would take it for its midnight in UTC.
fn prepare(filter: Filter, by: Schedule, unit: Unit, edit compared: Set<Column>) -> Filter {
  claim if succeeds {
    compared.has(:cycles) == ((old compared).has(:cycles) or has_cycles_comparison(filter))
  }

  claim if succeeds { keeps_date_comparison(filter, result) }

  match filter {
    :all_of(parts) => :all_of(parts.map(part => prepare(part, by, unit, edit compared)))
    :any_of(parts) => :any_of(parts.map(part => prepare(part, by, unit, edit compared)))
    :none_of(parts) => :none_of(parts.map(part => prepare(part, by, unit, edit compared)))
    :compare(_, :contains | :starts_with | :like, _) => {
      fail Mistake { message: "no column holds text, so use =, !=, <, <=, > or >=" }
    }
    :compare(left, sign, right) => {
      check_comparable([left, right], by, unit, edit compared)
      comparison(left, sign, right, by)
    }
    :one_of(operand, values) => {
      check_comparable(
        [operand] + values.map(value => Operand.value(value)),
        by,
        unit,
        edit compared,
      )
      membership(operand, values, by)
    }
    :is_null(:field(name)) => {
      _ = column_of(name, by, unit)
      :none_of([:exists(name, filters.everything())])
    }
    :is_null(:value(_)) => fail Mistake { message: "only a column can be null" }
    :exists(name, _) => fail Mistake { message: "{name.text} can't be followed by a dot" }
  }
}

// The only columns that `check_comparable` allows beside a date are `hour` and `start`.
fn comparison(left: Operand, sign: Comparison, right: Operand, by: Schedule) -> Filter {
  row_date = Operand.field(Name { text: day_number })
  match (left, right) {
    (:field(_), :value(:date(date))) => :compare(row_date, sign, :value(:int(date.day_number())))
    (:value(:date(date)), :field(_)) => :compare(:value(:int(date.day_number())), sign, row_date)
    else => :compare(operand_without_date(left, by), sign, operand_without_date(right, by))
  }
}

fn membership(operand: Operand, values: [Value], by: Schedule) -> Filter {
  days = values.filter_map(value => if value is :date(date) {
    Value.int(date.day_number())
  } else {
    none
  })

  if operand is :value(_) or days.is_empty() {
    return :one_of(operand_without_date(operand, by), values.map(value => without_date(value, by)))
  }

  times = values.filter(value => value is not :date(_))
  :any_of([:one_of(:field(Name { text: day_number }), days), :one_of(operand, times)])
}

fn operand_without_date(operand: Operand, by: Schedule) -> Operand {
  if operand is :value(value) { :value(without_date(value, by)) } else { operand }
}

// A date that's compared with another value, and not with a row, stands for the moment it begins.
fn without_date(value: Value, by: Schedule) -> Value {
  if value is :date(date) { :time(by.start_of_day(date)) } else { value }
}

type Kind = number | time

fn check_comparable(operands: [Operand], by: Schedule, unit: Unit, edit compared: Set<Column>) {
  claim if succeeds {
    compared.has(:cycles)
      == ((old compared).has(:cycles) or operands.any(operand => is_cycles(operand)))
  }

  kinds = operands.map(operand => kind_of(operand, by, unit))
  if kinds.has(:number) and kinds.has(:time) {
    when = if by is :hours { "hour" } else { "start" }
    fail Mistake {
      message: "compare {when} with a time such as 2027-01-05T08:00:00Z, and the other columns with numbers",
    }
  }

  for operand in operands {
    if operand is :field(name) { compared.add(column_of(name, by, unit)) }
  }
}

fn kind_of(operand: Operand, by: Schedule, unit: Unit) -> Kind {
  match operand {
    :field(name) => if column_of(name, by, unit) is :hour | :start { :time } else { :number }
    :value(:int(_) | :float(_) | :decimal(_)) => :number
    :value(:date(_) | :time(_)) => :time
    :value(:null | :bool(_) | :text(_)) => {
      fail Mistake { message: "compare each column with a number or a time, without quotes" }
    }
  }
}

fn column_of(name: Name, by: Schedule, unit: Unit) -> Column {
  if name.levels_up > 0 {
    fail Mistake { message: "a column's name can't start with ^" }
  }

  columns.named(name.text, by, unit)
}
