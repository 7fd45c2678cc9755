// What a date means in a condition. Each one is replaced here, since `filters` would take it for
// its midnight in UTC.
//
// - Beside `hour` or `start`, it's compared with the date that's printed in the row.
// - Beside another typed time or date, it's the moment that its day begins on the table's clock.
import filters { Comparison, Filter, Name, Operand, Value }
import ./plant_clock
import ./schedule { Schedule }
import ./timeline { Period }

// Whether all that was typed is a column, a sign and a date, in either order.
pub spec fn is_comparison(typed: Filter) -> Bool {
  typed is :compare(:field(_), _, :value(:date(_))) | :compare(:value(:date(_)), _, :field(_))
}

// For such a comparison, this is whether the row's date fits it.
pub spec fn verdict(typed: Filter, period: Period) -> Bool? {
  match typed {
    :compare(:field(_), sign, :value(:date(date))) =>
      holds(printed_day(period), sign, date.day_number())
    :compare(:value(:date(date)), sign, :field(_)) =>
      holds(date.day_number(), sign, printed_day(period))
    else => none
  }
}

spec fn holds(left: Int, sign: Comparison, right: Int) -> Bool? {
  match sign {
    :equal => left == right
    :less => left < right
    :at_most => left <= right
    :greater => left > right
    :at_least => left >= right
    :contains | :starts_with | :like => none
  }
}

// Whether such a comparison is now of two counts of days, with its sign and its sides as they were.
pub spec fn is_resolved(typed: Filter, resolved: Filter) -> Bool {
  :compare(left, sign, right) = typed else return false
  :compare(new_left, new_sign, new_right) = resolved else return false
  new_sign == sign and is_in_days(left, new_left) and is_in_days(right, new_right)
}

spec fn is_in_days(typed: Operand, resolved: Operand) -> Bool {
  if typed is :value(:date(date)) {
    return resolved is :value(:int(day)) and day == date.day_number()
  }

  resolved is :field(name) and name.text == row_date_field
}

// Replaces each date by its meaning. Any column that's beside a date is taken to be `hour` or
// `start`, so the filter has to have been checked.
pub fn resolve(filter: Filter, by: Schedule) -> Filter {
  claim if is_comparison(filter) { is_resolved(filter, result) }

  match filter {
    :all_of(parts) => :all_of(parts.map(part => resolve(part, by)))
    :any_of(parts) => :any_of(parts.map(part => resolve(part, by)))
    :none_of(parts) => :none_of(parts.map(part => resolve(part, by)))
    :compare(:field(_), sign, :value(:date(date))) =>
      :compare(row_date(), sign, :value(:int(date.day_number())))
    :compare(:value(:date(date)), sign, :field(_)) =>
      :compare(:value(:int(date.day_number())), sign, row_date())
    :compare(:value(left), sign, :value(right)) =>
      :compare(:value(as_time(left, by)), sign, :value(as_time(right, by)))
    :one_of(:field(name), values) => column_among(name, values)
    :one_of(:value(sought), values) =>
      :one_of(:value(as_time(sought, by)), values.map(value => as_time(value, by)))
    :compare(_, _, _) | :is_null(_) | :exists(_, _) => filter
  }
}

// An `in` may mix dates and times.
fn column_among(column: Name, values: [Value]) -> Filter {
  among_others = Filter.one_of(:field(column), values.filter(value => value is not :date(_)))
  days = values.filter_map(value => {
    :date(date) = value else return none
    Value.int(date.day_number())
  })

  if days.is_empty() { among_others } else { :any_of([:one_of(row_date(), days), among_others]) }
}

// `filters` learns of a row only through fields, so its date is one. No column has this name, so
// the operator can't type it.
const row_date_field = "row date"

fn row_date() -> Operand { :field(Name { text: row_date_field }) }

// Returns the row's date if that's the field that's asked for, and none for a column.
pub fn value_of(name: Name, period: Period) -> Value? {
  if name.text == row_date_field { :int(printed_day(period)) } else { none }
}

// Returns the date that the table's clock shows at the start, in days since 1970-01-01. It isn't a
// `time.Date`, since it can be just outside the years 0 to 9999.
fn printed_day(period: Period) -> Int {
  spec shown = period.start.micros() + 1_000_000 * period.offset
  claim result * 86_400_000_000 <= shown < (result + 1) * 86_400_000_000

  (period.start.seconds() + period.offset).floor_div(86_400)
}

fn as_time(value: Value, by: Schedule) -> Value {
  :date(date) = value else return value
  match by {
    :hours => :time(date.start_of_day())
    :days(clock) | :shifts(clock, _) => :time(plant_clock.start_of_day(clock, date))
  }
}
