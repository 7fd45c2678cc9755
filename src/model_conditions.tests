// Generated conditions, and what README.md says that they mean. Like model.tests, this calls none
// of the code.
import ./model { Field, Night, Row, Unit, hour }

pub table Sign | text: Str {
  equal        | "="
  unequal      | "!="
  less         | "<"
  at_most      | "<="
  greater      | ">"
  at_least     | ">="
}

// The sign that says the same with its sides swapped.
pub table mirrored(sign: Sign) -> Sign {
  :equal    => :equal
  :unequal  => :unequal
  :less     => :greater
  :at_most  => :at_least
  :greater  => :less
  :at_least => :at_most
}

// A value to compare with. It's one row's own figure, or a tenth of its last place to either side,
// since those are where a comparison goes wrong. A time moves by a tenth of an hour instead, and
// may be cut to its date.
pub type Pick = Int where 0 <= it <= 3
pub type Nudge = Int where -1 <= it <= 1
pub data Near { row: Pick, nudge: Nudge, is_date: Bool }

// Cycles have a rule of their own, so they're drawn more often than the other columns.
pub type Name = cycles | shouted(Field) | plain(Field)

pub type Term =
  | constant(Bool)
  | compare(Name, Sign, Near)
  | flipped(Near, Sign, Name)
  | between_columns(Name, Sign, Name)
  | among(Name, List<Near>)
  | not_among(Name, List<Near>)
  | empty(Name)
  | present(Name)
  | negated(Term)
  | both(Term, Term)
  | either(Term, Term)

fn Name.field(self) -> Field {
  match self {
    :cycles => :cycles
    :shouted(field) | :plain(field) => field
  }
}

fn Name.text(self, unit: Unit) -> Text {
  if self is :shouted(field) { field.heading(unit).upper_ascii() } else { @field().heading(unit) }
}

// An hour can't be compared with a number, so the left column stands in for the right one there.
fn right_of(left: Name, right: Name) -> Name {
  if (left.field() is :start) == (right.field() is :start) { right } else { left }
}

// In tenths of the field's last place.
fn Near.number(self, field: Field, rows: [Row]) -> Int {
  if rows.is_empty() { return 10 + @nudge }
  10 * (rows[@row % rows.size].get(field) else 0) + @nudge
}

fn Near.time(self, rows: [Row]) -> Int {
  start = if rows.is_empty() { hour } else { rows[@row % rows.size][:start] }
  start + @nudge * hour / 10
}

fn Near.text(self, field: Field, rows: [Row], night: Night, unit: Unit) -> Text {
  if field is not :start {
    return model.with_point(@number(field, rows), field.places(unit) + 1)
  }

  time = night.clock(@time(rows))
  if @is_date { time.cut('T').0 } else { "{time}Z" }
}

// Whether the row's figure, the sign and this value make a true comparison, in that order.
fn Near.compared(self, field: Field, figure: Int, sign: Sign, rows: [Row]) -> Bool {
  if field is not :start { return sign.holds(10 * figure, @number(field, rows)) }
  if @is_date {
    return sign.holds(figure.floor_div(24 * hour), @time(rows).floor_div(24 * hour))
  }

  sign.holds(figure, @time(rows))
}

pub fn Term.text(self, rows: [Row], night: Night, unit: Unit) -> Text {
  match self {
    :constant(answer) => "{answer}"
    :compare(name, sign, near) =>
      "{name.text(unit)} {sign.text} {near.text(name.field(), rows, night, unit)}"
    :flipped(near, sign, name) =>
      "{near.text(name.field(), rows, night, unit)} {sign.text} {name.text(unit)}"
    :between_columns(left, sign, right) =>
      "{left.text(unit)}{sign.text}{right_of(left, right).text(unit)}"
    :among(name, values) | :not_among(name, values) => {
      list = values.map(near => near.text(name.field(), rows, night, unit)).join(", ")
      "{name.text(unit)} {if self is :among(_, _) { "in" } else { "not in" }} ({list})"
    }
    :empty(name) => "{name.text(unit)} = null"
    :present(name) => "{name.text(unit)} != null"
    :negated(term) => "not ({term.text(rows, night, unit)})"
    :both(a, b) => "({a.text(rows, night, unit)}) and ({b.text(rows, night, unit)})"
    :either(a, b) => "({a.text(rows, night, unit)}) or ({b.text(rows, night, unit)})"
  }
}

// The most parentheses and `not`s that are around any one part of the term's text.
fn Term.depth(self) -> Int {
  match self {
    :negated(term) => term.depth() + 2
    :both(a, b) | :either(a, b) => max(a.depth(), b.depth()) + 1
    else => 0
  }
}

pub fn Term.is_too_deep(self) -> Bool { @depth() > 100 }

// Generated terms seldom come near that limit.
pub fn nested(depth: Int) -> Term {
  var term = Term.present(:cycles)
  for _ in 0..depth / 3 { term = :either(:constant(false), :negated(term)) }
  for _ in 0..depth % 3 { term = :both(:constant(true), term) }
  term
}

pub fn Term.compares_cycles(self) -> Bool {
  match self {
    :constant(_) | :empty(_) | :present(_) => false
    :compare(name, _, _) | :flipped(_, _, name) | :among(name, _) | :not_among(name, _) => {
      name.field() is :cycles
    }
    :between_columns(left, _, right) => {
      left.field() is :cycles or right_of(left, right).field() is :cycles
    }
    :negated(term) => term.compares_cycles()
    :both(a, b) | :either(a, b) => a.compares_cycles() or b.compares_cycles()
  }
}

pub fn Sign.holds<T: Ordered + Equal>(self, left: T, right: T) -> Bool {
  match self {
    :equal => left == right
    :unequal => left != right
    :less => left < right
    :at_most => left <= right
    :greater => left > right
    :at_least => left >= right
  }
}

fn in_millionths(name: Name, row: Row, unit: Unit) -> i128? {
  i128(try row.get(name.field())) * Int(10).pow(6 - name.field().places(unit))
}

// None is unknown.
fn Term.verdict(self, row: Row, rows: [Row], unit: Unit) -> Bool? {
  match self {
    :constant(answer) => answer
    :compare(name, sign, near) => {
      near.compared(name.field(), try row.get(name.field()), sign, rows)
    }
    :flipped(near, sign, name) => {
      near.compared(name.field(), try row.get(name.field()), mirrored(sign), rows)
    }
    :between_columns(left, sign, right) => {
      sign.holds(
        try in_millionths(left, row, unit),
        try in_millionths(right_of(left, right), row, unit),
      )
    }
    :among(name, values) | :not_among(name, values) => {
      figure = try row.get(name.field())
      values.any(near => near.compared(name.field(), figure, :equal, rows))
        == (self is :among(_, _))
    }
    :empty(name) => not row.has(name.field())
    :present(name) => row.has(name.field())
    :negated(term) => not try term.verdict(row, rows, unit)
    :both(a, b) => decided_by(false, a.verdict(row, rows, unit), b.verdict(row, rows, unit))
    :either(a, b) => decided_by(true, a.verdict(row, rows, unit), b.verdict(row, rows, unit))
  }
}

// One false decides an `and`, and one true decides an `or`, even if the other side is unknown.
fn decided_by(decisive: Bool, a: Bool?, b: Bool?) -> Bool? {
  if a == decisive or b == decisive { return decisive }
  if a is none or b is none { none } else { not decisive }
}

pub fn Term.wants(self, row: Row, rows: [Row], unit: Unit) -> Bool {
  (row.has(:cycles) or not @compares_cycles()) and @verdict(row, rows, unit) == true
}

// What an operator usually looks for. Each has its meaning written out by hand.
pub table Search | in_litres: Str                      | in_cubic_metres: Str {
  all            | "true"                              | "true"
  wasteful       | "cycles < 3 and blowdown_l > 400"   | "cycles < 3 and blowdown_m3 > 0.4"
  not_low        | "not cycles < 1.5"                  | "not cycles < 1.5"
  either         | "cycles != 1 or open_s > 0"         | "cycles != 1 or open_s > 0"
  thirsty        | "not makeup_l <= 500 or open_s = 0" | "not makeup_m3 <= 0.5 or open_s = 0"
  unsampled      | "cycles = null"                     | "cycles = null"
}

pub fn Search.text(self, unit: Unit) -> Text {
  if unit is :l { @in_litres } else { @in_cubic_metres }
}

pub fn Search.compares_cycles(self) -> Bool { self is :wasteful | :not_low | :either }

pub fn Search.wants(self, row: Row, unit: Unit) -> Bool {
  open = row[:open_s]
  litre = if unit is :l { 10 } else { 1 }  // in a volume's last place
  match self {
    :all => true
    :wasteful => row.get(:cycles) is some(cycles) and cycles < 300 and row[:blowdown] > 400 * litre
    :not_low => row.get(:cycles) is some(cycles) and cycles >= 150
    :either => row.get(:cycles) is some(cycles) and (cycles != 100 or open > 0)
    :thirsty => (row.get(:makeup) is some(makeup) and makeup > 500 * litre) or open == 0
    :unsampled => not row.has(:cycles)
  }
}
