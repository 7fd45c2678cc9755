// The model's days and shifts, from README.md's words. It has its own offsets, and finds where a
// row begins by watching the clock a minute at a time.
import ./model { Night, Row, Site, minute }

const day = 24 * 60     // in minutes, as the other times here are
const change = 25 * 60  // Europe's clocks change at 01:00 UTC.

// A plant whose clocks change has the night on which they do.
pub table Plant | zone: Str          | before: Int | after: Int | night: Night? {
  utc           | "UTC"              | 0           | 0          | none
  far_west      | "Etc/GMT+8"        | -480        | -480       | none
  nepal         | "Asia/Kathmandu"   | 345         | 345        | :leap_day
  berlin_spring | "Europe/Berlin"    | 60          | 120        | :spring
  berlin_autumn | "Europe/Berlin"    | 120         | 60         | :autumn
  azores_spring | "Atlantic/Azores"  | -60         | 0          | :spring
  azores_autumn | "Atlantic/Azores"  | 0           | -60        | :autumn
  nuuk_spring   | "America/Nuuk"     | -120        | -60        | :spring
  nuuk_autumn   | "America/Nuuk"     | -60         | -120       | :autumn
  troll_spring  | "Antarctica/Troll" | 0           | 120        | :spring
}

fn Plant.offset(self, at: Int) -> Int {
  if at < change { @before } else { @after }
}

fn Plant.begins(self, wall: Int) -> Int {
  var at = wall - 12 * 60
  while at + @offset(at) < wall { at += 1 }
  at
}

// Most start times fall on the quarter hours at which the events gather and the clocks change.
pub type Quarter = Int where 0 <= it <= 20
pub type Minute = Int where 0 <= it < day
pub type Start = in_the_night(Quarter) | anywhere(Minute)
pub type Starts = List<Start> where it.size <= 24

// With no start times, it's by day.
pub data Plan { plant: Plant, starts: Starts }

fn Plan.start_times(self) -> List<Int> {
  minutes = @starts.map(start => match start {
    :in_the_night(quarter) => (22 * 60 + @plant.before + 15 * quarter) % day
    :anywhere(at) => at
  })

  if minutes.is_empty() { [0] } else { Set.of(minutes).keys() }
}

fn hours_and_minutes(minutes: Int) -> Text {
  "{(minutes / 60).zero_pad(2)}:{(minutes % 60).zero_pad(2)}"
}

fn Plan.options(self) -> Text {
  times = @start_times().map(at => hours_and_minutes(at)).join(",")
  "--by {if @starts.is_empty() { "day" } else { times }} --zone {@plant.zone}"
}

fn Plan.noun(self) -> Str {
  if @starts.is_empty() { "day" } else { "shift" }
}

// In microseconds, as the model's other times are.
data Shift { from: Int, to: Int, place: Int, span: Int }

fn Plan.shifts(self, site: Site) -> List<Shift> {
  first = site.entries.map(entry => entry.at()).min() else return []
  last = site.entries.map(entry => entry.at()).max() else return []
  var walls = List<(Int, Int)>()
  for date in -1..=2 {
    for i, start in @start_times() { walls.push((date * day + start, i + 1)) }
  }

  edges = walls.sorted().map(((wall, place)) => (@plant.begins(wall) * minute, place))
  var shifts = List<Shift>()
  for i in 1..edges.size {
    (from, place) = edges[i - 1]
    to = edges[i].0
    if from < to and first < to and from <= last {
      shifts.push(Shift { from, to, place, span: min(to, last) - max(from, first) })
    }
  }

  shifts
}

fn Plan.rows(self, site: Site) -> List<Row> {
  @shifts(site).map(shift => site.row(shift.from, shift.to))
}

fn Plant.label(self, at: Int, night: Night) -> Text {
  offset = @offset(at.floor_div(minute))
  sign = if offset < 0 { "-" } else { "+" }
  suffix = if offset == 0 { "Z" } else { "{sign}{hours_and_minutes(offset.abs())}" }
  "{night.clock(at + offset * minute)}{suffix}"
}

fn Plan.table(self, site: Site, listed: [Row]) -> Text {
  by_start = Map.of(@shifts(site), shift => (shift.from, shift))
  var starts: List<Text> = ["start"], places: List<Text> = ["shift"], spans: List<Text> = ["span_s"]
  for row in listed {
    shift = by_start[row[:start]]
    starts.push(@plant.label(shift.from, site.night))
    places.push("{shift.place}")
    spans.push(site.cell(:open_s, shift.span))
  }

  var columns: List<List<Text>> = [starts, places, spans]
  if @starts.is_empty() { columns.remove(1) }
  for field in model.Field.all[1..] { columns.push(site.column(field, listed)) }
  model.lay_out(columns)
}

// What a table has a row for.
pub type By = hours | plan(Plan)

pub fn By.options(self) -> Text {
  if self is :plan(plan) { plan.options() } else { "" }
}

pub fn By.noun(self) -> Str {
  if self is :plan(plan) { plan.noun() } else { "hour" }
}

pub fn By.start_heading(self) -> Str {
  if self is :hours { "hour" } else { "start" }
}

// Moves the site to the plant's own night, if it has one.
pub fn By.on_its_night(self, site: Site) -> Site {
  :plan(plan) = self else return site
  Site { ..site, night: plan.plant.night else site.night }
}

pub fn By.rows(self, site: Site) -> List<Row> {
  if self is :plan(plan) { plan.rows(site) } else { site.rows() }
}

pub fn By.table(self, site: Site, listed: [Row]) -> Text {
  if self is :plan(plan) { plan.table(site, listed) } else { site.table(listed) }
}
