// Generated logs that run for days, and the long stretches in them, from README.md's words. The
// other model's logs are too short to have any. This calls none of the code.
import ./model_warnings

// Two or three waits often add up to 24 hours, or to a microsecond more or less.
pub table Wait | length: Duration {
  no_time      | 0s
  a_tick       | 1us
  nearly_half  | 12h - 1us
  half_a_day   | 12h
  a_day        | 24h
  three_days   | 72h
}

pub table Said | cells: Str {
  open         | "valve,open"
  close        | "valve,close"
  reading      | "basin,900"
  no_reading   | "makeup,"
}

// Each step waits, and then logs one line.
pub data Step { wait: Wait, said: Said }
pub type Steps = List<Step> where it.size <= 12

pub data Line { at: Moment, said: Said }

pub fn Line.text(self) -> Text { "{@at},{@said.cells}\n" }

// They begin just before 1970, so that times on both sides of 0 are tried.
pub fn lines_of(steps: [Step]) -> List<Line> {
  var at = Moment.epoch() - 30h, lines = List<Line>()
  for step in steps {
    at += step.wait.length
    lines.push(Line { at, said: step.said })
  }

  lines
}

fn is_open_after(lines: [Line], at: Moment) -> Bool {
  for line in reverse lines {
    opens = lines.count(other => other.at == line.at and other.said is :open)
    closes = lines.count(other => other.at == line.at and other.said is :close)
    if line.at <= at and opens != closes { return opens > closes }
  }

  false
}

// Returns when each stretch of more than 24 hours begins, with the valve open or with it closed.
fn long_stretches(lines: [Line], is_open: Bool) -> List<Moment> {
  moments = Set.of(lines.map(line => line.at)).keys()
  var starts = List<Moment>()
  for i, at in moments {
    is_new = i == 0 or is_open_after(lines, moments[i - 1]) != is_open
    end = moments[i..].first_where(later => is_open_after(lines, later) != is_open)
      else moments[moments.size - 1]
    if is_new and end - at > 24h { starts.push(at) }
  }

  starts
}

fn missing(lines: [Line]) -> List<Moment> {
  if lines.any(line => line.said is :open | :close) { return long_stretches(lines, false) }
  lines.first_items(1).map(line => line.at)
}

pub fn warnings(lines: [Line]) -> List<Text> {
  model_warnings.lines([
    (:missing, missing(lines).map(at => "{at}")),
    (:stuck, long_stretches(lines, true).map(at => "{at}")),
  ])
}
