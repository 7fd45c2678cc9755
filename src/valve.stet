// Works out when the blowdown valve was open.
import ./events { Event }
import ./timeline { Interval }

// A sign that the log is incomplete, and what was done about it.
pub table Oddity | message: Str {
  opened_twice   | "the valve opened while already open, and is counted as open throughout"
  never_opened   | "the valve closed with no open before it, so that time isn't counted"
  never_closed   | "the valve opened and never closed, and is counted as open until the last event"
}

pub data Warning { oddity: Oddity, at: Moment }

pub data History { open: List<Interval>, warnings: List<Warning> }

// How many more opens than closes the log has at this moment.
pub spec fn net_opens(log: [Event], at: Moment) -> Int {
  log.count(event => event.at == at and event.change is :opened)
    - log.count(event => event.at == at and event.change is :closed)
}

// Whether the valve was open in this microsecond. Nothing is known of the time after the log's last
// event.
pub spec fn was_open(log: [Event], micro: Int) -> Bool {
  is_left_open(log, micro) and log.any(event => micro < event.at.micros())
}

// Whether some moment up to this microsecond has more opens than closes, and none since then has
// more closes than opens.
spec fn is_left_open(log: [Event], micro: Int) -> Bool {
  any opening in log {
    opening.at.micros() <= micro and net_opens(log, opening.at) > 0 and every later in log {
      if opening.at < later.at and later.at.micros() <= micro { net_opens(log, later.at) >= 0 }
    }
  }
}

spec fn count_of(warnings: [Warning], oddity: Oddity) -> Int {
  warnings.count(warning => warning.oddity == oddity)
}

// The valve is taken to be closed until its first event.
pub fn replay(log: [Event]) -> History {
  proved require every i in 0..log.size {
    every j in i..log.size { log[i].at <= log[j].at }
  }

  claim every interval in result.open {
    log.size > 0 and log[0].at <= interval.from and interval.to <= log[log.size - 1].at
  }

  // No moment is counted twice.
  claim every i in 1..result.open.size { result.open[i - 1].to <= result.open[i].from }

  // A moment is in one interval if the valve was open then, and otherwise in none.
  claim every micro: Int {
    result.open.count(interval => interval.has(micro)) == Int(was_open(log, micro))
  }

  // No open or close is dropped in silence. Each one bounds an interval or has a warning.
  claim log.count(event => event.change is :opened)
    == result.open.size + count_of(result.warnings, :opened_twice)

  claim log.count(event => event.change is :closed) + count_of(result.warnings, :never_closed)
    == result.open.size + count_of(result.warnings, :never_opened)

  var open = List<Interval>(), warnings = List<Warning>(), open_since: Moment? = none
  for done, event in log {
    invariant if open_since is some(from) { done > 0 and log[0].at <= from <= log[done - 1].at }
    invariant every interval in open {
      done > 0 and log[0].at <= interval.from and interval.to <= (open_since else log[done - 1].at)
    }

    invariant every i in 1..open.size { open[i - 1].to <= open[i].from }
    invariant every micro: Int {
      open.count(interval => interval.has(micro))
          + Int(open_since is some(from) and from.micros() <= micro)
        == Int(is_left_open(log[..done], micro))
    }

    invariant log[..done].count(seen => seen.change is :opened)
      == open.size + Int(open_since is not none) + count_of(warnings, :opened_twice)

    invariant log[..done].count(seen => seen.change is :closed)
      == open.size + count_of(warnings, :never_opened)

    invariant count_of(warnings, :never_closed) == 0

    prove every micro: Int {
      if micro >= event.at.micros() { open.count(interval => interval.has(micro)) == 0 }
    }

    match (event.change, open_since) {
      (:opened, none) => open_since = event.at
      (:opened, some(_)) => warnings.push(Warning { oddity: :opened_twice, at: event.at })
      (:closed, none) => warnings.push(Warning { oddity: :never_opened, at: event.at })
      (:closed, some(from)) => {
        open.push(Interval { from, to: event.at })
        open_since = none
      }
      (:sampled(_, _), _) => {}
    }
  }

  if open_since is some(from) {
    open.push(Interval { from, to: log[log.size - 1].at })
    warnings.push(Warning { oddity: :never_closed, at: from })
  }

  History { open, warnings }
}
