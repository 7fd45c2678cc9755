// Works out when the blowdown valve was open.
import ./events { Event }
import ./timeline { Interval }

// A sign that the log is incomplete, and what was done about it.
pub table Oddity | message: Str {
  opened_twice   | "the valve opened while already open, and is counted as open throughout"
  never_opened   | "the valve closed with no open before it, so that time isn't counted"
  never_closed   | "the valve opened and never closed, and is counted as open until the last event"
}

pub data Warning { oddity: Oddity, at: Moment }

pub data History { open: List<Interval>, warnings: List<Warning> }

// The valve is taken to be closed until its first event.
pub fn replay(log: [Event]) -> History {
  proved require every i in 0..log.size {
    every j in i..log.size { log[i].at <= log[j].at }
  }

  claim every interval in result.open {
    log.size > 0 and log[0].at <= interval.from and interval.to <= log[log.size - 1].at
  }

  // No moment is counted twice.
  claim every i in 1..result.open.size { result.open[i - 1].to <= result.open[i].from }

  var open = List<Interval>(), warnings = List<Warning>(), open_since: Moment? = none
  for event in log {
    match (event.change, open_since) {
      (:opened, none) => open_since = event.at
      (:opened, some(_)) => warnings.push(Warning { oddity: :opened_twice, at: event.at })
      (:closed, none) => warnings.push(Warning { oddity: :never_opened, at: event.at })
      (:closed, some(from)) => {
        open.push(Interval { from, to: event.at })
        open_since = none
      }
      (:sampled(_, _), _) => {}
    }
  }

  if open_since is some(from) {
    open.push(Interval { from, to: log[log.size - 1].at })
    warnings.push(Warning { oddity: :never_closed, at: from })
  }

  History { open, warnings }
}
