// Works out when the blowdown valve was open.
import ./events { Event }
import ./oddities { Warnings }
import ./stretches
import ./timeline { Interval }

pub data History { open: List<Interval>, warnings: Warnings }

// How many more opens than closes the log has at this moment.
pub spec fn net_opens(log: [Event], at: Moment) -> Int {
  log.count(event => event.at == at and event.change is :opened)
    - log.count(event => event.at == at and event.change is :closed)
}

// Whether the valve was open in this microsecond. Nothing is known of the time after the log's last
// event.
pub spec fn was_open(log: [Event], micro: Int) -> Bool {
  is_left_open(log, micro) and log.any(event => micro < event.at.micros())
}

// Nor is anything known of the time before its first.
spec fn was_closed(log: [Event], micro: Int) -> Bool {
  events.span(log) is some(span) and span.has(micro) and not was_open(log, micro)
}

spec fn has_only_samples(log: [Event]) -> Bool { log.all(event => event.change is :sampled(_, _)) }

// Whether the logs give reason to think that the valve's events are missing from this moment on.
spec fn is_missing_from(log: [Event], at: Moment) -> Bool {
  if has_only_samples(log) { return events.span(log)?.from == at }
  stretches.begins_long(at, micro => was_closed(log, micro))
}

// Whether some moment up to this microsecond has more opens than closes, and none since then has
// more closes than opens.
spec fn is_left_open(log: [Event], micro: Int) -> Bool {
  any opening in log {
    opening.at.micros() <= micro and net_opens(log, opening.at) > 0 and every later in log {
      if opening.at < later.at and later.at.micros() <= micro { net_opens(log, later.at) >= 0 }
    }
  }
}

// What the valve's events at one moment come to, unless they cancel out.
data Move { at: Moment, is_open: Bool }

// Whether these are just the moments with more opens than closes, and those with more closes.
spec fn are_moves_of(moves: [Move], log: [Event]) -> Bool {
  every at: Moment {
    moves.has(Move { at, is_open: true }) == (net_opens(log, at) > 0)
      and moves.has(Move { at, is_open: false }) == (net_opens(log, at) < 0)
  }
}

fn moves_in(log: [Event]) -> List<Move> {
  claim result.strictly_sorted((a, b) => a.at < b.at)
  claim are_moves_of(result, log)
  claim if log.is_empty() { result.is_empty() }

  var nets = Map<Moment, Int>()
  for done, event in log {
    invariant every at: Moment { (nets.get(at) else 0) == net_opens(log[..done], at) }

    match event.change {
      :opened => nets.get_or_insert(event.at, 0) += 1
      :closed => nets.get_or_insert(event.at, 0) -= 1
      :sampled(_, _) => {}
    }
  }

  nets.keys().filter(at => nets[at] != 0).sorted().map(at => Move { at, is_open: nets[at] > 0 })
}

// The events may be in any order. The valve is taken to be closed until its first open.
pub fn replay(log: [Event]) -> History {
  claim every interval in result.open {
    events.span(log) is some(span) and span.from <= interval.from and interval.to <= span.to
  }

  // No moment is counted twice.
  claim every i in 1..result.open.size { result.open[i - 1].to <= result.open[i].from }

  // A moment is in one interval if the valve was open then, and otherwise in none.
  claim every micro: Int {
    result.open.count(interval => interval.has(micro)) == Int(was_open(log, micro))
  }

  // No move is dropped in silence. Each one bounds an interval or has a warning.
  claim moves_in(log).count(move => move.is_open)
    == result.open.size + result.warnings.opened_twice.size

  claim moves_in(log).count(move => not move.is_open) + result.warnings.never_closed.size
    == result.open.size + result.warnings.never_opened.size

  // No log passes for a closed valve in silence. Each stretch has one warning, in time order.
  spec missing = result.warnings.missing
  claim missing.strictly_sorted((a, b) => a < b)
  claim every at: Moment { missing.has(at) == is_missing_from(log, at) }

  // Nor does the valve stay open for more than 24 hours in silence, whether it closes or not.
  spec stuck = result.warnings.stuck
  claim stuck.strictly_sorted((a, b) => a < b)
  claim every at: Moment {
    stuck.has(at) == stretches.begins_long(at, micro => was_open(log, micro))
  }

  span = events.span(log) else return History { open: [], warnings: Warnings {} }
  moves = moves_in(log)
  prove every micro: Int { last_move_opens(moves, micro) == is_left_open(log, micro) } by {
    moves_agree_with_log(log, moves, micro)
  }

  var history = follow(moves, span)
  history.warnings.missing = missing_times(log, history.open, span)
  history.warnings.stuck = stuck_times(log, history.open)
  history
}

// Opens and closes that change nothing are still a sign that the valve's log was given.
fn missing_times(log: [Event], open: [Interval], span: Interval) -> List<Moment> {
  proved require events.span(log) == span, stretches.are_apart(open, span)
  proved require every micro: Int {
    open.any(interval => interval.has(micro)) == was_open(log, micro)
  }

  claim result.strictly_sorted((a, b) => a < b)
  claim every at: Moment { result.has(at) == is_missing_from(log, at) }

  if log.all(event => event.change is :sampled(_, _)) { return [span.from] }
  closed = stretches.gaps(open, span)
  proof stretches.long_starts_are_right(closed, micro => was_closed(log, micro))
  stretches.long_starts(closed)
}

fn stuck_times(log: [Event], open: [Interval]) -> List<Moment> {
  proved require stretches.are_those_of(open, micro => was_open(log, micro))

  claim result.strictly_sorted((a, b) => a < b)
  claim every at: Moment {
    result.has(at) == stretches.begins_long(at, micro => was_open(log, micro))
  }

  proof stretches.long_starts_are_right(open, micro => was_open(log, micro))
  stretches.long_starts(open)
}

// Pairs each open with the next close.
fn follow(moves: [Move], span: Interval) -> History {
  proved require moves.strictly_sorted((a, b) => a.at < b.at)
  proved require every move in moves { span.from <= move.at <= span.to }

  claim stretches.are_apart(result.open, span)
  claim every micro: Int {
    result.open.count(interval => interval.has(micro))
      == Int(last_move_opens(moves, micro) and micro < span.to.micros())
  }

  claim moves.count(move => move.is_open) == result.open.size + result.warnings.opened_twice.size

  claim moves.count(move => not move.is_open) + result.warnings.never_closed.size
    == result.open.size + result.warnings.never_opened.size

  var open = List<Interval>(), warnings = Warnings {}, open_since: Moment? = none
  for done, move in moves {
    invariant if open_since is some(from) { done > 0 and span.from <= from <= moves[done - 1].at }
    invariant every interval in open {
      done > 0
        and span.from <= interval.from
        and interval.from < interval.to
        and interval.to <= moves[done - 1].at
        and if open_since is some(from) { interval.to < from }
    }

    invariant every micro: Int {
      open.count(interval => interval.has(micro))
          + Int(open_since is some(from) and from.micros() <= micro)
        == Int(last_move_opens(moves[..done], micro))
    }

    invariant moves[..done].count(seen => seen.is_open)
      == open.size + Int(open_since is not none) + warnings.opened_twice.size

    // Each close so far has ended an interval, or has a warning.
    invariant moves[..done].count(seen => not seen.is_open)
      == open.size + warnings.never_opened.size

    match (move.is_open, open_since) {
      (true, none) => open_since = move.at
      (true, some(_)) => warnings.opened_twice.push(move.at)
      (false, none) => warnings.never_opened.push(move.at)
      (false, some(from)) => {
        open.push(Interval { from, to: move.at })
        open_since = none
      }
    }
  }

  if open_since is some(from) {
    open.push(Interval { from, to: span.to })
    warnings.never_closed.push(from)
  }

  History { open, warnings }
}

// Whether each moment has the same majority in both logs, or none in both.
pub spec fn have_same_majorities(a: [Event], b: [Event]) -> Bool {
  every at: Moment { net_opens(a, at).sign() == net_opens(b, at).sign() }
}

// How large a majority is, and the order of its events, make no difference to the history.
pub proof fn only_majorities_matter(a: [Event], b: [Event]) {
  require have_same_majorities(a, b), events.span(a) == events.span(b)
  require has_only_samples(a) == has_only_samples(b)
  claim identical(replay(a), replay(b))

  prove every move in moves_in(a) { moves_in(b).has(move) }
  prove every move in moves_in(b) { moves_in(a).has(move) }

  same_members_sorted(moves_in(a), moves_in(b), (x, y) => x.at < y.at)
}

// Whether the latest of these moves, up to this microsecond, is an open.
spec fn last_move_opens(moves: [Move], micro: Int) -> Bool {
  latest = moves.last() else return false
  if latest.at.micros() <= micro { return latest.is_open }
  last_move_opens(moves[..moves.size - 1], micro)
}

// The latest move is an open just when some open has no close after it.
proof fn open_has_no_close_after(moves: [Move], micro: Int) {
  require moves.strictly_sorted((a, b) => a.at < b.at)
  claim last_move_opens(moves, micro) == any opening in moves {
    opening.at.micros() <= micro and opening.is_open and every later in moves {
      if opening.at < later.at and later.at.micros() <= micro { later.is_open }
    }
  }
}

// The moves tell when the valve is open just as the whole log does.
proof fn moves_agree_with_log(log: [Event], moves: [Move], micro: Int) {
  require moves.strictly_sorted((a, b) => a.at < b.at), are_moves_of(moves, log)
  claim last_move_opens(moves, micro) == is_left_open(log, micro)

  open_has_no_close_after(moves, micro)

  prove every move in moves {
    any event in log { event.at == move.at }
  }

  prove every event in log {
    if net_opens(log, event.at) > 0 {
      any move in moves { move.at == event.at and move.is_open }
    }
  }
}
