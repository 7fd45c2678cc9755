// Finds the stretches of time in which the valve stays as it is for too long to be believed.
import ./timeline { Interval }

// Whether `holds` becomes true at this moment, and stays true for more than 24 hours. It's asked
// about each microsecond.
pub spec fn begins_long(at: Moment, holds: fn(Int) -> Bool) -> Bool {
  not holds(at.micros() - 1)
    and every micro in at.micros()..=at.micros() + 24 * 3_600_000_000 { holds(micro) }
}

// Whether these are the stretches in which `holds` is true, in time order, each one whole.
pub spec fn are_those_of(stretches: [Interval], holds: fn(Int) -> Bool) -> Bool {
  stretches.strictly_sorted((a, b) => a.to < b.from)
    and every micro: Int { holds(micro) == stretches.any(stretch => stretch.has(micro)) }
}

// Returns when each stretch of more than 24 hours begins.
pub fn long_starts(stretches: [Interval]) -> List<Moment> {
  stretches.filter(stretch => stretch.to - stretch.from > 24h).map(stretch => stretch.from)
}

// So those are just the moments at which `holds` begins a long stretch.
pub proof fn long_starts_are_right(stretches: [Interval], holds: fn(Int) -> Bool) {
  require are_those_of(stretches, holds)
  claim long_starts(stretches).strictly_sorted((a, b) => a < b)
  claim every at: Moment { long_starts(stretches).has(at) == begins_long(at, holds) } by {
    if begins_long(at, holds) { is_one_long_stretch(stretches, holds, at) }
  }
}

proof fn is_one_long_stretch(stretches: [Interval], holds: fn(Int) -> Bool, at: Moment) {
  require are_those_of(stretches, holds), begins_long(at, holds)
  claim stretches.any(stretch => stretch.from == at and stretch.to - stretch.from > 24h)

  // The stretch that has this moment can't end within the 24 hours, as `holds` is false at its end.
  prove holds(at.micros())
  prove every stretch in stretches { not holds(stretch.to.micros()) }
}

// Whether they lie in the span, in time order, with some time between any two. Only one that's cut
// off by the span's end can have no length.
pub spec fn are_apart(stretches: [Interval], span: Interval) -> Bool {
  stretches.strictly_sorted((a, b) => a.to < b.from) and every stretch in stretches {
    span.from <= stretch.from
      and stretch.to <= span.to
      and (stretch.from < stretch.to or stretch.to == span.to)
  }
}

// Returns the parts of the span that are outside the stretches.
pub fn gaps(stretches: [Interval], span: Interval) -> List<Interval> {
  proved require are_apart(stretches, span)
  claim are_those_of(
    result,
    micro => span.has(micro) and not stretches.any(stretch => stretch.has(micro)),
  )

  var found = List<Interval>(), from = span.from
  for done, stretch in stretches {
    invariant from == if done == 0 { span.from } else { stretches[done - 1].to }
    invariant every gap in found { gap.to < from or gap.to == from == span.to }
    invariant every micro: Int {
      found.any(gap => gap.has(micro))
        == (span.from.micros() <= micro < from.micros()
          and not stretches.any(other => other.has(micro)))
    }

    found.push(Interval { from, to: stretch.from })
    from = stretch.to
  }

  if from < span.to { found.push(Interval { from, to: span.to }) }
  found
}
