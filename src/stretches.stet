// Finds the stretches of time in which the valve stays as it is for too long to be believed.

// Whether `holds` becomes true at this moment, and stays true for more than 24 hours. It's asked
// about each microsecond.
pub spec fn begins_long(at: Moment, holds: fn(Int) -> Bool) -> Bool {
  not holds(at.micros() - 1)
    and every micro in at.micros()..=at.micros() + 24 * 3_600_000_000 { holds(micro) }
}
