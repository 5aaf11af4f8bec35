// Finds each time that a machine swept over a point.
import ./fix { is_unbroken }
import ./geometry { Point }
import ./leg { Crossing, Leg }
import ./report { Limits, is_believable_step }

// A machine that was out of sight isn't taken to have got back to the same spot this quickly.
const quickest_loop = 10s

// Returns the first crossing of each sweep that isn't spoiled. A spoiled one still shows that the
// machine came by. Each machine's legs are together, in the order driven.
pub fn sweeps_over(point: Point, legs: [read Leg]) -> List<Crossing> {
  claim every sweep in result {
    any leg in legs { leg.supports(sweep, point) }
  }

  // No sweep has a poor fix, or spans a long gap or an impossible jump, unless a leg does.
  claim every limits: Limits {
    if every leg in legs { is_unbroken(leg.fixes, limits) } {
      every sweep in result { is_believable_step(sweep.before, sweep.after, limits) }
    }
  }

  // However many reports a leg has, it's at most one sweep.
  claim result.size <= legs.size

  // A crossing is left out just when it's spoiled, or continues a sweep that has been counted.
  claim result == sweep_starts(legs.filter_map(leg => leg.crossing(point)))

  // No machine's work is lost to another's.
  claim every leg in legs {
    if leg.goes_over(point) {
      any sweep in result { sweep.machine == leg.machine }
    }
  }

  var found = List<Crossing>()
  found.reserve(legs.size)
  var latest: Crossing? = none, is_counted = false
  for at, leg in legs {
    spec crossings = legs[..at].filter_map(each => each.crossing(point))

    invariant found == sweep_starts(crossings) and latest == crossings.last()
    invariant is_counted == ends_counted(crossings)
    invariant if is_counted and latest is some(last) {
      any sweep in found { sweep.machine == last.machine }
    }

    crossing = leg.crossing(point) else continue
    if not (latest is some(earlier) and is_same_sweep(earlier, crossing)) { is_counted = false }
    if not (is_counted or crossing.is_spoiled) {
      found.push(crossing)
      is_counted = true
    }

    latest = crossing
  }

  found
}

// One sweep can cross a point twice, since legs overlap on the inside of a turn, and a fix can jump
// backward. A second sweep means going the other way, or going away and coming back.
fn is_same_sweep(earlier: Crossing, later: Crossing) -> Bool {
  claim result == continues(earlier, later)

  is_close_behind = if later.odometer.trip == earlier.odometer.trip {
    not later.odometer.is_beyond(earlier.odometer, later.before.width)
  } else {
    later.before.time - earlier.after.time < quickest_loop
  }

  // Everything that a paver lays is kept, since each load buries what was there.
  is_rolling = earlier.before.work is :rolling(_) and later.before.work is :rolling(_)
  is_rolling
    and earlier.machine == later.machine
    and earlier.heading.dot(later.heading) >= 0
    and is_close_behind
}

spec fn sweep_starts(crossings: [Crossing]) -> [Crossing] {
  last = crossings.last() else return []
  rest = crossings[..crossings.size - 1]
  is_repeat = rest.last() is some(previous) and continues(previous, last)
  sweep_starts(rest)
    + if last.is_spoiled or (is_repeat and ends_counted(rest)) { [] } else { [last] }
}

// The last sweep has a crossing that isn't spoiled.
spec fn ends_counted(crossings: [Crossing]) -> Bool {
  last = crossings.last() else return false
  rest = crossings[..crossings.size - 1]
  is_repeat = rest.last() is some(previous) and continues(previous, last)
  not last.is_spoiled or (is_repeat and ends_counted(rest))
}

// This is the rule as NOTES.md gives it.
spec fn continues(earlier: Crossing, later: Crossing) -> Bool {
  opaque
  if earlier.machine != later.machine { return false }
  if earlier.before.work is :paving(_) or later.before.work is :paving(_) { return false }

  has_reversed = earlier.heading.x * later.heading.x + earlier.heading.y * later.heading.y < 0
  has_waited = later.before.time.micros() >= earlier.after.time.micros() + 10_000_000
  has_driven_off = later.odometer.is_beyond(earlier.odometer, later.before.width)
  was_lost = later.odometer.trip != earlier.odometer.trip
  not (has_reversed or (not was_lost and has_driven_off) or (was_lost and has_waited))
}
