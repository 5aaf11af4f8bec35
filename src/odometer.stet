// How far a machine has traveled between two moments, though its fix may have jumped.
import ./geometry { Point, Vector }
import ./movement { is_same_spot }
import ./report { Report, could_cover }
import ./units { Millimeters, nearest_int }

// A new trip begins when the machine turns up somewhere else after a long gap, since there's no
// telling how it got there. The other fields count from the start of the trip.
pub data Odometer {
  trip: Int = 0,

  // What it has driven, less all that its fix has jumped or drifted, since that much driving may
  // only take the fix back over the same ground.
  traveled: Millimeters = 0,

  driven: Millimeters = 0,

  // Where its jumps alone would lead from the origin, so one out and one back cancel.
  jumped: Point = Point { x: 0, y: 0 },

  run: RunEnds? = none,  // Those of the run that this was read in, once they're known.
}

// Where a run's first leg starts and its last one ends, and the road's top speed.
pub data RunEnds { start: Mark, end: Mark, max_speed: Int }
pub data Mark { time: Moment, position: Point, driven: Millimeters }

pub fn Mark.new(report: Report, reading: Odometer) -> Mark {
  Mark { time: report.time, position: report.position, driven: reading.driven }
}

pub fn Odometer.plus(self, distance: F64) -> Odometer {
  length = nearest_int(distance)
  Odometer { ..self, traveled: @traveled + length, driven: @driven + length }
}

pub fn Odometer.after_jump(self, way: Vector) -> Odometer {
  Odometer { ..self, traveled: @traveled - nearest_int(way.length()), jumped: @jumped.plus(way) }
}

// The machine seems to have driven this way while its fix was away. That's only believed where
// jumps may cancel, since the fix may still be wrong.
pub fn Odometer.after_hidden_drive(self, way: Vector) -> Odometer {
  length = nearest_int(way.length())
  Odometer { ..self, traveled: @traveled - length, driven: @driven + length }
}

// Returns whether the machine has traveled over `distance` since an earlier reading on this trip.
// Claims call this, so it uses numbers that can't overflow.
pub fn Odometer.is_beyond(self, earlier: Odometer, distance: Millimeters) -> Bool {
  // Letting jumps cancel never takes a sweep away, and adds none within one run.
  spec has_outrun_jumps = @traveled - earlier.traveled > distance
  claim if has_outrun_jumps { result }
  claim if @run == earlier.run { result == has_outrun_jumps }

  if i128(@traveled) - earlier.traveled > distance { return true }
  (some(first), some(last)) = (earlier.run, @run) else return false
  if first == last { return false }

  // Whatever came between the two runs may be wild fixes, which can wander back and forth while the
  // machine doesn't. So it counts only if the machine could have driven from one run to the other.
  (left, back) = (first.end, last.start)
  apart = left.position.distance_to(back.position)
  could_have_driven = not is_same_spot(left.position, back.position)
    and could_cover(apart, back.time - left.time, last.max_speed)
  lost = if could_have_driven {
    earlier.jumped.distance_to(@jumped).round()
  } else {
    F64(back.driven) - F64(left.driven) + apart.round()
  }

  F64(@driven) - F64(earlier.driven) - lost > F64(distance)
}
