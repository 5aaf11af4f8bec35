// How far a fix has to move to mean something.
//
// Half a meter has two tests, and a move of exactly that passes both: it's a whole leg if it was
// driven, and still the same spot after a gap or a jump. So neither is the opposite of the other.
import ./geometry { Point, Vector }
import ./units { Millimeters }

// Two fixes may be this much further apart than the machine really moved.
pub const max_noise: Millimeters = 200

// Anything less may be the wandering fix of a machine that's standing still.
const half_a_meter: Millimeters = 500

// A machine has to drive this far to show which way it's going.
pub fn is_whole_leg(way: Vector) -> Bool { way.dot(way) >= half_a_meter * half_a_meter }

// Claims call this on any two points, so it uses numbers that can't overflow.
pub fn is_same_spot(one: Point, other: Point) -> Bool {
  one.distance_to(other) <= F64(half_a_meter)
}

test "exactly half a meter is both a whole leg and the same spot" {
  (y, is_whole, is_same) = each((399, false, true), (400, true, true), (401, true, false))
  (from, way) = (Point { x: each(0, 100_000_000_000), y: 0 }, Vector { x: -300, y })
  expect is_whole_leg(way) == is_whole and is_same_spot(from, from.plus(way)) == is_same
}
