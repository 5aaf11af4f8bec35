// A straight piece of a machine's path, and the ground that its drum or screed goes over.
//
// That's a rectangle, and the wedge that the outer end of the drum swings through as it turns from
// the leg before. A point on the line between two legs belongs to the later one.
import ./geometry { Bounds, Point, Segment, Vector }
import ./report { Report }
import ./units { Millimeters, nearest_int }

// How far a machine has come on one trip. A new trip begins when it turns up somewhere else after a
// gap or a jump, since there's no telling how it got there.
pub data Odometer { trip: Int = 0, traveled: Millimeters = 0 }

pub fn Odometer.plus(self, distance: F64) -> Odometer {
  Odometer { trip: @trip, traveled: @traveled + nearest_int(distance) }
}

pub data Leg {
  machine: Int,  // Tells one machine's legs from another's.
  odometer: Odometer = Odometer {},  // The reading at its start.
  reports: List<Report>,  // All that were made along it, in order.
  heading: Vector,  // The drum or screed is square to this.
  entry: Vector,  // The heading that it turned from, or its own after a stop or a reversal.
} where reports.size >= 2

// A drum or a screed going over a point, between two consecutive reports.
pub data Crossing {
  machine: Int,
  odometer: Odometer,
  heading: Vector,
  before: Report,
  after: Report,
}

pub fn Leg.start(self) -> Point { @reports[0].position }

pub fn Leg.end(self) -> Point { @reports[@reports.size - 1].position }

// All that the leg crosses is within its `reach` of this.
pub fn Leg.axis(self) -> Segment {
  from = @start()
  ahead = Segment { from, to: Point { x: from.x + @heading.x, y: from.y + @heading.y } }
  Segment { from, to: ahead.point_at(ahead.project(@end()).along) }
}

pub fn Leg.reach(self) -> Millimeters {
  widest = @reports.max_by(report => report.width) else panic("a leg has reports")
  widest.width / 2
}

pub fn Leg.bounds(self) -> Bounds { @axis().bounds().widened(@reach()) }

pub fn Leg.crossing(self, point: Point) -> Crossing? {
  claim if result is some(crossing) { @supports(crossing, point) }

  offset = @start().to(point)
  along = @heading.dot(offset)
  if along < 0 and @entry.dot(offset) < 0 { return none }
  if not @is_past(@end(), point) { return none }

  for at in 1..@reports.size {
    (before, after) = (@reports[at - 1], @reports[at])
    if not @is_past(after.position, point) { continue }

    reach = min(before.width, after.width) / 2
    is_reached = if along < 0 { offset.is_within(reach) } else { @is_beside(offset, reach) }
    if not is_reached { return none }

    odometer = @odometer.plus(F64(along) / @heading.length())
    return Crossing { machine: @machine, odometer, heading: @heading, before, after }
  }

  none
}

fn Leg.is_past(self, position: Point, point: Point) -> Bool { @heading.dot(position.to(point)) < 0 }

// Whether a point that's `offset` from the start is within `reach` of the leg's line.
fn Leg.is_beside(self, offset: Vector, reach: Millimeters) -> Bool {
  across = i128(@heading.cross(offset))
  across * across <= i128(reach * reach) * @heading.dot(@heading)
}

// The crossing is between two consecutive reports of this leg, and the narrower one's drum reaches
// the point, either as it turns at the leg's start or on its way from one report to the other.
pub spec fn Leg.supports(self, crossing: Crossing, point: Point) -> Bool {
  Crossing { before, after, .. } = crossing
  (east, north) = (point.x - @reports[0].position.x, point.y - @reports[0].position.y)
  across = @heading.x * north - @heading.y * east
  reach = min(before.width, after.width) / 2

  is_in_turn = east * east + north * north <= reach * reach
  is_on_the_way = @progress(before.position) <= @progress(point) < @progress(after.position)
    and across * across <= reach * reach * (@heading.x * @heading.x + @heading.y * @heading.y)

  (any i in 1..@reports.size { before == @reports[i - 1] and after == @reports[i] })
    and (is_in_turn or is_on_the_way)
}

spec fn Leg.progress(self, point: Point) -> Int { @heading.x * point.x + @heading.y * point.y }
