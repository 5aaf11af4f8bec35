// A nearly straight piece of a machine's path, and the ground that its drum or screed goes over.
//
// That's the ground beside its reports, and the wedge that the outer end of the drum swings through
// as it turns from the leg before. A point on the line between two legs belongs to the later one.
import ./geometry { Bounds, Point, Segment, Vector }
import ./odometer { Odometer }
import ./report { Report }
import ./units { Millimeters, nearest_int }

// A machine has to move this far to show which way it's going. Anything less may be the wandering
// fix of a machine that's standing still.
pub const min_leg: Millimeters = 500

pub data Leg {
  machine: Int,  // Tells one machine's legs from another's.
  odometer: Odometer = Odometer {},  // The reading at its start.
  first: Int,  // Where its first report is, in the list that the machine's legs were made from.
  reports: List<Report>,  // All that were made along it, in order.
  heading: Vector,  // The drum or screed is square to this.
  entry: Vector,  // The heading that it turned from, or its own after a stop or a reversal.
} where reports.size >= 2

// A drum or a screed going over a point, between two consecutive reports.
pub data Crossing {
  machine: Int,
  odometer: Odometer,
  heading: Vector,
  before: Report,
  after: Report,
}

pub fn Leg.last(self) -> Int { @first + @reports.size - 1 }

pub fn Leg.start(self) -> Point { @reports[0].position }

pub fn Leg.end(self) -> Point { @reports[@reports.size - 1].position }

pub fn Leg.final_odometer(self) -> Odometer { @odometer.plus(@axis().length()) }

// All that the leg crosses is within its `reach` of this.
pub fn Leg.axis(self) -> Segment { Segment { from: @start(), to: @end() } }

pub fn Leg.reach(self) -> Millimeters {
  var widest = 0, furthest = 0.0
  for report in @reports {
    widest = max(widest, report.width)
    furthest = max(furthest, @axis().project(report.position).distance)
  }

  widest / 2 + nearest_int(furthest.ceil())
}

pub fn Leg.bounds(self) -> Bounds { @axis().bounds().widened(@reach()) }

pub fn Leg.crossing(self, point: Point) -> Crossing? {
  claim (result is not none) == @goes_over(point)
  claim if result is some(crossing) { @supports(crossing, point) }

  offset = @start().to(point)
  along = @heading.dot(offset)
  if along < 0 and @entry.dot(offset) < 0 { return none }
  if not @is_past(@end(), point) { return none }

  for at in 1..@reports.size {
    (before, after) = (@reports[at - 1], @reports[at])
    if not @is_past(after.position, point) { continue }

    step = Segment { from: before.position, to: after.position }
    if not step.is_near(point, min(before.width, after.width) / 2) { return none }

    odometer = @odometer.plus(F64(along) / @heading.length())
    return Crossing { machine: @machine, odometer, heading: @heading, before, after }
  }

  none
}

fn Leg.is_past(self, position: Point, point: Point) -> Bool { @heading.dot(position.to(point)) < 0 }

// The point is level with the leg or its opening wedge, and under the first step that gets past it.
pub spec fn Leg.goes_over(self, point: Point) -> Bool {
  (start, end) = (@reports[0].position, @reports[@reports.size - 1].position)
  is_behind = @heading.progress(point) < @heading.progress(start)
    and @entry.progress(point) < @entry.progress(start)
  is_level = not is_behind and @heading.progress(point) < @heading.progress(end)

  is_level and any i in 1..@reports.size {
    @first_gets_past(point, i) and is_under(point, @reports[i - 1], @reports[i])
  }
}

// The crossing has the two consecutive reports between which this leg gets past the point, and the
// narrower one's drum reaches the point from the straight line between them.
pub spec fn Leg.supports(self, crossing: Crossing, point: Point) -> Bool {
  Crossing { machine, heading, before, after, .. } = crossing
  machine == @machine
    and heading == @heading
    and is_under(point, before, after)
    and any i in 1..@reports.size {
      before == @reports[i - 1] and after == @reports[i] and @first_gets_past(point, i)
    }
}

spec fn Leg.first_gets_past(self, point: Point, at: Int) -> Bool {
  0 < at < @reports.size
    and @heading.progress(point) < @heading.progress(@reports[at].position)
    and every i in 1..at {
      @heading.progress(@reports[i].position) <= @heading.progress(point)
    }
}

// The point is within half of the narrower width of somewhere between the two reports.
pub spec fn is_under(point: Point, before: Report, after: Report) -> Bool {
  step = Segment { from: before.position, to: after.position }
  step.comes_within(point, min(before.width, after.width) / 2)
}
