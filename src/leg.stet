// A nearly straight piece of a machine's path, and the ground that its drum or screed goes over.
//
// That's the ground beside its reports, and the wedge that the outer end of the drum swings through
// as it turns from the leg before. A point on the line between two legs belongs to the later one.
import ./fix { Fix, is_in_order, is_part_of }
import ./geometry { Bounds, Point, Segment, Vector }
import ./odometer { Odometer }
import ./outline { Outline }
import ./report { Report }
import ./units { Millimeters, nearest_int }

pub data Leg {
  machine: Int,  // Tells one machine's legs from another's.
  odometer: Odometer = Odometer {},  // The reading at its start.
  fixes: List<Fix>,  // Those along it, in order.
  heading: Vector,  // The drum or screed is square to this.
  entry: Vector,  // The heading that it turned from, or its own after a stop, a reversal or a leap.
} where fixes.size >= 2

// A drum or a screed going over a point, between two of a leg's fixes.
pub data Crossing {
  machine: Int,
  odometer: Odometer,
  heading: Vector,
  before: Report,
  after: Report,
  is_spoiled: Bool = false,  // There were bad fixes between those.
}

pub fn Leg.last_report(self) -> Report { @fixes[@fixes.size - 1].report }

pub fn Leg.start(self) -> Point { @fixes[0].report.position }

pub fn Leg.end(self) -> Point { @last_report().position }

pub fn Leg.final_odometer(self) -> Odometer { @odometer.plus(@axis().length()) }

// All that the leg crosses is within its `reach` of this.
pub fn Leg.axis(self) -> Segment { Segment { from: @start(), to: @end() } }

pub fn Leg.reach(self) -> Millimeters {
  var widest = @fixes[0].report.width, furthest = 0.0
  for fix in @fixes[1..] {
    widest = max(widest, fix.report.width)
    furthest = max(furthest, @axis().project(fix.report.position).distance)
  }

  widest / 2 + nearest_int(furthest.ceil())
}

pub fn Leg.bounds(self) -> Bounds { @axis().bounds().widened(@reach()) }

pub fn Leg.crossing(self, point: Point) -> Crossing? {
  claim (result is some(crossing) and not crossing.is_spoiled) == @goes_over(point)
  claim if result is some(crossing) and not crossing.is_spoiled { @supports(crossing, point) }

  offset = @start().to(point)
  along = @heading.dot(offset)
  if along < 0 and @entry.dot(offset) < 0 { return none }
  if not @is_past(@end(), point) { return none }

  for at in 1..@fixes.size {
    (before, after) = (@fixes[at - 1].report, @fixes[at].report)
    if not @is_past(after.position, point) { continue }

    step = Segment { from: before.position, to: after.position }
    if not step.is_near(point, min(before.width, after.width) / 2) { return none }

    odometer = @odometer.plus(F64(along) / @heading.length())
    is_spoiled = @fixes[at].link is not :step
    return Crossing { machine: @machine, odometer, heading: @heading, before, after, is_spoiled }
  }

  none
}

// A leg crosses a point on its first step past it. So a step that ends within the outline of the
// earlier ones' ends crosses nothing, whichever way the leg heads, and is left out unless it's
// last.
pub fn without_wandering(fixes: [Fix]) -> List<Fix> {
  require not fixes.is_empty()
  claim result.size >= min(fixes.size, 2)
    and result.first() == fixes.first()
    and result.last() == fixes.last()
  claim is_part_of(result, fixes)
  claim if is_in_order(fixes) { is_in_order(result) }

  var kept: List<Fix> = [fixes[0]], latest = 0, outline = Outline()
  for at in 1..fixes.size {
    invariant 0 <= latest < at
      and kept.size >= min(latest + 1, 2)
      and (at < fixes.size or latest == at - 1)
    invariant kept.first() == fixes.first() and kept.last() == fixes[latest]

    if at < fixes.size - 1 and not outline.add(fixes[at].report.position) { continue }
    if latest < at - 1 { kept.push(Fix { ..fixes[at - 1], link: :hop }) }
    kept.push(fixes[at])
    latest = at
  }

  kept.shrink_to_fit()
  kept
}

fn Leg.is_past(self, position: Point, point: Point) -> Bool { @heading.dot(position.to(point)) < 0 }

// The point is level with the leg or its opening wedge, and under the first step that gets past it.
pub spec fn Leg.goes_over(self, point: Point) -> Bool {
  (start, end) = (@fixes[0].report.position, @fixes[@fixes.size - 1].report.position)
  is_behind = @heading.progress(point) < @heading.progress(start)
    and @entry.progress(point) < @entry.progress(start)
  is_level = not is_behind and @heading.progress(point) < @heading.progress(end)

  is_level and any i in 1..@fixes.size {
    @first_gets_past(point, i)
      and @fixes[i].link is :step
      and is_under(point, @fixes[i - 1].report, @fixes[i].report)
  }
}

// The crossing has the two consecutive reports between which this leg gets past the point, and the
// narrower one's drum reaches the point from the straight line between them.
pub spec fn Leg.supports(self, crossing: Crossing, point: Point) -> Bool {
  Crossing { machine, heading, before, after, .. } = crossing
  machine == @machine
    and heading == @heading
    and is_under(point, before, after)
    and any i in 1..@fixes.size {
      before == @fixes[i - 1].report
        and after == @fixes[i].report
        and @fixes[i].link is :step
        and @first_gets_past(point, i)
    }
}

spec fn Leg.first_gets_past(self, point: Point, at: Int) -> Bool {
  0 < at < @fixes.size
    and @heading.progress(point) < @heading.progress(@fixes[at].report.position)
    and every i in 1..at {
      @heading.progress(@fixes[i].report.position) <= @heading.progress(point)
    }
}

// The point is within half of the narrower width of somewhere between the two reports.
pub spec fn is_under(point: Point, before: Report, after: Report) -> Bool {
  step = Segment { from: before.position, to: after.position }
  step.comes_within(point, min(before.width, after.width) / 2)
}
