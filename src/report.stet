// What a machine reports, and when the way between two of its reports can be trusted.
import ./geometry { Point, is_no_longer }
import ./layer { LayerNumber }
import ./movement { max_noise }
import ./units { Millidegrees, Millimeters, Nanometers }

pub type Work = paving(LayerNumber) | rolling(Millidegrees)

// No drum or screed is wider than this.
pub const max_width: Millimeters = 20_000

// `position` is the middle of a roller's drum or a paver's screed, and `width` is its width.
pub data Report {
  time: Moment,
  position: Point,
  width: Millimeters,
  work: Work,
  accuracy: Nanometers? = none,  // How far out the position may be, if a roller said.
} where width <= max_width

const worst_good_accuracy: Nanometers = 50_000_000

// Where a poor fix says that the machine was counts for nothing.
pub fn Report.is_poor(self) -> Bool { @accuracy is some(error) and error > worst_good_accuracy }

// What makes a gap long and a jump impossible. The speed is in millimeters a second. The logbook
// relies on a whole minute of silence always being a long gap.
pub data Limits { max_gap: Duration, max_speed: Int } where max_gap <= 1m

// Returns whether the machine can be taken to have worked its way straight from one to the other,
// if they may be `slack` further apart than it really moved.
pub fn Limits.connects(self, before: Report, after: Report, slack: Millimeters) -> Bool {
  claim result == is_possible_step(before, after, self, slack)

  not (before.is_poor() or after.is_poor())
    and 0s < after.time - before.time <= @max_gap
    and @reaches(before, after, slack)
    and is_same_job(before.work, after.work)
}

// A machine that looks too fast for this long has jumped.
const settling_time = 1s

pub fn Limits.may_be_noise(self, earlier: Report, later: Report) -> Bool {
  later.time - earlier.time < settling_time and @connects(earlier, later, max_noise)
}

pub fn Limits.reaches(self, before: Report, after: Report, slack: Millimeters) -> Bool {
  claim result == is_in_reach(before, after, self, slack)

  before.position.to(after.position).is_within(@reach_in(after.time - before.time) + slack)
}

pub fn Limits.reach_in(self, elapsed: Duration) -> Millimeters {
  (@max_speed * elapsed.micros()).floor_div(1_000_000)
}

// Unlike `reach_in`, this takes any length of time.
pub fn could_cover(distance: F64, elapsed: Duration, max_speed: Int) -> Bool {
  distance <= F64(max_speed) * elapsed.float_seconds()
}

fn is_same_job(before: Work, after: Work) -> Bool {
  match before {
    :paving(_) => after == before
    :rolling(_) => after is :rolling(_)
  }
}

// The top speed gets from one to within `slack` of the other, in the time between them.
pub spec fn is_in_reach(before: Report, after: Report, limits: Limits, slack: Int) -> Bool {
  opaque
  micros = after.time.micros() - before.time.micros()
  (east, north) = (after.position.x - before.position.x, after.position.y - before.position.y)
  reach = (limits.max_speed * micros).floor_div(1_000_000) + slack
  reach >= 0 and is_no_longer(east, north, reach)
}

// They're under half a meter apart.
pub spec fn is_close(one: Report, other: Report) -> Bool {
  opaque
  (east, north) = (other.position.x - one.position.x, other.position.y - one.position.y)
  east * east + north * north < 500 * 500
}

// The report doesn't say that it may be over 5 cm out.
spec fn has_good_fix(report: Report) -> Bool { (report.accuracy else 0) <= 50_000_000 }

pub spec fn Report.is_dated_by(self, time: Moment?) -> Bool {
  if time is some(last) { @time <= last } else { true }
}

// Both fixes are good, and there's no long gap, impossible jump or change of layer between them.
pub spec fn is_possible_step(before: Report, after: Report, limits: Limits, slack: Int) -> Bool {
  has_good_fix(before)
    and has_good_fix(after)
    and 0 < after.time.micros() - before.time.micros() <= limits.max_gap.micros()
    and is_in_reach(before, after, limits, slack)
    and (before.work == after.work or (before.work is :rolling(_) and after.work is :rolling(_)))
}

// The step is possible, give or take 20 cm of noise if it took less than a second.
pub spec fn is_believable_step(before: Report, after: Report, limits: Limits) -> Bool {
  is_quick = after.time.micros() - before.time.micros() < 1_000_000
  is_possible_step(before, after, limits, 0)
    or (is_quick and is_possible_step(before, after, limits, 200))
}

// The step that ends at this report is over a limit, or has a poor fix.
pub spec fn is_bad_step(reports: [Report], at: Int, limits: Limits) -> Bool {
  0 < at < reports.size and not is_possible_step(reports[at - 1], reports[at], limits, 0)
}

// The step that ends at this report is bad. Or else from before it until the next one that is, the
// fix stays within half a meter of one spot, as a wild one does.
pub spec fn may_be_left_out(reports: [Report], at: Int, limits: Limits) -> Bool {
  is_bad_step(reports, at, limits) or any from in 0..at {
    any end in at + 1..reports.size {
      stays_put(reports, from, end) and is_bad_step(reports, end, limits)
    }
  }
}

pub spec fn stays_put(reports: [Report], from: Int, end: Int) -> Bool {
  0 <= from < end <= reports.size
    and every at in from + 1..end { is_close(reports[from], reports[at]) }
}

pub spec fn are_in_order(reports: [Report]) -> Bool {
  every later in 0..reports.size {
    every earlier in 0..later { reports[earlier].time < reports[later].time }
  }
}

// A step that may be left out of some reports may be left out of any that have those in a row.
pub proof fn left_out_of_more(some_of: [Report], all: [Report], first: Int, limits: Limits) {
  require 0 <= first <= all.size - some_of.size, all[first..first + some_of.size] == some_of
  claim every at in 0..some_of.size {
    if may_be_left_out(some_of, at, limits) { may_be_left_out(all, first + at, limits) }
  }
}

// What the top speed can do in two steps, it can do in one.
pub proof fn reaches_add_up(first: Report, second: Report, third: Report, limits: Limits) {
  claim if is_in_reach(first, second, limits, 0) and is_in_reach(second, third, limits, 0) {
    is_in_reach(first, third, limits, 0)
  }

  (a, b, c) = (first.position, second.position, third.position)
  early = limits.max_speed * (second.time.micros() - first.time.micros())
  late = limits.max_speed * (third.time.micros() - second.time.micros())
  whole = limits.max_speed * (third.time.micros() - first.time.micros())
  geometry.triangle_inequality(
    b.x - a.x,
    b.y - a.y,
    early.floor_div(1_000_000),
    c.x - b.x,
    c.y - b.y,
    late.floor_div(1_000_000),
    whole.floor_div(1_000_000),
  )
}
