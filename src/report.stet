// What a machine reports, and when the way between two of its reports can be trusted.
import ./geometry { Point }
import ./layer { LayerNumber }
import ./units { Millidegrees, Millimeters }

pub type Work = paving(LayerNumber) | rolling(Millidegrees)

// No drum or screed is wider than this.
pub const max_width: Millimeters = 20_000

// `position` is the middle of a roller's drum or a paver's screed, and `width` is its width.
pub data Report { time: Moment, position: Point, width: Millimeters, work: Work }
  where width <= max_width

// What makes a gap long and a jump impossible. The speed is in millimeters a second. The logbook
// relies on a whole minute of silence always being a long gap.
pub data Limits { max_gap: Duration, max_speed: Int } where max_gap <= 1m

// Returns whether the machine can be taken to have worked its way straight from one to the other.
pub fn Limits.connects(self, before: Report, after: Report) -> Bool {
  claim if result { is_possible_step(before, after, self) }

  elapsed = after.time - before.time
  0s < elapsed <= @max_gap
    and before.position.to(after.position).is_within(@reach_in(elapsed))
    and is_same_job(before.work, after.work)
}

pub fn Limits.reach_in(self, elapsed: Duration) -> Millimeters {
  (@max_speed * elapsed.micros()).floor_div(1_000_000)
}

fn is_same_job(before: Work, after: Work) -> Bool {
  match before {
    :paving(_) => after == before
    :rolling(_) => after is :rolling(_)
  }
}

// There's neither a long gap nor an impossible jump between the two.
pub spec fn is_possible_step(before: Report, after: Report, limits: Limits) -> Bool {
  micros = after.time.micros() - before.time.micros()
  (east, north) = (after.position.x - before.position.x, after.position.y - before.position.y)
  reach = (limits.max_speed * micros).floor_div(1_000_000)
  0 < micros <= limits.max_gap.micros() and east * east + north * north <= reach * reach
}

pub spec fn is_unbroken(reports: [Report], limits: Limits) -> Bool {
  every i in 1..reports.size { is_possible_step(reports[i - 1], reports[i], limits) }
}
