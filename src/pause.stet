// What a machine does between the end of one leg and the start of the next, which may be in a later
// shift. That decides whether its trip goes on.
import ./geometry { Point }
import ./leg { Leg, Odometer, min_leg }
import ./report { Limits, Report }

pub type Pause {
  pub readonly start: Point,
  odometer: Odometer,  // The reading at its start.
  latest: Report,
  unseen: Duration = 0s,  // How long the machine has been on the move, in gaps and jumps.
}

pub fn Pause.after(leg: Leg) -> Pause {
  Pause {
    start: leg.end(),
    odometer: leg.odometer.plus(leg.axis().length()),
    latest: leg.reports[leg.reports.size - 1],
  }
}

// Whether the machine is moving is judged a second at a time, or a step at a time if that's longer.
// A spell of poor fixes is one step, between the good ones on either side.
pub fn Pause.extended(self, reports: [Report]) -> Pause {
  var pause = self, since = @latest
  for report in reports {
    if report.is_poor() { continue }
    if report.time - since.time >= 1s { since = pause.latest }
    if not since.position.to(report.position).is_within(min_leg) {
      pause.unseen += report.time - since.time
      since = report
    }

    pause.latest = report
  }

  pause
}

// The reading for a leg that starts at the latest report.
pub fn Pause.next_odometer(self, limits: Limits) -> Odometer {
  hop = @start.to(@latest.position)
  if hop.is_within(min_leg) or @unseen <= limits.max_gap { return @odometer.plus(-hop.length()) }
  Odometer { trip: @odometer.trip + 1 }
}
