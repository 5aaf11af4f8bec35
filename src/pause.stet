// What a machine does between the end of one leg and the start of the next, which may be in a later
// shift. That decides whether its trip goes on.
import ./geometry { Point, Segment }
import ./leg { Leg }
import ./movement { is_same_spot, max_noise }
import ./odometer { Odometer }
import ./report { Limits, Report, could_cover }

pub type Pause {
  pub readonly start: Point,
  odometer: Odometer,  // The reading at its start.
  latest: Report,
  since: Report,          // The one that its next move is measured from.
  unseen: Duration = 0s,  // How long the machine has been on the move, in gaps and jumps.
  last_at_start: Moment,
  landing: Point? = none,    // Where the fix last jumped to.
  rebound: Rebound? = none,  // That jump, if it was one.
  stands: List<Stand>,       // The first is its start.
}

// Somewhere that the machine has stood, with the pause as it was then.
data Stand { position: Point, unseen: Duration = 0s, rebound: Rebound? = none }

// A pause may last for months, so it remembers only so many.
const max_stands = 10

// A jump from a spot that the fix had jumped to and stuck at, `away` after it left the pause's
// start.
data Rebound { from: Point, away: Duration }

pub fn Pause.after(leg: Leg) -> Pause {
  latest = leg.last_report()
  Pause {
    start: leg.end(),
    odometer: leg.final_odometer(),
    latest,
    since: latest,
    last_at_start: latest.time,
    stands: [Stand { position: leg.end() }],
  }
}

// The first fix of a run, so a spell of poor fixes is one step. Whether the machine is moving is
// judged a second at a time, or a step at a time if that's longer.
pub fn Pause.add(edit self, report: Report) {
  if report.time - @since.time >= 1s { @since = @latest }
  if not is_same_spot(@since.position, report.position) {
    @unseen += report.time - @since.time
    @since = report
  }

  @move_to(report)

  // If the fix is back where the machine stood, its jumps since then have led nowhere.
  at = @stands.find_where(stand => is_same_spot(stand.position, report.position)) else return
  (@unseen, @rebound) = (@stands[at].unseen, @stands[at].rebound)
  @stands.truncate(at + 1)
}

// The last fix of a run in which the machine went nowhere.
pub fn Pause.add_stand(edit self, report: Report) {
  @add(report)
  is_new = not is_same_spot(@stands[@stands.size - 1].position, report.position)
  if is_new and @stands.size < max_stands {
    @stands.push(Stand { position: report.position, unseen: @unseen, rebound: @rebound })
  }
}

fn Pause.move_to(edit self, report: Report) {
  from = @latest.position
  if not is_same_spot(from, report.position) {
    was_stuck = @landing is some(landing) and landing.to(from).is_within(max_noise)
    @rebound = if was_stuck { Rebound { from, away: report.time - @last_at_start } } else { none }
    @landing = report.position
  }

  if is_same_spot(@start, report.position) { @last_at_start = report.time }
  @latest = report
}

// The reading for a leg that starts at the latest report.
pub fn Pause.next_odometer(self, limits: Limits) -> Odometer {
  way = @start.to(@latest.position)
  if is_same_spot(@start, @latest.position) { return @odometer.after_jump(way) }
  if @unseen > limits.max_gap { return Odometer { trip: @odometer.trip + 1 } }
  if @has_come_back(limits) { @odometer.after_hidden_drive(way) } else { @odometer.after_jump(way) }
}

// The fix was well off the machine's way, and is now where the machine could have driven meanwhile.
fn Pause.has_come_back(self, limits: Limits) -> Bool {
  way = Segment { from: @start, to: @latest.position }
  @rebound is some(rebound)
    and way.project(rebound.from).distance > F64(@latest.width)
    and could_cover(way.length(), rebound.away, limits.max_speed)
}
