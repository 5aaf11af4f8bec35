// Decides whether a run can hop over some bad fixes. Each function that applies one of the limits
// in README.md's "Bad fixes" says which.
import ./fix { Link }
import ./geometry { Vector }
import ./movement { is_whole_leg, max_noise }
import ./report { Limits, Report, is_bad_step, may_be_left_out, stays_put }

// A run leaves out no more wild fixes in a row than this.
pub const max_wild = 10

// By how many a run's fixes have lately outnumbered the wild ones. It can't leave out more, so a
// run that began on a wild fix doesn't take the good ones for wild.
pub type Lead {
  margin: Int = 1,
  pub readonly has_got_ahead: Bool = false,  // That has been more than one.
}
  claim @margin >= 1

pub fn Lead.new() -> Lead { Lead {} }

// The limit on how many: wild fixes have to be the fewer, and at most ten.
pub fn Lead.can_leave_out(self, wild: Int) -> Bool { wild <= @margin }

// The run has gained a fix, and left out so many wild ones before it.
pub fn Lead.add_fix(edit self, wild: Int) {
  require wild >= 0, @can_leave_out(wild)

  @margin = min(@margin - wild + 1, max_wild)
  if @margin > 1 { @has_got_ahead = true }
}

// A machine's latest move that was more than noise, and where that ended.
pub type Course { move: Vector? = none, moved_to: Report }

pub fn Course.new(first: Report) -> Course { Course { moved_to: first } }

pub fn Course.add(edit self, report: Report) {
  way = @moved_to.position.to(report.position)
  if not way.is_within(max_noise) { (@move, @moved_to) = (way, report) }
}

fn Course.was_going(self, way: Vector, time: Moment, limits: Limits) -> Bool {
  time - @moved_to.time <= limits.max_gap and @move is some(move) and is_in_line(move, way)
}

// They're at most 45 degrees apart.
fn is_in_line(one: Vector, other: Vector) -> Bool { one.dot(other) >= one.cross(other).abs() }

// The bad fixes after a run's latest one, as far as they've been read. A *landing* is a fix that
// follows a jump or a poor fix, so each is somewhere that the run may carry on from.
pub type Spell {
  pub readonly left: Int,      // Where the run's latest fix is among the reports,
  pub readonly landing: Int,   // and where the latest landing is, or `left` before the first.
  pub readonly wild: Int = 0,  // How many fixes between those aren't poor.
}
  claim 0 <= @left <= @landing and @wild >= 0

pub fn Spell.new(left: Int) -> Spell {
  require left >= 0

  Spell { left, landing: left }
}

// Reads on to the next landing. Returns false if the spell breaks a limit first.
pub fn Spell.find_landing(edit self, reports: [Report], lead: Lead, limits: Limits) -> Bool {
  proved require @is_all_bad(reports, limits)
  claim @left == old @left
  claim if result {
    @landing > old @landing and @is_all_bad(reports, limits) and lead.can_leave_out(@wild)
  }

  // The run didn't carry on from the last landing, so that was wild too.
  if @landing > @left { @wild += 1 }

  for at in @landing + 1..reports.size {
    invariant reports[at - 1].is_poor() or stays_put(reports, @landing, at)
    invariant every i in @left + 1..at {
      may_be_left_out(reports, i, limits) or (@landing < i and not reports[at - 1].is_poor())
    }

    here = reports[at]
    if is_long_gap(reports[@left], here, limits) or not lead.can_leave_out(@wild) { break }
    if here.is_poor() { continue }

    if is_landing(reports[at - 1], here, limits) {
      @landing = at
      return true
    }

    if has_driven(reports[@landing], here) { break }
    @wild += 1
  }

  false
}

// The limit on how long.
fn is_long_gap(earlier: Report, later: Report, limits: Limits) -> Bool {
  later.time - earlier.time > limits.max_gap
}

fn is_landing(before: Report, here: Report, limits: Limits) -> Bool {
  not (limits.connects(before, here, 0) or limits.may_be_noise(before, here))
}

// The limit on wild fixes that drive 0.5 m themselves, since they may be the right ones.
fn has_driven(landing: Report, here: Report) -> Bool {
  is_whole_leg(landing.position.to(here.position))
}

// Returns how the machine got to the landing, unless that looks like a jump.
pub fn Spell.link(self, reports: [Report], course: Course, limits: Limits) -> Link? {
  claim result is none | some(:hop | :leap)

  (left, later) = (reports[@left], reports[@landing..])
  if not is_back(later[0], left, reports[@left + 1..@landing]) { return none }

  way = left.position.to(later[0].position)
  if way.is_within(max_noise) { return :hop }

  // The limit on a hop of 0.5 m or more: it may leave out only one wild fix.
  if is_whole_leg(way) and @wild > 1 { return none }

  // The limit on a hop of over 20 cm: if the fix jumps straight back, the landing was wild too.
  sequel = sequel_to(left, later, limits)
  if sequel is :jumps_back { return none }
  if not is_whole_leg(way) { return :hop }

  // A leap by itself would pass for a drive, so the machine has to be seen going that way.
  goes_on = sequel is :moves(move) and is_in_line(move, way)
  if goes_on or course.was_going(way, left.time, limits) { :leap } else { none }
}

// The limit on where it lands: no nearer to any of the wild fixes than to where it left.
fn is_back(landing: Report, left: Report, between: [Report]) -> Bool {
  length = landing.position.distance_to(left.position)
  between.all(bad => bad.is_poor() or landing.position.distance_to(bad.position) >= length)
}

// What a fix does first, within the longest gap after a landing.
type Sequel = moves(Vector) | jumps_back | stays

fn sequel_to(left: Report, later: [Report], limits: Limits) -> Sequel {
  var latest = later[0]
  for report in later[1..] {
    if is_long_gap(later[0], report, limits) { break }
    if report.is_poor() { continue }

    if limits.connects(latest, report, max_noise) {
      way = later[0].position.to(report.position)
      if not way.is_within(max_noise) { return :moves(way) }
      latest = report
    } else if left.position.to(report.position).is_within(max_noise) {
      return :jumps_back
    }
  }

  :stays
}

// Hopping to the landing would lose no step that matters.
pub spec fn Spell.is_all_bad(self, reports: [Report], limits: Limits) -> Bool {
  @landing < reports.size
    and every at in @left + 1..=@landing { may_be_left_out(reports, at, limits) }
}
