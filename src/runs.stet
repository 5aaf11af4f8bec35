// Cuts a machine's reports into runs, at each long gap or impossible jump. A run leaves out bad
// fixes and carries on, if the fix comes back to the machine's path.
//
// Between quick reports, the noise in two fixes can be more than the top speed would cover. So a
// quick step may look a little too fast, as long as that doesn't add up to a higher speed.
import ./geometry { Vector }
import ./leg { is_whole_leg }
import ./report { Limits, Report, is_believable_step, is_in_reach, is_possible_step }
import ./units { Millimeters }

// Two fixes may be this much further apart than the machine really moved.
pub const max_noise: Millimeters = 200

// A machine that looks too fast for this long has jumped.
const settling_time = 1s

// A run leaves out no more wild fixes in a row than this.
const max_wild = 10

// How a machine got to a fix from the one before it. Only a step, which is between two consecutive
// reports, sweeps anything. A hop passes over reports that have been left out, and a leap is a
// hop of a whole leg or more.
pub type Link = start | step | hop | leap

pub data Fix { report: Report, link: Link }

pub type Run {
  first: Report,
  settled: Report,  // The latest that was reached with no allowance for noise.

  // By how many its fixes have lately outnumbered the wild ones. It can't leave out more, so a run
  // that began on a wild fix doesn't take the good ones for wild.
  lead: Int = 1,
  has_led: Bool = false,  // That has been more than one.

  // The machine's latest move that was more than noise, and where that ended.
  move: Vector? = none,
  moved_to: Report,
}

fn Run.new(first: Report) -> Run { Run { first, settled: first, moved_to: first } }

// Adds the next few fixes of the run, which has got to `reports[from]`, and returns where the last
// of them is. If the run ends there, it adds none.
fn Run.extend(
  edit self,
  edit fixes: List<Fix>,
  reports: [Report],
  from: Int,
  limits: Limits,
) -> Int? {
  require 0 <= from < reports.size

  size = fixes.size
  var at = from
  while @next(reports, at, limits) is some(next) {
    at = next.at
    report = reports[at]
    fixes.push(Fix { report, link: next.link })
    @arrive(report, next.wild, limits)

    // Scattered wild fixes may line up by chance, but they don't get ahead of the rest.
    if not @has_led {
      if fixes.size - size > max_wild { break }
      continue
    }

    // Without this test, a machine that's always too fast would make a chain of short runs.
    if limits.reaches(@first, report, 0) { return at }
  }

  fixes.truncate(size)
  none
}

fn Run.arrive(edit self, report: Report, wild: Int, limits: Limits) {
  @lead = min(@lead - wild + 1, max_wild)
  if @lead > 1 { @has_led = true }
  if limits.reaches(@settled, report, 0) { @settled = report }

  way = @moved_to.position.to(report.position)
  if not way.is_within(max_noise) { (@move, @moved_to) = (way, report) }
}

// Where a run's next fix is among the reports, and how many wild ones come before it.
data Next { at: Int, link: Link, wild: Int = 0 }

fn Run.next(self, reports: [Report], from: Int, limits: Limits) -> Next? {
  left = reports[from]
  if @believes(left, try reports.get(from + 1), limits) {
    return Next { at: from + 1, link: :step }
  }

  var wild = 0, landing = left
  for at in from + 1..reports.size {
    (before, here) = (reports[at - 1], reports[at])
    if here.time - left.time > limits.max_gap { break }
    if here.is_poor() { continue }

    if limits.connects(before, here, 0) or may_be_noise(before, here, limits) {
      // Fixes that make a drive of their own aren't left out, since they may be the right ones.
      if is_whole_leg(landing.position.to(here.position)) { break }
    } else {
      landing = here
      if @believes(left, here, limits)
          and is_back(here, left, reports[from + 1..at])
          and @bridge(left, reports[at..], wild, limits) is some(link) {
        return Next { at, link, wild }
      }
    }

    wild += 1
    if wild > @lead { break }
  }

  none
}

// The fix is no nearer to any of the wild ones than it is to where it left.
fn is_back(here: Report, left: Report, between: [Report]) -> Bool {
  hop = here.position.distance_to(left.position)
  between.all(bad => bad.is_poor() or here.position.distance_to(bad.position) >= hop)
}

// Returns how the machine got from `left` to the first of `later`, unless that looks like a jump.
fn Run.bridge(self, left: Report, later: [Report], wild: Int, limits: Limits) -> Link? {
  way = left.position.to(later[0].position)
  if way.is_within(max_noise) { return :hop }
  if is_whole_leg(way) and wild > 1 { return none }

  sequel = sequel_to(left, later, limits)
  if sequel is :jumps_back { return none }
  if not is_whole_leg(way) { return :hop }

  // A leap by itself would pass for a drive, so the machine has to be seen going that way.
  was_going =
    left.time - @moved_to.time <= limits.max_gap and @move is some(move) and is_in_line(move, way)
  goes_on = sequel is :moves(move) and is_in_line(move, way)
  if was_going or goes_on { :leap } else { none }
}

// They're at most 45 degrees apart.
fn is_in_line(one: Vector, other: Vector) -> Bool { one.dot(other) >= one.cross(other).abs() }

// What a fix does first, within the longest gap after a hop.
type Sequel = moves(Vector) | jumps_back | stays

fn sequel_to(left: Report, later: [Report], limits: Limits) -> Sequel {
  var latest = later[0]
  for report in later[1..] {
    if report.time - later[0].time > limits.max_gap { break }
    if report.is_poor() { continue }

    if limits.connects(latest, report, max_noise) {
      way = later[0].position.to(report.position)
      if not way.is_within(max_noise) { return :moves(way) }
      latest = report
    } else if left.position.to(report.position).is_within(max_noise) {
      return :jumps_back
    }
  }

  :stays
}

fn Run.believes(self, before: Report, after: Report, limits: Limits) -> Bool {
  limits.connects(before, after, 0)
    or (may_be_noise(before, after, limits) and may_be_noise(@settled, after, limits))
}

fn may_be_noise(earlier: Report, later: Report, limits: Limits) -> Bool {
  later.time - earlier.time < settling_time and limits.connects(earlier, later, max_noise)
}

// Adds the fixes of `reports[from..stop]`, and maybe a few more, and returns where it got to. `run`
// is the one that has got to the report before those.
pub fn follow(
  edit run: Run?,
  edit fixes: List<Fix>,
  reports: [Report],
  from: Int,
  stop: Int,
  limits: Limits,
) -> Int {
  var at = from
  while at < stop {
    if edit run is some(open) and open.extend(edit fixes, reports, at - 1, limits) is some(last) {
      at = last + 1
      continue
    }

    run = if reports[at].is_poor() { none } else { Run(reports[at]) }
    if run is not none { fixes.push(Fix { report: reports[at], link: :start }) }
    at += 1
  }

  at
}

// Each step is believable.
pub spec fn is_unbroken(fixes: [Fix], limits: Limits) -> Bool {
  every i in 1..fixes.size {
    if fixes[i].link is :step {
      is_believable_step(fixes[i - 1].report, fixes[i].report, limits)
    }
  }
}
