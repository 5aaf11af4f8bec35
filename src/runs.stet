// Cuts a machine's reports into runs, at each long gap or impossible jump. A run leaves out bad
// fixes and carries on, if the fix comes back to the machine's path.
//
// Between quick reports, the noise in two fixes can be more than the top speed would cover. So a
// quick step may look a little too fast, as long as that doesn't add up to a higher speed.
import ./geometry { Vector }
import ./movement { is_whole_leg, max_noise }
import ./report { Limits, Report, is_believable_step, is_close, is_in_reach, is_possible_step }

// A machine that looks too fast for this long has jumped.
const settling_time = 1s

// A run leaves out no more wild fixes in a row than this.
const max_wild = 10

// How a machine got to a fix from the one before it. Only a step, which is between two consecutive
// reports, sweeps anything. A hop passes over reports that have been left out, and a leap is a
// hop of a whole leg or more.
pub type Link = start | step | hop | leap

pub data Fix { report: Report, link: Link }

// Where a fix is among the reports, and how many wild ones were left out just before it.
pub data Place { at: Int, link: Link, wild: Int = 0 }

pub type Run {
  first: Report,
  settled: Report,  // The latest that was reached with no allowance for noise.

  // By how many its fixes have lately outnumbered the wild ones. It can't leave out more, so a run
  // that began on a wild fix doesn't take the good ones for wild.
  lead: Int = 1,
  has_led: Bool = false,  // That has been more than one.

  // The machine's latest move that was more than noise, and where that ended.
  move: Vector? = none,
  moved_to: Report,
}
  claim @lead >= 1

fn Run.new(first: Report) -> Run { Run { first, settled: first, moved_to: first } }

// Adds the next few fixes of the run, which has got to `reports[from]`, and returns where the last
// of them is. If the run ends there, it adds none.
fn Run.extend(
  edit self,
  edit places: List<Place>,
  reports: [Report],
  from: Int,
  limits: Limits,
) -> Int? {
  require 0 <= from < reports.size
  claim if result is none { places == old places }
  claim if result is some(last) {
    from < last < reports.size
      and places.size > (old places).size
      and places[..(old places).size] == old places
      and places[places.size - 1].at == last
      and every i in (old places).size..places.size {
        is_next(
          reports,
          if i == (old places).size { from } else { places[i - 1].at },
          places[i],
          limits,
        )
      }
  }

  claim if result is some(last) {
    every i in from + 1..last + 1 { has_step(places, i) or is_spared(reports, i, limits) }
  }

  // Over the whole run, the machine kept to the top speed with no allowance at all.
  claim if result is some(last) { @first == old @first and @has_reached(reports[last], limits) }

  // A step within the limits always lengthens the run, since reaches add up.
  claim if (old self).has_reached(reports[from], limits) and result is none {
    may_end_run(reports, from + 1, limits)
  }

  size = places.size
  var at = from
  while @next(reports, at, limits) is some(next) {
    invariant from <= at < reports.size and places.size >= size and places[..size] == old places
    invariant at == if places.size == size { from } else { places[places.size - 1].at }
    invariant every i in size..places.size {
      is_next(reports, if i == size { from } else { places[i - 1].at }, places[i], limits)
    }

    invariant if at == from {
      self == old self
    } else {
      not (old self).has_reached(reports[from], limits) or may_end_run(reports, from + 1, limits)
    }

    proof report.reaches_add_up(@first, reports[at], reports[next.at], limits)
    at = next.at
    places.push(next)
    @arrive(reports[at], next.wild, limits)

    // Scattered wild fixes may line up by chance, but they don't get ahead of the rest.
    if not @has_led {
      if places.size - size > max_wild { break }
      continue
    }

    // Without this test, a machine that's always too fast would make a chain of short runs.
    if limits.reaches(@first, reports[at], 0) { return at }
  }

  places.truncate(size)
  none
}

fn Run.arrive(edit self, report: Report, wild: Int, limits: Limits) {
  require 0 <= wild <= @lead

  @lead = min(@lead - wild + 1, max_wild)
  if @lead > 1 { @has_led = true }
  if limits.reaches(@settled, report, 0) { @settled = report }

  way = @moved_to.position.to(report.position)
  if not way.is_within(max_noise) { (@move, @moved_to) = (way, report) }
}

fn Run.next(self, reports: [Report], from: Int, limits: Limits) -> Place? {
  require 0 <= from < reports.size
  claim if result is some(next) {
    is_next(reports, from, next, limits) and 0 <= next.wild <= @lead
  }

  claim may_end_run(reports, from + 1, limits) or result == Place { at: from + 1, link: :step }

  left = reports[from]
  if @believes(left, try reports.get(from + 1), limits) {
    return Place { at: from + 1, link: :step }
  }

  var wild = 0, landing = from
  for at in from + 1..reports.size {
    invariant from <= landing < at and 0 <= wild <= @lead
    invariant reports[at - 1].is_poor() or stays_put(reports, landing, at)
    invariant every i in from + 1..at {
      is_spared(reports, i, limits) or (landing < i and not reports[at - 1].is_poor())
    }

    (before, here) = (reports[at - 1], reports[at])
    if here.time - left.time > limits.max_gap { break }
    if here.is_poor() { continue }

    if limits.connects(before, here, 0) or may_be_noise(before, here, limits) {
      // Fixes that make a drive of their own aren't left out, since they may be the right ones.
      if is_whole_leg(reports[landing].position.to(here.position)) { break }
    } else {
      landing = at
      if @believes(left, here, limits)
          and is_back(here, left, reports[from + 1..at])
          and @bridge(left, reports[at..], wild, limits) is some(link) {
        return Place { at, link, wild }
      }
    }

    wild += 1
    if wild > @lead { break }
  }

  none
}

// The fix is no nearer to any of the wild ones than it is to where it left.
fn is_back(here: Report, left: Report, between: [Report]) -> Bool {
  hop = here.position.distance_to(left.position)
  between.all(bad => bad.is_poor() or here.position.distance_to(bad.position) >= hop)
}

// Returns how the machine got from `left` to the first of `later`, unless that looks like a jump.
fn Run.bridge(self, left: Report, later: [Report], wild: Int, limits: Limits) -> Link? {
  claim result is none | some(:hop | :leap)

  way = left.position.to(later[0].position)
  if way.is_within(max_noise) { return :hop }
  if is_whole_leg(way) and wild > 1 { return none }

  sequel = sequel_to(left, later, limits)
  if sequel is :jumps_back { return none }
  if not is_whole_leg(way) { return :hop }

  // A leap by itself would pass for a drive, so the machine has to be seen going that way.
  was_going =
    left.time - @moved_to.time <= limits.max_gap and @move is some(move) and is_in_line(move, way)
  goes_on = sequel is :moves(move) and is_in_line(move, way)
  if was_going or goes_on { :leap } else { none }
}

// They're at most 45 degrees apart.
fn is_in_line(one: Vector, other: Vector) -> Bool { one.dot(other) >= one.cross(other).abs() }

// What a fix does first, within the longest gap after a hop.
type Sequel = moves(Vector) | jumps_back | stays

fn sequel_to(left: Report, later: [Report], limits: Limits) -> Sequel {
  var latest = later[0]
  for report in later[1..] {
    if report.time - later[0].time > limits.max_gap { break }
    if report.is_poor() { continue }

    if limits.connects(latest, report, max_noise) {
      way = later[0].position.to(report.position)
      if not way.is_within(max_noise) { return :moves(way) }
      latest = report
    } else if left.position.to(report.position).is_within(max_noise) {
      return :jumps_back
    }
  }

  :stays
}

fn Run.believes(self, before: Report, after: Report, limits: Limits) -> Bool {
  limits.connects(before, after, 0)
    or (may_be_noise(before, after, limits) and may_be_noise(@settled, after, limits))
}

fn may_be_noise(earlier: Report, later: Report, limits: Limits) -> Bool {
  later.time - earlier.time < settling_time and limits.connects(earlier, later, max_noise)
}

// Finds the fixes of `reports[from..stop]`, and maybe a few more, and returns them with where it
// got to. `run` is the one that has got to the report before those.
pub fn follow(
  edit run: Run?,
  reports: [Report],
  from: Int,
  stop: Int,
  limits: Limits,
) -> (List<Place>, Int) {
  require 0 <= from <= reports.size, stop <= reports.size
  proved require is_at(run, reports, from, limits)
  claim from <= result.1 <= reports.size
    and stop <= result.1
    and is_at(run, reports, result.1, limits)
  claim are_linked(result.0, reports, from, old run is not none, limits)
  claim if run is not none {
    if result.0.last() is some(last) {
      last.at == result.1 - 1
    } else {
      result.1 == from and old run is not none
    }
  }

  // No step that's within the limits is left out, unless the fix was going nowhere.
  claim every at in from..result.1 {
    (at == from and old run is none) or has_step(result.0, at) or is_spared(reports, at, limits)
  }

  var places = List<Place>(), at = from
  while at < stop {
    invariant from <= at <= reports.size and is_at(run, reports, at, limits)
    invariant if run is none {
      if at == from { old run is none } else { reports[at - 1].is_poor() }
    }

    invariant every place in places { place.at < at }
    invariant if run is not none {
      if places.last() is some(last) {
        last.at == at - 1
      } else {
        at == from and old run is not none
      }
    }

    if edit run is some(open) and open.extend(edit places, reports, at - 1, limits) is some(last) {
      at = last + 1
      continue
    }

    run = if reports[at].is_poor() { none } else { Run(reports[at]) }
    if run is not none { places.push(Place { at, link: :start }) }
    at += 1
  }

  (places, at)
}

spec fn Run.has_reached(self, report: Report, limits: Limits) -> Bool {
  is_in_reach(@first, report, limits, 0)
}

// If there's a run, it has got to the report before `next`.
pub spec fn is_at(run: Run?, reports: [Report], next: Int, limits: Limits) -> Bool {
  open = run else return true
  0 < next <= reports.size and open.has_reached(reports[next - 1], limits)
}

// Each place starts a run, or is next after the one before it.
pub spec fn are_linked(
  places: [Place],
  reports: [Report],
  from: Int,
  is_open: Bool,
  limits: Limits,
) -> Bool {
  every i in 0..places.size {
    before = if i == 0 { from - 1 } else { places[i - 1].at }
    before < places[i].at < reports.size
      and from <= places[i].at
      and (places[i].link is :start
        or ((i > 0 or is_open) and is_next(reports, before, places[i], limits)))
  }
}

// The way there is believable, and is a step just if no report is left out.
pub spec fn is_next(reports: [Report], from: Int, next: Place, limits: Limits) -> Bool {
  0 <= from < next.at < reports.size
    and is_believable_step(reports[from], reports[next.at], limits)
    and next.link is not :start
    and (next.link is :step) == (next.at == from + 1)
    and (next.link is :step or every at in from + 1..=next.at { is_spared(reports, at, limits) })
}

spec fn has_step(places: [Place], at: Int) -> Bool {
  any place in places { place.at == at and place.link is :step }
}

// The step that ends at this report is over a limit or has a poor fix. Or else from before it until
// the next such step, the fix stays within half a meter of one spot.
spec fn is_spared(reports: [Report], at: Int, limits: Limits) -> Bool {
  may_end_run(reports, at, limits) or any from in 0..at {
    any end in at + 1..=reports.size {
      stays_put(reports, from, end) and may_end_run(reports, end, limits)
    }
  }
}

spec fn stays_put(reports: [Report], from: Int, end: Int) -> Bool {
  0 <= from < end <= reports.size
    and every at in from + 1..end { is_close(reports[from], reports[at]) }
}

// There's no report at `end`, or the step to it is over a limit or has a poor fix.
spec fn may_end_run(reports: [Report], end: Int, limits: Limits) -> Bool {
  end == reports.size
    or (0 < end < reports.size and not is_possible_step(reports[end - 1], reports[end], limits, 0))
}

// Each step is believable.
pub spec fn is_unbroken(fixes: [Fix], limits: Limits) -> Bool {
  every i in 1..fixes.size {
    if fixes[i].link is :step {
      is_believable_step(fixes[i - 1].report, fixes[i].report, limits)
    }
  }
}

pub spec fn has(fixes: [Fix], report: Report) -> Bool {
  any fix in fixes { fix.report == report }
}
