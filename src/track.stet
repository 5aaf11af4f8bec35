// Turns one machine's reports into the legs that it drove.
import ./geometry { Vector }
import ./leg { Leg, min_leg }
import ./odometer { Mark, RunEnds }
import ./pause { Pause }
import ./report { Limits, Report, is_possible_step, is_unbroken }
import ./runs { may_end_run, unbroken_size }

// `reports` are in the order of their times. `earlier` is the pause that they begin in, if the
// machine has driven before.
pub fn legs(machine: Int, reports: [Report], limits: Limits, earlier: Pause? = none) -> List<Leg> {
  claim every leg in result { is_unbroken(leg.reports, limits) }

  // No leg is made up.
  claim every leg in result { is_cut_from(leg, machine, reports) and follows_reports(leg) }

  // No step is in two legs.
  claim are_apart(result)

  // No step that's within the limits is left out, unless the machine was going nowhere.
  claim every at in 1..reports.size {
    may_end_run(reports, at, limits) or has_step(result, at) or is_idle(reports, at, limits)
  }

  var found = List<Leg>(), first = 0
  while first < reports.size {
    invariant 0 <= first <= reports.size and (first == 0 or may_end_run(reports, first, limits))
    invariant every leg in found {
      is_cut_from(leg, machine, reports) and follows_reports(leg) and leg.last() < first
    }

    invariant every at in 1..first {
      may_end_run(reports, at, limits) or has_step(found, at) or is_idle(reports, at, limits)
    }

    end = first + unbroken_size(reports[first..], limits)
    found.append(legs_of_run(machine, reports, first, end))
    first = end
  }

  set_odometers(edit found, reports, limits, earlier)
  found
}

fn set_odometers(edit path: List<Leg>, reports: [Report], limits: Limits, earlier: Pause?) {
  claim path.size == (old path).size
  claim every i, leg in path { leg == Leg { ..(old path)[i], odometer: leg.odometer } }

  for i in 0..path.size {
    pause = last_pause(path[..i], reports[..path[i].first + 1], earlier) else continue
    path[i].odometer = pause.next_odometer(limits)
  }

  // A run's legs are those that follow on from each other.
  var first = 0
  for last in 0..path.size {
    if path.get(last + 1) is some(next) and next.first == path[last].last() { continue }

    run = ends_of(path[first], path[last], limits)
    for i in first..=last { path[i].odometer.run = run }
    first = last + 1
  }
}

fn ends_of(first: Leg, last: Leg, limits: Limits) -> RunEnds {
  RunEnds {
    start: Mark(first.reports[0], first.odometer),
    end: Mark(last.reports[last.reports.size - 1], last.final_odometer()),
    max_speed: limits.max_speed,
  }
}

// The pause that the reports end in. `path` has their legs.
pub fn last_pause(path: [Leg], reports: [Report], earlier: Pause?) -> Pause? {
  leg = path.last() else return earlier.map(pause => pause.extended(reports))
  Pause.after(leg).extended(reports[leg.last() + 1..])
}

// The run is `reports[start..end]`.
fn legs_of_run(machine: Int, reports: [Report], start: Int, end: Int) -> List<Leg> {
  require 0 <= start < end <= reports.size
  claim every leg in result {
    is_cut_from(leg, machine, reports)
      and follows_reports(leg)
      and start <= leg.first
      and leg.last() < end
  }

  claim are_apart(result)

  // They have every step up to where the machine stops.
  spec stop = if result.is_empty() { start } else { result[result.size - 1].last() }
  claim every at in start + 1..=stop { has_step(result, at) }
  claim stays_put(reports, stop, end)

  var found = List<Leg>(), first = start
  var heading: Vector? = none
  loop {
    invariant first == if found.is_empty() { start } else { found[found.size - 1].last() }

    rest = reports[first..end]
    next = next_waypoint(rest, heading)
    if next is some((at, step)) and (heading else step).dot(step) >= 0 {
      found.push(Leg {
        machine,
        first,
        reports: copy rest[..at + 1],
        heading: step,
        entry: heading else step,
      })

      first += at
      heading = step
      continue
    }

    // The machine stops or reverses, but may first creep on for less than a whole leg.
    forward = heading else return found
    tip = farthest_ahead(rest[..next?.0 else rest.size], forward)
    if tip > 0 {
      found.push(Leg {
        machine,
        first,
        reports: copy rest[..tip + 1],
        heading: forward,
        entry: forward,
      })
    }

    first += tip
    heading = none
  }
}

// Finds the first report that's a whole leg from the start, or a whole leg back from the farthest
// that the machine got on its `heading`. Returns it with the way from there to it.
fn next_waypoint(run: [Report], heading: Vector?) -> (Int, Vector)? {
  require not run.is_empty()
  claim stays_put(run, 0, result?.0 else run.size)
  claim if result is some((at, way)) {
    is_backward = heading is some(forward) and forward.x * way.x + forward.y * way.y < 0
    at < run.size
      and (is_backward
        or (is_way(way, run[0], run[at])
          and way.progress(run[0].position) < way.progress(run[at].position)))
  }

  var tip = run[0].position
  for at in 1..run.size {
    here = run[at].position
    if heading is some(forward) {
      gain = forward.dot(tip.to(here))
      if gain < 0 and is_whole_leg(tip.to(here)) { return (at, tip.to(here)) }
      if gain > 0 { tip = here }
    }

    step = run[0].position.to(here)
    if is_whole_leg(step) { return (at, step) }
  }

  none
}

fn is_whole_leg(way: Vector) -> Bool { way.dot(way) >= min_leg * min_leg }

fn farthest_ahead(run: [Report], heading: Vector) -> Int {
  claim 0 <= result < run.size
  claim result == 0 or heading.progress(run[0].position) < heading.progress(run[result].position)

  run.find_max_by(report => heading.dot(run[0].position.to(report.position)))
    else panic("a run has a first report")
}

// The leg has consecutive ones of the machine's reports.
pub spec fn is_cut_from(leg: Leg, machine: Int, reports: [Report]) -> Bool {
  leg.machine == machine
    and 0 <= leg.first
    and leg.last() < reports.size
    and leg.reports == reports[leg.first..leg.last() + 1]
}

// The leg ends once it's half a meter long, and heads from its first report to its last. One that's
// shorter than that at least gets somewhere on its heading.
spec fn follows_reports(leg: Leg) -> Bool {
  (from, to) = (leg.reports[0], leg.reports[leg.reports.size - 1])
  stays_put(leg.reports, 0, leg.reports.size - 1)
    and (is_way(leg.heading, from, to) or is_close(from, to))
    and leg.heading.progress(from.position) < leg.heading.progress(to.position)
}

spec fn is_way(way: Vector, from: Report, to: Report) -> Bool {
  from.position.x + way.x == to.position.x and from.position.y + way.y == to.position.y
}

spec fn are_apart(path: [Leg]) -> Bool {
  every later in 0..path.size {
    every earlier in 0..later { path[earlier].last() <= path[later].first }
  }
}

// One of the legs has the step that ends at this report.
spec fn has_step(path: [Leg], at: Int) -> Bool {
  any leg in path { leg.first < at <= leg.last() }
}

// From before the step that ends at this report, until the next gap or jump, the machine stays
// within half a meter of one spot.
spec fn is_idle(reports: [Report], at: Int, limits: Limits) -> Bool {
  any from in 0..at {
    any end in at + 1..=reports.size {
      stays_put(reports, from, end) and may_end_run(reports, end, limits)
    }
  }
}

spec fn stays_put(reports: [Report], from: Int, end: Int) -> Bool {
  0 <= from < end <= reports.size
    and every at in from + 1..end { is_close(reports[from], reports[at]) }
}

spec fn is_close(one: Report, other: Report) -> Bool {
  opaque
  (east, north) = (other.position.x - one.position.x, other.position.y - one.position.y)
  east * east + north * north < 500 * 500
}
