// Turns one machine's reports into the legs that it drove.
import ./geometry { Vector }
import ./leg { Leg, Odometer }
import ./report { Limits, Report, is_unbroken }
import ./runs { unbroken_size }
import ./units { Millimeters }

// A machine has to move this far to show which way it's going. Anything less may be the wandering
// fix of a machine that's standing still.
const min_leg: Millimeters = 500

// `reports` are in the order of their times.
pub fn legs(machine: Int, reports: [Report], limits: Limits) -> List<Leg> {
  claim every leg in result { is_unbroken(leg.reports, limits) }

  var found = List<Leg>(), rest = reports
  while not rest.is_empty() {
    size = unbroken_size(rest, limits)
    found.append(legs_of_run(machine, rest[..size]))
    rest = rest[size..]
  }

  for i in 1..found.size {
    previous = found[i - 1]
    hop = previous.end().to(found[i].start())
    found[i].odometer = if hop.is_within(min_leg) {
      previous.odometer.plus(previous.start().to(previous.end()).length() + hop.length())
    } else {
      Odometer { trip: previous.odometer.trip + 1 }
    }
  }

  found
}

fn legs_of_run(machine: Int, run: [Report]) -> List<Leg> {
  require not run.is_empty()
  claim every limits: Limits {
    if is_unbroken(run, limits) {
      every leg in result { is_unbroken(leg.reports, limits) }
    }
  }

  var found = List<Leg>(), rest = run
  var heading: Vector? = none
  loop {
    next = next_waypoint(rest, heading)
    if next is some((at, step)) and (heading else step).dot(step) >= 0 {
      found.push(Leg {
        machine,
        reports: copy rest[..at + 1],
        heading: step,
        entry: heading else step,
      })

      rest = rest[at..]
      heading = step
      continue
    }

    // The machine stops or reverses, but may first creep on for less than a whole leg.
    forward = heading else return found
    tip = farthest_ahead(rest[..next?.0 else rest.size], forward)
    if tip > 0 {
      found.push(Leg { machine, reports: copy rest[..tip + 1], heading: forward, entry: forward })
    }

    rest = rest[tip..]
    heading = none
  }
}

// Finds the first report that's a whole leg from the start, or a whole leg back from the farthest
// that the machine got on its `heading`. Returns it with the way from there to it.
fn next_waypoint(run: [Report], heading: Vector?) -> (Int, Vector)? {
  var tip = run[0].position
  for at in 1..run.size {
    here = run[at].position
    if heading is some(forward) {
      gain = forward.dot(tip.to(here))
      if gain < 0 and is_whole_leg(tip.to(here)) { return (at, tip.to(here)) }
      if gain > 0 { tip = here }
    }

    step = run[0].position.to(here)
    if is_whole_leg(step) { return (at, step) }
  }

  none
}

fn is_whole_leg(way: Vector) -> Bool { way.dot(way) >= min_leg * min_leg }

fn farthest_ahead(run: [Report], heading: Vector) -> Int {
  run.find_max_by(report => heading.dot(run[0].position.to(report.position)))
    else panic("a run has a first report")
}
