// Cuts a run into the nearly straight pieces that become its legs.
import ./fix { Fix }
import ./geometry { Vector }
import ./movement { is_whole_leg }
import ./report { Report, is_close }

// `first` and `last` are places in the run, and the headings are those of a Leg.
pub data Span { first: Int, last: Int, heading: Vector, entry: Vector }

// The machine was last going `earlier`, if it had set off. Also returns which way it's going after
// the last span, for a run that has more to come.
pub fn of_run(run: [Fix], earlier: Vector?, is_over: Bool) -> (List<Span>, Vector?) {
  require not run.is_empty()

  // Each span begins where the last one ended, so no step is in two, or left out between them.
  claim is_chain(result.0) and every span in result.0 { follows_fixes(span, run) }

  // They have every step up to where the machine stops.
  claim stays_put(run, end_of(result.0), run.size)

  var found = List<Span>(), first = 0, heading = earlier
  loop {
    invariant first == end_of(found)

    rest = run[first..]
    next = next_waypoint(rest, heading)
    if next is none and not is_over { return (found, heading) }
    if next is some((at, way)) and carries_on(heading, way, rest[at]) {
      entry = if rest[0].link is :leap { way } else { heading else way }
      found.push(Span { first, last: first + at, heading: way, entry })
      first += at
      heading = way
      continue
    }

    // The machine stops, reverses or leaps, but may first creep on for less than a whole leg.
    forward = heading else return (found, none)
    tip = farthest_ahead(rest[..next?.0 else rest.size], forward)
    if tip > 0 {
      found.push(Span { first, last: first + tip, heading: forward, entry: forward })
    }

    first += tip
    heading = none
  }
}

// Nobody saw how the machine turned during a leap, so the legs on either side don't turn into it.
fn carries_on(heading: Vector?, way: Vector, waypoint: Fix) -> Bool {
  forward = heading else return true
  forward.dot(way) >= 0 and waypoint.link is not :leap
}

// Finds the first fix that's a whole leg from the start, or a whole leg back from the farthest
// that the machine got on its `heading`. Returns it with the way from there to it.
fn next_waypoint(run: [Fix], heading: Vector?) -> (Int, Vector)? {
  require not run.is_empty()
  claim stays_put(run, 0, result?.0 else run.size)
  claim if result is some((at, way)) {
    is_backward = heading is some(forward) and forward.x * way.x + forward.y * way.y < 0
    at < run.size
      and (is_backward
        or (is_way(way, run[0].report, run[at].report)
          and way.progress(run[0].report.position) < way.progress(run[at].report.position)))
  }

  var tip = run[0].report.position
  for at in 1..run.size {
    here = run[at].report.position
    if heading is some(forward) {
      gain = forward.dot(tip.to(here))
      if gain < 0 and is_whole_leg(tip.to(here)) { return (at, tip.to(here)) }
      if gain > 0 { tip = here }
    }

    step = run[0].report.position.to(here)
    if is_whole_leg(step) { return (at, step) }
  }

  none
}

pub fn farthest_ahead(run: [Fix], heading: Vector) -> Int {
  claim 0 <= result < run.size
  claim result == 0
    or heading.progress(run[0].report.position) < heading.progress(run[result].report.position)

  run.find_max_by(fix => heading.dot(run[0].report.position.to(fix.report.position)))
    else panic("a run has a first fix")
}

pub spec fn end_of(chain: [Span]) -> Int {
  if chain.is_empty() { 0 } else { chain[chain.size - 1].last }
}

spec fn is_chain(spans: [Span]) -> Bool {
  every i in 0..spans.size {
    spans[i].first == if i == 0 { 0 } else { spans[i - 1].last }
  }
}

// The span ends once it's half a meter long, and heads from its first fix to its last. One that's
// shorter than that at least gets somewhere on its heading.
spec fn follows_fixes(span: Span, run: [Fix]) -> Bool {
  if not (0 <= span.first < span.last < run.size) { return false }

  (from, to) = (run[span.first].report, run[span.last].report)
  stays_put(run, span.first, span.last)
    and (is_way(span.heading, from, to) or is_close(from, to))
    and span.heading.progress(from.position) < span.heading.progress(to.position)
}

spec fn is_way(way: Vector, from: Report, to: Report) -> Bool {
  from.position.x + way.x == to.position.x and from.position.y + way.y == to.position.y
}

pub spec fn stays_put(run: [Fix], from: Int, end: Int) -> Bool {
  0 <= from < end <= run.size
    and every at in from + 1..end { is_close(run[from].report, run[at].report) }
}
