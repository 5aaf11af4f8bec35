// Cuts a machine's reports into runs, at each long gap or impossible jump. A run leaves out bad
// fixes and carries on, if the fix comes back to the machine's path.
//
// Between quick reports, the noise in two fixes can be more than the top speed would cover. So a
// quick step may look a little too fast, as long as that doesn't add up to a higher speed.
import ./fix { Link }
import ./report { Limits, Report, is_bad_step, is_believable_step, is_in_reach, may_be_left_out }
import ./wild_fixes { Course, Lead, Spell, max_wild }

// Where a fix is among the reports, and how many wild ones were left out just before it.
pub data Place { at: Int, link: Link, wild: Int = 0 }

pub type Run {
  first: Report,
  settled: Report,  // The latest that was reached with no allowance for noise.
  lead: Lead,
  course: Course,
}

fn Run.new(first: Report) -> Run {
  Run { first, settled: first, lead: Lead(), course: Course(first) }
}

// Adds the next few fixes of the run, which has got to `reports[from]`, and returns where the last
// of them is. If the run ends there, it adds none.
fn Run.extend(
  edit self,
  edit places: List<Place>,
  reports: [Report],
  from: Int,
  limits: Limits,
) -> Int? {
  require 0 <= from < reports.size
  claim if result is none { places == old places }
  claim if result is some(last) {
    from < last < reports.size
      and places.size > (old places).size
      and places[..(old places).size] == old places
      and places[places.size - 1].at == last
      and every i in (old places).size..places.size {
        is_next(
          reports,
          if i == (old places).size { from } else { places[i - 1].at },
          places[i],
          limits,
        )
      }
  }

  claim if result is some(last) {
    every i in from + 1..last + 1 {
      has_step_to(places, i) or may_be_left_out(reports, i, limits)
    }
  }

  // Over the whole run, the machine kept to the top speed with no allowance at all.
  claim if result is some(last) { @first == old @first and @has_reached(reports[last], limits) }

  // A step within the limits always lengthens the run, since reaches add up.
  claim if (old self).has_reached(reports[from], limits) and result is none {
    from + 1 == reports.size or is_bad_step(reports, from + 1, limits)
  }

  size = places.size
  var at = from
  while @next(reports, at, limits) is some(next) {
    invariant from <= at < reports.size and places.size >= size and places[..size] == old places
    invariant at == if places.size == size { from } else { places[places.size - 1].at }
    invariant every i in size..places.size {
      is_next(reports, if i == size { from } else { places[i - 1].at }, places[i], limits)
    }

    invariant if at == from {
      self == old self
    } else {
      not (old self).has_reached(reports[from], limits) or is_bad_step(reports, from + 1, limits)
    }

    proof report.reaches_add_up(@first, reports[at], reports[next.at], limits)
    at = next.at
    places.push(next)
    @arrive(reports[at], next.wild, limits)

    // Scattered wild fixes may line up by chance, but they don't get ahead of the rest.
    if not @lead.has_got_ahead {
      if places.size - size > max_wild { break }
      continue
    }

    // Without this test, a machine that's always too fast would make a chain of short runs.
    if limits.reaches(@first, reports[at], 0) { return at }
  }

  places.truncate(size)
  none
}

fn Run.arrive(edit self, report: Report, wild: Int, limits: Limits) {
  @lead.add_fix(wild)
  @course.add(report)
  if limits.reaches(@settled, report, 0) { @settled = report }
}

// The run takes the next step if it believes it, or else hops to the first landing that it can.
fn Run.next(self, reports: [Report], from: Int, limits: Limits) -> Place? {
  require 0 <= from < reports.size
  claim if result is some(next) {
    is_next(reports, from, next, limits) and next.wild >= 0 and @lead.can_leave_out(next.wild)
  }

  claim from + 1 == reports.size
    or is_bad_step(reports, from + 1, limits)
    or result == Place { at: from + 1, link: :step }

  left = reports[from]
  if @believes(left, try reports.get(from + 1), limits) {
    return Place { at: from + 1, link: :step }
  }

  var spell = Spell(from)
  while spell.find_landing(reports, @lead, limits) {
    if @believes(left, reports[spell.landing], limits)
        and spell.link(reports, @course, limits) is some(link) {
      return Place { at: spell.landing, link, wild: spell.wild }
    }
  }

  none
}

// The two are within the road's longest gap and top speed of each other.
fn Run.believes(self, before: Report, after: Report, limits: Limits) -> Bool {
  limits.connects(before, after, 0)
    or (limits.may_be_noise(before, after) and limits.may_be_noise(@settled, after))
}

// Finds the fixes of `reports[from..stop]`, and maybe a few more, and returns them with where it
// got to. `run` is the one that has got to the report before those.
pub fn follow(
  edit run: Run?,
  reports: [Report],
  from: Int,
  stop: Int,
  limits: Limits,
) -> (List<Place>, Int) {
  require 0 <= from <= reports.size, stop <= reports.size
  proved require is_at(run, reports, from, limits)
  claim from <= result.1 <= reports.size
    and stop <= result.1
    and is_at(run, reports, result.1, limits)
  claim are_linked(result.0, reports, from, old run is not none, limits)
  claim if run is not none {
    if result.0.last() is some(last) {
      last.at == result.1 - 1
    } else {
      result.1 == from and old run is not none
    }
  }

  // A run starts only after a bad step, and there's none only after a poor fix.
  claim every place in result.0 {
    if place.link is :start {
      (place.at == from and old run is none) or is_bad_step(reports, place.at, limits)
    }
  }

  claim if run is none {
    if result.1 == from { old run is none } else { reports[result.1 - 1].is_poor() }
  }

  claim every place in result.0 { place.at < result.1 }

  // No step that's within the limits is left out, unless the fix was going nowhere.
  claim every at in from..result.1 {
    (at == from and old run is none)
      or has_step_to(result.0, at)
      or may_be_left_out(reports, at, limits)
  }

  var places = List<Place>(), at = from
  places.reserve(max(stop - from, 0))
  while at < stop {
    invariant from <= at <= reports.size and is_at(run, reports, at, limits)
    invariant if run is none {
      if at == from { old run is none } else { reports[at - 1].is_poor() }
    }

    invariant every place in places { place.at < at }
    invariant if run is not none {
      if places.last() is some(last) {
        last.at == at - 1
      } else {
        at == from and old run is not none
      }
    }

    if edit run is some(open) and open.extend(edit places, reports, at - 1, limits) is some(last) {
      at = last + 1
      continue
    }

    run = if reports[at].is_poor() { none } else { Run(reports[at]) }
    if run is not none { places.push(Place { at, link: :start }) }
    at += 1
  }

  (places, at)
}

spec fn Run.has_reached(self, report: Report, limits: Limits) -> Bool {
  is_in_reach(@first, report, limits, 0)
}

// If there's a run, it has got to the report before `next`.
pub spec fn is_at(run: Run?, reports: [Report], next: Int, limits: Limits) -> Bool {
  open = run else return true
  0 < next <= reports.size and open.has_reached(reports[next - 1], limits)
}

// Each place starts a run, or is next after the one before it.
pub spec fn are_linked(
  places: [Place],
  reports: [Report],
  from: Int,
  is_open: Bool,
  limits: Limits,
) -> Bool {
  every i in 0..places.size {
    before = if i == 0 { from - 1 } else { places[i - 1].at }
    before < places[i].at < reports.size
      and from <= places[i].at
      and (places[i].link is :start
        or ((i > 0 or is_open) and is_next(reports, before, places[i], limits)))
  }
}

// The way there is believable, and is a step just if no report is left out.
pub spec fn is_next(reports: [Report], from: Int, next: Place, limits: Limits) -> Bool {
  0 <= from < next.at < reports.size
    and is_believable_step(reports[from], reports[next.at], limits)
    and next.link is not :start
    and (next.link is :step) == (next.at == from + 1)
    and (next.link is :step
      or every at in from + 1..=next.at { may_be_left_out(reports, at, limits) })
}

spec fn has_step_to(places: [Place], at: Int) -> Bool {
  any place in places { place.at == at and place.link is :step }
}
