// Cuts a machine's reports into runs, at each long gap, impossible jump or poor fix.
//
// Between quick reports, the noise in two fixes can be more than the top speed would cover. So a
// quick step may look a little too fast, as long as that doesn't add up to a higher speed.
import ./report { Limits, Report, is_believable_step, is_in_reach, is_possible_step }
import ./units { Millimeters }

// Two fixes may be this much further apart than the machine really moved.
pub const max_noise: Millimeters = 200

// A machine that looks too fast for this long has jumped.
const settling_time = 1s

// How a machine got to a fix from the one before it. Only a step, which is between two consecutive
// reports, sweeps anything. A hop passes over reports that have been left out.
pub type Link = start | step | hop

pub data Fix { report: Report, link: Link }

// `settled` is the latest report that was reached with no allowance for noise.
pub type Run { first: Report, settled: Report }

fn Run.new(first: Report) -> Run { Run { first, settled: first } }

// Adds the next few fixes of the run, which has got to `reports[from]`, and returns where the last
// of them is. If the run ends there, it adds none.
fn Run.extend(
  edit self,
  edit fixes: List<Fix>,
  reports: [Report],
  from: Int,
  limits: Limits,
) -> Int? {
  require 0 <= from < reports.size

  size = fixes.size
  for at in from + 1..reports.size {
    if not @believes(reports[at - 1], reports[at], limits) { break }

    fixes.push(Fix { report: reports[at], link: :step })
    if limits.reaches(@settled, reports[at], 0) { @settled = reports[at] }

    // Without this test, a machine that's always too fast would make a chain of short runs.
    if limits.reaches(@first, reports[at], 0) { return at }
  }

  fixes.truncate(size)
  none
}

fn Run.believes(self, before: Report, after: Report, limits: Limits) -> Bool {
  limits.connects(before, after, 0)
    or (may_be_noise(before, after, limits) and may_be_noise(@settled, after, limits))
}

fn may_be_noise(earlier: Report, later: Report, limits: Limits) -> Bool {
  later.time - earlier.time < settling_time and limits.connects(earlier, later, max_noise)
}

// Adds the fixes of `reports[from..stop]`, and maybe a few more, and returns where it got to. `run`
// is the one that has got to the report before those.
pub fn follow(
  edit run: Run?,
  edit fixes: List<Fix>,
  reports: [Report],
  from: Int,
  stop: Int,
  limits: Limits,
) -> Int {
  var at = from
  while at < stop {
    if edit run is some(open) and open.extend(edit fixes, reports, at - 1, limits) is some(last) {
      at = last + 1
      continue
    }

    run = if reports[at].is_poor() { none } else { Run(reports[at]) }
    if run is not none { fixes.push(Fix { report: reports[at], link: :start }) }
    at += 1
  }

  at
}

// Each step is believable.
pub spec fn is_unbroken(fixes: [Fix], limits: Limits) -> Bool {
  every i in 1..fixes.size {
    if fixes[i].link is :step {
      is_believable_step(fixes[i - 1].report, fixes[i].report, limits)
    }
  }
}
