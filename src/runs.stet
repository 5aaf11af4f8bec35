// Cuts a machine's reports into runs, at each long gap, impossible jump or poor fix.
//
// Between quick reports, the noise in two fixes can be more than the top speed would cover. So a
// quick step may look a little too fast, as long as that doesn't add up to a higher speed.
import ./report { Limits, Report, is_in_reach, is_possible_step, is_unbroken }
import ./units { Millimeters }

// Two fixes may be this much further apart than the machine really moved.
pub const max_noise: Millimeters = 200

// A machine that looks too fast for this long has jumped.
const settling_time = 1s

// Returns how many reports come before the first gap, jump or poor fix. A poor fix is a run of its
// own.
pub fn unbroken_size(reports: [Report], limits: Limits) -> Int {
  require not reports.is_empty()
  claim 1 <= result <= reports.size and is_unbroken(reports[..result], limits)

  // Over the whole run, the machine kept to the top speed with no allowance at all.
  claim is_in_reach(reports[0], reports[result - 1], limits, 0)
  claim may_end_run(reports, result, limits)

  // `settled` is the latest report that was reached with no allowance for noise.
  var size = 1, settled = reports[0]
  for at in 1..reports.size {
    invariant 1 <= size <= at and is_unbroken(reports[..at], limits)

    // A step within the limits always lengthens the run, since reaches add up.
    invariant size == at or may_end_run(reports, size, limits)

    (before, after) = (reports[at - 1], reports[at])
    proof report.reaches_add_up(reports[0], before, after, limits)
    is_believed = limits.connects(before, after, 0)
      or (may_be_noise(before, after, limits) and may_be_noise(settled, after, limits))
    if not is_believed { break }

    if limits.reaches(settled, after, 0) { settled = after }

    // Without this test, a machine that's always too fast would make a chain of short runs.
    if limits.reaches(reports[0], after, 0) { size = at + 1 }
  }

  size
}

fn may_be_noise(earlier: Report, later: Report, limits: Limits) -> Bool {
  later.time - earlier.time < settling_time and limits.connects(earlier, later, max_noise)
}

// There's no report at `end`, or the step to it is over a limit or has a poor fix.
pub spec fn may_end_run(reports: [Report], end: Int, limits: Limits) -> Bool {
  end == reports.size
    or (0 < end < reports.size and not is_possible_step(reports[end - 1], reports[end], limits, 0))
}
