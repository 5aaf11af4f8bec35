// Cuts a machine's reports into runs, at each long gap or impossible jump.
//
// Between quick reports, the noise in two fixes can be more than the top speed would cover. So a
// quick step may look a little too fast, as long as that doesn't add up to a higher speed.
import ./report { Limits, Report, is_unbroken }
import ./units { Millimeters }

// Two fixes may be this much further apart than the machine really moved.
const max_noise: Millimeters = 200

// A machine that looks too fast for this long has jumped.
const settling_time = 1s

// Returns how many reports come before the first gap or jump.
pub fn unbroken_size(reports: [Report], limits: Limits) -> Int {
  require not reports.is_empty()
  claim 1 <= result <= reports.size and is_unbroken(reports[..result], limits)

  // `settled` is the latest report that was reached with no allowance for noise.
  var size = 1, settled = reports[0]
  for at in 1..reports.size {
    (before, report) = (reports[at - 1], reports[at])
    is_believed = limits.connects(before, report, 0)
      or (may_be_noise(before, report, limits) and may_be_noise(settled, report, limits))
    if not is_believed { break }

    if limits.reaches(settled, report, 0) { settled = report }

    // Without this test, a machine that's always too fast would make a chain of short runs.
    if limits.reaches(reports[0], report, 0) { size = at + 1 }
  }

  size
}

fn may_be_noise(earlier: Report, later: Report, limits: Limits) -> Bool {
  later.time - earlier.time < settling_time and limits.connects(earlier, later, max_noise)
}
