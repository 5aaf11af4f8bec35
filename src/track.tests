import ./samples { along_x, legs_of, report_at, usual_limits }

// Where each leg starts and ends on the x axis, in millimeters.
fn spans(reports: [Report]) -> List<(Int, Int)> {
  legs_of(0, reports, usual_limits).map(leg => (leg.start().x, leg.end().x))
}

test "a machine that hasn't gone anywhere has no legs" {
  expect spans([]).is_empty()
  expect spans(along_x([3.0])).is_empty()
  expect spans(along_x([0.0, 0.2, -0.2, 0.49, -0.1, 0.3])).is_empty()
}

test "close reports are gathered into legs, and the last few aren't lost" {
  expect spans(along_x([0.0, 0.2, 0.4, 0.6, 0.8, 1.1, 1.3]))
    == [(0, 600), (600, 1100), (1100, 1300)]
}

test "a reversal is at the farthest report" {
  expect spans(along_x([0.0, 1.0, 1.3, 1.2, 0.9, 0.0])) == [(0, 1000), (1000, 1300), (1300, 0)]
}

test "a gap is bridged up to the limit, and no longer" {
  start = report_at(0.0, 0.0, 0.0)
  expect spans([start, report_at(10.0, 1.0, 0.0)]) == [(0, 1000)]
  expect spans([start, report_at(10.001, 1.0, 0.0)]).is_empty()
}

test "a step is believed up to the top speed, and no faster" {
  start = report_at(0.0, 0.0, 0.0)
  expect spans([start, report_at(1.25, 3.0, 4.0)]) == [(0, 3000)]
  expect spans([start, report_at(1.25, 3.001, 4.0)]).is_empty()
}

test "the way to a wild fix and back is left out" {
  legs = legs_of(0, along_x([0.0, 1.0, each(9.0, -1e8), 3.0, 4.0]), usual_limits)
  expect legs.map(leg => (leg.start().x, leg.end().x, leg.fixes[1].link))
    == [(0, 1000, :step), (1000, 3000, :leap), (3000, 4000, :step)]
}

test "nothing joins reports that are tied or out of order" {
  expect spans([report_at(5.0, 0.0, 0.0), report_at(each(5.0, 4.0), 1.0, 0.0)]).is_empty()
}

test "nothing is laid between reports of two layers" {
  lower = along_x([0.0, 1.0], work: :paving(1))
  expect spans(lower + along_x([2.0, 3.0], 2, :paving(2))) == [(0, 1000), (2000, 3000)]
}

test "backing up for half a meter is a reversal, wherever the last leg ended" {
  expect spans(along_x([0.0, 1.0, 1.4, 0.9, 2.0]))
    == [(0, 1000), (1000, 1400), (1400, 900), (900, 2000)]
  expect spans(along_x([0.0, 1.0, 1.4, 0.901, 2.0])) == [(0, 1000), (1000, 2000)]
}

test "a trip goes on across a gap, unless the machine has moved over half a meter" {
  (restart, trip, traveled) = each((1.5, 0, 500), (1.501, 1, 0))
  reports = along_x([0.0, 1.0]) + along_x([restart, 3.0], from: 60)
  reading = legs_of(0, reports, usual_limits)[1].odometer
  expect reading.trip == trip and reading.traveled == traveled
}
