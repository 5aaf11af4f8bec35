import ./geometry { Point }
import ./samples { report_at, usual_limits }

const loosest = Limits { max_gap: 1m, max_speed: 10_000 }

// A square meter on the x axis.
fn spot(x: F64) -> Bounds {
  center = Point.from_meters(x, 0.0)
  Bounds { low: center, high: center }.widened(500)
}

fn recorded(reports: [Report]) -> State {
  var state = State {}
  record(edit state, "a7", "roller", reports)
  state
}

type Meters = Int where -300 <= it <= 300

test "a spot's legs are those of the whole track" (x: Meters) {
  reports = List.filled_by(2100, i => report_at(F64(i), F64(i) * 0.3 - 310.0, 0.0))
  bounds = spot(F64(x))
  whole =
    track.legs(0, reports, usual_limits).filter(leg => leg.bounds().overlap(bounds) is not none)
  expect not whole.is_empty()
  expect legs_near(recorded(reports.reversed()), "a7", usual_limits, bounds) == whole
}

test "a leg is found though both of its reports are far away" {
  state = recorded([report_at(59.0, -300.0, 0.0), report_at(119.0, 300.0, 0.0)])
  expect legs_near(state, "a7", loosest, spot(0.0)).size == 1
  expect legs_near(state, "a8", loosest, spot(0.0)).is_empty()
}

test "a shift that never came near isn't read" {
  state = recorded([report_at(0.0, 0.0, 0.0), report_at(600.0, 5000.0, 0.0)])
  expect minutes_near(state, "a7", spot(5000.0)).keys() == [("roller", 10)]
}
