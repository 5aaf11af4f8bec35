import ./samples { poor, report_at, usual_limits }

// The size of the first run, of reports at these places on the x axis. The top speed is 4 m/s.
fn first_run(per_second: Int, places: [F64]) -> Int {
  reports = List.filled_by(places.size, i => report_at(F64(i) / F64(per_second), places[i], 0.0))
  first_run_size(reports, usual_limits)
}

fn first_run_size(reports: [Report], limits: Limits) -> Int {
  places = places_of(reports, limits)
  1 + (places[1..].find_where(place => place.link is not :step) else places.size - 1)
}

fn places_of(reports: [Report], limits: Limits) -> List<Place> {
  var run: Run? = none
  follow(edit run, reports, 0, reports.size, limits).0
}

test "a quick step may look 20 cm too long, and no more" {
  expect first_run(10, [0.0, 0.6, 0.6]) == 3
  expect first_run(10, [0.0, 0.601, 0.601]) == 1
  expect first_run(10, [0.0, 0.6, -0.001]) == 1
}

test "a run as a whole keeps to the top speed" {
  expect first_run(10, [0.0, 0.4, 0.9]) == 2
  expect first_run(10, [0.0, 0.4, 0.9, 1.201]) == 2
  expect first_run(10, [0.0, 0.4, 0.9, 1.2]) == 4
  expect first_run(10, [0.0, 0.3, 0.8]) == 3
}

test "noise excuses less than a second of looking too fast" {
  expect first_run(4, [0.0, 0.0, 1.01, 2.02, 3.03, 4.04, 4.04]) == 5
  expect first_run(1, [0.0, 0.0, 4.001, 4.001]) == 2
}

test "a machine may report for a week without a gap" {
  reports = List.filled_by(7 * 24 * 60, i => report_at(F64(i * 60), 0.0, 0.0))
  expect first_run_size(reports, Limits { max_gap: 1m, max_speed: 10_000 }) == reports.size
}

test "a jump can't be made in small steps, even after a long stop" {
  glide = List.filled_by(100, i => min(F64(i) * 0.15, 1.0))
  expect first_run(100, glide) == 1
  expect first_run(100, List.filled(1000, 0.0) + glide) == 1002
}

test "nor in small steps with a pause after each" {
  stutter = List.filled_by(20, i => F64(i / 2) * 0.2)
  expect first_run(100, List.filled(1000, 0.0) + stutter) == 1004
}

test "quick reports don't raise the top speed" {
  rate = each(1, 2, 20, 100)
  expect first_run(rate, List.filled_by(300, i => F64(i) * 4.0 / F64(rate))) == 300
  expect first_run(rate, List.filled_by(300, i => F64(i) * 4.1 / F64(rate))) == 1
}

// Which of these reports are kept, ten to a second. Those at 100 are wild, and at -1 poor.
fn kept(places: [F64]) -> Text {
  reports = List.filled_by(places.size, i => {
    report = report_at(F64(i) / 10.0, places[i], 0.0)
    if places[i] == -1.0 { poor(report) } else { report }
  })

  places_of(reports, usual_limits)
    .map(place => "{place.link} {reports[place.at].position.x}")
    .join(", ")
}

test "a run carries on past bad fixes, if the fix comes back to it" {
  expect kept([0.0, 0.1, each(100.0, -1.0), each(100.0, -1.0), 0.4]) == "start 0, step 100, hop 400"
}

test "a run that begins on a wild fix doesn't leave out the good ones" {
  expect kept([100.0, 0.0, 0.1, 100.0, 0.3]) == "start 100000, start 0, step 100, hop 300"
}

test "a run leaves out ten wild fixes in a row, and no more" {
  stop = List.filled(20, 0.0)
  expect kept(stop + List.filled(10, 100.0) + [0.1]).ends_with("step 0, hop 100")
  expect kept(stop + List.filled(11, 100.0) + [0.1]).ends_with("step 100000, start 100")
}

test "nor does it leave out wild fixes that drive half a meter" {
  expect kept([0.0, 0.0, 0.0, 100.0, 100.2, 100.499, 0.0]).ends_with("step 0, hop 0")
  expect kept([0.0, 0.0, 0.0, 100.0, 100.2, 100.5, 0.0]).ends_with("step 100500, start 0")
}

test "a leap is driving if the machine was going that way, or goes on that way" {
  expect kept([0.0, 0.201, -1.0, 0.701]).ends_with("leap 701")
  expect kept([0.0, -1.0, 0.5, 0.701]).ends_with("leap 500, step 701")
  expect kept([0.0, 0.2, -1.0, 0.7, 0.9]).ends_with("start 700, step 900")
  expect kept([0.7, 1.0, -1.0, 0.5, 0.8]).ends_with("start 500, step 800")
}

test "a fix that jumps straight back hadn't been driven away" {
  expect kept([0.0, 0.3, -1.0, 1.0, 0.3]) == "start 0, step 300, hop 300"
}

test "fixes that take turns with wild ones are a run only once they get ahead" {
  turns: List<F64> = [0.0, 100.0, 0.1, 100.0, 0.2]
  expect kept(turns) == "start 0, start 100000, start 100, start 100000, start 200"
  expect kept(turns + [0.3]) == "start 0, hop 100, hop 200, step 300"
}

test "a fix that's still where it jumped to hasn't come back" {
  expect kept([0.0, 0.0, 0.7, -1.0, 0.49]) == "start 0, step 0, start 700, hop 490"
}
