import ./samples { laid, rolled, usual_layer }
import ./report { Report }

// Layer 1's, with a window of 100 s.
fn outlook_at(second: Int, sweeps: [Crossing]) -> Outlook? {
  of_point(sweeps, 1, usual_layer, Timing(Moment.from_seconds(second), 100s, usual_layer))
}

fn condition_at(second: Int, sweeps: [Crossing]) -> Condition? {
  outlook_at(second, sweeps)?.condition
}

fn chilled(second: Int) -> Crossing { rolled(second, 79_999, 79_999) }

// The same sweep, with its first report at this second.
fn begun_at(second: Int, sweep: Crossing) -> Crossing {
  Crossing { ..sweep, before: Report { ..sweep.before, time: Moment.from_seconds(second) } }
}

test "the window is the foreman's, up to the layer's cooling time" {
  expect Timing(Moment.epoch(), 59m, usual_layer).window == 59m
  estimate: Duration? = each(none, 60m, 61m)
  expect Timing(Moment.epoch(), estimate, usual_layer).window == 1h
}

test "a point is open until a window after the later report of its last laying" {
  expect outlook_at(50, [laid(0, 2), rolled(5)]) is none

  sweeps = [laid(20, 1), laid(0, 1)]
  deadline = Moment.from_seconds(121)
  expect outlook_at(120, sweeps)
    == Outlook { condition: :open, roll_by: deadline, lost_by: deadline }
  expect condition_at(121, sweeps) == :late
}

test "a point is covered if another layer may have been laid after it" {
  expect condition_at(50, [laid(10, 1), laid(each(10, 11), 2)]) == :covered
  expect condition_at(50, [laid(10, 1), laid(9, 2)]) == :open
}

test "covered comes before cold, and cold before late" {
  expect condition_at(500, [laid(0, 1), chilled(5), laid(10, 2)]) == :covered
  expect condition_at(500, [laid(0, 1), chilled(each(5, 400))]) == :cold
}

test "a point is cold only if both of its latest readings are under the minimum" {
  expect condition_at(50, [chilled(9), laid(0, 1), rolled(5)]) == :cold

  (before, after) = each((79_999, 80_000), (80_000, 79_999), (79_999, 150_001), (150_001, 150_001))
  expect condition_at(50, [rolled(9, before, after), laid(0, 1), chilled(5)]) == :open
}

test "a sweep that may have come before the last laying says nothing" {
  expect condition_at(50, [laid(0, 1), laid(10, 1), chilled(each(5, 10))]) == :open
  expect condition_at(50, [laid(10, 1), chilled(11), begun_at(10, rolled(15))]) == :cold
}

test "sweeps are timed by their later report, and all that tie have to be cold" {
  expect condition_at(50, [laid(0, 1), begun_at(2, chilled(9)), rolled(5)]) == :cold
  expect condition_at(50, [laid(0, 1), chilled(9), begun_at(2, chilled(9))]) == :cold

  var sweeps = [laid(0, 1), chilled(9), begun_at(2, rolled(9))]
  if each(false, true) { sweeps.reverse() }
  expect condition_at(50, sweeps) == :open
}

// In seconds. It doesn't depend on the moment that's asked about.
fn deadline_of(sweeps: [Crossing]) -> Int? { outlook_at(0, sweeps)?.roll_by.seconds() }

// It's a pass, but is too cool for any extra time.
fn warm(second: Int) -> Crossing { rolled(second, 89_999, 89_999) }

test "a sweep gives 5 more minutes only if both readings are 10 degrees over the minimum" {
  for (before, after) in [(90_000, 90_000), (90_000, 150_001), (150_001, 150_001)] {
    sweeps = [laid(0, 1), rolled(9, before, after)]
    expect deadline_of(sweeps) == 310
    expect condition_at(309, sweeps) == :open and condition_at(310, sweeps) == :late
  }

  for (before, after) in [(89_999, 90_000), (90_000, 89_999), (79_999, 150_001)] {
    expect deadline_of([laid(0, 1), rolled(9, before, after)]) == 101
  }
}

test "only the latest sweep since the last laying gives extra time, or takes it away" {
  expect deadline_of([rolled(20), laid(0, 1), rolled(5), chilled(9)]) == 321
  expect deadline_of([warm(20), laid(0, 1), rolled(5)]) == 101
  expect deadline_of([laid(0, 1), laid(10, 1), rolled(each(5, 10))]) == 111
  expect deadline_of([laid(10, 1), rolled(11), begun_at(10, warm(15))]) == 312
}

test "extra time runs from a sweep's later report, and all that tie have to be hot" {
  expect deadline_of([laid(0, 1), begun_at(2, rolled(9)), warm(5)]) == 310
  expect deadline_of([laid(0, 1), rolled(9), begun_at(2, rolled(9))]) == 310

  var sweeps = [laid(0, 1), rolled(9), begun_at(2, warm(9))]
  if each(false, true) { sweeps.reverse() }
  expect deadline_of(sweeps) == 101
}

test "a hot sweep doesn't shorten a window, or open what's covered" {
  timing = Timing(Moment.from_seconds(50), 20m, usual_layer)
  expect of_point([laid(0, 1), rolled(9)], 1, usual_layer, timing)?.roll_by.seconds() == 1201
  expect condition_at(50, [laid(0, 1), laid(5, 2), rolled(9)]) == :covered
}

test "extra time ends with the cooling time, since no later sweep is a pass" {
  expect deadline_of([laid(0, 1), rolled(3299)]) == 3600

  sweeps = [laid(0, 1), rolled(each(3300, 3301, 3600))]
  expect deadline_of(sweeps) == 3601 and condition_at(3601, sweeps) == :late
  expect condition_at(86_410, [laid(0, 1), rolled(86_400)]) == :late
}

// Comparing each sweep with every other would be over the test's limit.
test "a spot that's swept a great many times is judged quickly" {
  sweeps = List.filled_by(200_000, i => if i == 0 { laid(0, 1) } else { chilled(1 + i % 3000) })
  expect condition_at(4000, sweeps) == :cold
}

test "so is one where a great many hot sweeps tie" {
  sweeps = List.filled_by(200_000, i => if i == 0 { laid(0, 1) } else { rolled(9) })
  expect deadline_of(sweeps) == 310
}
