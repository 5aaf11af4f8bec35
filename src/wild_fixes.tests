// Spoils the reports of a roller whose real work is known, and checks the sweeps that are left.
import random { Rng }
import ./geometry { Point }
import ./report { Report }
import ./samples { along_x, count, legs_of, poor, report_at, sweeps_at, usual_limits }
import ./units

type ReportsPerSecond = Int where 1 <= it <= 20
type CentimetersPerSecond = Int where 50 <= it <= 300
type Meters = Int where 3 <= it <= 40

// A roller that starts at the origin.
data Drive { rate: ReportsPerSecond, speed: CentimetersPerSecond }

fn Drive.report(self, edit reports: List<Report>, x: F64, y: F64) {
  reports.push(report_at(F64(reports.size) / F64(@rate), x, y))
}

fn Drive.go_to(self, edit reports: List<Report>, x: F64, y: F64) {
  if reports.is_empty() { @report(edit reports, 0.0, 0.0) }
  from = reports[reports.size - 1].position.in_meters()
  steps =
    units.nearest_int(((x - from.x).hypot(y - from.y) * F64(100 * @rate) / F64(@speed)).ceil())
  for step in 1..=steps {
    share = F64(step) / F64(steps)
    @report(edit reports, from.x + (x - from.x) * share, from.y + (y - from.y) * share)
  }
}

// What the fix does while it's away.
type Wildness = follows | sticks | scatters | wanders

// Puts the reports from 12 m to 10,000 km to one side of the x axis.
fn spoil(edit reports: [Report], wildness: Wildness, edit dice: Rng) {
  far = 12.0 * 10.0.pow(5.9 * dice.float().powi(4))
  side = if dice.chance(0.5) { 1.0 } else { -1.0 }
  (east, north) = (far * dice.normal() / 2.0, far * side)
  for at, edit report in reports {
    real = report.position.in_meters()
    seconds = (report.time - Moment.epoch()).float_seconds()
    report.position = match wildness {
      :follows => Point.from_meters(real.x + east, real.y + north)
      :sticks => Point.from_meters(east, north)
      :scatters => Point.from_meters(east + 9.0 * dice.normal(), north + side * F64(at % 2 * 9))
      :wanders => Point.from_meters(east + 2.0 * seconds.cos(), north + 2.0 * seconds.sin())
    }
  }
}

test "wild fixes between two runs take no sweep from either" (
  drive: Drive,
  length: Meters,
  wildness: Wildness,
  seed: u64,
) {
  var dice = random.new(seed), reports = List<Report>()
  for _ in 0..3 {
    drive.go_to(edit reports, F64(length), 0.0)
    marks = [(F64(length), -2.5), (0.0, -2.5), (0.0, 0.0)].map(((x, y)) => {
      start = reports.size
      drive.go_to(edit reports, x, y)
      start
    })

    // They may hide all of the way back, or come in several spells. But ones that wander leave the
    // changes of lane in sight, since they may happen to carry straight on (see the last test).
    var first = marks[0], end = reports.size - 1
    if wildness is :wanders { (first, end) = (marks[1], marks[2] - 1) }
    if first < end and dice.chance(0.3) {
      spoil(edit reports[first..end], wildness, edit dice)
      continue
    }

    for _ in 0..dice.between(1, 3) {
      if first >= end { break }
      start = dice.between(first, end - 1)
      first = dice.between(start + 1, end)
      spoil(edit reports[start..first], wildness, edit dice)
      first += 2 * drive.rate
    }
  }

  legs = legs_of(0, reports, usual_limits)
  for step in 11..10 * length - 10 { expect count(legs, F64(step) / 10.0, 0.5) == 3 }
}

test "wild fixes add no sweep to one run, though it stops, or the fix comes back too far behind" (
  drive: Drive,
  wildness: Wildness,
  seed: u64,
) {
  var dice = random.new(seed), reports = List<Report>()
  drive.go_to(edit reports, 60.0, 0.0)
  first = reports.size
  for _ in 0..dice.between(1, 12 * drive.rate) { drive.report(edit reports, 60.0, 0.0) }
  spoil(edit reports[first..], wildness, edit dice)

  // Jumps in a row that last longer than the longest gap are a long gap, and not a jump.
  away = F64(reports.size - first + 1) / F64(drive.rate)
  behind = if away > 9.0 or dice.chance(0.5) { 0.5 * dice.float() } else { 4.0 * away + 2.5 }
  drive.report(edit reports, 60.0 - behind, 0.0)
  drive.go_to(edit reports, 70.0, 0.0)

  legs = legs_of(0, reports, usual_limits)
  for step in 0..1400 { expect count(legs, F64(step) / 20.0, 0.5) == 1 }
}

// The roller stands at x, and its fix keeps going away and coming back.
fn Drive.stand_fitfully(self, edit reports: List<Report>, x: F64, edit dice: Rng) {
  for _ in 0..2 { @report(edit reports, x, 0.0) }
  for _ in 0..dice.below(30) {
    first = reports.size
    for _ in 0..[1, 2, 15 * @rate][dice.below(3)] { @report(edit reports, x, 0.0) }
    spoil(edit reports[first..], if dice.chance(0.5) { :sticks } else { :scatters }, edit dice)
    for _ in 0..dice.between(1, 20) { @report(edit reports, x, 0.0) }
  }
}

test "however often a standing roller's fix goes away and back, a jump backward adds no sweep" (
  drive: Drive,
  behind: Meters,
  seed: u64,
) {
  var dice = random.new(seed), reports = List<Report>()
  drive.go_to(edit reports, 50.0, 0.0)
  drive.stand_fitfully(edit reports, 50.0, edit dice)
  drive.stand_fitfully(edit reports, F64(48 - behind), edit dice)
  drive.go_to(edit reports, 60.0, 0.0)

  legs = legs_of(0, reports, usual_limits)
  for step in 0..600 { expect count(legs, F64(step) / 10.0, 0.5) == 1 }
}

test "a fix that runs ahead or behind for a while sweeps no spot twice" (drive: Drive, seed: u64) {
  var dice = random.new(seed), reports = List<Report>()
  drive.go_to(edit reports, 80.0, 0.0)
  first = dice.between(1, reports.size - 2)
  error = dice.between(8000, 40_000) * if dice.chance(0.5) { 1 } else { -1 }
  for at in first..dice.between(first + 1, reports.size - 1) { reports[at].position.x += error }

  legs = legs_of(0, reports, usual_limits)
  for step in 0..800 { expect count(legs, F64(step) / 10.0, 0.5) <= 1 }
}

test "a stuck fix hides a drive back only if it was off the way, and the roller had time" {
  (x, y, restart, sweeps) =
    each((5.0, 24.0, 13.0, 2), (5.0, 24.0, 12.999, 1), (5.0, 2.001, 30.0, 2), (5.0, 2.0, 30.0, 1))

  // It's stuck from a moment after the first run until a moment before the second.
  stuck = List.filled_by(9, i => report_at(10.1 + (restart - 10.2) * F64(i) / 8.0, x, y))
  reports = [report_at(0.0, 0.0, 0.0), report_at(10.0, 12.0, 0.0)]
    + stuck
    + [report_at(restart, 0.0, 0.0), report_at(restart + 10.0, 12.0, 0.0)]
  expect count(legs_of(0, reports, usual_limits), 6.0, 0.0) == sweeps
}

test "a wild fix while the roller stands doesn't excuse a later jump backward" {
  stop = List.filled(20, 8.0)
  var reports = along_x([0.0, 4.0, 8.0] + stop + [-0.1, 3.0, 6.0])
  reports[each(3, 12, 22)].position.y = 24_000
  expect count(legs_of(0, reports, usual_limits), 5.0, 0.0) == 1
}

// This could also be a roller that went back while its fix was away. Nothing tells them apart.
test "wild fixes that carry straight on, and come back behind, are taken for one run" {
  var reports = along_x([0.0, 3.0, 4.0, 5.0, 6.0, 0.0, 3.0])
  for at in 2..5 { reports[at].position.y = 24_000 }
  expect count(legs_of(0, reports, usual_limits), 1.5, 0.0) == 1
}

type Millimeters = Int where 100 <= it <= 3000

test "single bad fixes cost a roller just the steps that they spoil, at any speed" (
  rate: ReportsPerSecond,
  per_second: Millimeters,
  wildness: Wildness,
  seed: u64,
) {
  // It goes back and forth with stops. Each run is 0.5 m long, even if its ends are spoiled.
  var dice = random.new(seed), places: List<Int> = [0]
  stride = per_second / rate
  for run in 0..6 {
    for _ in 0..max(5, 500.ceil_div(stride) + 2) + dice.below([2, 40][dice.below(2)]) {
      places.push(places[places.size - 1] + if run % 2 == 0 { stride } else { -stride })
    }

    if dice.chance(0.3) { places.grow_by(dice.below(30), places[places.size - 1]) }
  }

  // Good fixes have to get ahead of the wild ones, as README.md says, or either might be right.
  var reports = List<Report>(), is_bad = List<Bool>()
  (share, share_poor) = (dice.float(), F64(dice.below(3)) / 2.0)
  for at, x in places {
    is_bad.push(at != 19 and at != 20 and is_bad.last() != true and dice.chance(share))
    reports.push(report_at(F64(at) / F64(rate), F64(x) / 1000.0, 0.0))
    if not is_bad[at] { continue }

    if dice.chance(share_poor) {
      reports[at] = poor(reports[at])
    } else {
      var same_dice = random.new(seed)
      spoil(edit reports[at..], wildness, edit same_dice)
    }
  }

  legs = legs_of(0, reports, usual_limits)
  for x in dice.sample(places, min(places.size, 100)) {
    crossings = List.filled_by(places.size - 1, i => {
      (places[i] <= x) != (places[i + 1] <= x) and not (is_bad[i] or is_bad[i + 1])
    })

    expect count(legs, F64(x + 2) / 1000.0, 0.5) == crossings.count(it => it)
  }
}

test "a roller that stands rolls nothing, however often its fix is poor, or jumps away and back" (
  rate: ReportsPerSecond,
  seed: u64,
) {
  var dice = random.new(seed), reports = List<Report>()
  spots = List.filled_by(dice.between(1, 8), _ => {
    // It's only just too far to have been driven to, or further.
    away = 4.0 / F64(rate) + 0.4 + F64(dice.below(4))
    [(away, 0.0), (-away, 0.0), (0.0, away)][dice.below(3)]
  })

  // Lone good fixes, between wild ones that move on, would look like the wild ones of a drive.
  fewest_good = min(spots.size, 2)
  for _ in 0..100 {
    spot = spots[dice.below(spots.size)]
    for kind in ["good", "poor", "wild"] {
      (x, y) = if kind == "wild" { spot } else { (0.0, 0.0) }
      fewest = if kind == "good" { fewest_good } else { 0 }
      for _ in 0..fewest + dice.below([2, 4, 15][dice.below(3)]) {
        seconds = F64(reports.size) / F64(rate)
        report = report_at(seconds, x + 0.14 * dice.float(), y + 0.14 * dice.float())
        reports.push(if kind == "poor" { poor(report) } else { report })
      }
    }
  }

  expect legs_of(0, reports, usual_limits).is_empty()
}

test "however the accuracy comes and goes on a long way back, the next run is a sweep" (
  drive: Drive,
  seed: u64,
) {
  var dice = random.new(seed), reports = List<Report>()
  (length, lane) = (F64(drive.speed) * 0.11 + 10.0 * dice.float(), -2.5 * dice.float())
  drive.go_to(edit reports, length, 0.0)
  first = reports.size
  for (x, y) in [(length, lane), (0.0, lane), (0.0, 0.0)] { drive.go_to(edit reports, x, y) }

  // Spells of poor fixes and of good ones take turns.
  longest = List.filled_by(2, _ => [1, 3, 2 * drive.rate, 12 * drive.rate][dice.below(4)])
  var at = first
  while at < reports.size - 1 {
    end = min(at + dice.between(1, longest[0]), reports.size - 1)
    for edit report in reports[at..end] { report = poor(report) }
    at = end + dice.between(1, longest[1])
  }

  // It may pause before it sets off again.
  for _ in 0..dice.below(2) * 30 { drive.report(edit reports, 0.0, 0.0) }
  restart = reports[reports.size - 1].time
  drive.go_to(edit reports, length, 0.0)

  legs = legs_of(0, reports, usual_limits)
  for step in 11..units.nearest_int(10.0 * length) - 11 {
    expect sweeps_at(legs, F64(step) / 10.0, 0.5).count(sweep => sweep.before.time >= restart) == 1
  }
}
