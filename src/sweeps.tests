import math { tau }
import random
import ./geometry { Segment }
import ./report { Report }
import ./samples { along_x, count, hot, legs_of, poor, report_at, usual_limits }
import ./units { nearest_int }

fn driven(reports: [Report]) -> List<Leg> { legs_of(0, reports, usual_limits) }

test "a drum sweeps its own width, from the first report to the last" {
  legs = driven(along_x([0.0, 1.0, 2.0]))
  expect count(legs, each(0.0, 1.0, 1.999), each(-1.0, 0.0, 1.0)) == 1
  expect count(legs, 1.0, 1.001) == 0 and count(legs, 1.0, -1.001) == 0
  expect count(legs, -0.001, 0.0) == 0 and count(legs, 2.001, 0.0) == 0
}

test "where the width changes, the narrower one is swept" {
  legs = driven([report_at(0.0, 0.0, 0.0), Report { ..report_at(1.0, 1.0, 0.0), width: 1000 }])
  expect count(legs, 0.5, 0.5) == 1 and count(legs, 0.5, 0.6) == 0
}

test "a drum that shifts sideways sweeps where it's reported, and not where its leg began" {
  legs = driven(along_x([0.0, 1.0]) + [report_at(2.0, 1.0, 0.4), report_at(3.0, 1.25, 0.4)])
  expect count(legs, 1.15, each(-0.95, -0.601, 1.401)) == 0
  expect count(legs, 1.15, -0.6) == 1 and count(legs, 1.15, 1.4) == 1
}

test "going there and back is two sweeps, right up to the turn" {
  legs = driven(along_x([0.0, 1.0, 2.0, 2.3, 2.1, 1.0, 0.0]))
  expect count(legs, each(0.1, 1.0, 2.25), 0.9) == 2 and count(legs, 2.35, 0.0) == 0
}

test "each short run forward is a sweep, though the way back misses the spot" {
  corners = [(0.0, 0.0), (5.0, 0.0), (2.5, -0.5)]
  reports = List.filled_by(12, i => report_at(F64(2 * i), corners[i % 3].0, corners[i % 3].1))
  expect count(driven(reports), 2.5, 0.9) == 4
}

test "two rollers in a row make a sweep each" {
  run = along_x([0.0, 1.0])
  expect count(driven(run) + legs_of(1, run, usual_limits), 0.5, 0.0) == 2
}

test "a slow corner is swept once, inside and out" {
  legs = driven([
    report_at(0.0, -2.0, 0.0),
    report_at(10.0, -0.5, 0.0),
    report_at(20.0, 0.0, 0.0),
    report_at(30.0, 0.0, 0.5),
    report_at(40.0, 0.0, 2.0),
  ])
  expect count(legs, -0.9, 0.9) == 1 and count(legs, 0.7, -0.7) == 1
  expect count(legs, 0.8, -0.8) == 0
}

test "each lap of a roundabout is a sweep" {
  angles = List.filled_by(3 * 40 + 1, i => tau * F64(i) / 40.0)
  legs = driven(angles.map(angle => report_at(angle * 5.0, 6.0 * angle.cos(), 6.0 * angle.sin())))
  expect count(legs, 0.0, each(5.1, 6.0, 6.9, -5.1, -6.9)) == 3
}

test "a wild fix doesn't cost a lap" {
  angles = List.filled_by(2 * 40 + 1, i => tau * F64(i) / 40.0)
  var laps = angles.map(angle => report_at(angle * 5.0, 6.0 * angle.cos(), 6.0 * angle.sin()))
  laps[30].position.x += 1_000_000
  expect count(driven(laps), 0.0, 6.0) == 2
}

test "a fix that jumps backward doesn't make a second sweep" {
  legs = driven(along_x([0.0, 3.0, 6.0, 9.0, 4.0, 7.0, 10.0]))
  expect count(legs, each(5.0, 8.0), 0.0) == 1
}

test "nor does one that jumps so far back that the roller takes a while to catch up" {
  places = List.filled_by(21, i => F64(i))
  legs = driven(along_x(places) + along_x(places[5..], from: 21))
  expect count(legs, each(5.0, 12.0, 19.9), 0.0) == 1
}

test "nor does one that drifts while the roller is switched off" {
  legs = driven(along_x([0.0, 1.0, 2.1]) + along_x([1.9, 3.0], from: 3600))
  expect count(legs, 2.0, 0.0) == 1
}

test "nor does one that jumps just after the roller is switched on again" {
  legs = driven(along_x([0.0, 4.0, 8.0]) + along_x([8.1, 2.0, 6.0, 10.0], from: 3600))
  expect count(legs, 5.0, 0.0) == 1
}

test "the same run made again after a gap is another sweep" {
  places = [0.0, 1.0, 2.0]
  expect count(driven(along_x(places) + along_x(places, from: 60)), 1.5, 0.0) == 2
}

test "so is one that follows a long drive back at more than the top speed" {
  rate = each(1, 20)
  reports = List.filled_by(132 * rate, i => {
    seconds = F64(i) / F64(rate)
    report_at(seconds, max(min(seconds, 360.0 - 5.0 * seconds), seconds - 72.0), 0.0)
  })

  expect count(driven(reports), 30.0, 0.0) == 2
}

test "so is a run that starts nearby, once the roller has moved during a gap" {
  reports = [
    report_at(0.0, -0.296, -3.258),
    report_at(8.0, -0.296, 1.862),
    report_at(60.0, -1.604, 0.019),
    report_at(68.0, 3.516, 0.019),
  ]
  expect count(driven(reports.map(each => Report { ..each, width: 2826 })), -1.55, 1.35) == 2
  expect count(driven(along_x([0.0, 2.0]) + along_x([1.4, 3.0], from: 60)), 1.7, 0.0) == 2
}

test "a gap of a few seconds is too short to have gone back in, even where it's a long one" {
  reports = along_x([0.0, 3.0]) + along_x([0.0, 3.0], from: 4)
  expect count(legs_of(0, reports, Limits { ..usual_limits, max_gap: 1s }), 1.5, 0.0) == 1
}

test "a spell of poor fixes is a jump, unless it's longer than the longest gap" {
  (restart, sweeps) = each((12.0, 1), (12.001, 2))
  way_back = along_x([1.5, 1.0, 0.5], from: 3).map(each => poor(each))
  again = [report_at(restart, 0.0, 0.0), report_at(13.0, 2.0, 0.0)]
  expect count(driven(along_x([0.0, 1.0, 2.0]) + way_back + again), 1.25, 0.0) == sweeps
}

test "a paver that backs up a little to start the next layer lays both" {
  lower = along_x([0.0, 1.0, 2.0], work: :paving(1))
  expect count(driven(lower + along_x([1.5, 2.5], 60, :paving(2))), 1.75, 0.0) == 2
}

type ReportsPerSecond = Int where 1 <= it <= 100
type CentimetersPerSecond = Int where 50 <= it <= 350
type Degrees = Int where 0 <= it < 360

// The roller goes 5 m, stands for a minute, and goes another 5 m. Its fixes have 2 cm of normal
// noise on each axis.
fn expect_one_noisy_sweep(rate: Int, speed: F64, bearing: Degrees, seed: u64) {
  (east, north) = (F64(bearing).to_radians().cos(), F64(bearing).to_radians().sin())
  var noise = random.new(seed), reports = List<Report>(), meters = 0.0
  while meters < 10.0 {
    seconds = F64(reports.size) / F64(rate)
    meters = max(min(seconds * speed, 5.0), (seconds - 60.0) * speed)
    (error_x, error_y) = (noise.normal() * 0.02, noise.normal() * 0.02)
    reports.push(report_at(seconds, meters * east + error_x, meters * north + error_y))
  }

  legs = driven(reports)
  for step in 5..=95 {
    along = F64(step) / 10.0
    for left in [-0.9, -0.5, 0.0, 0.5, 0.9] {
      expect count(legs, along * east - left * north, along * north + left * east) == 1
    }
  }
}

test "a noisy run with a long stop is one sweep, at any rate, speed and bearing" (
  rate: ReportsPerSecond,
  speed: CentimetersPerSecond,
  bearing: Degrees,
  seed: u64,
) {
  expect_one_noisy_sweep(rate, F64(speed) / 100.0, bearing, seed)
}

test "noise between quick reports isn't taken for a jump" {
  expect_one_noisy_sweep(each(1, 2, 20, 50, 100), each(1.0, 1.5, 3.0), 0, 1)
}

test "the end of a fast run is swept, though its last fixes look too fast" {
  expect_one_noisy_sweep(52, 3.47, 211, 999_999)
}

type DrumWidth = Int where 100 <= it <= 5000

// The roller only ever drives one way, with stops. Each fault puts its fixes further out from then
// on, by an impossible jump or by a drift while it's switched off.
fn one_faulty_sweep(edit dice: random.Rng, rate: Int, speed: F64, bearing: F64) -> List<Report> {
  var reports: List<Report> = [report_at(0.0, 0.0, 0.0)]
  var seconds = 0.0, x = 0.0, y = 0.0
  for _ in 0..5 {
    (driving, standing) = (dice.between(1, 20) * rate, dice.between(0, 1) * 15 * rate)
    for i in 0..driving + standing {
      step = if i < driving { speed / F64(rate) } else { 0.0 }
      seconds += 1.0 / F64(rate)
      x += step * bearing.cos()
      y += step * bearing.sin()
      reports.push(report_at(seconds, x, y))
    }

    is_drift = dice.chance(0.3)
    error = if is_drift { 0.49 * dice.float() } else { 0.3 + 4.0 / F64(rate) + 10.0 * dice.float() }
    way = bearing + tau / 2.0 + dice.normal() * if dice.chance(0.7) { 0.05 } else { 3.0 }
    seconds += if is_drift { 600.0 } else { 1.0 / F64(rate) }
    x += error * way.cos()
    y += error * way.sin()
    reports.push(report_at(seconds, x, y))
  }

  reports
}

test "a roller that never comes back sweeps no spot twice, however its fix jumps" (
  rate: ReportsPerSecond,
  speed: CentimetersPerSecond,
  bearing: Degrees,
  width: DrumWidth,
  seed: u64,
) {
  var dice = random.new(seed)
  reports = one_faulty_sweep(edit dice, rate, F64(speed) / 100.0, F64(bearing).to_radians())
  legs = driven(reports.map(each => Report { ..each, width }))
  for report in dice.sample(reports, 50) {
    spot = report.position.in_meters()
    expect count(legs, spot.x, spot.y) <= 1
  }
}

test "every run back or forth is a sweep of the spots that it goes over, however short and quick" (
  rate: ReportsPerSecond,
  speed: CentimetersPerSecond,
  seed: u64,
) {
  var dice = random.new(seed)
  ends = List.filled_by(9, i => {
    Point.from_meters((1.5 + 2.0 * dice.float()) * F64(i % 2 * 2 - 1), 2.0 * dice.float())
  })

  runs = List.filled_by(8, i => Segment { from: ends[i], to: ends[i + 1] })
  var reports = List<Report>()
  for run in runs {
    for along in 0..nearest_int(run.length()) by 10 * speed / rate {
      time = Moment.epoch() + 1s * reports.size / rate
      reports.push(Report { time, position: run.point_at(F64(along)), width: 2000, work: hot })
    }
  }

  last = Report { ..report_at(F64(reports.size) / F64(rate), 0.0, 0.0), position: ends[8] }
  legs = driven(reports + [last])
  for y in -1000..3000 by 100 {
    distances = runs.map(run => run.project(Point { x: 0, y }).distance)
    if distances.any(distance => 990.0 < distance < 1010.0) { continue }
    expect count(legs, 0.0, F64(y) / 1000.0) == distances.count(distance => distance < 1000.0)
  }
}

type Radius = Int where 3 <= it <= 12
type RollerWidth = Int where 800 <= it <= 2500

test "each noisy lap of a curve is one sweep, at any rate, speed and radius" (
  rate: ReportsPerSecond,
  speed: CentimetersPerSecond,
  radius: Radius,
  width: RollerWidth,
  seed: u64,
) {
  // It goes round one and a half times. No step is over a meter, which would cut the curve.
  step = min(F64(speed) / 100.0 / F64(rate), 1.0) / F64(radius)
  var noise = random.new(seed)
  turn = if noise.chance(0.5) { step } else { -step }
  legs = driven(List.filled_by(nearest_int(1.5 * tau / step) + 1, i => {
    x = F64(radius) * (turn * F64(i)).cos() + noise.normal() * 0.02
    y = F64(radius) * (turn * F64(i)).sin() + noise.normal() * 0.02
    Report { ..report_at(F64(i) / F64(rate), x, y), width }
  }))

  for degrees in 20..=340 by 5 {
    if 160 < degrees < 200 { continue }

    angle = F64(degrees).to_radians() * turn / step
    for side in [-1.0, 0.0, 1.0] {
      out = F64(radius) + side * (F64(width) / 2000.0 - 0.15)
      expect count(legs, out * angle.cos(), out * angle.sin()) == if degrees < 180 { 2 } else { 1 }
    }
  }
}
