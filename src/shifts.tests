import random
import tasks
import ./geometry { Point, Segment }
import ./samples { along_x, count, legs_of, poor, report_at, usual_limits }

const loosest = Limits { max_gap: 1m, max_speed: 10_000 }

// A square, with all of its tiles.
fn around(center: Point, reach: Int) -> Ground {
  bounds = Bounds { low: center, high: center }.widened(reach)
  Ground {
    bounds,
    tiles: Set.of(tiles.near(Segment { from: center, to: center }, 2 * reach, bounds)),
  }
}

// A square meter on the x axis.
fn spot(x: F64) -> Ground { around(Point.from_meters(x, 0.0), 500) }

// The tiles that these reports were made in.
fn visited(reports: [Report]) -> Ground {
  var bounds = Bounds { low: reports[0].position, high: reports[0].position }
  for each in reports {
    bounds = bounds.joined(Bounds { low: each.position, high: each.position })
  }

  Ground { bounds, tiles: Set.of(reports.map(each => Tile.at(each.position))) }
}

fn recorded(reports: [Report]) -> State {
  var state = State {}
  logbook.record(edit state, "a7", "roller", reports)
  state
}

type Meters = Int where -300 <= it <= 300

test "a spot's legs are those of the whole track" (x: Meters) {
  reports = List.filled_by(2100, i => report_at(F64(i), F64(i) * 0.3 - 310.0, 0.0))
  ground = spot(F64(x))
  whole =
    legs_of(0, reports, usual_limits).filter(leg => leg.bounds().overlap(ground.bounds) is not none)
  expect not whole.is_empty()
  expect legs_near(recorded(reports.reversed()), "a7", usual_limits, ground) == whole
}

test "a leg is found though both of its reports are far away" {
  state = recorded([report_at(59.0, -300.0, 0.0), report_at(119.0, 300.0, 0.0)])
  expect legs_near(state, "a7", loosest, spot(0.0)).size == 1
  expect legs_near(state, "a8", loosest, spot(0.0)).is_empty()
}

test "a leg that's within the ground's bounds is left out, unless it reaches one of its tiles" {
  ends = visited([report_at(0.0, 0.5, 0.5), report_at(0.0, 30.5, 0.5)])
  state = recorded(along_x(List.filled_by(11, i => F64(3 * i))))
  expect legs_near(state, "a7", usual_limits, ends).map(leg => leg.start().x) == [0, 27_000]
}

test "a shift that never came near isn't read" {
  state = recorded([report_at(0.0, 0.0, 0.0), report_at(600.0, 5000.0, 0.0)])
  var visits = Visits(state, "a7", spot(5000.0).bounds)
  expect visits.first() == ("roller", 10)
  visits.skip_through(state, "a7", "roller", 10)
  expect visits.first() is none
}

test "a wide screed is found from the next zone, however strict the road's limits" {
  reports = List.filled_by(8, i => report_at(F64(i), -9.0, F64(i) / 10.0, :paving(1)))
  state = recorded(reports.map(each => Report { ..each, width: 20_000 }))
  expect legs_near(state, "a7", Limits { max_gap: 1s, max_speed: 100 }, spot(1.0)).size == 2
}

// Half an hour of wandering over many zones, far from the origin, with a few long breaks.
fn roam(edit dice: random.Rng) -> List<Report> {
  var seconds = 0.0, x = 500_000.0, y = -5_400_000.0, bearing = 0.0
  List.filled_by(1800, _ => {
    seconds += if dice.chance(0.003) { 200.0 * dice.float() + 1.0 } else { 1.0 }
    bearing += dice.normal() * 0.2
    speed = if dice.chance(0.7) { 0.2 } else { 3.5 }
    x += speed * bearing.cos()
    y += speed * bearing.sin()
    report_at(seconds, x, y)
  })
}

test "leaving out the shifts that were elsewhere changes no leg near a spot" (seed: u64) {
  var dice = random.new(seed)
  reports = roam(edit dice)
  center = reports[dice.below(reports.size)].position
  ground = around(center, 500)

  near = legs_near(recorded(reports), "a7", usual_limits, ground)
  all = legs_of(0, reports, usual_limits)
  whole = all.filter(leg => ground.is_reached_by(leg))
  expect near.map(leg => (leg.fixes, leg.heading, leg.entry))
    == whole.map(leg => (leg.fixes, leg.heading, leg.entry))

  // Those that are left out cross none of it.
  for east in -500..=500 by 100 {
    for north in -500..=500 by 100 {
      point = Point { x: center.x + east, y: center.y + north }
      expect near.count(leg => leg.crossing(point) is not none)
        == all.count(leg => leg.crossing(point) is not none)
    }
  }
}

test "a spot's legs are found in the memory of one shift, however many shifts came near" {
  reports = List.filled_by(40 * 3000, i => {
    report_at(F64(i / 3000) * 86_400.0 + F64(i % 3000) / 10.0, F64(i % 3000) / 10.0, 0.0)
  })

  state = recorded(reports)
  legs = tasks.isolated(limits: tasks.Limits { memory: 4 << 20 }, () => {
    legs_near(state, "a7", usual_limits, spot(100.25))
  })

  expect legs.size == 40 * 7
}

test "a trip carries over from shift to shift, as it does within one" {
  restart: List<F64> = each([1.5], [1.7], [1.2, -4.0])
  reports = along_x([0.0, 1.0]) + along_x([1.1], 600) + along_x(restart + [-1.0], 1200)
  odometers = legs_near(recorded(reports), "a7", usual_limits, spot(0.0)).map(leg => leg.odometer)
  expect odometers == legs_of(0, reports, usual_limits).map(leg => leg.odometer)
}

test "a roller that works elsewhere, and restarts where it had stopped, makes a new sweep" {
  reports = along_x([8.0, 10.0]) + along_x([900.0, 902.0], 600) + along_x([9.6, 12.0], 1200)
  expect count(legs_near(recorded(reports), "a7", usual_limits, spot(10.0)), 9.8) == 2
}

test "a spot has the same sweeps, however much of the road is surveyed with it" (seed: u64) {
  var dice = random.new(seed), reports = List<Report>()
  for shift in 0..12 {
    // It starts at one of two sites, and either stands or goes a little way in either direction.
    start = F64(900 * dice.below(2)) + F64(dice.below(6)) / 5.0
    reports.append(along_x([start, start + F64(dice.between(-1, 2)) * 0.6], 600 * shift))
  }

  near = legs_near(recorded(reports), "a7", usual_limits, spot(0.5))
  whole = legs_of(0, reports, usual_limits)
  for step in 0..10 {
    expect count(near, F64(step) / 10.0) == count(whole, F64(step) / 10.0)
  }
}

test "a shift that's read a minute at a time is still one unbroken sweep" (seed: u64) {
  var dice = random.new(seed), x = 0.0
  reports = List.filled_by(600, i => {
    x += 0.2 * dice.float()
    report_at(F64(i), x, 0.0)
  })

  legs = legs_near(recorded(reports), "a7", usual_limits, visited(reports))
  for step in 2..500 { expect count(legs, F64(step) / 10.0) == 1 }
}

// The roller creeps, reverses and jumps between long stops, in which its fix wanders.
fn dawdle(edit dice: random.Rng) -> List<Report> {
  var reports = List<Report>(), x = 0.0
  for _ in 0..30 {
    step = [0.0, 0.03, -0.03, 0.3, -0.3, 5.0][dice.below(6)]
    wander = [0.0, 0.02, 0.1][dice.below(3)]
    for _ in 0..dice.between(1, if step.abs() < 0.1 { 200 } else { 3 }) {
      x += step
      (east, north) = (x + wander * dice.normal(), wander * dice.normal())
      reports.push(report_at(F64(reports.size), east, north))
    }
  }

  reports
}

test "reading a shift a minute at a time changes none of its legs" (seed: u64) {
  var dice = random.new(seed)
  reports = dawdle(edit dice)
  legs = legs_near(recorded(reports), "a7", usual_limits, visited(reports))
  expect legs == legs_of(0, reports, usual_limits)
}

test "where poor fixes say that a roller was changes none of its legs" (seed: u64) {
  var dice = random.new(seed), reports = List<Report>(), moved = List<Report>()
  for shift in 0..12 {
    // It works at one of two sites, and its poor fixes come in spells.
    var x = F64(900 * dice.below(2)), is_poor = false
    for second in 0..dice.between(1, 80) {
      if dice.chance(0.15) { is_poor = not is_poor }
      x += 0.4 * F64(dice.between(-2, 2))
      seconds = F64(600 * shift + second)
      error = dice.normal() * [1.0, 20.0, 1e6][dice.below(3)]
      elsewhere = report_at(seconds, F64(900 * dice.below(2)) + error, dice.normal())
      report = report_at(seconds, x, 0.0)
      reports.push(if is_poor { poor(report) } else { report })
      moved.push(if is_poor { poor(elsewhere) } else { report })
    }
  }

  ground = around(Point { x: 0, y: 0 }, 10_500)
  legs = legs_near(recorded(reports), "a7", usual_limits, ground)
  expect legs_near(recorded(moved), "a7", usual_limits, ground) == legs
}

test "the legs up to a time are those of a logbook that has no later report" (seed: u64) {
  var dice = random.new(seed), reports = List<Report>()
  for shift in 0..6 {
    // It works at one of two sites, and now and then jumps to the other.
    var x = F64(900 * dice.below(2))
    start = 600 * shift + dice.below(60)
    for second in start..start + dice.between(1, 150) {
      x = if dice.chance(0.02) { 900.0 - x } else { x + 0.4 * F64(dice.between(-2, 2)) }
      reports.push(report_at(F64(second), x, 0.0))
    }
  }

  (state, ground) = (recorded(reports), around(Point { x: 0, y: 0 }, 10_500))
  for _ in 0..10 {
    until = reports[dice.below(reports.size)].time + [-1m, -1us, 0s, 500ms, 2m][dice.below(5)]
    earlier = recorded(reports.filter(report => report.time <= until))
    expect legs_near(state, "a7", usual_limits, ground, until)
      == legs_near(earlier, "a7", usual_limits, ground)
  }
}

test "a leg doesn't end with a later report from the next minute" {
  state = recorded([report_at(58.0, 0.0, 0.0), report_at(61.0, 1.0, 0.0)])
  expect legs_near(state, "a7", usual_limits, spot(0.0), Moment.from_seconds(60)).is_empty()
  expect legs_near(state, "a7", usual_limits, spot(0.0), Moment.from_seconds(61)).size == 1
}
