import random
import ./alignment { Alignment, Stretch }
import ./report { Report, Work }
import ./samples { along_x, legs_of, usual_layer, usual_limits }
import ./totals { Totals }

// It's 3 m wide, and runs from 3 m west of the origin to 3 m east.
const road = Alignment {
  centerline: [Point { x: -3000, y: 0 }, Point { x: 3000, y: 0 }],
  start: 0,
  width: 3000,
}

fn surveyed(paver: [Report], roller: [Report], number: LayerNumber) -> List<Strip> {
  legs = legs_of(0, paver, usual_limits) + legs_of(1, roller, usual_limits)
  survey(Surface(road, Stretch { from: 0, to: 6000 }), legs, number, usual_layer)
}

test "the totals share out a road's cells by their passes" {
  strips = surveyed(along_x([-3.0, 0.0, 2.0], work: :paving(1)), along_x([-2.0, 1.0, 0.0], 60), 1)
  expect Totals(strips, 2)
    == Totals { unpaved: 800, under_rolled: 800, compacted: 200, by_passes: [400, 400, 200] }
}

test "with a timing, a row is cut where its condition changes, and not at each deadline" {
  paver = along_x([-3.0, -2.0, -1.0, 0.0, 1.0, 2.0], work: :paving(1))
  legs = legs_of(0, paver, usual_limits) + legs_of(1, along_x([1.0, 3.0, 1.0], 10), usual_limits)
  timing = Timing(Moment.from_seconds(62), 1m, usual_layer)
  strips = survey(Surface(road, Stretch { from: 0, to: 6000 }), legs, 1, usual_layer, timing)

  row = strips.filter(strip => strip.first.row == 0)
  expect row.map(strip => strip.cells) == [20, 20, 10, 10]
  expect row.map(strip => strip.outlook) == [
    Outlook {
      condition: :late,
      roll_by: Moment.from_seconds(61),
      lost_by: Moment.from_seconds(62),
    },
    Outlook {
      condition: :open,
      roll_by: Moment.from_seconds(63),
      lost_by: Moment.from_seconds(64),
    },
    none,
    none,
  ]
}

// A machine that drifts east as it staggers about, so that its legs are far from straight.
fn stagger(edit dice: random.Rng, start: Int, work: Work) -> List<Report> {
  var position = Point { x: -3500, y: dice.between(-2000, 2000) }
  List.filled_by(50, i => {
    position.x += dice.between(-300, 600)
    position.y += dice.between(-400, 400)
    Report { time: Moment.from_seconds(start + i), position, width: dice.between(1000, 3000), work }
  })
}

test "no leg that crosses a cell is missed by its bounds or its tiles" (seed: u64) {
  var dice = random.new(seed)
  legs = legs_of(0, stagger(edit dice, 0, :paving(1)), usual_limits)
    + legs_of(1, stagger(edit dice, 60, samples.hot), usual_limits)

  var all = List<read Leg>()
  for leg in legs { all.push(leg) }

  for strip in survey(Surface(road, Stretch { from: 0, to: 6000 }), legs, 1, usual_layer) {
    for column in strip.first.column..strip.end_column() {
      center = Cell { ..strip.first, column }.center()
      expect strip.passes == passes.count(sweeps_over(center, all), 1, usual_layer)

      spot = geometry.Bounds { low: center, high: center }
      expect legs.all(leg => leg.crossing(center) is none or leg.bounds().overlap(spot) is not none)
    }
  }
}

// Each is 5 long, so that the model's arithmetic is exact.
table Bearing | east: Int | north: Int {
  to_east     | 5         | 0
  to_west     | -5        | 0
  to_north    | 0         | 5
  northeast   | 4         | 3
  southwest   | -4        | -3
  southeast   | 3         | -4
}

table Job   | work: Work {
  lay_lower | :paving(1)
  lay_upper | :paving(2)
  roll_hot  | :rolling(150_000)
  roll_warm | :rolling(80_000)
  roll_cold | :rolling(79_000)
}

type Shift = Int where -1000 <= it <= 1000
type HalfWidth = Int where 300 <= it <= 1500
type Doublings = Int where 0 <= it <= 7

// A straight run of 5.12 m whose middle is at (x, y), reported in 1 to 128 steps.
data Run { job: Job, x: Shift, y: Shift, bearing: Bearing, reach: HalfWidth, doublings: Doublings }

fn Run.reports(self, start: Moment) -> List<Report> {
  steps = 1 << @doublings
  List.filled_by(steps + 1, i => {
    fifths = 1024 * i / steps - 512
    Report {
      time: start + 8s * i / steps,
      position: Point { x: @x + fifths * @bearing.east, y: @y + fifths * @bearing.north },
      width: 2 * @reach,
      work: @job.work,
    }
  })
}

// How far into the run it crosses the point, if it does.
fn Run.crosses_at(self, x: Int, y: Int) -> F64? {
  along = (x - @x) * @bearing.east + (y - @y) * @bearing.north + 5 * 2560
  across = (y - @y) * @bearing.east - (x - @x) * @bearing.north
  if 0 <= along < 5 * 5120 and across.abs() <= 5 * @reach {
    (F64(along) / 5.0).round()
  } else {
    none
  }
}

// A roller that carries on from where it stopped is still on the same sweep, for a drum's width.
fn Run.resumes(self, earlier: Run, x: Int, y: Int) -> Bool {
  first = earlier.crosses_at(x, y) else return false
  second = @crosses_at(x, y) else return false
  east = @x - earlier.x - 512 * (@bearing.east + earlier.bearing.east)
  north = @y - earlier.y - 512 * (@bearing.north + earlier.bearing.north)
  drift = F64(east * east + north * north).sqrt()
  is_onward = @bearing.east * earlier.bearing.east + @bearing.north * earlier.bearing.north >= 0
  drift <= 500.0 and is_onward and 5120.0 - first - drift.round() + second <= F64(2 * @reach)
}

// The model replays the day at one point, and knows nothing of reports, legs or tiles.
fn model_passes(runs: [Run], x: Int, y: Int, laying: Job) -> Int? {
  var count: Int? = none
  var last_rolling: Run? = none
  var is_on_top = false
  for run in runs {
    is_over = run.crosses_at(x, y) is not none
    if run.job.work is :rolling(_) {
      is_sweep = is_over and not (last_rolling is some(earlier) and run.resumes(earlier, x, y))
      if is_sweep and is_on_top and run.job is not :roll_cold { count = count.map(n => n + 1) }
      last_rolling = run
    } else if is_over {
      is_on_top = run.job == laying
      if is_on_top { count = 0 }
    }
  }

  count
}

test "every cell agrees with a plain model" (runs: [Run; 12], is_upper: Bool) {
  var paver = List<Report>(), roller = List<Report>()
  for i, run in runs {
    edit machine = if run.job.work is :paving(_) { paver } else { roller }
    machine.append(run.reports(Moment.epoch() + 1m * i))
  }

  var actual = List<(Int, Int, Int?)>(), expected = List<(Int, Int, Int?)>()
  for strip in surveyed(paver, roller, if is_upper { 2 } else { 1 }) {
    for i in 0..strip.cells {
      actual.push((strip.first.row, strip.first.column + i, strip.passes))
    }
  }

  laying: Job = if is_upper { :lay_upper } else { :lay_lower }
  for row in -15..15 {
    for column in -30..30 {
      expected.push((row, column, model_passes(runs, column * 100 + 50, row * 100 + 50, laying)))
    }
  }

  expect actual == expected
}
