import random
import tasks
import ./geometry { Point }
import ./logbook
import ./report { Report, Work }
import ./samples { hot, poor, report_at, usual_layer, usual_limits }
import ./state { Road }

// It's 2 m wide, and runs 1 km east from the origin, unless it's given another end.
fn state_with_road(end: Point = Point { x: 1_000_000, y: 0 }) -> State {
  centerline: List<Point> = [Point { x: 0, y: 0 }, end]
  alignment = Alignment { centerline, start: 0, width: 2000 }
  var state = State {}
  state.roads.insert("a7", Road { name: "A7", alignment, limits: usual_limits })
  state.layers.insert(("a7", 1), usual_layer)
  state
}

type Days = Int where 1 <= it <= 30

test "a short stretch is surveyed in little memory, however long the job has gone on" (
  days: Days,
  seed: u64,
) {
  var dice = random.new(seed), state = state_with_road()
  for day in 0..days {
    (machine, work): (Text, Work) = if day == 0 { ("paver", :paving(1)) } else { ("roller", hot) }

    // It either drives along the road, or stands beside it.
    (speed, y) = if day == 0 or dice.chance(0.5) { (1.0, 0.0) } else { (0.0, 10.0) }
    logbook.record(edit state, "a7", machine, List.filled_by(1000, i => {
      report_at(F64(day * 86_400 + i), speed * F64(i), y, work)
    }))
  }

  totals = tasks.isolated(limits: tasks.Limits { memory: 1 << 20 }, () => {
    Survey(state, "a7", 1, 10.0, 10.5).totals()
  })

  expect totals.under_rolled == 100
}

type Pastime = drives | parks | jumps | has_poor_fixes | checks_in | takes_breaks

test "a survey's memory doesn't grow with what a machine reports elsewhere, silent or not" (
  pastime: Pastime,
  seed: u64,
) {
  var dice = random.new(seed), state = state_with_road(Point.from_meters(16.0, 12.0))
  logbook.record(edit state, "a7", "paver", [
    report_at(0.0, 0.0, 0.0, :paving(1)),
    report_at(10.0, 16.0, 12.0, :paving(1)),
  ])

  // The roller goes there and back, and spends the rest of its time beside the road or far off.
  var reports: List<Report> = [
    report_at(20.0, 0.0, 0.0),
    report_at(30.0, 16.0, 12.0),
    report_at(40.0, 0.0, 0.0),
  ]
  (x, y) = [(15.0, 1.0), (60.0, 0.0), (5000.0, 0.0)][dice.below(3)]
  (start, wander) = ([41.0, -4e6][dice.below(2)], 0.3 * dice.float())
  for i in 0..30_000 {
    here = report_at(start + F64(i), x + wander * dice.float(), y + wander * dice.float())
    reports.push(match pastime {
      :drives => report_at(start + F64(i), x + F64(i % 2), y)
      :parks => here
      :jumps => report_at(start + F64(i), x, y - 9.0 * F64(dice.below(3)))
      :has_poor_fixes => if dice.chance(0.5) { poor(here) } else { here }
      :checks_in => report_at(start + 60.0 * F64(i), x, y)
      :takes_breaks => report_at(start + 120.0 * F64(i), x, y)
    })
  }

  logbook.record(edit state, "a7", "roller", reports)
  totals = tasks.isolated(limits: tasks.Limits { memory: 1 << 20 }, () => {
    Survey(state, "a7", 1, none, none).totals()
  })

  expect totals.compacted == 4000
}
