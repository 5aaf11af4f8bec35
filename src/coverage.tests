import random
import tasks
import ./geometry { Point }
import ./report { Work }
import ./samples { hot, report_at, usual_layer, usual_limits }
import ./state { Road }

// It's 2 m wide, and runs 1 km east from the origin.
fn state_with_road() -> State {
  centerline: List<Point> = [Point { x: 0, y: 0 }, Point { x: 1_000_000, y: 0 }]
  alignment = Alignment { centerline, start: 0, width: 2000 }
  var state = State {}
  state.roads.insert("a7", Road { name: "A7", alignment, limits: usual_limits })
  state.layers.insert(("a7", 1), usual_layer)
  state
}

type Days = Int where 1 <= it <= 30

test "a short stretch is surveyed in little memory, however long the job has gone on" (
  days: Days,
  seed: u64,
) {
  var dice = random.new(seed), state = state_with_road()
  for day in 0..days {
    (machine, work): (Text, Work) = if day == 0 { ("paver", :paving(1)) } else { ("roller", hot) }

    // It either drives along the road, or stands beside it.
    (speed, y) = if day == 0 or dice.chance(0.5) { (1.0, 0.0) } else { (0.0, 10.0) }
    logbook.record(edit state, "a7", machine, List.filled_by(1000, i => {
      report_at(F64(day * 86_400 + i), speed * F64(i), y, work)
    }))
  }

  totals = tasks.isolated(limits: tasks.Limits { memory: 1 << 20 }, () => {
    survey(state, "a7", 1, 10.0, 10.5).totals()
  })

  expect totals.under_rolled == 100
}
