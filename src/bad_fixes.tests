// What noisy, poor and wild fixes do to the coverage, on the real server.
import json
import random
import server/scenarios { power_loss, start }
import ./main { with_server }
import ./scenes {
  RoadPlan, Sent, Spot, areas_of, by_passes, lane, morning, on_centerline, paved_road, paving,
  refusal, rolling, send_paving, send_rolling,
}

with scenarios

fn after_rolling(reports: [Sent], query: Str = "") -> Text {
  road = paved_road()
  expect send_rolling(road, reports).status() == 204
  by_passes(road, query)
}

// A run down the left half of the road and past its ends, with 2 cm of noise on each axis.
fn noisy_lane(per_second: Int, speed: F64) -> List<Spot> {
  var noise = random.new(1)
  List.filled_by(22 * per_second, i => Spot {
    x: speed * F64(i) / F64(per_second) - 1.0 + noise.normal() * 0.02,
    y: 1.0 + noise.normal() * 0.02,
  })
}

test "a noisy sweep is credited its whole lane once, however often it's reported" {
  (per_second, speed) = each((20, 1.5), (50, 1.5), (100, 1.5), (20, 3.0), (100, 3.0))
  with_server(() => {
    shown = after_rolling(rolling(noisy_lane(per_second, speed), apart: 1s / per_second))

    // The noise may gain or lose a few cells at the lane's edges.
    expect json.decode<List<F64>>(shown) is [_, once] and 39.9 <= once <= 40.1
  })
}

test "a fix that's over 5 cm out costs the steps on either side, wherever it is" {
  with_server(() => {
    var path = lane(-2, 22, accuracy: "0.05")
    expect after_rolling(rolling(path)) == "[40,40]"
    for (accuracy, y) in [("0.051", 1.0), ("0.051", -1.5), ("0.051", 500.0), ("0.0500001", 1.0)] {
      path[12] = Spot { x: 10.0, y, accuracy }
      expect after_rolling(rolling(path)) == "[44,36]"
    }
  })
}

test "a standing roller's poor fixes make no passes, after a restart or when they're sent again" {
  wandering =
    List.filled_by(20, i => Spot { x: if i % 2 == 0 { 10.3 } else { 9.7 }, accuracy: "0.3" })
  path = lane(6, 9) + wandering + lane(11, 12)
  with_server(() => {
    road = paved_road()
    expect send_rolling(road, rolling(path)).status() == 204 and by_passes(road) == "[72,8]"
    power_loss()
    start([])
    expect by_passes(road) == "[72,8]"

    expect send_rolling(road, rolling(path)).status() == 204 and by_passes(road) == "[72,8]"
    corrected = rolling([Spot { ..path[4], accuracy: "0.02" }], morning + 5m + 4s)
    expect refusal(send_rolling(road, corrected)) == "409 conflicting_report"
    expect by_passes(road) == "[72,8]"
  })
}

test "a standing roller's wandering doesn't add up between its bad fixes" {
  with_server(() => {
    for bad in [Spot { x: 0.0, accuracy: "0.06" }, Spot { x: 0.0, y: -1.0 }] {
      path = List.filled_by(600, i => {
        x = if i % 2 == 0 { 9.9 } else { 10.1 }
        if i % 10 >= 8 { Spot { ..bad, x } } else { Spot { x } }
      })

      expect after_rolling(rolling(path, apart: 100ms)) == "[80]"
    }
  })
}

test "one bad fix in ten costs a slow roller only the steps that it spoils" {
  with_server(() => {
    for bad in [Spot { x: 0.0, y: 100.0 }, Spot { x: 0.0, accuracy: "0.06" }] {
      path = List.filled_by(401, i => {
        if i % 10 == 9 { Spot { ..bad, x: F64(i) / 20.0 } } else { Spot { x: F64(i) / 20.0 } }
      })

      expect after_rolling(rolling(path, apart: 100ms)) == "[48,32]"
    }
  })
}

test "a slow way back with one poor fix in ten is a pass, and so is the next run" {
  way_back = List.filled_by(400, i => Spot {
    x: F64(399 - i) / 20.0,
    accuracy: if i % 10 == 8 { "0.06" } else { "0.04" },
  })

  reports = rolling(lane(0, 20))
    + rolling(way_back, morning + 5m + 20.1s, 100ms)
    + rolling(lane(1, 20), morning + 5m + 61s)
  with_server(() => {
    expect after_rolling(reports, "?from_m=1&to_m=19") == "[36,0,7.2,28.8]"
  })
}

test "a long way back on poor fixes rolls nothing, and the next run is a second pass" {
  with_server(() => {
    expect after_rolling(rolling(lane(-2, 22) + lane(22, -2, -1.0, "2") + lane(-2, 22)))
      == "[40,0,40]"
  })
}

test "an accuracy that flickers on the way back takes nothing from the next run" {
  with_server(() => {
    for better in ["0.04", "0.06"] {
      way_back = List.filled_by(79, i => Spot {
        x: F64(79 - i) / 4.0,
        y: -1.0,
        accuracy: if i % 2 == 0 { "0.06" } else { better },
      })

      run = lane(0, 20)
      reports = rolling(run)
        + rolling(way_back, morning + 5m + 20.25s, 250ms)
        + rolling(run, morning + 5m + 40s)
      expect after_rolling(reports) == "[40,0,40]"
    }
  })
}

test "two wild fixes on the way back cost only their own steps, however far out they are" {
  with_server(() => {
    for y in [19.0, 24.0, 499.0, 1e8] {
      var way_back = lane(22, -2, -1.0)
      for at in [12, 13] { way_back[at].y = y }
      expect after_rolling(rolling(lane(-2, 22) + way_back + lane(-2, 22))) == "[6,34,40]"
    }
  })
}

test "wild fixes may last the whole way back, whether they follow the roller or are stuck" {
  way_back = each(lane(22, -2, 24.0), List.filled(25, Spot { x: 10.0, y: 24.0 }))
  with_server(() => {
    expect after_rolling(rolling(lane(-2, 22) + way_back + lane(-2, 22))) == "[40,0,40]"
  })
}

test "a fix that jumps backward during one run makes no second pass" {
  with_server(() => {
    expect after_rolling(rolling(lane(-2, 18) + lane(3, 22))) == "[40,40]"
  })
}

test "wild fixes during a long stop don't make a later jump backward a second pass" {
  with_server(() => {
    for period in [1000, 60, 20] {
      var stop = List.filled(400, Spot { x: 10.0 })
      for nth in period..=300 by period { stop[nth - 1].y = 100.0 }
      expect after_rolling(rolling(lane(0, 10) + stop + lane(5, 20))) == "[40,40]"
    }
  })
}

test "a run's first good fixes have only a few minutes to get ahead of the wild ones" {
  var path = List<Spot>()
  for i in 0..=8 {
    path.extend([1.0, 1000.0].map(y => Spot { x: F64(i) / 20.0, y }))
  }

  path.extend([0.45, 0.5, 0.6].map(x => Spot { x }))

  with_server(() => {
    for (apart, expected) in [(15s, "[79.6,0.4]"), (25s, "[80]")] {
      road = paved_road(RoadPlan { max_gap_seconds: 60 })
      expect send_rolling(road, rolling(path, apart: apart)).status() == 204
      expect by_passes(road) == expected
    }
  })
}

test "a paver's wild fix leaves the steps on either side unpaved" {
  var path = lane(0, 20, y: 0.0)
  path[10].y = 100.0
  with_server(() => {
    road = paved_road(paver: paving(path))
    expect areas_of(road) == (8, 72, 0) and by_passes(road) == "[72]"
  })
}

test "a paver's wrong fix within the top speed lays that road again, and erases its passes" {
  with_server(() => {
    road = paved_road()
    expect send_rolling(road, rolling(lane(0, 20) + lane(19, 0))).status() == 204
    expect by_passes(road) == "[40,0,40]"

    standing = paving(on_centerline([20.0, 15.0, 20.0]), morning + 10m, 10s)
    expect send_paving(road, standing).status() == 204
    expect by_passes(road) == "[50,0,30]"
  })
}
