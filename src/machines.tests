// Posting reports, on the real server.
import tasks
import server/scenarios { Reply, power_loss, start }
import ./main { with_server }
import ./scenes {
  Run, Sent, Spot, areas_of, by_passes, from_100_m, inspector, lane, morning, pave, paved_road,
  refusal, roll, rolling, send_paving, send_rolling, set_out_road, whole_road,
}

with scenarios

test "each machine posts only its own kind of report" {
  with_server(() => {
    road = set_out_road()
    expect pave(road, whole_road).status() == 204 and roll(road, whole_road).status() == 204
    expect refusal(roll(road, whole_road, by: "paver")) == "403 wrong_role"
    expect refusal(roll(road, whole_road, by: "fran")) == "403 wrong_role"
    expect send_paving(road, [], by: "roller0").status() == 403
  })
}

test "a batch is refused if a report can't be right" {
  with_server(() => {
    road = set_out_road()
    expect roll("/roads/none", whole_road).status() == 404
    expect refusal(pave(road, whole_road, layer: 3)) == "409 unknown_layer"
    expect refusal(send_rolling(road, rolling(lane(0, 20), Clock.now() + 6m)))
      == "400 future_report"
    expect send_rolling(road, rolling(lane(0, 20), Clock.now() + 4m)).status() == 204
    expect roll(road, whole_road, celsius: 1001.0).text_at("field") == "reports[0].temperature_c"

    for _ in 0..2 { expect roll(road, whole_road).status() == 204 }
    expect refusal(roll(road, whole_road, celsius: 121.0)) == "409 conflicting_report"
  })
}

// The roller goes the whole length of the road in so many reports.
fn spread(reports: Int, apart: Duration) -> List<Sent> {
  rolling(List.filled_by(reports, i => Spot { x: 20.0 * F64(i) / F64(reports - 1) }), apart: apart)
}

test "a batch has at most 10,000 reports, and a minute 6,000" {
  with_server(() => {
    road = paved_road()
    too_long = send_rolling(road, spread(10_001, 100ms))
    expect too_long.status() == 400 and too_long.text_at("field") == "reports"
    expect refusal(send_rolling(road, spread(6001, 5ms))) == "409 too_many_reports"
    expect by_passes(road) == "[80]"
  })
}

test "an accuracy is a number from 0 to 10,000, and only a roller has one" {
  with_server(() => {
    road = paved_road()
    for accuracy in ["-0.01", "10000.001", `"good"`, `"0.02"`, "null", "true"] {
      var path = lane(-2, 22)
      path[12].accuracy = accuracy
      refused = send_rolling(road, rolling(path))
      expect refused.status() == 400 and refused.text_at("field") == "reports[12].accuracy_m"
    }

    expect by_passes(road) == "[80]"
    expect send_rolling(road, rolling(lane(0, 1, accuracy: "0") + lane(2, 3, accuracy: "10000")))
        .status()
      == 204

    expect pave(road, Run { ..whole_road, accuracy: "0.02" }, by: "paver1").status() == 400
  })
}

test "a report that's sent again has to have the same accuracy" {
  with_server(() => {
    road = paved_road()
    accuracies: List<Text?> = [none, "0", "0.02", "0.3", "0.30001", "0.29999"]
    for second, first in accuracies {
      time = morning + 1s * second
      expect send_rolling(road, rolling([Spot { x: 1.0, accuracy: first }], time)).status() == 204
      for accuracy in accuracies {
        again = send_rolling(road, rolling([Spot { x: 1.0, accuracy }], time))
        expect again.status() == if accuracy == first { 204 } else { 409 }
      }
    }
  })
}

test "a gap stays empty until its reports arrive, and a refused batch leaves nothing" {
  with_server(() => {
    road = set_out_road()
    _ = roll(road, Run { minute: 1, from_x: 0, to_x: 20 }, by: "roller1")
    _ = roll(road, Run { minute: 2, second: 16, from_x: 16, to_x: 20 })
    _ = roll(road, Run { minute: 2, from_x: 0, to_x: 5 })
    _ = pave(road, whole_road)
    expect areas_of(road) == (0, 62, 18)

    missing = Run { minute: 2, second: 6, from_x: 6, to_x: 17 }
    expect refusal(roll(road, missing, celsius: 121.0)) == "409 conflicting_report"
    expect areas_of(road) == (0, 62, 18)

    for _ in 0..2 { expect roll(road, missing).status() == 204 }
    power_loss()
    start([])
    expect areas_of(road) == (0, 40, 40)
  })
}

// Two rollers each go 4 m, and each sends that in two batches that share a minute.
fn send_part(road: Str, part: Int) -> Reply {
  from_x = part % 2 * 2
  roll(road, Run { minute: 1, second: from_x, from_x, to_x: from_x + 2 }, by: "roller{part / 2}")
}

test "whatever fails, an acknowledged batch is kept and a retry isn't counted twice" {
  set_time_limit(5m)
  with_server(() => {
    road = paved_road(from_100_m)
    replies = simulate(() => tasks.map_index(4, part => send_part(road, part)))

    for half, query in ["to_m=102", "from_m=102&to_m=104"] {
      acknowledged = [half, half + 2].count(part => replies[part].end is :status(204))
      shown = inspector().get("{road}/layers/1/coverage?{query}")
      most_passes = shown.int_at("m2_by_passes.size") - 1
      expect most_passes >= acknowledged
    }

    for part in 0..4 { expect send_part(road, part).status() == 204 }
    expect by_passes(road, "?to_m=104") == "[8,0,8]"
  })
}
