// These run the real server on a simulated network, disk and clock.
import json { Json }
import random
import tasks
import server/access_test { Customer }
import server/request_search
import server/scenarios {
  Reply, TestClient, anonymous, as_user, kill, power_loss, run_command, start,
}
import ./scenes {
  LayerPlan, RoadPlan, Run, Sent, ShownRow, Spot, areas, areas_of, by_passes, client, eastward,
  finish, foreman, from_100_m, half_rolled_road, inspector, june, lane, line, morning,
  nearly_finished_road, on_centerline, pave, paved_road, paving, post_paving, post_road,
  post_rolling, put_layer, raw_json, refusal, roll, roll_there_and_back, rolling, set_out_road,
  token, whole_road,
}
import ./workday { Fix, Machine, Mix, Prospect }
import ./units

with scenarios

fn with_server(scene: fn()) {
  scenarios.run(
    main,
    settings: [
      "FOREMAN_TOKENS=fran:{token("fran")}",
      "INSPECTOR_TOKENS=ines:{token("ines")}",
      "PAVER_TOKENS=paver:{token("paver")},paver1:{token("paver1")}",
      "ROLLER_TOKENS=roller0:{token("roller0")},roller1:{token("roller1")}",
    ],
    scene,
  )
}

test "only a foreman can set out a road" {
  with_server(() => {
    expect post_road(from_100_m, by: anonymous()).status() == 401
    expect refusal(post_road(from_100_m, by: inspector())) == "403 wrong_role"

    road = post_road(from_100_m)
    expect road.status() == 201 and road.int_at("end_m") == 120
  })
}

test "the server won't start if two roles share a name or a token" {
  with_server(() => {
    kill()
    for paver in ["roller0:{token("paver")}", "paver:{token("roller0")}"] {
      ended = run_command("PAVER_TOKENS={paver}")
      expect ended.exit_code == 2 and ended.stderr.contains("both paver and roller")
    }
  })
}

test "a road needs a length and a width" {
  with_server(() => {
    expect refusal(post_road(RoadPlan { centerline: eastward(0.0) })) == "400 repeated_point"
    expect post_road(RoadPlan { width_m: 0.0 }).text_at("field") == "width_m"
    expect post_road(RoadPlan { centerline: eastward(1e300) }).status() == 400
  })
}

test "a road is listed, and shown with its layers" {
  with_server(() => {
    road = set_out_road()
    expect inspector().get("/roads").text_at("roads.0.name") == "A7"
    expect client("roller0").get(road).status() == 403

    shown = inspector().get(road)
    expect shown.int_at("width_m") == 4 and shown.int_at("centerline.1.x") == 20
    expect shown.int_at("layers.1.number") == 2 and shown.int_at("layers.1.cooling_minutes") == 240
  })
}

test "a layer's requirements are set once" {
  with_server(() => {
    road = set_out_road()
    expect put_layer(road, 1).status() == 200
    expect refusal(put_layer(road, 1, LayerPlan { min_temperature_c: 70 })) == "409 layer_exists"
    expect refusal(put_layer(road, 3, LayerPlan { min_temperature_c: 151 })) == "400 empty_range"
    expect put_layer(road, 0).status() == 404
    expect put_layer("/roads/none", 1).status() == 404
  })
}

test "each machine posts only its own kind of report" {
  with_server(() => {
    road = set_out_road()
    expect pave(road, whole_road).status() == 204 and roll(road, whole_road).status() == 204
    expect refusal(roll(road, whole_road, by: "paver")) == "403 wrong_role"
    expect refusal(roll(road, whole_road, by: "fran")) == "403 wrong_role"
    expect post_paving(road, [], by: "roller0").status() == 403
  })
}

test "a batch is refused if a report can't be right" {
  with_server(() => {
    road = set_out_road()
    expect roll("/roads/none", whole_road).status() == 404
    expect refusal(pave(road, whole_road, layer: 3)) == "409 unknown_layer"
    expect refusal(post_rolling(road, rolling(lane(0, 20), Clock.now() + 6m)))
      == "400 future_report"
    expect post_rolling(road, rolling(lane(0, 20), Clock.now() + 4m)).status() == 204
    expect roll(road, whole_road, celsius: 1001.0).text_at("field") == "reports[0].temperature_c"

    for _ in 0..2 { expect roll(road, whole_road).status() == 204 }
    expect refusal(roll(road, whole_road, celsius: 121.0)) == "409 conflicting_report"
  })
}

test "a foreman is shown where to roll, until it has been rolled hot" {
  with_server(() => {
    road = nearly_finished_road()
    shown = foreman().get("{road}/layers/1/patches")
    expect shown.int_at("patches.size") == 2 and shown.int_at("patches.0.area_m2") == 4
    expect shown.json_at("patches.1")
      == `{"from_m":113.05,"to_m":117.95,"left_m":0.05,"right_m":1.95,`
        + `"area_m2":10,"passes_needed":1,"worst_spot":{"x":13.05,"y":-1.95}}`
    expect shown.json_at("coverage.compacted_percent") == "72.5"
    expect shown.json_at("coverage.m2_by_passes") == "[0,14,58]"
    expect foreman().get("{road}/layers/1/patches?min_area_m2=5").int_at("patches.size") == 1
    expect foreman().get("{road}/layers/1/patches?min_area_m2=4").int_at("patches.size") == 2

    _ = roll(road, Run { ..whole_road, minute: 5, y: -1 }, celsius: 79.0)
    expect areas_of(road) == (8, 14, 58)
    _ = roll(road, Run { ..whole_road, minute: 6, y: -1 }, celsius: 80.0, by: "roller1")
    expect foreman().get("{road}/layers/1/patches").int_at("patches.size") == 0
  })
}

test "a new layer starts with no passes, and leaves the one below as it was" {
  with_server(() => {
    road = nearly_finished_road()
    expect areas_of(road, 2) == (80, 0, 0)
    _ = pave(road, Run { ..whole_road, minute: 10 }, layer: 2)
    expect areas_of(road, 2) == (0, 80, 0)
    expect foreman().get("{road}/layers/2/patches").int_at("patches.0.passes_needed") == 2

    for minute in 11..=12 { _ = roll(road, Run { ..whole_road, minute, y: -1 }) }
    expect areas_of(road, 2) == (0, 40, 40) and areas_of(road, 1) == (8, 14, 58)
    expect areas_of(set_out_road()) == (80, 0, 0)
  })
}

test "a stretch has its own totals and grid, if it's on the road" {
  with_server(() => {
    road = nearly_finished_road()
    expect areas_of(road, query: "?from_m=110") == (8, 10, 22)

    grid = inspector().get("{road}/layers/1/grid?from_m=101.8&to_m=102.2")
    expect grid.int_at("rows.size") == 40
    expect grid.json_at("rows.0") == `{"x":1.85,"y":-1.95,"passes":[1,1,2,2]}`

    for query in ["from_m=99", "to_m=121", "from_m=105&to_m=105"] {
      expect refusal(inspector().get("{road}/layers/1/coverage?{query}")) == "400 bad_stretch"
    }

    expect inspector().get("{road}/layers/3/coverage").status() == 404
  })
}

test "a section keeps its totals, until it's reopened and finished again" {
  with_server(() => {
    road = nearly_finished_road()
    section = "{road}/sections/{finish(road, 100, 110).text_at("id")}"
    _ = roll(road, Run { ..whole_road, minute: 5, y: -1 })
    expect areas_of(road, query: "?to_m=110") == (0, 0, 40)
    expect inspector().get(section).int_at("coverage.compacted_percent") == 90
    expect inspector().get(section).text_at("finished.by") == "fran"

    expect foreman().post("{section}/reopen", "").status() == 403
    for _ in 0..2 {
      expect inspector().post("{section}/reopen", "").text_at("reopened.by") == "ines"
    }

    expect finish(road, 100, 110).status() == 201

    listed = inspector().get("{road}/sections")
    expect listed.int_at("sections.size") == 1
    expect listed.int_at("sections.0.coverage.compacted_percent") == 100
    expect inspector().get(section).int_at("coverage.compacted_percent") == 90
  })
}

test "a foreman can finish what's paved, once" {
  with_server(() => {
    road = nearly_finished_road()
    expect refusal(finish(road, 100, 110, by: "ines")) == "403 wrong_role"
    expect refusal(finish(road, 100, 110, layer: 2)) == "409 nothing_paved"
    expect refusal(finish(road, 110, 100)) == "400 bad_stretch"
    expect finish(road, 100, 110).status() == 201
    expect refusal(finish(road, 109, 120)) == "409 already_finished"
    expect finish(road, 110, 120).int_at("coverage.unpaved_m2") == 8
  })
}

test "a road shows only its own layers and sections" {
  with_server(() => {
    (road, other) = (set_out_road(), paved_road(from_100_m))
    expect finish(other, 100, 110).status() == 201
    expect inspector().get(road).int_at("layers.size") == 2
    expect inspector().get("{road}/sections").int_at("sections.size") == 0
    expect inspector().get("/roads/none/sections").status() == 404
  })
}

test "when two overlapping sections are finished at once, only one is" {
  with_server(() => {
    road = paved_road(from_100_m)
    statuses =
      simulate(only: [], () => tasks.map_index(2, i => finish(road, 100 + i, 102).status()))
    expect statuses.has(201) and statuses.has(409)
  })
}

test "a very long road is surveyed a stretch at a time" {
  with_server(() => {
    road = set_out_road(RoadPlan { ..from_100_m, centerline: eastward(25_001.0) })
    expect refusal(foreman().get("{road}/layers/1/patches")) == "400 stretch_too_long"
    expect refusal(foreman().get("{road}/layers/1/work")) == "400 stretch_too_long"
    expect areas_of(road, query: "?from_m=25100") == (4, 0, 0)
  })
}

test "a gap stays empty until its reports arrive, and a refused batch leaves nothing" {
  with_server(() => {
    road = set_out_road()
    _ = roll(road, Run { minute: 1, from_x: 0, to_x: 20 }, by: "roller1")
    _ = roll(road, Run { minute: 2, second: 16, from_x: 16, to_x: 20 })
    _ = roll(road, Run { minute: 2, from_x: 0, to_x: 5 })
    _ = pave(road, whole_road)
    expect areas_of(road) == (0, 62, 18)

    missing = Run { minute: 2, second: 6, from_x: 6, to_x: 17 }
    expect refusal(roll(road, missing, celsius: 121.0)) == "409 conflicting_report"
    expect areas_of(road) == (0, 62, 18)

    for _ in 0..2 { expect roll(road, missing).status() == 204 }
    power_loss()
    start([])
    expect areas_of(road) == (0, 40, 40)
  })
}

test "a road has its own longest gap and top speed" {
  with_server(() => {
    for (max_speed, paved) in [(1.0, 16), (0.999, 0)] {
      road = set_out_road(RoadPlan { max_gap_seconds: 1, max_speed_m_per_s: max_speed })
      _ = pave(road, Run { minute: 0, from_x: 0, to_x: 2 })
      _ = pave(road, Run { minute: 0, second: 4, from_x: 4, to_x: 6 })
      expect areas_of(road) == (80 - paved, paved, 0)
    }
  })
}

// A run down the left half of the road and past its ends, with 2 cm of noise on each axis.
fn noisy_lane(per_second: Int, speed: F64) -> List<Spot> {
  var noise = random.new(1)
  List.filled_by(22 * per_second, i => Spot {
    x: speed * F64(i) / F64(per_second) - 1.0 + noise.normal() * 0.02,
    y: 1.0 + noise.normal() * 0.02,
  })
}

test "a noisy sweep is credited its whole lane once, however often it's reported" {
  (per_second, speed) = each((20, 1.5), (50, 1.5), (100, 1.5), (20, 3.0), (100, 3.0))
  with_server(() => {
    shown = after_rolling(rolling(noisy_lane(per_second, speed), apart: 1s / per_second))

    // The noise may gain or lose a few cells at the lane's edges.
    expect json.decode<List<F64>>(shown) is [_, once] and 39.9 <= once <= 40.1
  })
}

test "an accuracy is a number from 0 to 10,000, and only a roller has one" {
  with_server(() => {
    road = paved_road()
    for accuracy in ["-0.01", "10000.001", `"good"`, `"0.02"`, "null", "true"] {
      var path = lane(-2, 22)
      path[12].accuracy = accuracy
      refused = post_rolling(road, rolling(path))
      expect refused.status() == 400 and refused.text_at("field") == "reports[12].accuracy_m"
    }

    expect by_passes(road) == "[80]"
    expect post_rolling(road, rolling(lane(0, 1, accuracy: "0") + lane(2, 3, accuracy: "10000")))
        .status()
      == 204

    expect pave(road, Run { ..whole_road, accuracy: "0.02" }, by: "paver1").status() == 400
  })
}

test "a report that's sent again has to have the same accuracy" {
  with_server(() => {
    road = paved_road()
    accuracies: List<Text?> = [none, "0", "0.02", "0.3", "0.30001", "0.29999"]
    for second, first in accuracies {
      time = morning + 1s * second
      expect post_rolling(road, rolling([Spot { x: 1.0, accuracy: first }], time)).status() == 204
      for accuracy in accuracies {
        again = post_rolling(road, rolling([Spot { x: 1.0, accuracy }], time))
        expect again.status() == if accuracy == first { 204 } else { 409 }
      }
    }
  })
}

fn after_rolling(reports: [Sent], query: Str = "") -> Text {
  road = paved_road()
  expect post_rolling(road, reports).status() == 204
  by_passes(road, query)
}

test "a standing roller's poor fixes make no passes, after a restart or when they're sent again" {
  wandering =
    List.filled_by(20, i => Spot { x: if i % 2 == 0 { 10.3 } else { 9.7 }, accuracy: "0.3" })
  path = lane(6, 9) + wandering + lane(11, 12)
  with_server(() => {
    road = paved_road()
    expect post_rolling(road, rolling(path)).status() == 204 and by_passes(road) == "[72,8]"
    power_loss()
    start([])
    expect by_passes(road) == "[72,8]"

    expect post_rolling(road, rolling(path)).status() == 204 and by_passes(road) == "[72,8]"
    corrected = rolling([Spot { ..path[4], accuracy: "0.02" }], morning + 5m + 4s)
    expect refusal(post_rolling(road, corrected)) == "409 conflicting_report"
    expect by_passes(road) == "[72,8]"
  })
}

test "a fix that's over 5 cm out costs the steps on either side, wherever it is" {
  with_server(() => {
    var path = lane(-2, 22, accuracy: "0.05")
    expect after_rolling(rolling(path)) == "[40,40]"
    for (accuracy, y) in [("0.051", 1.0), ("0.051", -1.5), ("0.051", 500.0), ("0.0500001", 1.0)] {
      path[12] = Spot { x: 10.0, y, accuracy }
      expect after_rolling(rolling(path)) == "[44,36]"
    }
  })
}

test "a long way back on poor fixes rolls nothing, and the next run is a second pass" {
  with_server(() => {
    expect after_rolling(rolling(lane(-2, 22) + lane(22, -2, -1.0, "2") + lane(-2, 22)))
      == "[40,0,40]"
  })
}

test "two wild fixes on the way back cost only their own steps, however far out they are" {
  with_server(() => {
    for y in [19.0, 24.0, 499.0, 1e8] {
      var way_back = lane(22, -2, -1.0)
      for at in [12, 13] { way_back[at].y = y }
      expect after_rolling(rolling(lane(-2, 22) + way_back + lane(-2, 22))) == "[6,34,40]"
    }
  })
}

test "wild fixes may last the whole way back, whether they follow the roller or are stuck" {
  way_back = each(lane(22, -2, 24.0), List.filled(25, Spot { x: 10.0, y: 24.0 }))
  with_server(() => {
    expect after_rolling(rolling(lane(-2, 22) + way_back + lane(-2, 22))) == "[40,0,40]"
  })
}

test "a fix that jumps backward during one run makes no second pass" {
  with_server(() => {
    expect after_rolling(rolling(lane(-2, 18) + lane(3, 22))) == "[40,40]"
  })
}

test "coverage, patches and grid show an earlier moment" {
  with_server(() => {
    road = half_rolled_road()
    layer = "{road}/layers/1"
    for at in [june("08:05:10"), june("08:05:10.9"), "2026-06-01T10:05:10%2B02:00"] {
      expect foreman().get("{layer}/coverage?at={at}").json_at("m2_by_passes") == "[60,20]"

      rows = json.decode<List<ShownRow>>(foreman().get("{layer}/grid?at={at}").json_at("rows"))
      cells = rows.flat_map(row => row.passes)
      expect cells.size == 8000
      expect cells.count(n => n == 0) == 6000 and cells.count(n => n == 1) == 2000

      shown = foreman().get("{layer}/patches?at={at}")
      expect shown.int_at("patches.size") == 1 and shown.int_at("patches.0.area_m2") == 80
    }

    expect by_passes(road) == "[40,0,40]"
  })
}

test "an `at` has to be a time" {
  with_server(() => {
    layer = "{half_rolled_road()}/layers/1"
    for route in ["coverage", "patches", "grid", "work"] {
      for at in ["noon", "", "2026-06-01", "2026-06-01T08:10:00", "1780300800"] {
        refused = foreman().get("{layer}/{route}?at={at}")
        expect refused.status() == 400 and refused.text_at("field") == "at"
      }

      for at in ["0000-01-01T00:00:00Z", "9999-12-31T23:59:59.999999Z"] {
        expect foreman().get("{layer}/{route}?from_m=&at={at}").status() == 200
      }
    }
  })
}

fn work_at(road: Str, clock: Str, options: Str = "&window_minutes=20") -> Reply {
  foreman().get("{road}/layers/1/work?at={june(clock)}{options}")
}

// Each patch's area and distances, and then an open one's deadlines or a lost one's reason.
fn listed(work: Reply, list: Str) -> List<Text> {
  List.filled_by(work.int_at("{list}.size"), i => {
    patch = "{list}.{i}"
    place = "{work.json_at("{patch}.from_m")}-{work.json_at("{patch}.to_m")}"
    state = if list == "open" {
      ["roll_by", "lost_by"]
        .map(name => {
          work.text_at("{patch}.{name}").replace("2026-06-01T", "").replace(".000Z", "")
        })
        .join("-")
    } else {
      work.text_at("{patch}.reason")
    }

    "{work.json_at("{patch}.area_m2")} at {place} {state}"
  })
}

fn lists(work: Reply) -> List<Text> { listed(work, "open") + listed(work, "lost") }

const right_half = "40 at 0.05-19.95 08:20:05-08:20:10"

test "a foreman is told what can still be rolled, and by when" {
  with_server(() => {
    road = half_rolled_road()
    work = work_at(road, "08:10:00")
    expect work.json_at("open")
      == `[{"from_m":0.05,"to_m":19.95,"left_m":0.05,"right_m":1.95,"area_m2":40,`
        + `"passes_needed":2,"worst_spot":{"x":0.05,"y":-1.95},`
        + `"roll_by":"2026-06-01T08:20:05.000Z","lost_by":"2026-06-01T08:20:10.000Z"}]`
    expect work.json_at("lost") == "[]" and work.int_at("best_percent") == 100
    expect work.int_at("open_m2") == 40 and work.int_at("lost_m2") == 0
    expect work.text_at("at") == june("08:10:00.000") and work.int_at("window_minutes") == 20
    expect work.json_at("coverage") == foreman().get("{road}/layers/1/coverage").body

    for options in ["", "&window_minutes=90", "&window_minutes=1440"] {
      longest = work_at(road, "08:10:00", options)
      expect longest.int_at("window_minutes") == 60
      expect lists(longest) == ["40 at 0.05-19.95 09:00:05-09:00:10"]
    }

    // Neither the window nor a finished section changes a count.
    expect areas(work_at(road, "08:10:00", "&window_minutes=1"), "coverage.") == (0, 40, 40)
    expect finish(road, 0, 10).status() == 201 and work_at(road, "08:10:00").body == work.body
  })
}

test "a cell is late from its own deadline" {
  with_server(() => {
    road = half_rolled_road()
    expect lists(work_at(road, "08:20:04")) == [right_half]

    work = work_at(road, "08:20:05")
    expect lists(work) == ["20 at 10.05-19.95 08:20:10-08:20:10", "20 at 0.05-9.95 late"]
    expect work.int_at("best_percent") == 75

    for later in [
      work_at(road, "08:20:10"),
      foreman().get("{road}/layers/1/work?window_minutes=20"),
    ] {
      expect lists(later) == ["40 at 0.05-19.95 late"] and later.int_at("best_percent") == 50
    }
  })
}

// A run down the right half at 08:08, which reads 70 degrees up to x = 6.
fn roll_cold_start(road: Str, accuracy: Str? = none) {
  cold = Run { minute: 8, from_x: 0, to_x: 6, y: -1, accuracy }
  expect roll(road, cold, 70.0).status() == 204
  expect roll(road, Run { ..cold, second: 7, from_x: 7, to_x: 20 }, 120.0).status() == 204
}

test "what last read cold is lost, until it reads hot" {
  with_server(() => {
    road = half_rolled_road()
    roll_cold_start(road)
    work = work_at(road, "08:10:00")
    expect lists(work) == ["28 at 6.05-19.95 08:20:05-08:20:10", "12 at 0.05-5.95 cold"]
    expect work.int_at("open.0.passes_needed") == 2 and work.int_at("best_percent") == 85
    expect lists(work_at(road, "08:30:00")) == ["12 at 0.05-5.95 cold", "28 at 6.05-19.95 late"]

    large = work_at(road, "08:30:00", "&window_minutes=20&min_area_m2=28")
    expect lists(large) == ["28 at 6.05-19.95 late"] and large.int_at("lost_m2") == 40

    _ = roll(road, Run { minute: 9, from_x: 20, to_x: 0, y: -1 })
    again = work_at(road, "08:10:00")
    expect lists(again) == ["14 at 0.05-6.95 08:20:05-08:20:05"]
    expect again.int_at("open.0.passes_needed") == 1 and again.int_at("lost_m2") == 0
  })
}

test "poor fixes say nothing about temperature" {
  with_server(() => {
    road = half_rolled_road()
    before = work_at(road, "08:10:00")
    roll_cold_start(road, accuracy: "0.3")
    expect work_at(road, "08:10:00").body == before.body
  })
}

// The paver goes through these places on the centerline, from `minute` minutes past 08:00.
fn lay(road: Str, layer: Int, places: [F64], minute: Int, apart: Duration = 5s) {
  reports = paving(on_centerline(places), morning + 1m * minute, apart, layer)
  expect post_paving(road, reports).status() == 204
}

test "what's under another layer is lost, once the paver has reported it" {
  with_server(() => {
    road = half_rolled_road()
    lay(road, 2, [0.0, 5.0], minute: 12)
    expect lists(work_at(road, "08:12:04")) == [right_half]

    work = work_at(road, "08:15:00")
    expect lists(work) == ["30 at 5.05-19.95 08:20:05-08:20:10", "10 at 0.05-4.95 covered"]
    expect work.json_at("best_percent") == "87.5"
    expect lists(work_at(road, "08:30:00")) == ["10 at 0.05-4.95 covered", "30 at 5.05-19.95 late"]
  })
}

test "a paver that has only begun to creep covers nothing, until it has set off" {
  with_server(() => {
    road = half_rolled_road()
    lay(road, 2, [0.0, 0.4, 0.8], minute: 12)
    expect lists(work_at(road, "08:12:09")) == [right_half]
    expect listed(work_at(road, "08:12:10"), "lost") == ["1.6 at 0.05-0.75 covered"]
  })
}

// This goes down the right half at 08:18, shortly before a window of 20 minutes ends.
const last_run = Run { minute: 18, from_x: 0, to_x: 20, y: -1 }
const stretched_half = "40 at 0.05-19.95 08:23:01-08:23:20"

fn road_after(run: Run, celsius: F64) -> Text {
  road = half_rolled_road()
  expect roll(road, run, celsius).status() == 204
  road
}

test "what has just read hot stays open past the window" {
  with_server(() => {
    road = road_after(last_run, 100.0)
    work = work_at(road, "08:21:00")
    expect lists(work) == [stretched_half] and work.int_at("open.0.passes_needed") == 1
    expect work.int_at("open_m2") == 40 and work.int_at("lost_m2") == 0
    expect work.int_at("best_percent") == 100 and work.int_at("window_minutes") == 20
    expect work.json_at("coverage") == foreman().get("{road}/layers/1/coverage").body
    expect lists(work_at(road, "08:21:00", "&window_minutes=30"))
      == ["40 at 0.05-19.95 08:30:05-08:30:10"]
  })
}

test "a cell is late 5 minutes after its own hot sweep" {
  with_server(() => {
    road = road_after(last_run, 100.0)
    work = work_at(road, "08:23:10")
    expect lists(work) == ["20 at 10.05-19.95 08:23:11-08:23:20", "20 at 0.05-9.95 late"]
    expect work.int_at("best_percent") == 75
    expect lists(work_at(road, "08:23:20")) == ["40 at 0.05-19.95 late"]
  })
}

test "extra time takes two readings of 10 degrees over the minimum" {
  with_server(() => {
    road = road_after(Run { ..last_run, second: 7, from_x: 7 }, 90.0)
    expect roll(road, Run { ..last_run, to_x: 6 }, 89.9).status() == 204

    work = work_at(road, "08:21:00")
    expect lists(work) == ["26 at 7.05-19.95 08:23:08-08:23:20", "14 at 0.05-6.95 late"]
    expect work.json_at("best_percent") == "82.5"
  })
}

test "a sweep that's too hot for a pass gives extra time, unless a cooler one ties with it" {
  with_server(() => {
    road = road_after(last_run, 155.0)
    work = work_at(road, "08:21:00")
    expect lists(work) == [stretched_half] and work.int_at("open.0.passes_needed") == 2

    expect roll(road, last_run, 85.0, "roller1").status() == 204
    tied = work_at(road, "08:21:00")
    expect lists(tied) == ["40 at 0.05-19.95 late"] and tied.int_at("lost.0.passes_needed") == 1
  })
}

test "a cooler sweep takes the extra time away again" {
  with_server(() => {
    road = road_after(last_run, 155.0)
    expect roll(road, Run { ..last_run, minute: 19, from_x: 20, to_x: 0 }, 85.0).status() == 204
    expect lists(work_at(road, "08:18:59")) == [stretched_half]

    work = work_at(road, "08:20:00")
    expect lists(work) == [right_half] and work.int_at("open.0.passes_needed") == 1
  })
}

test "what was late is open again after a hot sweep" {
  with_server(() => {
    road = road_after(Run { ..last_run, minute: 25 }, 100.0)
    expect lists(work_at(road, "08:24:00")) == ["40 at 0.05-19.95 late"]
    expect lists(work_at(road, "08:26:00")) == ["40 at 0.05-19.95 08:30:01-08:30:20"]
  })
}

test "poor fixes neither give extra time nor take it" {
  with_server(() => {
    road = half_rolled_road()
    expect roll(road, Run { ..last_run, accuracy: "0.3" }, 100.0).status() == 204
    work = work_at(road, "08:21:00")
    expect lists(work) == ["40 at 0.05-19.95 late"] and work.int_at("lost.0.passes_needed") == 2

    hot_road = road_after(last_run, 100.0)
    way_back = Run { ..last_run, minute: 19, from_x: 20, to_x: 0, accuracy: "0.3" }
    expect roll(hot_road, way_back, 85.0).status() == 204
    expect lists(work_at(hot_road, "08:21:00")) == [stretched_half]
  })
}

test "what's covered gets no extra time" {
  with_server(() => {
    road = road_after(last_run, 100.0)
    lay(road, 2, [0.0, 5.0], minute: 19)
    work = work_at(road, "08:21:00")
    expect lists(work) == ["30 at 5.05-19.95 08:23:06-08:23:20", "10 at 0.05-4.95 covered"]
    expect work.json_at("best_percent") == "87.5"
  })
}

test "a patch that has extra time is less urgent than one that hasn't" {
  with_server(() => {
    road = road_after(Run { ..last_run, to_x: 10 }, 100.0)
    for (minute, from_x, to_x) in [(8, 10, 12), (10, 12, 10)] {
      expect roll(road, Run { ..last_run, minute, from_x, to_x }).status() == 204
    }

    expect lists(work_at(road, "08:19:00"))
      == ["16 at 12.05-19.95 08:20:10-08:20:10", "20 at 0.05-9.95 08:23:01-08:23:10"]
  })
}

test "extra time doesn't send a roller after the cooling time, when it would make no pass" {
  with_server(() => {
    road = road_after(Run { ..last_run, minute: 58 }, 100.0)
    for options in ["&window_minutes=20", ""] {
      expect lists(work_at(road, "08:59:00", options)) == ["40 at 0.05-19.95 09:00:05-09:00:10"]
      expect lists(work_at(road, "09:00:10", options)) == ["40 at 0.05-19.95 late"]
    }

    expect roll(road, Run { ..last_run, minute: 61, from_x: 20, to_x: 0 }, 100.0).status() == 204
    expect by_passes(road) == "[0,40,40]"
    expect lists(work_at(road, "09:02:00")) == ["40 at 0.05-19.95 late"]
  })
}

test "repairs have their own deadlines, and the most urgent comes first" {
  with_server(() => {
    road = half_rolled_road()
    roll_there_and_back(road, 8, -1)
    lay(road, 1, [14.0, 18.0], minute: 30, apart: 4s)
    lay(road, 1, [2.0, 4.0], minute: 35, apart: 2s)
    first = "16 at 14.05-17.95 08:50:04-08:50:04"
    expect lists(work_at(road, "08:40:00")) == [first, "8 at 2.05-3.95 08:55:02-08:55:02"]

    large = work_at(road, "08:40:00", "&window_minutes=20&min_area_m2=10")
    expect lists(large) == [first] and large.int_at("open_m2") == 24
  })
}

test "open patches that are equally urgent are in order along the road" {
  with_server(() => {
    road = half_rolled_road()

    // This leaves two patches in the first 10 m. The second has the more southern cells.
    for (minute, from_x, to_x, y) in [(8, 4, 6, -1), (10, 6, 4, -1)] {
      _ = roll(road, Run { minute, from_x, to_x, y })
    }

    for (minute, from_x, to_x) in [(12, 0, 5), (14, 5, 0)] {
      _ = roll(road, Run { minute, from_x, to_x, y: -2 })
    }

    expect lists(work_at(road, "08:15:00", "&window_minutes=20&to_m=10"))
      == ["4 at 0.05-3.95 08:20:05-08:20:05", "8 at 6.05-9.95 08:20:05-08:20:05"]
  })
}

test "there's no work before the paver, and no percentage of no cells" {
  with_server(() => {
    road = half_rolled_road()
    work = work_at(road, "07:59:00")
    expect lists(work).is_empty() and areas(work, "coverage.") == (80, 0, 0)
    expect work.int_at("best_percent") == 0
    expect not work_at(road, "08:10:00", "&to_m=0.01").contains("percent")
  })
}

test "with no `at`, only the work leaves out reports that are dated in the future" {
  with_server(() => {
    road = set_out_road()
    expect post_paving(road, paving(lane(0, 20, y: 0.0), Clock.now() + 4m)).status() == 204
    expect areas_of(road) == (0, 80, 0)

    (before, work, after) = (Clock.now(), foreman().get("{road}/layers/1/work"), Clock.now())
    at = json.decode<Moment>(work.json_at("at"))
    expect before - 1ms < at <= after and at == at.round_down(1ms)
    expect areas(work, "coverage.") == (80, 0, 0)
    expect foreman().get("{road}/layers/1/work?at={after + 1h}").int_at("open_m2") == 80
  })
}

test "the work has the patches' roles and errors, and refuses a bad window" {
  with_server(() => {
    road = half_rolled_road()
    for window in ["0", "1441", "2.5", "-1", "", "soon"] {
      refused = work_at(road, "08:10:00", "&window_minutes={window}")
      expect refused.status() == 400 and refused.text_at("field") == "window_minutes"
    }

    expect refusal(work_at(road, "08:10:00", "&to_m=21")) == "400 bad_stretch"
    expect work_at(road, "08:10:00", "&min_area_m2=-1").status() == 400
    expect foreman().get("{road}/layers/3/work").status() == 404
    expect foreman().get("/roads/none/layers/1/work").status() == 404

    path = "{road}/layers/1/work?at={june("08:10:00")}&window_minutes=20"
    expect refusal(client("roller0").get(path)) == "403 wrong_role"
    expect inspector().get(path).body == work_at(road, "08:10:00").body
  })
}

test "a misspelled option is refused, but a caller who isn't allowed in is told that first" {
  with_server(() => {
    road = paved_road()
    expect lists(work_at(road, "08:10:00")) == ["80 at 0.05-19.95 08:20:10-08:20:10"]

    misspelled = "work?at={june("08:10:00")}&window=20"
    for (query, option) in [
      (misspelled, "window"),
      ("patches?min_area=1", "min_area"),
      ("coverage?to=10", "to"),
      ("grid?min_area_m2=1", "min_area_m2"),
    ] {
      refused = foreman().get("{road}/layers/1/{query}")
      expect refused.status() == 400 and refused.text_at("field") == option
    }

    expect refusal(client("roller0").get("{road}/layers/1/{misspelled}")) == "403 wrong_role"
    expect anonymous().get("{road}/layers/1/{misspelled}").status() == 401
    expect foreman().get("{road}/sections?window=20").status() == 200
  })
}

test "a survey takes just the options that README.md lists for it" (seed: u64) {
  options: List<(Text, Text)> = [
    ("from_m", "1"),
    ("to_m", "2"),
    ("at", june("08:10:00")),
    ("min_area_m2", "1"),
    ("window_minutes", "20"),
  ]

  var dice = random.new(seed)
  with_server(() => {
    road = paved_road()
    for (route, listed) in [("coverage", 3), ("grid", 3), ("patches", 4), ("work", 5)] {
      var sent = List<Text>(), unknown = List<Text>()
      for at, (name, value) in options {
        if dice.chance(0.4) { continue }

        slips: List<Text> = [name[..name.size - 1], name.upper_ascii(), "{name}s", "limit"]
        spelling: Text = if dice.chance(0.2) { slips[dice.below(slips.size)] } else { name }
        is_known = spelling == name and at < listed
        if not is_known { unknown.push(spelling) }

        // Any name may be escaped, and an unknown one is refused even with no value.
        encoded = if dice.chance(0.2) { spelling.replace("_", "%5F") } else { spelling }
        sent.push(if is_known or dice.chance(0.7) { "{encoded}={value}" } else { encoded })
      }

      if dice.chance(0.2) { sent.push("") }
      dice.shuffle(edit sent)
      reply = foreman().get("{road}/layers/1/{route}?{sent.join("&")}")
      if unknown.is_empty() {
        expect reply.status() == 200
      } else {
        expect refusal(reply) == "400 unknown_name" and unknown.has(reply.text_at("field"))
      }
    }
  })
}

test "wild fixes during a long stop don't make a later jump backward a second pass" {
  with_server(() => {
    for period in [1000, 60, 20] {
      var stop = List.filled(400, Spot { x: 10.0 })
      for nth in period..=300 by period { stop[nth - 1].y = 100.0 }
      expect after_rolling(rolling(lane(0, 10) + stop + lane(5, 20))) == "[40,40]"
    }
  })
}

test "one bad fix in ten costs a slow roller only the steps that it spoils" {
  with_server(() => {
    for bad in [Spot { x: 0.0, y: 100.0 }, Spot { x: 0.0, accuracy: "0.06" }] {
      path = List.filled_by(401, i => {
        if i % 10 == 9 { Spot { ..bad, x: F64(i) / 20.0 } } else { Spot { x: F64(i) / 20.0 } }
      })

      expect after_rolling(rolling(path, apart: 100ms)) == "[48,32]"
    }
  })
}

test "a slow way back with one poor fix in ten is a pass, and so is the next run" {
  way_back = List.filled_by(400, i => Spot {
    x: F64(399 - i) / 20.0,
    accuracy: if i % 10 == 8 { "0.06" } else { "0.04" },
  })

  reports = rolling(lane(0, 20))
    + rolling(way_back, morning + 5m + 20.1s, 100ms)
    + rolling(lane(1, 20), morning + 5m + 61s)
  with_server(() => {
    expect after_rolling(reports, "?from_m=1&to_m=19") == "[36,0,7.2,28.8]"
  })
}

test "a standing roller's wandering doesn't add up between its bad fixes" {
  with_server(() => {
    for bad in [Spot { x: 0.0, accuracy: "0.06" }, Spot { x: 0.0, y: -1.0 }] {
      path = List.filled_by(600, i => {
        x = if i % 2 == 0 { 9.9 } else { 10.1 }
        if i % 10 >= 8 { Spot { ..bad, x } } else { Spot { x } }
      })

      expect after_rolling(rolling(path, apart: 100ms)) == "[80]"
    }
  })
}

test "an accuracy that flickers on the way back takes nothing from the next run" {
  with_server(() => {
    for better in ["0.04", "0.06"] {
      way_back = List.filled_by(79, i => Spot {
        x: F64(79 - i) / 4.0,
        y: -1.0,
        accuracy: if i % 2 == 0 { "0.06" } else { better },
      })

      run = lane(0, 20)
      reports = rolling(run)
        + rolling(way_back, morning + 5m + 20.25s, 250ms)
        + rolling(run, morning + 5m + 40s)
      expect after_rolling(reports) == "[40,0,40]"
    }
  })
}

// Two rollers each go 4 m, and each sends that in two batches that share a minute.
fn send_part(road: Str, part: Int) -> Reply {
  from_x = part % 2 * 2
  roll(road, Run { minute: 1, second: from_x, from_x, to_x: from_x + 2 }, by: "roller{part / 2}")
}

test "whatever fails, an acknowledged batch is kept and a retry isn't counted twice" {
  set_time_limit(5m)
  with_server(() => {
    road = paved_road(from_100_m)
    replies = simulate(() => tasks.map_index(4, part => send_part(road, part)))

    for half, query in ["to_m=102", "from_m=102&to_m=104"] {
      acknowledged = [half, half + 2].count(part => replies[part].end is :status(204))
      shown = inspector().get("{road}/layers/1/coverage?{query}")
      most_passes = shown.int_at("m2_by_passes.size") - 1
      expect most_passes >= acknowledged
    }

    for part in 0..4 { expect send_part(road, part).status() == 204 }
    expect by_passes(road, "?to_m=104") == "[8,0,8]"
  })
}

// It's 6 m by 3 m, and is around the origin, where four of the logbook's zones meet.
fn set_out_small_road(mixes: [Mix] = workday.mixes) -> Text {
  plan = RoadPlan { name: "B1", width_m: 3.0, centerline: line([(-3.0, 0.0), (3.0, 0.0)]) }
  set_out_road(plan, mixes.map(mix => LayerPlan {
    required_passes: mix.passes,
    min_temperature_c: mix.coldest,
    max_temperature_c: mix.hottest,
    cooling_minutes: mix.cooling_minutes,
  }))
}

fn report_of(machine: Machine, fix: Fix) -> Sent {
  Sent {
    time: morning + 1ms * fix.time,
    x: F64(fix.x) / 1000.0,
    y: F64(fix.y) / 1000.0,
    width_m: F64(fix.width) / 1000.0,
    layer: if machine.is_paver { fix.reading } else { none },
    temperature_c: if machine.is_paver { none } else { F64(fix.reading) },
    accuracy_m: fix.accuracy.map(accuracy => raw_json("{F64(accuracy) / 1000.0}")),
  }
}

fn post_fixes(road: Str, machine: Machine, fixes: [Fix]) {
  reports = fixes.map(fix => report_of(machine, fix))
  reply = if machine.is_paver {
    post_paving(road, reports, machine.name)
  } else {
    post_rolling(road, reports, machine.name)
  }

  expect reply.status() == 204
}

// The machines all send at once, each with its reports shuffled and some of them repeated.
fn post_in_disorder(road: Str, crew: [Machine], seed: u64) {
  _ = tasks.map_index(crew.size, at => {
    var dice = random.stream(seed, at)
    var fixes = crew[at].fixes + dice.sample(crew[at].fixes, 5)
    dice.shuffle(edit fixes)
    for batch in fixes.chunks(60) { post_fixes(road, crew[at], batch) }
  })
}

// A paved cell's center, in millimeters.
data PavedCell { x: Int, y: Int, passes: Int }

fn shown_cells(layer: Str) -> List<PavedCell> {
  rows = json.decode<List<ShownRow>>(inspector().get("{layer}/grid").json_at("rows"))
  rows.flat_map(row => List.filled_by(row.passes.size, i => PavedCell {
    x: units.nearest_int(row.x * 1000.0) + 100 * i,
    y: units.nearest_int(row.y * 1000.0),
    passes: row.passes[i],
  }))
}

fn modeled_cells(crew: [Machine], mix: Mix) -> List<PavedCell> {
  var cells = List<PavedCell>()
  for y in -1450..1500 by 100 {
    for x in -2950..3000 by 100 {
      cells.push(PavedCell { x, y, passes: workday.passes_at(crew, mix, x, y) else continue })
    }
  }

  cells
}

// An area in a reply, as a number of cells.
fn cells_at(reply: Reply, path: Str) -> Int {
  units.nearest_int(json.decode<F64>(reply.json_at(path)) * 100.0)
}

fn expect_totals(reply: Reply, cells: Int, paved: [PavedCell], mix: Mix) {
  short = paved.count(cell => cell.passes < mix.passes)
  expect reply.int_at("coverage.required_passes") == mix.passes
  expect cells_at(reply, "coverage.unpaved_m2") == cells - paved.size
  expect cells_at(reply, "coverage.under_rolled_m2") == short
  expect cells_at(reply, "coverage.compacted_m2") == paved.size - short
  for passes, alike in paved.group_by(cell => cell.passes) {
    expect cells_at(reply, "coverage.m2_by_passes.{passes}") == alike.size
  }
}

test "the grid, patches and sections of a whole crew's work agree with a plain model" (seed: u64) {
  set_time_limit(2m)
  var dice = random.new(seed)
  (crew, elsewhere) = (workday.crew(edit dice), workday.crew(edit dice))
  with_server(() => {
    road = set_out_small_road()
    post_in_disorder(road, crew, seed)
    post_in_disorder(set_out_small_road(), elsewhere, seed)
    power_loss()
    start([])

    for mix in workday.mixes {
      (layer, paved) = ("{road}/layers/{mix.layer}", modeled_cells(crew, mix))
      cells = shown_cells(layer)
      expect cells.size == paved.size
      for at, cell in cells { expect cell == paved[at] }

      shown = foreman().get("{layer}/patches")
      expect_totals(shown, 1800, paved, mix)
      sizes =
        List.filled_by(shown.int_at("patches.size"), i => cells_at(shown, "patches.{i}.area_m2"))
      expect sizes.sum() == paved.count(cell => cell.passes < mix.passes)

      (section, inside) =
        (finish(road, 4, 5, mix.layer), paved.filter(cell => 1000 < cell.x < 2000))
      if inside.is_empty() {
        expect refusal(section) == "409 nothing_paved"
      } else {
        expect_totals(section, 300, inside, mix)
      }
    }
  })
}

// A patch of the work, in millimeters and milliseconds. A lost one has no deadlines.
data WorkPatch {
  state: Text,
  cells: Int,
  along: (Int, Int),
  across: (Int, Int),
  passes_needed: Int,
  deadlines: (Int, Int)?,
}

fn shown_work(work: Reply, list: Str) -> List<WorkPatch> {
  List.filled_by(work.int_at("{list}.size"), i => {
    patch = "{list}.{i}"
    WorkPatch {
      state: if list == "open" { "open" } else { work.text_at("{patch}.reason") },
      cells: cells_at(work, "{patch}.area_m2"),
      along: (length_at(work, "{patch}.from_m"), length_at(work, "{patch}.to_m")),
      across: (length_at(work, "{patch}.left_m"), length_at(work, "{patch}.right_m")),
      passes_needed: work.int_at("{patch}.passes_needed"),
      deadlines: if list == "open" {
        (time_at(work, "{patch}.roll_by"), time_at(work, "{patch}.lost_by"))
      } else {
        none
      },
    }
  })
}

fn length_at(reply: Reply, path: Str) -> Int {
  units.to_thousandths(json.decode<F64>(reply.json_at(path)))
}

fn time_at(reply: Reply, path: Str) -> Int {
  (json.decode<Moment>(reply.json_at(path)) - morning).ms()
}

fn extremes(values: [Int]) -> (Int, Int) {
  in_order = values.sorted()
  (in_order[0], in_order[in_order.size - 1])
}

// The patches that a flood fill finds, in order along the small road.
fn modeled_work(crew: [Machine], mix: Mix, at: Int, window: Int) -> List<WorkPatch> {
  var short = Map<(Int, Int), Prospect>(), seen = Set<(Int, Int)>(), found = List<WorkPatch>()
  for cell in modeled_cells(crew, mix) {
    short[(cell.x, cell.y)] =
      workday.prospect_at(crew, mix, cell.x, cell.y, at, window) else continue
  }

  for seed, first in short {
    var cells = List<(Int, Int)>(), next: List<(Int, Int)> = [seed]
    while next.pop() is some((x, y)) {
      if seen.has((x, y)) or not (short.get((x, y)) is some(it) and it.state == first.state) {
        continue
      }

      seen.add((x, y))
      cells.push((x, y))
      next.extend([(x - 100, y), (x + 100, y), (x, y - 100), (x, y + 100)])
    }

    if cells.is_empty() { continue }
    found.push(WorkPatch {
      state: first.state,
      cells: cells.size,
      along: extremes(cells.map(cell => cell.0 + 3000)),
      across: extremes(cells.map(cell => -cell.1)),
      passes_needed: mix.passes - extremes(cells.map(cell => short[cell].passes)).0,
      deadlines: if first.state == "open" {
        extremes(cells.map(cell => short[cell].deadline))
      } else {
        none
      },
    })
  }

  found.sorted_by(patch => (patch.along.0, patch.across.0))
}

// The work is asked for after a random report, by one of the `delays`, which are in milliseconds.
fn expect_modeled_work(seed: u64, mixes: [Mix], delays: [Int]) {
  var dice = random.new(seed)
  crew = workday.crew(edit dice)
  fixes = crew.flat_map(machine => machine.fixes)
  at = fixes[dice.below(fixes.size)].time + delays[dice.below(delays.size)]
  so_far = crew.map(machine => machine.until(at))
  with_server(() => {
    (road, unfinished) = (set_out_small_road(mixes), set_out_small_road(mixes))
    post_in_disorder(road, crew, seed)
    for machine in so_far { post_fixes(unfinished, machine, machine.fixes) }

    for mix in mixes {
      for minutes in [1, 3] {
        path = "/layers/{mix.layer}/work?at={morning + 1ms * at}&window_minutes={minutes}"
        work = foreman().get("{road}{path}")
        expect work.body == foreman().get("{unfinished}{path}").body

        paved = modeled_cells(so_far, mix)
        expect_totals(work, 1800, paved, mix)

        patches = modeled_work(so_far, mix, at, 60_000 * min(minutes, mix.cooling_minutes))
        open = patches.filter(patch => patch.state == "open")
        lost = patches.filter(patch => patch.state != "open")
        expect shown_work(work, "open") == open.sorted_by(patch => patch.deadlines?.0 else 0)
        expect shown_work(work, "lost") == lost

        lost_cells = lost.sum(patch => patch.cells)
        expect cells_at(work, "open_m2") == open.sum(patch => patch.cells)
        expect cells_at(work, "lost_m2") == lost_cells
        expect cells_at(work, "best_percent") == (paved.size - lost_cells) * 10_000 / 1800
      }
    }
  })
}

test "a whole crew's work at any moment agrees with a plain model, and ignores later reports" (
  seed: u64,
) {
  set_time_limit(2m)
  expect_modeled_work(seed, workday.mixes, [0, 100, 60_000])
}

test "so does its work on mixes that outlast their window" (seed: u64) {
  set_time_limit(2m)
  expect_modeled_work(seed, workday.lasting_mixes, [0, 60_000, 280_000, 300_000])
}

// All of the crew share every road, so each of the library's "customers" is the same crew.
fn set_up_crew(name: Str) -> Customer {
  centerline = line([(0.0, 0.0), (9.0, 1.0), (20.0, 2.0)])
  plan = RoadPlan { name, centerline, start_m: 100, max_gap_seconds: 1, max_speed_m_per_s: 1.0 }
  road = set_out_road(plan, [LayerPlan {}])
  _ = pave(road, Run { minute: 0, from_x: 0, to_x: 3 })
  _ = roll(road, Run { minute: 1, from_x: 0, to_x: 3, accuracy: "0.02" })
  _ = inspector().post("{road}/sections/{finish(road, 100, 101).text_at("id")}/reopen", "")
  _ = finish(road, 101, 102)

  (roller, paver) = (client("roller0"), client("paver"))
  Customer {
    people: [foreman(), inspector(), paver, roller],
    refused: [
      (roller, "/roads/* except /roads/:road_id/roller-reports"),
      (paver, "/roads/* except /roads/:road_id/paver-reports"),
      (inspector(), "POST PUT /roads/* except /roads/:road_id/sections/:id/reopen"),
      (foreman(), "/roads/:road_id/paver-reports"),
      (foreman(), "/roads/:road_id/roller-reports"),
      (foreman(), "/roads/:road_id/sections/:id/reopen"),
    ],
  }
}

test "each role is kept to its own routes" {
  set_time_limit(5m)
  access_test.run(with_server, set_up_crew, [:shared("/*")])
}

test "no sequence of requests breaks a rule or panics" (seed: request_search.Seed) {
  request_search.run(with_server, seed, set_up_crew)
}

// The search above found this request.
test "11 km of road is surveyed within a request's limits" {
  set_time_limit(5m)
  with_server(() => {
    road =
      set_out_road(RoadPlan { width_m: 7.0, centerline: line([(0.0, -2.0), (8081.0, 8081.0)]) })
    expect foreman().get("{road}/layers/1/coverage?from_m=100").int_at("compacted_percent") == 0
  })
}
