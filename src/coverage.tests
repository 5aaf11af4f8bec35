// A layer's coverage, patches and grid, on the real server. src/work.tests has the fourth route.
import json
import server/scenarios
import ./main { with_server }
import ./scenes {
  RoadPlan, Run, ShownRow, areas_of, by_passes, eastward, foreman, from_100_m, half_rolled_road,
  inspector, june, line, nearly_finished_road, on_centerline, pave, paved_road, paving, refusal,
  roll, set_out_road, whole_road,
}

with scenarios

test "a foreman is shown where to roll, until it has been rolled hot" {
  with_server(() => {
    road = nearly_finished_road()
    shown = foreman().get("{road}/layers/1/patches")
    expect shown.int_at("patches.size") == 2 and shown.int_at("patches.0.area_m2") == 4
    expect shown.json_at("patches.1")
      == `{"from_m":113.05,"to_m":117.95,"left_m":0.05,"right_m":1.95,`
        + `"area_m2":10,"passes_needed":1,"worst_spot":{"x":13.05,"y":-1.95}}`
    expect shown.json_at("coverage.compacted_percent") == "72.5"
    expect shown.json_at("coverage.m2_by_passes") == "[0,14,58]"
    expect foreman().get("{road}/layers/1/patches?min_area_m2=5").int_at("patches.size") == 1
    expect foreman().get("{road}/layers/1/patches?min_area_m2=4").int_at("patches.size") == 2

    _ = roll(road, Run { ..whole_road, minute: 5, y: -1 }, celsius: 79.0)
    expect areas_of(road) == (8, 14, 58)
    _ = roll(road, Run { ..whole_road, minute: 6, y: -1 }, celsius: 80.0, by: "roller1")
    expect foreman().get("{road}/layers/1/patches").int_at("patches.size") == 0
  })
}

test "a new layer starts with no passes, and leaves the one below as it was" {
  with_server(() => {
    road = nearly_finished_road()
    expect areas_of(road, 2) == (80, 0, 0)
    _ = pave(road, Run { ..whole_road, minute: 10 }, layer: 2)
    expect areas_of(road, 2) == (0, 80, 0)
    expect foreman().get("{road}/layers/2/patches").int_at("patches.0.passes_needed") == 2

    for minute in 11..=12 { _ = roll(road, Run { ..whole_road, minute, y: -1 }) }
    expect areas_of(road, 2) == (0, 40, 40) and areas_of(road, 1) == (8, 14, 58)
    expect areas_of(set_out_road()) == (80, 0, 0)
  })
}

test "a stretch has its own totals and grid, if it's on the road" {
  with_server(() => {
    road = nearly_finished_road()
    expect areas_of(road, query: "?from_m=110") == (8, 10, 22)

    grid = inspector().get("{road}/layers/1/grid?from_m=101.8&to_m=102.2")
    expect grid.int_at("rows.size") == 40
    expect grid.json_at("rows.0") == `{"x":1.85,"y":-1.95,"passes":[1,1,2,2]}`

    for query in ["from_m=99", "to_m=121", "from_m=105&to_m=105"] {
      expect refusal(inspector().get("{road}/layers/1/coverage?{query}")) == "400 bad_stretch"
    }

    expect inspector().get("{road}/layers/3/coverage").status() == 404
  })
}

test "coverage, patches and grid show an earlier moment" {
  with_server(() => {
    road = half_rolled_road()
    layer = "{road}/layers/1"
    for at in [june("08:05:10"), june("08:05:10.9"), "2026-06-01T10:05:10%2B02:00"] {
      expect foreman().get("{layer}/coverage?at={at}").json_at("m2_by_passes") == "[60,20]"

      rows = json.decode<List<ShownRow>>(foreman().get("{layer}/grid?at={at}").json_at("rows"))
      cells = rows.flat_map(row => row.passes)
      expect cells.size == 8000
      expect cells.count(n => n == 0) == 6000 and cells.count(n => n == 1) == 2000

      shown = foreman().get("{layer}/patches?at={at}")
      expect shown.int_at("patches.size") == 1 and shown.int_at("patches.0.area_m2") == 80
    }

    expect by_passes(road) == "[40,0,40]"
  })
}

test "a patch across a ring's start has distances that span the whole ring" {
  ring = line([(10.0, 0.0), (20.0, 0.0), (20.0, 20.0), (0.0, 20.0), (0.0, 0.0), (10.0, 0.0)])
  with_server(() => {
    paver = paving(on_centerline([9.0, 11.0]), apart: 10s)
    road = paved_road(RoadPlan { centerline: ring }, paver: paver)
    shown = foreman().get("{road}/layers/1/patches")
    expect shown.int_at("patches.size") == 1 and shown.int_at("patches.0.area_m2") == 8
    expect shown.json_at("patches.0.from_m") == "0.05"
      and shown.json_at("patches.0.to_m") == "79.95"
  })
}

test "a very long road is surveyed a stretch at a time" {
  with_server(() => {
    road = set_out_road(RoadPlan { ..from_100_m, centerline: eastward(25_001.0) })
    expect refusal(foreman().get("{road}/layers/1/patches")) == "400 stretch_too_long"
    expect refusal(foreman().get("{road}/layers/1/work")) == "400 stretch_too_long"
    expect areas_of(road, query: "?from_m=25100") == (4, 0, 0)
  })
}

// The request search in src/main.tests found this one.
test "11 km of road is surveyed within a request's limits" {
  set_time_limit(5m)
  with_server(() => {
    road =
      set_out_road(RoadPlan { width_m: 7.0, centerline: line([(0.0, -2.0), (8081.0, 8081.0)]) })
    expect foreman().get("{road}/layers/1/coverage?from_m=100").int_at("compacted_percent") == 0
  })
}
