// Setting out a road and its layers, on the real server.
import server/scenarios { anonymous }
import ./main { with_server }
import ./scenes {
  LayerPlan, RoadPlan, Run, areas_of, client, eastward, finish, from_100_m, inspector, pave,
  paved_road, post_road, put_layer, refusal, set_out_road,
}

with scenarios

test "only a foreman can set out a road" {
  with_server(() => {
    expect post_road(from_100_m, by: anonymous()).status() == 401
    expect refusal(post_road(from_100_m, by: inspector())) == "403 wrong_role"

    road = post_road(from_100_m)
    expect road.status() == 201 and road.int_at("end_m") == 120
  })
}

test "a road needs a length and a width" {
  with_server(() => {
    expect refusal(post_road(RoadPlan { centerline: eastward(0.0) })) == "400 repeated_point"
    expect post_road(RoadPlan { width_m: 0.0 }).text_at("field") == "width_m"
    expect post_road(RoadPlan { centerline: eastward(1e300) }).status() == 400
  })
}

test "a road is listed, and shown with its layers" {
  with_server(() => {
    road = set_out_road()
    expect inspector().get("/roads").text_at("roads.0.name") == "A7"
    expect client("roller0").get(road).status() == 403

    shown = inspector().get(road)
    expect shown.int_at("width_m") == 4 and shown.int_at("centerline.1.x") == 20
    expect shown.int_at("layers.1.number") == 2 and shown.int_at("layers.1.cooling_minutes") == 240
  })
}

test "roads are listed a page at a time" {
  with_server(() => {
    roads = List.filled_by(3, _ => set_out_road())
    first = inspector().get("/roads?limit=2")
    last = inspector().get("/roads?limit=2&cursor={first.text_at("next")}")
    expect first.int_at("roads.size") == 2 and last.int_at("roads.size") == 1
    expect not last.contains("next")

    ids = [first.text_at("roads.0.id"), first.text_at("roads.1.id"), last.text_at("roads.0.id")]
    expect ids.map(id => "/roads/{id}").sorted() == roads.sorted()

    for limit in [0, 1001] {
      refused = inspector().get("/roads?limit={limit}")
      expect refused.status() == 400 and refused.text_at("field") == "limit"
    }
  })
}

test "a layer's requirements are set once" {
  with_server(() => {
    road = set_out_road()
    expect put_layer(road, 1).status() == 200
    expect refusal(put_layer(road, 1, LayerPlan { min_temperature_c: 70 })) == "409 layer_exists"
    expect refusal(put_layer(road, 3, LayerPlan { min_temperature_c: 151 })) == "400 empty_range"
    expect put_layer(road, 0).status() == 404
    expect put_layer("/roads/none", 1).status() == 404
  })
}

test "a road shows only its own layers and sections" {
  with_server(() => {
    (road, other) = (set_out_road(), paved_road(from_100_m))
    expect finish(other, 100, 110).status() == 201
    expect inspector().get(road).int_at("layers.size") == 2
    expect inspector().get("{road}/sections").int_at("sections.size") == 0
    expect inspector().get("/roads/none/sections").status() == 404
  })
}

test "a road has its own longest gap and top speed" {
  with_server(() => {
    for (max_speed, paved) in [(1.0, 16), (0.999, 0)] {
      road = set_out_road(RoadPlan { max_gap_seconds: 1, max_speed_m_per_s: max_speed })
      _ = pave(road, Run { minute: 0, from_x: 0, to_x: 2 })
      _ = pave(road, Run { minute: 0, second: 4, from_x: 4, to_x: 6 })
      expect areas_of(road) == (80 - paved, paved, 0)
    }
  })
}
