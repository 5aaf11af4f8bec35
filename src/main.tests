// These run the real server on a simulated network, disk and clock.
import json
import server/scenarios { Reply, TestClient, anonymous, as_user }

with scenarios

fn token(name: Str) -> Text { "{name}-0123456789abcdef" }

fn with_server(scene: fn()) {
  scenarios.run(
    main,
    settings: [
      "FOREMAN_TOKENS=fran:{token("fran")}",
      "INSPECTOR_TOKENS=ines:{token("ines")}",
      "PAVER_TOKENS=paver:{token("paver")}",
      "ROLLER_TOKENS=roller0:{token("roller0")},roller1:{token("roller1")}",
    ],
    scene,
  )
}

fn client(name: Str) -> TestClient {
  as_user(name).with_header("authorization", "Bearer {token(name)}")
}

fn foreman() -> TestClient { client("fran") }

fn inspector() -> TestClient { client("ines") }

fn refusal(reply: Reply) -> Text { "{reply.status()} {reply.text_at("error")}" }

// It runs 20 m east from the origin, and is 4 m wide.
const new_road =
  `{"name":"A7","width_m":4,"start_m":100,"centerline":[{"x":0,"y":0},{"x":20,"y":0}]}`

test "only a foreman can set out a road" {
  with_server(() => {
    expect anonymous().post("/roads", new_road).status() == 401
    expect refusal(inspector().post("/roads", new_road)) == "403 wrong_role"

    road = foreman().post("/roads", new_road)
    expect road.status() == 201 and road.int_at("end_m") == 120
  })
}

test "a road needs a length and a width" {
  with_server(() => {
    expect refusal(foreman().post("/roads", new_road.replace(":20", ":0"))) == "400 repeated_point"
    expect foreman().post("/roads", new_road.replace(":4", ":0")).text_at("field") == "width_m"
    expect foreman().post("/roads", new_road.replace(":20", ":1e300")).status() == 400
  })
}

const new_layer = `{"required_passes":2,"min_temperature_c":80,"max_temperature_c":150}`

// Returns the path of a new road that has two layers.
fn set_out_road() -> Text {
  road = "/roads/{foreman().post("/roads", new_road).text_at("id")}"
  for number in 1..=2 {
    expect foreman().put("{road}/layers/{number}", new_layer).status() == 201
  }

  road
}

test "a road is listed, and shown with its layers" {
  with_server(() => {
    road = set_out_road()
    expect inspector().get("/roads").text_at("roads.0.name") == "A7"
    expect client("roller0").get(road).status() == 403

    shown = inspector().get(road)
    expect shown.int_at("width_m") == 4 and shown.int_at("centerline.1.x") == 20
    expect shown.int_at("layers.1.number") == 2 and shown.int_at("layers.1.cooling_minutes") == 240
  })
}

test "a layer's requirements are set once" {
  with_server(() => {
    layers = "{set_out_road()}/layers"
    expect foreman().put("{layers}/1", new_layer).status() == 200
    expect refusal(foreman().put("{layers}/1", new_layer.replace("80", "70"))) == "409 layer_exists"
    expect refusal(foreman().put("{layers}/3", new_layer.replace("80", "151"))) == "400 empty_range"
    expect foreman().put("{layers}/0", new_layer).status() == 404
    expect foreman().put("/roads/none/layers/1", new_layer).status() == 404
  })
}

// Two hours before a scene's clock starts.
const shift_start = Moment.from_seconds(1_803_884_400)

// A straight run at 1 m/s, with a report each second.
data Run { minute: Int, from_x: Int, to_x: Int, y: Int = 0 }

fn Run.batch(self, width: Int, field: Str, value: Int) -> Text {
  reports = List.filled_by((@to_x - @from_x).abs() + 1, i => {
    json.object()
      .put("time", shift_start + 1m * @minute + 1s * i)
      .put("x", @from_x + i * (@to_x - @from_x).sign())
      .put("y", @y)
      .put("width_m", width)
      .put(field, value)
      .finish()
  })

  "\{\"reports\":[{reports.join(",")}]}"
}

fn pave(road: Str, run: Run, layer: Int = 1) -> Reply {
  client("paver").post("{road}/paver-reports", run.batch(4, "layer", layer))
}

fn roll(road: Str, run: Run, celsius: Int = 120, by: Str = "roller0") -> Reply {
  client(by).post("{road}/roller-reports", run.batch(2, "temperature_c", celsius))
}

const whole_road = Run { minute: 0, from_x: 0, to_x: 20 }

test "each machine posts only its own kind of report" {
  with_server(() => {
    road = set_out_road()
    expect pave(road, whole_road).status() == 204 and roll(road, whole_road).status() == 204
    expect refusal(roll(road, whole_road, by: "paver")) == "403 wrong_role"
    expect refusal(roll(road, whole_road, by: "fran")) == "403 wrong_role"
    expect client("roller0").post("{road}/paver-reports", `{"reports":[]}`).status() == 403
  })
}

test "a batch is refused if a report can't be right" {
  with_server(() => {
    road = set_out_road()
    expect roll("/roads/none", whole_road).status() == 404
    expect refusal(pave(road, whole_road, layer: 3)) == "409 unknown_layer"
    expect refusal(roll(road, Run { ..whole_road, minute: 126 })) == "400 future_report"
    expect roll(road, Run { ..whole_road, minute: 124 }).status() == 204
    expect roll(road, whole_road, celsius: 1001).text_at("field") == "reports[0].temperature_c"

    for _ in 0..2 { expect roll(road, whole_road).status() == 204 }
    expect refusal(roll(road, whole_road, celsius: 121)) == "409 conflicting_report"
  })
}
