// What the tests of the routes share: the crew, a road to work on, and the reports that they send.
// All of the work is on one morning, some months before a scene's clock starts.
import json { Json }
import server/scenarios { Reply, TestClient, as_user }
import ./geometry { PointJson }

pub fn token(name: Str) -> Text { "{name}-0123456789abcdef" }

pub fn client(name: Str) -> TestClient {
  as_user(name).with_header("authorization", "Bearer {token(name)}")
}

pub fn foreman() -> TestClient { client("fran") }

pub fn inspector() -> TestClient { client("ines") }

pub fn refusal(reply: Reply) -> Text { "{reply.status()} {reply.text_at("error")}" }

// 2026-06-01T08:00:00Z.
pub const morning = Moment.from_seconds(1_780_300_800)

// A time on that day, as it's written in a query.
pub fn june(clock: Str) -> Text { "2026-06-01T{clock}Z" }

pub fn line(points: [(F64, F64)]) -> List<PointJson> { points.map(((x, y)) => PointJson { x, y }) }

pub fn eastward(length: F64) -> List<PointJson> { line([(0.0, 0.0), (length, 0.0)]) }

// In this record and the others that are sent, a field that's none is left out.
pub data RoadPlan is Json {
  name: Text = "A7",
  width_m: F64 = 4.0,
  centerline: List<PointJson> = eastward(20.0),
  start_m: Int? = none,
  max_gap_seconds: Int? = none,
  max_speed_m_per_s: F64? = none,
}

// Its distances differ from its coordinates.
pub const from_100_m = RoadPlan { start_m: 100 }

pub data LayerPlan is Json {
  required_passes: Int = 2,
  min_temperature_c: Int = 80,
  max_temperature_c: Int = 150,
  cooling_minutes: Int? = none,
}

pub fn post_road(plan: RoadPlan, by: TestClient = foreman()) -> Reply {
  by.post("/roads", json.encode(plan))
}

pub fn put_layer(road: Str, number: Int, plan: LayerPlan = LayerPlan {}) -> Reply {
  foreman().put("{road}/layers/{number}", json.encode(plan))
}

// Returns the path of a new road.
pub fn set_out_road(
  plan: RoadPlan = RoadPlan {},
  layers: [LayerPlan] = [LayerPlan {}, LayerPlan {}],
) -> Text {
  road = "/roads/{post_road(plan).text_at("id")}"
  for at, layer in layers { expect put_layer(road, at + 1, layer).status() == 201 }
  road
}

// A paver's report or a roller's.
pub data Sent is Json {
  time: Moment,
  x: F64,
  y: F64,
  width_m: F64,
  layer: Int? = none,
  temperature_c: F64? = none,
  accuracy_m: json.RawJson? = none,
}

pub fn raw_json(text: Str) -> json.RawJson {
  json.try_decode<json.RawJson>(text) else panic("not JSON")
}

data Batch is Json { reports: List<Sent> }

pub fn send_paving(road: Str, reports: [Sent], by: Str = "paver") -> Reply {
  client(by).post("{road}/paver-reports", json.encode(Batch { reports }))
}

pub fn send_rolling(road: Str, reports: [Sent], by: Str = "roller0") -> Reply {
  client(by).post("{road}/roller-reports", json.encode(Batch { reports }))
}

// Where a machine says that it is. `accuracy` is JSON, so that a test can send a bad one.
pub data Spot { x: F64, y: F64 = 1.0, accuracy: Text? = none }

// A spot at each whole x.
pub fn lane(from: Int, to: Int, y: F64 = 1.0, accuracy: Str? = none) -> List<Spot> {
  List.filled_by((to - from).abs() + 1, i => Spot {
    x: F64(from + i * (to - from).sign()),
    y,
    accuracy,
  })
}

pub fn on_centerline(places: [F64]) -> List<Spot> { places.map(x => Spot { x, y: 0.0 }) }

fn reports_along(path: [Spot], from: Moment, apart: Duration, width_m: F64) -> List<Sent> {
  List.filled_by(path.size, i => Sent {
    time: from + apart * i,
    x: path[i].x,
    y: path[i].y,
    width_m,
    accuracy_m: path[i].accuracy.map(text => raw_json(text)),
  })
}

// The screed is 4 m wide.
pub fn paving(
  path: [Spot],
  from: Moment = morning,
  apart: Duration = 1s,
  layer: Int = 1,
) -> List<Sent> {
  reports_along(path, from, apart, 4.0).map(report => Sent { ..report, layer })
}

// The drum is 2 m wide.
pub fn rolling(
  path: [Spot],
  from: Moment = morning + 5m,
  apart: Duration = 1s,
  celsius: F64 = 120.0,
) -> List<Sent> {
  reports_along(path, from, apart, 2.0).map(report => Sent { ..report, temperature_c: celsius })
}

// A straight run at 1 m/s, with a report each second. It starts this long after 08:00.
pub data Run {
  minute: Int,
  second: Int = 0,
  from_x: Int,
  to_x: Int,
  y: Int = 0,
  accuracy: Text? = none,
}

pub const whole_road = Run { minute: 0, from_x: 0, to_x: 20 }

fn Run.path(self) -> List<Spot> { lane(@from_x, @to_x, F64(@y), @accuracy) }

fn Run.start(self) -> Moment { morning + 1m * @minute + 1s * @second }

pub fn pave(road: Str, run: Run, layer: Int = 1, by: Str = "paver") -> Reply {
  send_paving(road, paving(run.path(), run.start(), layer: layer), by)
}

pub fn roll(road: Str, run: Run, celsius: F64 = 120.0, by: Str = "roller0") -> Reply {
  send_rolling(road, rolling(run.path(), run.start(), celsius: celsius), by)
}

// Unless it's given other reports, the paver lays layer 1 from 08:00:00 to 08:00:10.
pub fn paved_road(
  plan: RoadPlan = RoadPlan {},
  layer: LayerPlan = LayerPlan {},
  paver: [Sent] = paving(on_centerline([0.0, 20.0]), apart: 10s),
) -> Text {
  road = set_out_road(plan, [layer, layer])
  expect send_paving(road, paver).status() == 204
  road
}

pub fn roll_there_and_back(road: Str, minute: Int, y: Int) {
  there = Run { minute, from_x: 0, to_x: 20, y }
  expect roll(road, there).status() == 204
  expect roll(road, Run { ..there, second: 20, from_x: 20, to_x: 0 }).status() == 204
}

// The paver also reports halfway, and the mix cools in an hour. The left half is rolled twice at
// 08:05.
pub fn half_rolled_road() -> Text {
  paver = paving(on_centerline([0.0, 10.0, 20.0]), apart: 5s)
  road = paved_road(layer: LayerPlan { cooling_minutes: 60 }, paver: paver)
  roll_there_and_back(road, 5, 1)
  road
}

// It runs from 100 m to 120 m, and 18 m of it is paved. That's rolled twice, except that the right
// lane's ends are rolled once.
pub fn nearly_finished_road() -> Text {
  road = paved_road(from_100_m, paver: paving(lane(0, 18, y: 0.0)))
  runs = [
    Run { minute: 1, from_x: 0, to_x: 20, y: 1 },
    Run { minute: 2, from_x: 20, to_x: 0, y: 1 },
    Run { minute: 3, from_x: 0, to_x: 20, y: -1 },
    Run { minute: 4, from_x: 13, to_x: 2, y: -1 },
  ]

  for run in runs { expect roll(road, run).status() == 204 }
  road
}

pub fn finish(road: Str, from: Int, to: Int, layer: Int = 1, by: Str = "fran") -> Reply {
  body = json.object().put("layer", layer).put("from_m", from).put("to_m", to).finish()
  client(by).post("{road}/sections", body)
}

// The square meters that are unpaved, under-rolled and compacted.
pub fn areas(reply: Reply, prefix: Str = "") -> (Int, Int, Int) {
  (
    reply.int_at("{prefix}unpaved_m2"),
    reply.int_at("{prefix}under_rolled_m2"),
    reply.int_at("{prefix}compacted_m2"),
  )
}

pub fn areas_of(road: Str, layer: Int = 1, query: Str = "") -> (Int, Int, Int) {
  areas(inspector().get("{road}/layers/{layer}/coverage{query}"))
}

pub fn by_passes(road: Str, query: Str = "") -> Text {
  inspector().get("{road}/layers/1/coverage{query}").json_at("m2_by_passes")
}

pub data ShownRow is Json { x: F64, y: F64, passes: List<Int> }
