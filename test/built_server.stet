// Starts the built server and sets out its road, for the scripts in this folder.
import exec
import format
import json { Json }
import settings
import web

data Road is Json { id: Text }
pub data Coverage is Json { unpaved_m2: F64, under_rolled_m2: F64, compacted_m2: F64 }

fn token(name: Str) -> Text { "{name}-0123456789abcdef" }

pub fn client(name: Str) -> web.Client {
  url = settings.url("URL") else panic("URL isn't set")
  web.Client { site: web.site(url), auth: web.bearer_from_secret(token(name), url), timeout: 2m }
}

// Starts the server, and waits until it says that it's ready.
pub fn start() -> exec.Child {
  program = settings.program("PROGRAM") else panic("PROGRAM isn't set")
  options = exec.Start {
    output: :pipe,
    error: :inherit,
    overrides: exec.any_environment(),
    env: [
      exec.Variable { name: "FOREMAN_TOKENS", value: "fran:{token("fran")}" },
      exec.Variable { name: "INSPECTOR_TOKENS", value: "ines:{token("ines")}" },
      exec.Variable { name: "PAVER_TOKENS", value: "paver:{token("paver")}" },
      exec.Variable { name: "ROLLER_TOKENS", value: "roller:{token("roller")}" },
    ],
  }

  :started(server) = exec.start(program, options) else panic("the server didn't start")
  if Exec.stream(server, :output)?.next() is none { panic("the server didn't start") }
  server
}

pub fn stop(take server: exec.Child) {
  if exec.stop(server, :term, 10s) is not :exited(0) { panic("the server didn't stop cleanly") }
}

// Returns the id of a new road, whose centerline has these points on the x axis. Its layer 1 needs
// `passes` at 80 to 150 degrees.
pub fn set_out_road(points: [Int], width: Int, passes: Int) -> Text {
  foreman = client("fran")
  centerline = points.map(x => Map.of_pairs([("x", x), ("y", 0)]))
  road = json.object().put("name", "A7").put("width_m", width).put("centerline", centerline)
  id = foreman.post_json<Road>("/roads", road.finish()).id

  layer = json.object()
    .put("required_passes", passes)
    .put("min_temperature_c", 80)
    .put("max_temperature_c", 150)
  _ = foreman.request("/roads/{id}/layers/1", web.Request {
    method: "PUT",
    body: :json(layer.finish()),
  })

  id
}

// Where a machine was.
pub data Fix { time: Moment, x: F64, y: F64 }

data Report { fix: format.Flat<Fix>, width_m: Int, layer: Int? = none, temperature_c: Int? = none }
data Batch is Json { reports: List<Report> }

pub fn pave(id: Str, fixes: [Fix], width: Int) {
  post(id, "paver", fixes.map(fix => Report { fix: format.Flat(fix), width_m: width, layer: 1 }))
}

pub fn roll(id: Str, fixes: [Fix], width: Int) {
  reports = fixes.map(fix => Report { fix: format.Flat(fix), width_m: width, temperature_c: 120 })
  post(id, "roller", reports)
}

// The paver lays 20 m by 4 m, in the 10 s from `time`.
pub fn pave_start(id: Str, time: Moment) {
  pave(id, [Fix { time, x: 0.0, y: 0.0 }, Fix { time: time + 10s, x: 20.0, y: 0.0 }], 4)
}

fn post(id: Str, machine: Str, take reports: List<Report>) {
  batch = json.encode(Batch { reports })
  _ = client(machine).post("/roads/{id}/{machine}-reports", :json(batch))
}
