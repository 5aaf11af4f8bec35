// The server as a whole: how it starts, and who may call what. Other files test each group of
// routes through `with_server`, and src/scenes.tests has the helpers that they share.
import server/access_test { Customer }
import server/request_search
import server/scenarios { anonymous, kill, run_command }
import ./scenes {
  LayerPlan, RoadPlan, Run, client, finish, foreman, inspector, line, pave, roll, set_out_road,
  token,
}

with scenarios

// Runs the real server on a simulated network, disk and clock.
pub fn with_server(scene: fn()) {
  scenarios.run(
    main,
    settings: [
      "FOREMAN_TOKENS=fran:{token("fran")}",
      "INSPECTOR_TOKENS=ines:{token("ines")}",
      "PAVER_TOKENS=paver:{token("paver")},paver1:{token("paver1")}",
      "ROLLER_TOKENS=roller0:{token("roller0")},roller1:{token("roller1")}",
    ],
    scene,
  )
}

test "the server won't start if two roles share a name or a token" {
  with_server(() => {
    kill()
    for paver in ["roller0:{token("paver")}", "paver:{token("roller0")}"] {
      ended = run_command("PAVER_TOKENS={paver}")
      expect ended.exit_code == 2 and ended.stderr.contains("both paver and roller")
    }
  })
}

test "anyone may ask whether the server is ready" {
  with_server(() => { expect anonymous().get("/healthz").status() == 200 })
}

// All of the crew share every road, so each of the library's "customers" is the same crew.
fn set_up_crew(name: Str) -> Customer {
  centerline = line([(0.0, 0.0), (9.0, 1.0), (20.0, 2.0)])
  plan = RoadPlan { name, centerline, start_m: 100, max_gap_seconds: 1, max_speed_m_per_s: 1.0 }
  road = set_out_road(plan, [LayerPlan {}])
  _ = pave(road, Run { minute: 0, from_x: 0, to_x: 3 })
  _ = roll(road, Run { minute: 1, from_x: 0, to_x: 3, accuracy: "0.02" })
  _ = inspector().post("{road}/sections/{finish(road, 100, 101).text_at("id")}/reopen", "")
  _ = finish(road, 101, 102)

  (roller, paver) = (client("roller0"), client("paver"))
  Customer {
    people: [foreman(), inspector(), paver, roller],
    refused: [
      (roller, "/roads/* except /roads/:road_id/roller-reports"),
      (paver, "/roads/* except /roads/:road_id/paver-reports"),
      (inspector(), "POST PUT /roads/* except /roads/:road_id/sections/:id/reopen"),
      (foreman(), "/roads/:road_id/paver-reports"),
      (foreman(), "/roads/:road_id/roller-reports"),
      (foreman(), "/roads/:road_id/sections/:id/reopen"),
    ],
  }
}

test "each role is kept to its own routes" {
  set_time_limit(5m)
  access_test.run(with_server, set_up_crew, [:shared("/*")])
}

test "no sequence of requests breaks a rule or panics" (seed: request_search.Seed) {
  request_search.run(with_server, seed, set_up_crew)
}
