// The routes that show how a layer stands, now or at another time: its totals, its patches, its
// grid and the work that can still be done.
import server/http { Request }
import server/verbs { Verbs }
import ./access { Person }
import ./layer { LayerNumber }
import ./state { database }
import ./survey { Forecast, Survey, survey_limits }
import ./survey_json { CoverageJson, GridJson, PatchesJson, WorkJson }
import ./survey_options {
  AreaQuery, StretchQuery, TimeQuery, WindowQuery, names_in, refuse_unknown_options,
}

pub fn add_routes(edit router: http.Router<Text>) {
  router.with(survey_limits, group => {
    group.read("GET /roads/:road_id/layers/:number/coverage", show_coverage)
    group.read("GET /roads/:road_id/layers/:number/patches", show_patches)
    group.read("GET /roads/:road_id/layers/:number/grid", show_grid)
    group.read("GET /roads/:road_id/layers/:number/work", show_work)
  })
}

fn show_coverage(
  _: Person,
  request: Request,
  road_id: Str,
  number: LayerNumber,
  stretch: StretchQuery,
  when: TimeQuery,
) -> CoverageJson {
  refuse_unknown_options(request, names_in(stretch) + names_in(when))
  database.read(request, state => {
    found = Survey(state, road_id, number, stretch.from_m, stretch.to_m, when.at)
    CoverageJson(found.stretch, found.required_passes, found.totals())
  })
}

fn show_patches(
  _: Person,
  request: Request,
  road_id: Str,
  number: LayerNumber,
  stretch: StretchQuery,
  area: AreaQuery,
  when: TimeQuery,
) -> PatchesJson {
  refuse_unknown_options(request, names_in(stretch) + names_in(area) + names_in(when))
  database.read(request, state => {
    found = Survey(state, road_id, number, stretch.from_m, stretch.to_m, when.at)
    PatchesJson(found, area.min_area_m2)
  })
}

fn show_grid(
  _: Person,
  request: Request,
  road_id: Str,
  number: LayerNumber,
  stretch: StretchQuery,
  when: TimeQuery,
) -> GridJson {
  refuse_unknown_options(request, names_in(stretch) + names_in(when))
  database.read(request, state => {
    GridJson(Survey(state, road_id, number, stretch.from_m, stretch.to_m, when.at).strips)
  })
}

fn show_work(
  _: Person,
  request: Request,
  road_id: Str,
  number: LayerNumber,
  stretch: StretchQuery,
  area: AreaQuery,
  when: TimeQuery,
  window: WindowQuery,
) -> WorkJson {
  known = names_in(stretch) + names_in(area) + names_in(when) + names_in(window)
  refuse_unknown_options(request, known)

  at = when.at else Clock.now().round_down(1ms)  // A section's times are whole milliseconds too.
  estimate = window.window_minutes.map(minutes => 1m * minutes)
  database.read(request, state => {
    forecast = Forecast(state, road_id, number, stretch.from_m, stretch.to_m, at, estimate)
    WorkJson(forecast, area.min_area_m2)
  })
}
