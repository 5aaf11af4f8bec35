// The routes that show how a layer stands, now or at another time: its totals, its patches, its
// grid and the work that can still be done.
import error
import url
import server/http { Request }
import server/verbs { Verbs }
import ./access { Person }
import ./layer { LayerNumber }
import ./outlook { Timing }
import ./state { database }
import ./survey { Distance, Survey, survey_limits }
import ./survey_json { CoverageJson, GridJson, PatchesJson, WorkJson }

pub fn add_routes(edit router: http.Router<Text>) {
  router.with(survey_limits, group => {
    group.read("GET /roads/:road_id/layers/:number/coverage", show_coverage)
    group.read("GET /roads/:road_id/layers/:number/patches", show_patches)
    group.read("GET /roads/:road_id/layers/:number/grid", show_grid)
    group.read("GET /roads/:road_id/layers/:number/work", show_work)
  })
}

// A query's record skips the names that it lacks, so a misspelled option would get its default.
// Every survey takes a stretch and a time, and `extra` has the route's other options.
fn refuse_unknown_options(request: Request, extra: [Str] = []) {
  (_, query) = request.target().cut('?')
  for option in url.parse_query(query else "") {
    if option.name is "from_m" | "to_m" | "at" or extra.has(option.name) { continue }
    fail error.with_field(
      error.bad_request("isn't a known option", code: "unknown_name"),
      option.name,
    )
  }
}

data StretchQuery is http.Query { from_m: Distance?, to_m: Distance? }

// This is a record of its own, since an empty `at` is refused and an empty `from_m` isn't.
data TimeQuery { at: Moment? }
TimeQuery is http.Query { null_is_none = false }

fn show_coverage(
  _: Person,
  request: Request,
  road_id: Str,
  number: LayerNumber,
  query: StretchQuery,
  when: TimeQuery,
) -> CoverageJson {
  refuse_unknown_options(request)
  database.read(request, state => {
    found = Survey(state, road_id, number, query.from_m, query.to_m, when.at)
    CoverageJson(found.stretch, found.required_passes, found.totals())
  })
}

type Area = F64 where it >= 0.0

data PatchQuery is http.Query { from_m: Distance?, to_m: Distance?, min_area_m2: Area = 0.0 }

fn show_patches(
  _: Person,
  request: Request,
  road_id: Str,
  number: LayerNumber,
  query: PatchQuery,
  when: TimeQuery,
) -> PatchesJson {
  refuse_unknown_options(request, ["min_area_m2"])
  database.read(request, state => {
    found = Survey(state, road_id, number, query.from_m, query.to_m, when.at)
    PatchesJson(found, query.min_area_m2)
  })
}

fn show_grid(
  _: Person,
  request: Request,
  road_id: Str,
  number: LayerNumber,
  query: StretchQuery,
  when: TimeQuery,
) -> GridJson {
  refuse_unknown_options(request)
  database.read(request, state => {
    GridJson(Survey(state, road_id, number, query.from_m, query.to_m, when.at).strips)
  })
}

type WindowMinutes = Int where 1 <= it <= 24 * 60

data WorkQuery { at: Moment?, window_minutes: WindowMinutes? }
WorkQuery is http.Query { null_is_none = false }

fn show_work(
  _: Person,
  request: Request,
  road_id: Str,
  number: LayerNumber,
  query: PatchQuery,
  when: WorkQuery,
) -> WorkJson {
  refuse_unknown_options(request, ["min_area_m2", "window_minutes"])
  at = when.at else Clock.now().round_down(1ms)  // A section's times are whole milliseconds too.
  database.read(request, state => {
    layer = error.found(state.layers.get((road_id, number)))
    timing = Timing(at, when.window_minutes.map(minutes => 1m * minutes), layer)
    found = Survey(state, road_id, number, query.from_m, query.to_m, at, timing)
    WorkJson(found, timing, query.min_area_m2)
  })
}
