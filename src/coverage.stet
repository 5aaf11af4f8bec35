// The routes that show how a layer stands, now or at another time: its totals, its patches, its
// grid and the work that can still be done.
import error
import format
import json { Json }
import url
import server/http { Request }
import server/verbs { Verbs }
import ./access { Person }
import ./alignment { Alignment, Stretch }
import ./geometry { PointJson }
import ./grid { Strip }
import ./layer { LayerNumber }
import ./logbook
import ./outlook { Condition, Timing }
import ./patches { Patch }
import ./state { database, State }
import ./surface { Surface }
import ./tiles { square_meters }
import ./totals { Totals }
import ./units { from_thousandths, to_thousandths }
import ./worklist { Worklist, outlook_of }

// The most road that one request can survey.
const max_square_meters = 100_000

// These leave room for a survey of that size. It shares its core, so `cpu` limits only how long it
// runs without a pause.
pub const survey_limits = http.Options { memory: 1 << 30, cpu: 5s, time_limit: 2m }

pub fn add_routes(edit router: http.Router<Text>) {
  router.with(survey_limits, group => {
    group.read("GET /roads/:road_id/layers/:number/coverage", show_coverage)
    group.read("GET /roads/:road_id/layers/:number/patches", show_patches)
    group.read("GET /roads/:road_id/layers/:number/grid", show_grid)
    group.read("GET /roads/:road_id/layers/:number/work", show_work)
  })
}

pub type Distance = F64 where 0.0 <= it <= 1e13

pub data Survey { stretch: Stretch, required_passes: Int, strips: List<Strip> }

// An end that's left out is the road's own. Reports that are dated after `until` are ignored.
pub fn survey(
  state: State,
  road_id: Str,
  number: LayerNumber,
  from_m: Distance?,
  to_m: Distance?,
  until: Moment? = none,
  timing: Timing? = none,
) -> Survey {
  road = error.found(state.roads.get(road_id))
  layer = error.found(state.layers.get((road_id, number)))
  stretch = stretch_of(road.alignment, from_m, to_m)
  surface = Surface(road.alignment, stretch)
  road_tiles = Set.of(surface.tiles.map(each => each.tile))
  legs = logbook.legs_near(state, road_id, road.limits, surface.bounds, until, road_tiles)
  strips = grid.survey(surface, legs, number, layer, timing)
  Survey { stretch, required_passes: layer.required_passes, strips }
}

pub fn Survey.totals(self) -> Totals { Totals(@strips, @required_passes) }

fn stretch_of(alignment: Alignment, from_m: Distance?, to_m: Distance?) -> Stretch {
  from = from_m.map(meters => to_thousandths(meters)) else alignment.start
  to = to_m.map(meters => to_thousandths(meters)) else alignment.end()
  error.check(
    alignment.start <= from < to <= alignment.end(),
    "from_m has to be less than to_m, and both have to be on the road.",
    code: "bad_stretch",
  )

  error.check(
    from_thousandths(to - from) * from_thousandths(alignment.width) <= F64(max_square_meters),
    "Choose from_m and to_m to take in at most {max_square_meters} square meters.",
    code: "stretch_too_long",
  )

  Stretch { from, to }
}

pub data CoverageJson is Json {
  from_m: F64,
  to_m: F64,
  required_passes: Int,
  area_m2: F64,
  unpaved_m2: F64,
  under_rolled_m2: F64,
  compacted_m2: F64,
  compacted_percent: F64?,
  m2_by_passes: List<F64>,
}

// The percentage is of the whole road, so that a gap in the paver's reports can't raise it.
pub fn CoverageJson.new(stretch: Stretch, required_passes: Int, totals: Totals) -> CoverageJson {
  CoverageJson {
    from_m: from_thousandths(stretch.from),
    to_m: from_thousandths(stretch.to),
    required_passes,
    area_m2: square_meters(totals.cells()),
    unpaved_m2: square_meters(totals.unpaved),
    under_rolled_m2: square_meters(totals.under_rolled),
    compacted_m2: square_meters(totals.compacted),
    compacted_percent: percent(totals.compacted, totals.cells()),
    m2_by_passes: totals.by_passes.map(square_meters),
  }
}

// This rounds down to two places, so that 100 means all.
fn percent(part: Int, whole: Int) -> F64? {
  if whole == 0 { none } else { F64(part * 10_000 / whole) / 100.0 }
}

expect percent(999_999, 1_000_000) == 99.99 and percent(0, 0) is none

// A query's record skips the names that it lacks, so a misspelled option would get its default.
// Every survey takes a stretch and a time, and `extra` has the route's other options.
fn refuse_unknown_options(request: Request, extra: [Str] = []) {
  (_, query) = request.target().cut('?')
  for option in url.parse_query(query else "") {
    if option.name is "from_m" | "to_m" | "at" or extra.has(option.name) { continue }
    fail error.with_field(
      error.bad_request("isn't a known option", code: "unknown_name"),
      option.name,
    )
  }
}

data StretchQuery is http.Query { from_m: Distance?, to_m: Distance? }

// This is a record of its own, since an empty `at` is refused and an empty `from_m` isn't.
data TimeQuery { at: Moment? }
TimeQuery is http.Query { null_is_none = false }

fn show_coverage(
  _: Person,
  request: Request,
  road_id: Str,
  number: LayerNumber,
  query: StretchQuery,
  when: TimeQuery,
) -> CoverageJson {
  refuse_unknown_options(request)
  database.read(request, state => {
    found = survey(state, road_id, number, query.from_m, query.to_m, when.at)
    CoverageJson(found.stretch, found.required_passes, found.totals())
  })
}

type Area = F64 where it >= 0.0

data PatchQuery is http.Query { from_m: Distance?, to_m: Distance?, min_area_m2: Area = 0.0 }

fn is_listed(patch: Patch, min_area: Area) -> Bool { square_meters(patch.cells) >= min_area }

data PatchJson {
  from_m: F64,
  to_m: F64,
  left_m: F64,
  right_m: F64,
  area_m2: F64,
  passes_needed: Int,
  worst_spot: PointJson,
}

fn PatchJson.new(patch: Patch, required_passes: Int) -> PatchJson {
  PatchJson {
    from_m: from_thousandths(patch.extent.from),
    to_m: from_thousandths(patch.extent.to),
    left_m: from_thousandths(patch.extent.left),
    right_m: from_thousandths(patch.extent.right),
    area_m2: square_meters(patch.cells),
    passes_needed: required_passes - patch.fewest_passes,
    worst_spot: patch.worst.center().in_meters(),
  }
}

// The totals come too, since a stretch that the paver never reported has no patches either.
data PatchesJson is Json { coverage: CoverageJson, patches: List<PatchJson> }

fn show_patches(
  _: Person,
  request: Request,
  road_id: Str,
  number: LayerNumber,
  query: PatchQuery,
  when: TimeQuery,
) -> PatchesJson {
  refuse_unknown_options(request, ["min_area_m2"])
  database.read(request, state => {
    found = survey(state, road_id, number, query.from_m, query.to_m, when.at)
    PatchesJson {
      coverage: CoverageJson(found.stretch, found.required_passes, found.totals()),
      patches: patches.find(found.strips, found.required_passes)
        .filter(patch => is_listed(patch, query.min_area_m2))
        .map(patch => PatchJson(patch, found.required_passes)),
    }
  })
}

// (x, y) is the center of the westernmost cell, and `passes` has the count of each from there east.
data RowJson { x: F64, y: F64, passes: List<Int> }
data GridJson is Json { cell_m: F64, rows: List<RowJson> }

fn GridJson.new(strips: [Strip]) -> GridJson {
  var rows = List<RowJson>()
  for at, strip in strips {
    passes = strip.passes else continue
    if at == 0 or strips[at - 1].passes is none or strips[at - 1].next_cell() != strip.first {
      center = strip.first.center().in_meters()
      rows.push(RowJson { x: center.x, y: center.y, passes: [] })
    }

    rows[rows.size - 1].passes.grow_by(strip.cells, passes)
  }

  GridJson { cell_m: from_thousandths(tiles.cell_size), rows }
}

fn show_grid(
  _: Person,
  request: Request,
  road_id: Str,
  number: LayerNumber,
  query: StretchQuery,
  when: TimeQuery,
) -> GridJson {
  refuse_unknown_options(request)
  database.read(request, state => {
    GridJson(survey(state, road_id, number, query.from_m, query.to_m, when.at).strips)
  })
}

type WindowMinutes = Int where 1 <= it <= 24 * 60

data WorkQuery { at: Moment?, window_minutes: WindowMinutes? }
WorkQuery is http.Query { null_is_none = false }

data OpenPatchJson { patch: format.Flat<PatchJson>, roll_by: Moment, lost_by: Moment }

fn OpenPatchJson.new(patch: Patch, required_passes: Int) -> OpenPatchJson {
  OpenPatchJson {
    patch: format.Flat(PatchJson(patch, required_passes)),
    roll_by: outlook_of(patch).roll_by,
    lost_by: outlook_of(patch).lost_by,
  }
}

data LostPatchJson { patch: format.Flat<PatchJson>, reason: Condition }

fn LostPatchJson.new(patch: Patch, required_passes: Int) -> LostPatchJson {
  LostPatchJson {
    patch: format.Flat(PatchJson(patch, required_passes)),
    reason: outlook_of(patch).condition,
  }
}

data WorkJson is Json {
  at: Moment,
  window_minutes: Int,
  coverage: CoverageJson,
  open: List<OpenPatchJson>,
  lost: List<LostPatchJson>,
  open_m2: F64,
  lost_m2: F64,
  best_percent: F64?,
}

fn WorkJson.new(found: Survey, timing: Timing, min_area: Area) -> WorkJson {
  (totals, required) = (found.totals(), found.required_passes)
  Worklist { open, lost } = Worklist(found.strips, required)
  open_cells = open.sum(patch => patch.cells)
  WorkJson {
    at: timing.at,
    window_minutes: timing.window.seconds() / 60,
    coverage: CoverageJson(found.stretch, required, totals),
    open: open
      .filter(patch => is_listed(patch, min_area))
      .map(patch => OpenPatchJson(patch, required)),
    lost: lost
      .filter(patch => is_listed(patch, min_area))
      .map(patch => LostPatchJson(patch, required)),
    open_m2: square_meters(open_cells),
    lost_m2: square_meters(lost.sum(patch => patch.cells)),
    best_percent: percent(totals.compacted + open_cells, totals.cells()),
  }
}

fn show_work(
  _: Person,
  request: Request,
  road_id: Str,
  number: LayerNumber,
  query: PatchQuery,
  when: WorkQuery,
) -> WorkJson {
  refuse_unknown_options(request, ["min_area_m2", "window_minutes"])
  at = when.at else Clock.now().round_down(1ms)  // A section's times are whole milliseconds too.
  database.read(request, state => {
    layer = error.found(state.layers.get((road_id, number)))
    timing = Timing(at, when.window_minutes.map(minutes => 1m * minutes), layer)
    found = survey(state, road_id, number, query.from_m, query.to_m, at, timing)
    WorkJson(found, timing, query.min_area_m2)
  })
}
