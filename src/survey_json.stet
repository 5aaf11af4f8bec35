// A survey as it's shown to clients, in meters and square meters.
import format
import json { Json }
import ./alignment { Stretch }
import ./geometry { PointJson }
import ./grid { Strip }
import ./outlook { Condition }
import ./patches { Patch }
import ./survey { Forecast, Survey }
import ./tiles { square_meters }
import ./totals { Totals }
import ./units { from_thousandths }
import ./worklist { Job }

pub data CoverageJson is Json {
  from_m: F64,
  to_m: F64,
  required_passes: Int,
  area_m2: F64,
  unpaved_m2: F64,
  under_rolled_m2: F64,
  compacted_m2: F64,
  compacted_percent: F64?,
  m2_by_passes: List<F64>,
}

// The percentage is of the whole road, so that a gap in the paver's reports can't raise it.
pub fn CoverageJson.new(stretch: Stretch, required_passes: Int, totals: Totals) -> CoverageJson {
  CoverageJson {
    from_m: from_thousandths(stretch.from),
    to_m: from_thousandths(stretch.to),
    required_passes,
    area_m2: square_meters(totals.cells()),
    unpaved_m2: square_meters(totals.unpaved),
    under_rolled_m2: square_meters(totals.under_rolled),
    compacted_m2: square_meters(totals.compacted),
    compacted_percent: percent(totals.compacted, totals.cells()),
    m2_by_passes: totals.by_passes.map(square_meters),
  }
}

// This rounds down to two places, so that 100 means all.
fn percent(part: Int, whole: Int) -> F64? {
  if whole == 0 { none } else { F64(part * 10_000 / whole) / 100.0 }
}

expect percent(999_999, 1_000_000) == 99.99 and percent(0, 0) is none

fn is_listed(patch: Patch, min_area: F64) -> Bool { square_meters(patch.cells) >= min_area }

pub data PatchJson {
  from_m: F64,
  to_m: F64,
  left_m: F64,
  right_m: F64,
  area_m2: F64,
  passes_needed: Int,
  worst_spot: PointJson,
}

fn PatchJson.new(patch: Patch, required_passes: Int) -> PatchJson {
  PatchJson {
    from_m: from_thousandths(patch.extent.from),
    to_m: from_thousandths(patch.extent.to),
    left_m: from_thousandths(patch.extent.left),
    right_m: from_thousandths(patch.extent.right),
    area_m2: square_meters(patch.cells),
    passes_needed: required_passes - patch.fewest_passes,
    worst_spot: patch.worst.center().in_meters(),
  }
}

// The totals come too, since a stretch that the paver never reported has no patches either.
pub data PatchesJson is Json { coverage: CoverageJson, patches: List<PatchJson> }

pub fn PatchesJson.new(found: Survey, min_area: F64) -> PatchesJson {
  PatchesJson {
    coverage: CoverageJson(found.stretch, found.required_passes, found.totals()),
    patches: patches.find(found.strips, found.required_passes)
      .filter(patch => is_listed(patch, min_area))
      .map(patch => PatchJson(patch, found.required_passes)),
  }
}

// (x, y) is the center of the westernmost cell, and `passes` has the count of each from there east.
pub data RowJson { x: F64, y: F64, passes: List<Int> }
pub data GridJson is Json { cell_m: F64, rows: List<RowJson> }

pub fn GridJson.new(strips: [Strip]) -> GridJson {
  var rows = List<RowJson>()
  for at, strip in strips {
    passes = strip.passes else continue
    if at == 0 or strips[at - 1].passes is none or strips[at - 1].next_cell() != strip.first {
      center = strip.first.center().in_meters()
      rows.push(RowJson { x: center.x, y: center.y, passes: [] })
    }

    rows[rows.size - 1].passes.grow_by(strip.cells, passes)
  }

  GridJson { cell_m: from_thousandths(tiles.cell_size), rows }
}

pub data OpenPatchJson { patch: format.Flat<PatchJson>, roll_by: Moment, lost_by: Moment }

fn OpenPatchJson.new(job: Job, required_passes: Int) -> OpenPatchJson {
  OpenPatchJson {
    patch: format.Flat(PatchJson(job.patch, required_passes)),
    roll_by: job.outlook.roll_by,
    lost_by: job.outlook.lost_by,
  }
}

pub data LostPatchJson { patch: format.Flat<PatchJson>, reason: Condition }

fn LostPatchJson.new(job: Job, required_passes: Int) -> LostPatchJson {
  LostPatchJson {
    patch: format.Flat(PatchJson(job.patch, required_passes)),
    reason: job.outlook.condition,
  }
}

pub data WorkJson is Json {
  at: Moment,
  window_minutes: Int,
  coverage: CoverageJson,
  open: List<OpenPatchJson>,
  lost: List<LostPatchJson>,
  open_m2: F64,
  lost_m2: F64,
  best_percent: F64?,
}

pub fn WorkJson.new(forecast: Forecast, min_area: F64) -> WorkJson {
  Forecast { survey, timing, worklist } = forecast
  (totals, required) = (survey.totals(), survey.required_passes)
  open_cells = worklist.open.sum(job => job.patch.cells)
  WorkJson {
    at: timing.at,
    window_minutes: timing.window.seconds() / 60,
    coverage: CoverageJson(survey.stretch, required, totals),
    open: worklist.open
      .filter(job => is_listed(job.patch, min_area))
      .map(job => OpenPatchJson(job, required)),
    lost: worklist.lost
      .filter(job => is_listed(job.patch, min_area))
      .map(job => LostPatchJson(job, required)),
    open_m2: square_meters(open_cells),
    lost_m2: square_meters(worklist.lost.sum(job => job.patch.cells)),
    best_percent: percent(totals.compacted + open_cells, totals.cells()),
  }
}
