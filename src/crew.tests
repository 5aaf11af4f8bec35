// Checks the real server against the plain model in src/workday.tests, on a whole crew's work.
import json
import random
import tasks
import server/scenarios { Reply, power_loss, start }
import ./main { with_server }
import ./scenes {
  LayerPlan, RoadPlan, Sent, ShownRow, finish, foreman, inspector, line, morning, raw_json, refusal,
  send_paving, send_rolling, set_out_road,
}
import ./units
import ./workday { Fix, Machine, Mix, Prospect }

with scenarios

// It's 6 m by 3 m, and is around the origin, where four of the logbook's zones meet.
fn set_out_small_road(mixes: [Mix] = workday.mixes) -> Text {
  plan = RoadPlan { name: "B1", width_m: 3.0, centerline: line([(-3.0, 0.0), (3.0, 0.0)]) }
  set_out_road(plan, mixes.map(mix => LayerPlan {
    required_passes: mix.passes,
    min_temperature_c: mix.coldest,
    max_temperature_c: mix.hottest,
    cooling_minutes: mix.cooling_minutes,
  }))
}

fn report_of(machine: Machine, fix: Fix) -> Sent {
  Sent {
    time: morning + 1ms * fix.time,
    x: F64(fix.x) / 1000.0,
    y: F64(fix.y) / 1000.0,
    width_m: F64(fix.width) / 1000.0,
    layer: if machine.is_paver { fix.reading } else { none },
    temperature_c: if machine.is_paver { none } else { F64(fix.reading) },
    accuracy_m: fix.accuracy.map(accuracy => raw_json("{F64(accuracy) / 1000.0}")),
  }
}

fn post_fixes(road: Str, machine: Machine, fixes: [Fix]) {
  reports = fixes.map(fix => report_of(machine, fix))
  reply = if machine.is_paver {
    send_paving(road, reports, machine.name)
  } else {
    send_rolling(road, reports, machine.name)
  }

  expect reply.status() == 204
}

// The machines all send at once, each with its reports shuffled and some of them repeated.
fn post_in_disorder(road: Str, crew: [Machine], seed: u64) {
  _ = tasks.map_index(crew.size, at => {
    var dice = random.stream(seed, at)
    var fixes = crew[at].fixes + dice.sample(crew[at].fixes, 5)
    dice.shuffle(edit fixes)
    for batch in fixes.chunks(60) { post_fixes(road, crew[at], batch) }
  })
}

// A paved cell's center, in millimeters.
data PavedCell { x: Int, y: Int, passes: Int }

fn shown_cells(layer: Str) -> List<PavedCell> {
  rows = json.decode<List<ShownRow>>(inspector().get("{layer}/grid").json_at("rows"))
  rows.flat_map(row => List.filled_by(row.passes.size, i => PavedCell {
    x: units.nearest_int(row.x * 1000.0) + 100 * i,
    y: units.nearest_int(row.y * 1000.0),
    passes: row.passes[i],
  }))
}

fn modeled_cells(crew: [Machine], mix: Mix) -> List<PavedCell> {
  var cells = List<PavedCell>()
  for y in -1450..1500 by 100 {
    for x in -2950..3000 by 100 {
      cells.push(PavedCell { x, y, passes: workday.passes_at(crew, mix, x, y) else continue })
    }
  }

  cells
}

// An area in a reply, as a number of cells.
fn cells_at(reply: Reply, path: Str) -> Int {
  units.nearest_int(json.decode<F64>(reply.json_at(path)) * 100.0)
}

fn expect_totals(reply: Reply, cells: Int, paved: [PavedCell], mix: Mix) {
  short = paved.count(cell => cell.passes < mix.passes)
  expect reply.int_at("coverage.required_passes") == mix.passes
  expect cells_at(reply, "coverage.unpaved_m2") == cells - paved.size
  expect cells_at(reply, "coverage.under_rolled_m2") == short
  expect cells_at(reply, "coverage.compacted_m2") == paved.size - short
  for passes, alike in paved.group_by(cell => cell.passes) {
    expect cells_at(reply, "coverage.m2_by_passes.{passes}") == alike.size
  }
}

test "the grid, patches and sections of a whole crew's work agree with a plain model" (seed: u64) {
  set_time_limit(2m)
  var dice = random.new(seed)
  (crew, elsewhere) = (workday.crew(edit dice), workday.crew(edit dice))
  with_server(() => {
    road = set_out_small_road()
    post_in_disorder(road, crew, seed)
    post_in_disorder(set_out_small_road(), elsewhere, seed)
    power_loss()
    start([])

    for mix in workday.mixes {
      (layer, paved) = ("{road}/layers/{mix.layer}", modeled_cells(crew, mix))
      cells = shown_cells(layer)
      expect cells.size == paved.size
      for at, cell in cells { expect cell == paved[at] }

      shown = foreman().get("{layer}/patches")
      expect_totals(shown, 1800, paved, mix)
      sizes =
        List.filled_by(shown.int_at("patches.size"), i => cells_at(shown, "patches.{i}.area_m2"))
      expect sizes.sum() == paved.count(cell => cell.passes < mix.passes)

      (section, inside) =
        (finish(road, 4, 5, mix.layer), paved.filter(cell => 1000 < cell.x < 2000))
      if inside.is_empty() {
        expect refusal(section) == "409 nothing_paved"
      } else {
        expect_totals(section, 300, inside, mix)
      }
    }
  })
}

// A patch of the work, in millimeters and milliseconds. A lost one has no deadlines.
data WorkPatch {
  state: Text,
  cells: Int,
  along: (Int, Int),
  across: (Int, Int),
  passes_needed: Int,
  deadlines: (Int, Int)?,
}

fn shown_work(work: Reply, list: Str) -> List<WorkPatch> {
  List.filled_by(work.int_at("{list}.size"), i => {
    patch = "{list}.{i}"
    WorkPatch {
      state: if list == "open" { "open" } else { work.text_at("{patch}.reason") },
      cells: cells_at(work, "{patch}.area_m2"),
      along: (length_at(work, "{patch}.from_m"), length_at(work, "{patch}.to_m")),
      across: (length_at(work, "{patch}.left_m"), length_at(work, "{patch}.right_m")),
      passes_needed: work.int_at("{patch}.passes_needed"),
      deadlines: if list == "open" {
        (time_at(work, "{patch}.roll_by"), time_at(work, "{patch}.lost_by"))
      } else {
        none
      },
    }
  })
}

fn length_at(reply: Reply, path: Str) -> Int {
  units.to_thousandths(json.decode<F64>(reply.json_at(path)))
}

fn time_at(reply: Reply, path: Str) -> Int {
  (json.decode<Moment>(reply.json_at(path)) - morning).ms()
}

fn extremes(values: [Int]) -> (Int, Int) {
  in_order = values.sorted()
  (in_order[0], in_order[in_order.size - 1])
}

// The patches that a flood fill finds, in order along the small road.
fn modeled_work(crew: [Machine], mix: Mix, at: Int, window: Int) -> List<WorkPatch> {
  var short = Map<(Int, Int), Prospect>(), seen = Set<(Int, Int)>(), found = List<WorkPatch>()
  for cell in modeled_cells(crew, mix) {
    short[(cell.x, cell.y)] =
      workday.prospect_at(crew, mix, cell.x, cell.y, at, window) else continue
  }

  for seed, first in short {
    var cells = List<(Int, Int)>(), next: List<(Int, Int)> = [seed]
    while next.pop() is some((x, y)) {
      if seen.has((x, y)) or not (short.get((x, y)) is some(it) and it.state == first.state) {
        continue
      }

      seen.add((x, y))
      cells.push((x, y))
      next.extend([(x - 100, y), (x + 100, y), (x, y - 100), (x, y + 100)])
    }

    if cells.is_empty() { continue }
    found.push(WorkPatch {
      state: first.state,
      cells: cells.size,
      along: extremes(cells.map(cell => cell.0 + 3000)),
      across: extremes(cells.map(cell => -cell.1)),
      passes_needed: mix.passes - extremes(cells.map(cell => short[cell].passes)).0,
      deadlines: if first.state == "open" {
        extremes(cells.map(cell => short[cell].deadline))
      } else {
        none
      },
    })
  }

  found.sorted_by(patch => (patch.along.0, patch.across.0))
}

// The work is asked for after a random report, by one of the `delays`, which are in milliseconds.
fn expect_modeled_work(seed: u64, mixes: [Mix], delays: [Int]) {
  var dice = random.new(seed)
  crew = workday.crew(edit dice)
  fixes = crew.flat_map(machine => machine.fixes)
  at = fixes[dice.below(fixes.size)].time + delays[dice.below(delays.size)]
  so_far = crew.map(machine => machine.until(at))
  with_server(() => {
    (road, unfinished) = (set_out_small_road(mixes), set_out_small_road(mixes))
    post_in_disorder(road, crew, seed)
    for machine in so_far { post_fixes(unfinished, machine, machine.fixes) }

    for mix in mixes {
      for minutes in [1, 3] {
        path = "/layers/{mix.layer}/work?at={morning + 1ms * at}&window_minutes={minutes}"
        work = foreman().get("{road}{path}")
        expect work.body == foreman().get("{unfinished}{path}").body

        paved = modeled_cells(so_far, mix)
        expect_totals(work, 1800, paved, mix)

        patches = modeled_work(so_far, mix, at, 60_000 * min(minutes, mix.cooling_minutes))
        open = patches.filter(patch => patch.state == "open")
        lost = patches.filter(patch => patch.state != "open")
        expect shown_work(work, "open") == open.sorted_by(patch => patch.deadlines?.0 else 0)
        expect shown_work(work, "lost") == lost

        lost_cells = lost.sum(patch => patch.cells)
        expect cells_at(work, "open_m2") == open.sum(patch => patch.cells)
        expect cells_at(work, "lost_m2") == lost_cells
        expect cells_at(work, "best_percent") == (paved.size - lost_cells) * 10_000 / 1800
      }
    }
  })
}

test "a whole crew's work at any moment agrees with a plain model, and ignores later reports" (
  seed: u64,
) {
  set_time_limit(2m)
  expect_modeled_work(seed, workday.mixes, [0, 100, 60_000])
}

test "so does its work on mixes that outlast their window" (seed: u64) {
  set_time_limit(2m)
  expect_modeled_work(seed, workday.lasting_mixes, [0, 60_000, 280_000, 300_000])
}
