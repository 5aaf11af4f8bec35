# Roller passes

An HTTP service that turns road rollers' position reports into a grid of passes made while the
asphalt was still hot enough to compact. Pavers and rollers post where they were. Foremen get the
patches that need more rolling, and inspectors get the totals for each finished section.

## Running it

Each role has a setting that lists `name:token` pairs, separated by commas. Give every machine its
own name, and use long random tokens in place of these.

```sh
stet build
export FOREMAN_TOKENS=fran:foreman-0123456789 INSPECTOR_TOKENS=ines:inspector-0123456789
export PAVER_TOKENS=paver1:paver-0123456789 ROLLER_TOKENS=roller1:roller-0123456789
tmp/main
```

It listens on `HOST` and `PORT` (127.0.0.1:8080), and keeps its data in `DATA` (data/). In another
shell, set out 20 m of road, pave it, and roll its left half there and back:

```sh
call() { curl -s -w '\n' -H "Authorization: Bearer $1-0123456789" -X "$2" "127.0.0.1:8080$3" ${4:+--json "$4"}; }

road=/roads/$(call foreman POST /roads '{"name": "A7", "width_m": 4, "start_m": 1200,
  "centerline": [{"x": 0, "y": 0}, {"x": 20, "y": 0}]}' | cut -d '"' -f 4)
call foreman PUT $road/layers/1 '{"required_passes": 2, "min_temperature_c": 80, "max_temperature_c": 150}'

call paver POST $road/paver-reports '{"reports": [
  {"time": "2026-06-01T08:00:00Z", "x": 0, "y": 0, "width_m": 4, "layer": 1},
  {"time": "2026-06-01T08:00:10Z", "x": 20, "y": 0, "width_m": 4, "layer": 1}]}'
call roller POST $road/roller-reports '{"reports": [
  {"time": "2026-06-01T08:05:00Z", "x": 0, "y": 1, "width_m": 2, "temperature_c": 135},
  {"time": "2026-06-01T08:05:10Z", "x": 20, "y": 1, "width_m": 2, "temperature_c": 138},
  {"time": "2026-06-01T08:05:20Z", "x": 0, "y": 1, "width_m": 2, "temperature_c": 131}]}'

call foreman GET $road/layers/1/patches
call foreman POST $road/sections '{"layer": 1, "from_m": 1200, "to_m": 1220}'
call inspector GET $road/sections
```

The foreman is told that the right half still needs two passes:

```json
{"coverage": {"from_m": 1200, "to_m": 1220, "required_passes": 2, "area_m2": 80, "unpaved_m2": 0,
              "under_rolled_m2": 40, "compacted_m2": 40, "compacted_percent": 50, "m2_by_passes": [40, 0, 40]},
 "patches": [{"from_m": 1200.05, "to_m": 1219.95, "left_m": 0.05, "right_m": 1.95, "area_m2": 40,
              "passes_needed": 2, "worst_spot": {"x": 0.05, "y": -1.95}}]}
```

## Routes

`x` and `y` are meters east and north on the site's survey grid, and cells are 10 cm square.
`from_m` and `to_m` are distances along the centerline. A patch's `left_m` and `right_m` are offsets
from it, positive to the right.

| Route | Who | What it does |
|-|-|-|
| `POST /roads` | foreman | Sets out a road. Optional: `start_m` (0), `max_gap_seconds` (10, up to 60) and `max_speed_m_per_s` (4, up to 10) |
| `PUT /roads/:id/layers/:n` | foreman | Sets a layer's requirements, once. Optional: `cooling_minutes` (240), the longest that it can stay hot |
| `POST /roads/:id/paver-reports` | paver | Saves a batch. A paver posts only while it's laying |
| `POST /roads/:id/roller-reports` | roller | Saves a batch. Either kind may come late, out of order or twice |
| `GET /roads`, `/roads/:id` | foreman, inspector | The roads, or one with its centerline and layers |
| `GET /roads/:id/layers/:n/coverage` | foreman, inspector | The totals now. `m2_by_passes[k]` is the paved area that has k passes |
| `GET /roads/:id/layers/:n/patches` | foreman, inspector | Those totals and the patches, in order along the road. Optional: `min_area_m2` |
| `GET /roads/:id/layers/:n/grid` | foreman, inspector | The paved cells' `passes`, in `rows` that run east from a cell's center at `x`, `y` |
| `POST /roads/:id/sections` | foreman | Finishes a stretch of a layer, which fixes its totals |
| `GET /roads/:id/sections`, `…/sections/:id` | foreman, inspector | The finished sections, or one |
| `POST /roads/:id/sections/:id/reopen` | inspector | Takes a section off the list, so that its stretch can be finished again |
| `GET /healthz` | anyone | Says whether the server is ready |

Coverage, patches and grid take `?from_m=…&to_m=…`, which default to the road's ends. Lists take
`limit`, and a `cursor` from the last page's `next`. An error has an `error` code and a `message`.

A batch may have 10,000 reports, and a machine 6,000 for any minute. A road may have 10,000 points
and be 50 m wide. One request can survey 100,000 m², such as 10 km of a 10 m road. With 700,000
reports, that took about 8 s and 400 MB, and 100 m of it took 0.2 s.

## What's proved, and what's tested

Proved, for every input:
- A sweep over a point, by a roller or a paver, lies between two consecutive reports that have no
  long gap or impossible jump between them, and reaches no further than half of the machine's width.
- A pass has both of its readings within the layer's range, and comes after the layer was last laid
  at that point and within its cooling time.
- Of the sweeps found over a point, none is a pass on two layers. Finding them all is only tested.
- Given a grid, the compacted area is just the cells that have enough passes, the three areas add up
  to the whole, and the patches' areas add up to the under-rolled area.
- No route changes a road, a layer's requirements or a finished section's totals, or finishes a
  section that overlaps a finished one of its layer.

Checked on every change to the data: no saved report is altered or removed.

Only tested: that one sweep is exactly one pass, at any rate of reports, with noise, and through
stops and turns; the grid as a whole, against a plain model; distances along the road; which cells
make up each patch, against a flood fill; that acknowledged reports outlast crashes, and that their
order and repeats make no difference; roles; and the JSON that's read and sent.
