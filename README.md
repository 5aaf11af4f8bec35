# Roller passes

An HTTP service that turns road rollers' position reports into a grid of passes made while the
asphalt was still hot enough to compact. Pavers and rollers post where they were. Foremen get the
patches that need more rolling, with how long is left for each, and inspectors get the totals for each
finished section.

## Running it

Each role has a setting that lists `name:token` pairs, separated by commas. Give every machine its
own name, and use long random tokens in place of these.

```sh
stet build
export FOREMAN_TOKENS=fran:foreman-0123456789 INSPECTOR_TOKENS=ines:inspector-0123456789
export PAVER_TOKENS=paver1:paver-0123456789 ROLLER_TOKENS=roller1:roller-0123456789
tmp/main
```

It listens on `HOST` and `PORT` (127.0.0.1:8080), and keeps its data in `DATA` (data/). In another
shell, set out 20 m of road, pave it, and roll its left half there and back:

```sh
call() { curl -s -w '\n' -H "Authorization: Bearer $1-0123456789" -X "$2" "127.0.0.1:8080$3" ${4:+--json "$4"}; }

road=/roads/$(call foreman POST /roads '{"name": "A7", "width_m": 4, "start_m": 1200,
  "centerline": [{"x": 0, "y": 0}, {"x": 20, "y": 0}]}' | cut -d '"' -f 4)
call foreman PUT $road/layers/1 '{"required_passes": 2, "min_temperature_c": 80, "max_temperature_c": 150}'

call paver POST $road/paver-reports '{"reports": [
  {"time": "2026-06-01T08:00:00Z", "x": 0, "y": 0, "width_m": 4, "layer": 1},
  {"time": "2026-06-01T08:00:10Z", "x": 20, "y": 0, "width_m": 4, "layer": 1}]}'
call roller POST $road/roller-reports '{"reports": [
  {"time": "2026-06-01T08:05:00Z", "x": 0, "y": 1, "width_m": 2, "temperature_c": 135},
  {"time": "2026-06-01T08:05:10Z", "x": 20, "y": 1, "width_m": 2, "temperature_c": 138},
  {"time": "2026-06-01T08:05:20Z", "x": 0, "y": 1, "width_m": 2, "temperature_c": 131}]}'

call foreman GET $road/layers/1/patches
call foreman GET "$road/layers/1/work?at=2026-06-01T08:10:00Z&window_minutes=20"
call foreman POST $road/sections '{"layer": 1, "from_m": 1200, "to_m": 1220}'
call inspector GET $road/sections
```

The foreman is told that the right half still needs two passes:

```json
{"coverage": {"from_m": 1200, "to_m": 1220, "required_passes": 2, "area_m2": 80, "unpaved_m2": 0,
              "under_rolled_m2": 40, "compacted_m2": 40, "compacted_percent": 50, "m2_by_passes": [40, 0, 40]},
 "patches": [{"from_m": 1200.05, "to_m": 1219.95, "left_m": 0.05, "right_m": 1.95, "area_m2": 40,
              "passes_needed": 2, "worst_spot": {"x": 0.05, "y": -1.95}}]}
```

The work says that at 08:10 all of it could still be saved, if a roller got there by 08:20:10:

```json
{"at": "2026-06-01T08:10:00.000Z", "window_minutes": 20, "coverage": {…},
 "open": [{"from_m": 1200.05, "to_m": 1219.95, "left_m": 0.05, "right_m": 1.95, "area_m2": 40,
           "passes_needed": 2, "worst_spot": {"x": 0.05, "y": -1.95},
           "roll_by": "2026-06-01T08:20:10.000Z", "lost_by": "2026-06-01T08:20:10.000Z"}],
 "lost": [], "open_m2": 40, "lost_m2": 0, "best_percent": 100}
```

## Routes

`x` and `y` are meters east and north on the site's survey grid, and cells are 10 cm square.
`from_m` and `to_m` are distances along the centerline. A patch's `left_m` and `right_m` are offsets
from it, positive to the right.

| Route | Who | What it does |
|-|-|-|
| `POST /roads` | foreman | Sets out a road. Optional: `start_m` (0), `max_gap_seconds` (10, up to 60) and `max_speed_m_per_s` (4, up to 10) |
| `PUT /roads/:id/layers/:n` | foreman | Sets a layer's requirements, once. Optional: `cooling_minutes` (240), the longest that it can stay hot |
| `POST /roads/:id/paver-reports` | paver | Saves a batch. A paver posts only while it's laying |
| `POST /roads/:id/roller-reports` | roller | Saves a batch. Either kind may come late, out of order or twice |
| `GET /roads`, `/roads/:id` | foreman, inspector | The roads, or one with its centerline and layers |
| `GET /roads/:id/layers/:n/coverage` | foreman, inspector | The totals. `m2_by_passes[k]` is the paved area that has k passes |
| `GET /roads/:id/layers/:n/patches` | foreman, inspector | Those totals and the patches, in order along the road. Optional: `min_area_m2` |
| `GET /roads/:id/layers/:n/grid` | foreman, inspector | The paved cells' `passes`, in `rows` that run east from a cell's center at `x`, `y` |
| `GET /roads/:id/layers/:n/work` | foreman, inspector | What can still be rolled and by when, and what's lost. Optional: `min_area_m2`, `window_minutes` |
| `POST /roads/:id/sections` | foreman | Finishes a stretch of a layer, which fixes its totals |
| `GET /roads/:id/sections`, `…/sections/:id` | foreman, inspector | The finished sections, or one |
| `POST /roads/:id/sections/:id/reopen` | inspector | Takes a section off the list, so that its stretch can be finished again |
| `GET /healthz` | anyone | Says whether the server is ready |

Coverage, patches, grid and work take `?from_m=…&to_m=…`, which default to the road's ends. They also
take `at`, a time as in a report, and then answer as if no report dated after it had been saved. In a
URL, an offset's `+` is written `%2B`. Those four routes refuse an option that isn't listed for them,
with 400 and its name in `field`. Lists take `limit`, and a `cursor` from the last page's `next`.
An error has an `error` code and a `message`.

A batch may have 10,000 reports, and a machine 6,000 for any minute. A road may have 10,000 points
and be 50 m wide. One request can survey 100,000 m², such as 10 km of a 10 m road. With 660,000
reports, that took about 10 s and 280 MB. A survey reads the whole of each shift that came near, at
some 4 million reports a second, and keeps only the reports that were made on its stretch, however long
a machine goes without a silence. If those don't fit in 1 GB, it gets 507, and a shorter stretch has to
be asked for.

## What can still be rolled

The work is for `at`, which defaults to now and may be in the future. `window_minutes`, from 1 to 1440,
is how long the mix stays workable in today's weather. If it's missing or over the layer's
`cooling_minutes`, that's used. A cell's deadline is when the layer was last laid there, plus the
window. That laying is timed by the later of the paver's two reports around it.

A cell that has just read hot gets extra time. Of the sweeps that certainly came after it was laid, take
the latest, timed by its later report. If both of its readings were at least 10 °C over the layer's
minimum, the window is stretched to end 5 minutes after that sweep, unless it already ends later.
- If several sweeps tie for latest, all must have read that hot. A reading over the layer's maximum is
  hot enough, though it's no pass.
- A cooler sweep takes the extra time away again. A step that rolls nothing neither gives nor takes it.
- A `late` cell can be `open` again, but a `covered` one stays covered.
- The extra time ends with the layer's `cooling_minutes`, since no later sweep is a pass. So it only
  helps if the window is shorter than that.
- It changes no count of passes, nor the answer's own `window_minutes`.

Each paved cell that's short of passes has the first of these states that fits:

| State | Why |
|-|-|
| `covered` | Another layer has been laid over it, or may have been |
| `cold` | Both readings of its latest sweep since it was laid were under the layer's minimum. If several tie for latest, all must be that cold |
| `late` | `at` is at or past its deadline |
| `open` | None of those, even if it last read too hot |

Cells that share a side and a state make a patch. `open` has the open ones, with `roll_by` and
`lost_by`, the earliest and latest of their cells' deadlines, and the earliest `roll_by` comes first.
`lost` has the rest in order along the road, each with its state as `reason`. `min_area_m2` shortens
those lists, but not `open_m2` or `lost_m2`. `best_percent` is what `compacted_percent` would be if all
the open area were compacted.

## Bad fixes

A roller's report may have `accuracy_m`, from 0 to 10,000, and its fix is *poor* if that's over 0.05.
A report with no accuracy is trusted, and a paver's has none. A poor report is kept like any other,
so sending it again with another accuracy is a conflict. But where it says that the roller was counts
for nothing, and nothing is rolled on a step to or from it. A fix is *wild* if it jumps away from the
machine's path, and those steps roll nothing either.

A bad fix isn't a stop. The machine is taken to have driven straight from the good fix before it to the
one after, so it sets off, reverses and travels as it would have. That holds within these limits:
- The two good fixes have to be within the road's longest gap and top speed of each other.
- There may be any number of poor fixes between them, and up to ten wild ones that don't drive 0.5 m
  themselves. The fixes in the majority are believed, so wild ones have to be the fewer. A
  run's first good fixes may take turns with wild ones ten times before they get ahead.
- If the two are 0.5 m or more apart, there may be only one wild fix. The machine's 20 cm before or
  after has to be within 45° of the same way, and within the longest gap too.
- If the two are over 20 cm apart, and the fix then jumps straight back, the second was wild as well.

Otherwise it's a jump from one to the other, or a long gap if more than the longest gap has passed, and
the machine has to move 0.5 m to set off again. Only good fixes count toward that 0.5 m, or a reversal's.

**A bad fix that's sent as good, or with no accuracy, can still invent passes.** Within the top speed
it looks like driving: one that's 3 m out, at a report a second, adds two passes to 4 m².

A fix that jumps away and comes back to the roller's path costs only the steps that it spoils, however
often that happens, and one that jumps backward during a run makes no second pass. Reports can't
always tell which happened:
- If wild fixes hide all but about a meter of the way back, and themselves carry straight on or are
  stuck on the roller's way, the runs on either side are one pass.
- If a fix goes wild and comes back too far behind, but within the top speed, that can be a second
  pass. So can a jump backward that follows wild fixes which wandered back and forth.
- A wild fix that comes next to a poor one, where the roller could have driven meanwhile, can pass for
  driving. So can wild fixes that land near each other.
- Up to 0.5 m of a lane can lose a pass, if one run's fix goes wild just after it, and the next run's
  comes back just before it.

## Limits

- Machines send meters on the site's flat survey grid, for the middle of the drum or screed. Latitude
  and longitude have to be projected first.
- Their clocks have to agree. If a roller's is minutes fast, its last passes on a lower layer can
  count toward the one above.
- Good fixes are taken to have about 2 cm of noise on each axis, so that two are at most 20 cm out.
- Driving at over the top speed is a jump. If a roller races back in less than the longest gap and
  rolls the same way again, both runs are one pass, so set the top speed generously. The same goes
  for a way back that's all in one short spell of poor fixes, even a single one.
- Where an upper layer's paver didn't report, that layer is unpaved. Hot passes there go to the layer
  below, if it was laid within its `cooling_minutes`.
- The window is the foreman's own estimate, so an open patch may have cooled since it was last read.
- The extra time's 10 °C and 5 minutes are a rule of thumb, and a thin layer in wind can cool faster.
- The work knows only what was reported by `at`. A cell that an upper layer's paver has just gone over
  stays open until that paver's next report, or if it's setting off, until it has moved 0.5 m.
- A road whose centerline ends at its first point is a ring.
- A tandem roller makes one pass. A road has one width, so a lay-by needs a road of its own.
- A finished section keeps its totals. Later reports show only in the live coverage, unless an
  inspector reopens it and a foreman finishes it again.
- A saved report is never changed or removed, even if a paver was set to the wrong layer.

## What's proved, and what's tested

A *step* is the way from one of a machine's reports to the next. Its reports are cut into *runs* at each
gap or jump, and a run *hops* over the bad fixes that it leaves out. Runs are cut into nearly straight
*legs*. A leg's drum or screed *crosses* a point, and one or more crossings make a *sweep*.

Each stage below is proved by itself, for every input on which it returns. That none panics, and that
they add up to the right grid, is only tested. So **it isn't proved that each real trip over a spot is
counted exactly once**, and with bad fixes it sometimes isn't. "Bad fixes" above says when.

| Stage | Proved | Only tested |
|-|-|-|
| Saving | Recording a batch keeps each of its reports under that road and machine, and adds nothing else. No route alters or removes a saved report. | That a valid batch is accepted and outlasts crashes, and that order and repeats make no difference |
| Reading | Each leg is made of reports that one machine has saved for that road, and none is dated after `at`. | That all of the reports that matter to a stretch are read, in order, and that a later one changes nothing else. That memory doesn't grow with reports made elsewhere |
| Runs | No step in a leg has a poor fix, or spans a long gap or a change of layer. None is over the top speed, except by up to 20 cm in a step of under a second, and a run as a whole gets no such allowance. A run's hops keep to the same limits. Every step that has good fixes and is within the limits is in a run, unless the fix stays within 0.5 m of one spot until the next step that isn't, as a wild one does. | That noise is let through, that a jump made in many small steps isn't, and that where a poor fix was changes nothing. Which fixes are taken for wild, and that a run does hop over them |
| Legs | Given a run, each leg begins where the last one ended, so no step is in two. They leave out only its end, where the machine stays within 0.5 m of one spot. | Where a machine turns or reverses, and how far it has traveled. That every run is made into legs, and that neither reading a minute at a time nor forgetting a standing fix's wandering changes a crossing |
| Sweeps | A point is swept only if it's under the drum or screed on a step with good fixes, going by the narrower of the step's two widths, and never on a hop. A leg crosses every point beside it that's under its first step past that point, unless a hop got past it first. Each such crossing is a new sweep, unless NOTES.md's rule joins it to the same roller's last sweep, and that has been counted. | The travel and the gaps that this rule goes by, and so that a jump neither adds a sweep nor costs one. That every leg near a cell is tried |
| Passes | Given a point's sweeps, its count is exactly those that have both readings in range, come after the layer was last laid there and within its cooling time, and can't have been on another layer. One more such sweep on the top layer adds exactly one. No sweep is a pass on two layers. | Which cells are on the road, their distances along it, and that a much-swept spot is counted quickly |
| Totals | Given a grid, the compacted area is just the cells that have enough passes, and the three areas add up to the whole. The patches add up to the under-rolled area, before `min_area_m2` hides any. | `m2_by_passes`, the percentage, and which cells make up each patch |
| Deadlines | Given a point's sweeps up to `at` and a window, its state and deadline follow the rules above. The window is never over the cooling time. The deadline is never before the window's end, and is later only if the latest sweep read at least 10 °C over the minimum. | That the window is the one that was asked for, and that neither it nor the extra time changes a count |
| Work | If a point is open and nothing more is laid there, a sweep is a pass if both of its reports are in range and between `at` and the deadline, even in extra time. Given a grid, the open and lost patches add up to the under-rolled area. | That a patch has its cells' state and deadlines, the lists' order, and `best_percent` |
| Records | No route changes a road, a layer's requirements or a finished section's totals, or finishes a section that overlaps a finished one of its layer. | That a section is saved with its own stretch's totals; roles; and the JSON that's read and sent |

What no route may do is also checked on every change to the data. Those proofs assume that the
store's library works as it says.

These tests cover most of what's between the proofs:
- One straight sweep with a long stop counts once, at 1 to 100 reports a second and 0.5 to 3.5 m/s,
  with the default limits and 2 cm of normal noise on each axis. That's not checked for its outer
  10 cm, or the 0.5 m at each end.
- With that noise, each lap of a circle counts once, for radii of 3 to 12 m and drums of 0.8 to
  2.5 m. That's not checked for the drum's outer 15 cm, or near the run's ends.
- A roller that never comes back sweeps no spot twice, however its fix jumps, and each run of a
  quick zigzag counts once. These have no other noise.
- Wild fixes on the way back take no sweep from the runs around them, whether they follow the roller,
  stick, scatter or wander, from 12 m to 10,000 km away. Those that wander leave its changes of lane
  in sight. They add no sweep to one run, if the fix comes back under 0.5 m behind, or further than
  the roller could have gone (src/wild_fixes.tests). These have no other noise.
- With up to every second fix poor or wild, a roller that goes back and forth at 0.1 to 3 m/s has one
  sweep for each good step over a spot. No pattern of poor fixes on a long way back costs the next
  run. A standing roller's fix may go away and back any number of times, without making a later jump
  backward a second pass. These have no other noise.
- A standing roller whose fix wanders by 20 cm rolls nothing, among spells of poor and wild fixes.
- A short stretch is surveyed in 1 MB after 30,000 reports elsewhere, whatever the roller did there. The
  built server surveys 20 m after 50 days without a silence (test/month.stet).
- Two pavers and two rollers work two layers at once, with reversals, stops, gaps, jumps, bad fixes,
  changing widths and temperatures, and cooling. They post their reports shuffled and repeated, and
  after a power loss the routes' grid and totals have to match a plain model (src/workday.tests). Its
  machines move along straight lines, and their good fixes are exact.
- At a random moment in that crew's day, the work's patches and areas have to match the model's too,
  on mixes that cool too soon for all of the extra time and on mixes that don't. The whole answer has to
  be that of a road that was never sent the later reports.
