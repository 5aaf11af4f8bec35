# Roller passes

Fresh asphalt has to be rolled several times before it cools. This HTTP service tells a paving crew
where that has been done, and where it hasn't yet.

The paver, which lays the asphalt, and the rollers post where they were. The service cuts the road
into *cells* of 10 cm by 10 cm, and counts each cell's *passes*, which are the times that a roller
went over it while it was at the right temperature. Each layer of asphalt has its own count. A
foreman is shown the *patches* of neighboring cells that need more rolling, and how long is left for
each. An inspector is shown the totals for each *section*, which is a stretch of a layer that a
foreman has marked as finished.

## Running it

Each person and machine has a name and a token. There's a setting for each of the four roles, which
lists `name:token` pairs with commas between them. On a real site, use long random tokens in place
of these.

```sh
stet build
export FOREMAN_TOKENS=fran:foreman-0123456789 INSPECTOR_TOKENS=ines:inspector-0123456789
export PAVER_TOKENS=paver1:paver-0123456789 ROLLER_TOKENS=roller1:roller-0123456789
tmp/main
```

The server listens on 127.0.0.1:8080 and keeps its data in data/, unless `HOST`, `PORT` or `DATA`
say otherwise. In another shell, set out 20 m of road, pave it, and roll its left half there and
back. `x` and `y` are meters east and north, and `from_m` and `to_m` are distances along the road.

```sh
call() { curl -s -w '\n' -H "Authorization: Bearer $1-0123456789" -X "$2" "127.0.0.1:8080$3" ${4:+--json "$4"}; }

road=/roads/$(call foreman POST /roads '{"name": "A7", "width_m": 4, "start_m": 1200,
  "centerline": [{"x": 0, "y": 0}, {"x": 20, "y": 0}]}' | cut -d '"' -f 4)
call foreman PUT $road/layers/1 '{"required_passes": 2, "min_temperature_c": 80, "max_temperature_c": 150}'

call paver POST $road/paver-reports '{"reports": [
  {"time": "2026-06-01T08:00:00Z", "x": 0, "y": 0, "width_m": 4, "layer": 1},
  {"time": "2026-06-01T08:00:10Z", "x": 20, "y": 0, "width_m": 4, "layer": 1}]}'
call roller POST $road/roller-reports '{"reports": [
  {"time": "2026-06-01T08:05:00Z", "x": 0, "y": 1, "width_m": 2, "temperature_c": 135},
  {"time": "2026-06-01T08:05:10Z", "x": 20, "y": 1, "width_m": 2, "temperature_c": 138},
  {"time": "2026-06-01T08:05:20Z", "x": 0, "y": 1, "width_m": 2, "temperature_c": 131}]}'

call foreman GET $road/layers/1/patches
call foreman GET "$road/layers/1/work?at=2026-06-01T08:10:00Z&window_minutes=20"
call foreman POST $road/sections '{"layer": 1, "from_m": 1200, "to_m": 1220}'
call inspector GET $road/sections
```

The first answer describes the layer. The next, from `patches`, says that half of the road is
compacted, and that the right half still needs two passes:

```json
{"coverage": {"from_m": 1200, "to_m": 1220, "required_passes": 2, "area_m2": 80, "unpaved_m2": 0,
              "under_rolled_m2": 40, "compacted_m2": 40, "compacted_percent": 50, "m2_by_passes": [40, 0, 40]},
 "patches": [{"from_m": 1200.05, "to_m": 1219.95, "left_m": 0.05, "right_m": 1.95, "area_m2": 40,
              "passes_needed": 2, "worst_spot": {"x": 0.05, "y": -1.95}}]}
```

The answer from `work` says that at 08:10 all of that half could still be saved, if a roller got
there by 08:20:10:

```json
{"at": "2026-06-01T08:10:00.000Z", "window_minutes": 20, "coverage": {…},
 "open": [{"from_m": 1200.05, "to_m": 1219.95, "left_m": 0.05, "right_m": 1.95, "area_m2": 40,
           "passes_needed": 2, "worst_spot": {"x": 0.05, "y": -1.95},
           "roll_by": "2026-06-01T08:20:10.000Z", "lost_by": "2026-06-01T08:20:10.000Z"}],
 "lost": [], "open_m2": 40, "lost_m2": 0, "best_percent": 100}
```

The last two answers show the finished section, first by itself and then in the inspector's list.

## What's proved, and what's only tested

The compiler proves these things, for every input on which the code returns:
- No route changes or removes a saved report, a road, a layer's requirements or a section's totals.
  No part of a layer is in two finished sections.
- Nothing is paved or rolled between two reports that are too far apart in time or distance, beyond
  a small allowance for noise, or if either says that it may be over 5 cm out.
- The way between any other two reports in a row is used once, unless the machine was going nowhere
  or changed layers. That takes a machine's reports to be read in order of time, which is only
  tested.
- Given the times that machines went over a cell, its passes are just those that were in the
  temperature range, on that layer, and before the layer had cooled. None counts on two layers.
- The compacted area is just the cells that have enough passes, and the patches add up to the rest
  of the paved area.
- If a cell is said to be still worth rolling, a roller that gets there by its deadline makes a
  pass, as long as it reads a temperature in the range and nothing is laid there meanwhile.

These things are only tested:
- **Each real trip over a cell is counted exactly once.** That depends on telling driving from noise
  and from wrong positions, and sometimes the reports can't show which it was. "Bad fixes" below
  says when.
- The proved parts add up to the right answer, and none of them panics.
- A report that has been acknowledged outlasts a crash, and sending reports late or twice changes
  nothing.
- Each role can use only its own routes, and the JSON is as it's described here.

The last part of this page says exactly where each proof stops. To run the proofs and the tests, use
`stet prove --thorough` and `stet test --thorough --scripts`.

# The fine points

## Terms

- A *fix* is the position in a report. It's for the middle of a roller's drum, or of a paver's
  *screed*, which is the plate that spreads the asphalt.
- A *step* is the way from one of a machine's reports to its next.
- Each road has a *longest gap* and a *top speed*. A step that takes longer is a *long gap*, and one
  that's faster is a *jump*.
- A fix is *poor* if its report has an `accuracy_m` of over 0.05. It's *wild* if it jumps away from
  the machine's path. Both kinds are *bad*, and any other fix is *good*.
- A *run* is what a machine drives from one long gap or jump to the next. It may leave out some bad
  fixes and *hop* from the good one before them to the good one after.
- A machine has *set off* once it has moved 0.5 m. Until then, its fix may only be wandering.
- A *sweep* is one trip of a drum or a screed over a spot, however many reports that took. A
  roller's sweep is a pass if it's in the layer's temperature range, and made while that layer is on
  top.
- A *shift* is a machine's reports up to a minute of the clock in which it made none.
- A *survey* works out the cells of a stretch of road from the saved reports.

## Routes

| Route | Who may call it | What it does |
|-|-|-|
| `POST /roads` | foreman | Sets out a road along a centerline |
| `PUT /roads/:id/layers/:n` | foreman | Sets a layer's requirements, once |
| `POST /roads/:id/paver-reports` | paver | Saves a batch of reports |
| `POST /roads/:id/roller-reports` | roller | Saves a batch of reports |
| `GET /roads`, `/roads/:id` | foreman, inspector | Lists the roads, or shows one with its centerline and layers |
| `GET /roads/:id/layers/:n/coverage` | foreman, inspector | Shows the totals |
| `GET /roads/:id/layers/:n/patches` | foreman, inspector | Shows those totals and the patches, in order along the road |
| `GET /roads/:id/layers/:n/grid` | foreman, inspector | Shows each paved cell's passes |
| `GET /roads/:id/layers/:n/work` | foreman, inspector | Shows what can still be rolled and by when, and what's lost |
| `POST /roads/:id/sections` | foreman | Finishes a stretch of a layer, which fixes its totals |
| `GET /roads/:id/sections`, `…/sections/:id` | foreman, inspector | Lists the finished sections, or shows one |
| `POST /roads/:id/sections/:id/reopen` | inspector | Takes a section off the list, so that its stretch can be finished again |
| `GET /healthz` | anyone | Says whether the server is ready |

A road and a layer have these optional settings.

| Setting | Of a | Default | What it is |
|-|-|-|-|
| `start_m` | road | 0 | The distance at the centerline's first point |
| `max_gap_seconds` | road | 10 | The longest gap, which can be up to 60 |
| `max_speed_m_per_s` | road | 4 | The top speed, which can be up to 10 |
| `cooling_minutes` | layer | 240 | The longest that it can stay hot. No later sweep is a pass |

A batch may come late, out of order or twice. A paver should post while its screed is down, even if
it's waiting, and not while it travels with the screed up.

Coverage, patches, grid and work are the four survey routes. They take these options, and refuse any
other with 400 and its name in `field`.

| Option | Routes | What it does |
|-|-|-|
| `from_m`, `to_m` | all four | Chooses a stretch. They default to the road's ends |
| `at` | all four | Answers as if no report that's dated after this had been saved. It's a time as in a report, with an offset's `+` written as `%2B` |
| `min_area_m2` | patches, work | Leaves smaller patches out of the lists |
| `window_minutes` | work | Says how long the mix stays workable, as is explained below |

In the totals, `m2_by_passes[k]` is the paved area that has k passes. Road that no paver reported is
*unpaved*. A patch is made of cells that share a side, and its `left_m` and `right_m` are offsets
from the centerline, which are positive to the right. Each of the grid's `rows` lists `passes`
eastward, from the cell whose center is at `x` and `y`.

The lists of roads and sections take a `limit` of up to 1,000, and a `cursor` from the last page's
`next`. An error has an `error` code and a `message`.

## What can still be rolled

The work is for the moment `at`, which defaults to now and may be in the future.

The *window* is how long the mix stays workable in today's weather. The foreman gives it as
`window_minutes`, from 1 to 1440. If that's missing or over the layer's `cooling_minutes`, the
cooling time is used. A cell's window starts when the layer was last laid there, going by the later
of the paver's two reports around it. The cell's *deadline* is when its window ends.

A cell's *latest sweep* is the last one that certainly came after it was laid, going by each sweep's
later report. If both of that sweep's readings were at least 10 °C over the layer's minimum, the
cell gets *extra time*. Its window is stretched to end 5 minutes after the sweep, unless it already
ends later.
- If several sweeps tie for latest, all must have read that hot. A reading over the layer's maximum
  is hot enough, though it's no pass.
- A cooler sweep takes the extra time away again. A step that rolls nothing says nothing about the
  temperature, so it neither gives extra time nor takes it.
- The extra time ends with the layer's cooling time. So it only helps if the window is shorter than
  that.
- It changes no count of passes, nor the answer's own `window_minutes`.

Each paved cell that's short of passes has the first of these states that fits. Extra time can make
a `late` cell `open` again, but a `covered` one stays covered.

| State | When it fits |
|-|-|
| `covered` | Another layer has been laid over the cell, or may have been. |
| `cold` | Both readings of its latest sweep, and of any that tie with it, were under the layer's minimum. |
| `late` | `at` is at or past its deadline. |
| `open` | None of those fits, even if the cell last read too hot. |

In the work, a patch's cells all have one state. The list `open` has the open patches, with the most
urgent first. Each has `roll_by` and `lost_by`, which are the earliest and the latest of its cells'
deadlines. The list `lost` has the rest in order along the road, each with its state as `reason`.
`min_area_m2` shortens those lists, but doesn't change `open_m2` or `lost_m2`. `best_percent` is
what `compacted_percent` would be if all of the open area were compacted.

## Bad fixes

A roller's report may have an `accuracy_m` from 0 to 10,000. A report with no accuracy is trusted,
and a paver's has none. A poor report is saved like any other, so sending it again with another
accuracy is a conflict. But where it says that the roller was counts for nothing. Nothing is paved
or rolled on a step to or from a bad fix.

A bad fix isn't a stop. The run hops over it, and the machine is taken to have driven straight from
the good fix before it to the one after. So the machine sets off, reverses and travels as it would
have. A hop has these limits:
- The two good fixes have to be within the road's longest gap and top speed of each other.
- There may be any number of poor fixes between them, and up to ten wild ones that don't drive 0.5 m
  themselves.
- The fixes in the majority are believed, so the wild ones have to be the fewer. A run's first good
  fixes may take turns with wild ones ten times before they get ahead, but they have only a few
  minutes to do it.
- The second good fix has to be no nearer to any of the wild ones than it is to the first.
- If the two are 0.5 m or more apart, there may be only one wild fix. The machine's 20 cm before or
  after the hop has to be within 45° of the same way, and within the longest gap too.
- If the two are over 20 cm apart, and the fix then jumps straight back, the second was wild as
  well.

Past those limits, the way between the two is a jump, or a long gap if more than the longest gap has
passed. The machine then has to set off again. Only good fixes count toward the 0.5 m that it takes
to set off or to reverse.

A fix that jumps away and comes back to the roller's path costs only the steps that it spoils,
however often that happens. One that jumps backward during a run makes no second pass. But the
reports can't always show what happened:
- **A wrong fix that's sent as good, or with no accuracy, can invent passes.** Within the top speed
  it looks like driving. At a report a second, one that's 3 m out adds two passes to 4 m².
- **One wrong fix from a paver, within the top speed, lays that road again and erases its passes.**
- A standing roller can be taken for a moving one, if its wild fixes outnumber the good ones and
  move on, or if its fix swings by 0.5 m or more.
- A wild fix that comes next to a poor one can pass for driving, if the roller could have driven
  there meanwhile. So can wild fixes that land near each other.
- Wild fixes may hide all but about a meter of a roller's way back. If they carry straight on, or
  are stuck on the roller's way, the runs on either side are one pass.
- If a fix goes wild and comes back too far behind, but within the top speed, that can be a second
  pass. So can a jump backward that follows wild fixes which wandered back and forth.
- Up to 0.5 m of a lane can lose a pass, if one run's fix goes wild just after it, and the next
  run's comes back just before it.

## Limits

### Machines
- Machines send meters on the site's flat survey grid. Latitude and longitude have to be projected
  first.
- Their clocks have to agree. If a roller's is minutes fast, its last passes on a lower layer can
  count toward the one above.
- Each machine needs a name of its own. Two rollers under one name lose their passes, with no
  warning.
- Good fixes are taken to have about 2 cm of noise on each axis, so that two are at most 20 cm out.
- Driving at over the top speed is a jump, so set the top speed generously. If a roller races back
  in less than the longest gap and rolls the same way again, both runs are one pass. The same goes
  for a way back that's all in one short spell of poor fixes, even a single one.
- A paver should keep reporting while it waits with its screed down, or its stops leave unpaved
  slivers.
- Where an upper layer's paver didn't report, that layer is unpaved. Hot passes there go to the
  layer below, if it was laid within its cooling time.
- A roller with two drums makes one pass.

### Roads
- A road has one width, so a lay-by needs a road of its own.
- A tiny kink at a centerline's end adds road that nobody will pave.
- A road is a *ring* if its centerline ends at its first point. A patch across a ring's start has
  distances that span the whole ring, so use its `worst_spot` to find it.

### The work
- The window is the foreman's own estimate, so an open patch may have cooled since it was last read.
- The extra time's 10 °C and 5 minutes are a rule of thumb, and a thin layer in wind can cool
  faster.
- The work knows only what was reported by `at`. A cell that an upper layer's paver has just gone
  over stays open until that paver's next report, or if it's setting off, until it has moved 0.5 m.

### Records
- A finished section keeps its totals. Later reports show only in the survey routes, unless an
  inspector reopens the section and a foreman finishes it again.
- A saved report is never changed or removed, even if a paver was set to the wrong layer.

### Size and speed
- A batch may have 10,000 reports, and a machine may have 6,000 for any one minute.
- A road may have 10,000 points, and be 50 m wide.
- One request can survey 100,000 m², such as 10 km of a 10 m road. With 660,000 reports, that took
  about 10 s and 280 MB.
- A survey reads the whole of each shift that came near, at some 4 million reports a second. It
  keeps only the reports that were made on its stretch, however long the shift is. If those don't
  fit in 1 GB, it gets 507, and a shorter stretch has to be asked for.
- Even a short survey can take ten seconds or more, where a roller with a wandering fix parked for
  days, or where a wide road's centerline points are centimeters apart.

## Where each proof stops

A survey goes through the stages below, in order. It cuts each run into nearly straight *legs*. A
leg *crosses* the points that its drum or screed goes over, and one or more crossings make a sweep.
Each stage is proved by itself, except that the way from reports through runs to legs is proved as a
whole.

### Saving
- **Proved:** Recording a batch keeps each of its reports under that road and machine, and adds
  nothing else. No route alters or removes a saved report.
- **Only tested:** A valid batch is accepted and outlasts crashes. Order and repeats make no
  difference.

### Reading
- **Proved:** Each leg is made of reports that one machine has saved for that road, and none is
  dated after `at`.
- **Only tested:** All of the reports that matter to a stretch are read, in order of time. A later
  report changes nothing else. Memory doesn't grow with reports that were made elsewhere.

### Runs and legs
Here a step is *bad* if it has a poor fix, or is a long gap, a jump or a change of layer.
- **Proved:** No step in a leg is bad, except that one of under a second may look up to 20 cm too
  long. A run as a whole gets no such allowance, and its hops keep to the same limits. A run starts
  only after a bad step, or at the start of a shift.
- **Proved:** If the reports are read in order, no step is in two legs. Every step of a shift that
  isn't bad is in a leg, with three exceptions. The fix may stay within 0.5 m of one spot until the
  next bad step, as a wild one does. It may do so until its run ends. Or the step may have been
  *forgotten* to save memory, which happens only while the fix stays within 0.5 m of one spot.
- **Proved:** Each leg that the survey asks for is kept once, from its first report to its last.
- **Only tested:** Forgetting a standing fix's noise changes no crossing, either before a leg is
  made (src/cutter.tests) or as it's kept (src/leg.tests). If the fix swings by 0.5 m or more,
  forgetting can leave out some of the legs that it would have made.
- **Only tested:** Noise is let through, and a jump that's made in many small steps isn't. The right
  fixes are taken for wild, a run does hop over them, and where a poor fix was changes nothing.
  Turns, reversals and the distance traveled are right.

### Sweeps
- **Proved:** A point is swept only if it's under the drum or screed on a step with no poor fix,
  going by the narrower of the step's two widths, and never on a hop. A leg crosses every point
  beside it that's under its first step past that point, unless a hop got past it first. Each such
  crossing is a new sweep, unless the rule in NOTES.md joins it to the same roller's last sweep, and
  that has been counted.
- **Only tested:** The travel and the gaps that this rule goes by are right, so that a jump neither
  adds a sweep nor costs one. Every leg near a cell is tried.

### Passes
- **Proved:** Given a point's sweeps, its count is exactly those that have both readings in range,
  come after the layer was last laid there and within its cooling time, and can't have been on
  another layer. One more such sweep on the top layer adds exactly one. No sweep is a pass on two
  layers.
- **Only tested:** The right cells are on the road, at the right distances along it. A spot that has
  been swept many times is counted quickly.

### Totals
- **Proved:** Given a grid, the compacted area is just the cells that have enough passes, and the
  three areas add up to the whole. The patches add up to the under-rolled area, before `min_area_m2`
  hides any.
- **Only tested:** `m2_by_passes` and the percentage are right, and each patch has the right cells.

### Deadlines and the work
- **Proved:** Given a point's sweeps up to `at` and a window, its state and deadline follow the
  rules above. The window is never over the cooling time. The deadline is never before the window's
  end, and is later only if the latest sweep read at least 10 °C over the minimum.
- **Proved:** If a point is open and nothing more is laid there, a sweep is a pass if both of its
  reports are in range and between `at` and the deadline, even in extra time. Given a grid, the open
  and lost patches add up to the under-rolled area.
- **Only tested:** The window is the one that was asked for, and neither it nor the extra time
  changes a count. A patch has its cells' state and deadlines. The lists' order and `best_percent`
  are right.

### Records
- **Proved:** No route changes a road, a layer's requirements or a finished section's totals, or
  finishes a section that overlaps a finished one of its layer. These proofs, and the one about
  saved reports, assume that the store's library works as it says. The same rules are also checked
  on every change to the data.
- **Only tested:** A section is saved with its own stretch's totals.

## What the main tests cover

These cover most of what's between the proofs.
- One straight sweep with a long stop counts once, at 1 to 100 reports a second and 0.5 to 3.5 m/s,
  with the default limits and 2 cm of normal noise on each axis. That's not checked for its outer
  10 cm, or the 0.5 m at each end.
- With that noise, each lap of a circle counts once, for radii of 3 to 12 m and drums of 0.8 to
  2.5 m. That's not checked for the drum's outer 15 cm, or near the run's ends.
- A standing roller whose fix wanders by 20 cm rolls nothing, among spells of poor and wild fixes.
- A short stretch is surveyed in 1 MB after 30,000 reports elsewhere, whatever the roller did there.
  The built server surveys 20 m after 50 days without a silence (test/month.stet).

These tests of jumps and bad fixes have no other noise. Most are in src/wild_fixes.tests.
- A roller that never comes back sweeps no spot twice, however its fix jumps. Each run of a quick
  zigzag counts once.
- Wild fixes on the way back take no sweep from the runs around them, whether they follow the
  roller, stick, scatter or wander, from 12 m to 10,000 km away. Those that wander leave its changes
  of lane in sight.
- Wild fixes add no sweep to one run, if the fix comes back under 0.5 m behind, or further than the
  roller could have gone.
- With up to every second fix poor or wild, a roller that goes back and forth at 0.1 to 3 m/s has
  one sweep for each good step over a spot. No pattern of poor fixes on a long way back costs the
  next run.
- A standing roller's fix may go away and back any number of times, without making a later jump
  backward a second pass.

In src/crew.tests, two pavers and two rollers work two layers at once. They have reversals, stops,
gaps, jumps, bad fixes, and changing widths and temperatures, and the asphalt cools. They move along
straight lines, and their good fixes are exact.
- They post their reports shuffled and repeated. After a power loss, the grid and the totals have to
  match a plain model, which is in src/workday.tests.
- At a random moment in their day, the work's patches and areas have to match the model's too.
  That's tried on mixes that cool too soon for all of the extra time, and on mixes that don't. The
  whole answer has to be that of a road that was never sent the later reports.
