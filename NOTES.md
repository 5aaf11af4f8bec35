# Notes

README.md explains the terms that are used here.

## Open questions
There are none.

## Rules that must always hold
1. One sweep over a spot is one pass, however often the roller reports and however long it stands.
   Within README.md's limits, fixes that are poor or that jump add no pass, however often they come, so
   a roller that stands rolls nothing. They cost a moving roller only the steps that they spoil, so a
   jump out and back takes no pass from the sweeps around it.
2. A pass counts only if the asphalt was within its layer's temperature range.
3. Rolling one layer never counts toward another, as the machines' reports place and time them.
4. Nothing is paved or rolled across a long gap or an impossible jump in a machine's positions, or
   on a step that has a poor fix. Where a poor fix says that the roller was changes no answer.
5. An acknowledged report is never lost, and sending reports twice or out of order changes nothing.
6. Every paved cell that's short of passes is in exactly one patch, and is never called compacted. In
   the work, that patch is open or lost, so `open_m2` and `lost_m2` add up to `under_rolled_m2`.
7. A finished section's totals never change, and no part of a layer is in two finished sections.
8. No roller is sent where it can't help. A sweep over an open cell, within the temperature range and
   between `at` and its deadline, is a pass on that layer if nothing is laid there meanwhile.
9. A report dated after `at` changes nothing in the answer. This comes before rule 8 where only later
   reports could tell a creeping paver from a standing one.
10. No cell's deadline is before the end of its window, and it's just that unless the cell's latest
    sweep read at least 10 °C over the layer's minimum.
11. Neither the window nor the extra time changes a count of passes.
12. Whether a stretch's survey fits in memory doesn't depend on how much a machine reported elsewhere.

## Other rules
These are the ones that neither SPEC.md nor README.md gives.

### Roads and cells
- A cell has the passes of its center. A patch's distances and offsets are those of its cells'
  centers, and a patch is cut at the stretch's ends.
- A road is cut off square at its ends, except where another part of it runs past them. A ring has no
  ends.

### Driving
- A machine has reversed once it's 0.5 m back from its farthest point, or has turned by more than a
  right angle.
- Exactly 0.5 m is far enough to set off or to reverse. But a fix that's exactly 0.5 m away after a gap
  or a jump is still at the same spot.
- Between two reports, the narrower width is swept, centered on the straight line between them. A gap
  or a speed that's exactly at the road's limit is allowed.
- To allow for noise, a machine may seem to get up to 20 cm ahead of the top speed, for less than a
  second. The two ends of a run get no such allowance, so a machine that's always too fast sweeps
  nothing. Noise can still cost coverage at very nearly the top speed.

### When a second sweep begins
- Crossing a spot again after a reversal is a new sweep. In the same direction, it's one only after more
  than a drum's width of travel, or else at least 10 s later with a move of over 0.5 m across a long gap.
- The steps to and from a bad fix that a run hops over count as travel, and keep apart the sweeps before
  and after them.
- What a fix jumps or drifts is taken off that travel, so a jump doesn't make a second sweep. Jumps
  in a row count as a long gap if together they last longer than the road's longest gap. Those that
  bring the fix back to within 0.5 m of where the machine stood don't count toward that. That goes for
  the first ten places where it stands before it drives on.
- Between two crossings, jumps out and back cancel, if the roller could have driven from where the
  first one left to where the last one landed, and that's over 0.5 m. Otherwise they cost no more
  than one jump between those two places.
- If a fix jumps to a spot over a drum's width off the roller's way, stays within 20 cm of it, and
  jumps back to where the roller could have driven, the straight line that it hid counts as travel.
- Wild fixes that are stuck or scattered to one side may hide all of a roller's way back. If the fix
  comes back behind where it left, but within the top speed, that's the roller's real path. The owner
  has decided that the next run is a second pass, even if that invents one.

### Passes and the work
- Both of a step's temperatures have to be in the range, which includes its ends.
- A pass goes to the layer that the pavers' reports put on top at its time. If a sweep may have been
  either before or after a paver, it counts toward neither layer.
- Where a layer is laid again, as in a repair or an overlap at a joint, its count starts over.
- Road that no paver reported is in no patch, but it lowers `compacted_percent`. That's of the whole
  stretch, is rounded down, and is left out if the stretch has no cell.
- Finished sections make no difference to the work.

### Requests
- A batch is saved whole or refused whole. It's refused if a report is over 5 minutes in the future,
  names a layer that the road lacks, or differs from one that the machine sent for the same time.
- An accuracy is rounded up to a nanometer. Having none differs from having any, and `null` is
  refused.
- A section can be finished while it's short of passes, but not if none of it is paved. A reopened
  section can still be read by its id.
- An empty `from_m` or `to_m` is the road's own end, but any other option that's empty is a bad value,
  as is one that's sent twice. A bad value is reported before an unknown option, and that before a bad
  stretch or a missing road or layer.
- With no `at`, the work leaves out reports that are dated in the future, while coverage, patches and
  grid count them.
