# Notes

## Open questions
- **Is it acceptable that rule 15 stops where a standing roller's reports are those of a moving one?**
  That's so if its wild fixes outnumber the good ones and move on, or if one follows a poor fix within the
  top speed and doesn't jump straight back. Refusing those would cost a moving roller its work, against
  rule 14. The program believes the fixes that are in the majority, and README.md gives the limits.

## Rules that must always hold
1. One sweep over a spot is one pass, however often the roller reports and however long it stands. A
   jump adds none, and a jump out and back takes none from the sweeps around it.
2. A pass counts only if the asphalt was within its layer's temperature range.
3. Rolling one layer never counts toward another, as the machines' reports place and time them.
4. Nothing is paved or rolled across a long gap or an impossible jump in a machine's positions, or
   on a step that has a poor fix. Where a poor fix says that the roller was changes no answer.
5. An acknowledged report is never lost, and sending reports twice or out of order changes nothing.
6. Every paved spot that's short of passes is in exactly one patch, and is never called compacted.
7. A finished section's totals never change, and no part of a layer is in two finished sections.
8. No roller is sent where it can't help. A sweep over an open cell, within the temperature range and
   between `at` and its deadline, is a pass on that layer if nothing is laid there meanwhile.
9. Every paved cell that's short of passes at `at` is in exactly one of the work's patches, open or
   lost, so `open_m2` and `lost_m2` add up to `under_rolled_m2`.
10. A report dated after `at` changes nothing in the answer.
11. No cell's deadline is before the end of its window, and it's just that unless the cell's latest sweep
    read at least 10 °C over the layer's minimum.
12. Neither the window nor the extra time changes a count of passes.
13. Whether a stretch's survey fits in memory doesn't depend on how much a machine reported elsewhere.
14. Within README.md's limits, single fixes that are poor or that jump add no pass, and cost a moving
    roller only the steps that they spoil.
15. A roller that stands rolls nothing, however often its fix is poor, or jumps away and back.

## Other rules
The owner has decided these, and README.md gives the limits that follow from them.
- Machines send meters on the site's survey grid, and their clocks agree.
- Good fixes have about 2 cm of noise, and the 20 cm allowance for it stays.
- Racing back at over the top speed is a jump.
- Where an upper layer's paver didn't report, the layer below is still on top.
- A tandem roller makes one pass, a road has one width, and `cooling_minutes` stays.
- A foreman finishes a section, and later reports show only in the live coverage.
- A saved report is never changed or removed.
- Where wild fixes that are sent as good hide all of a roller's way back:
  - A fix that was stuck or scattered to one side, and comes back behind where it left but within the
    top speed, is on the roller's real path. The next run is a second pass, even if that invents one.
  - Wild fixes that carry straight on, or are stuck on the roller's way, are one run with a jump
    backward, even if that loses a second pass.
- A cell's window starts at the later of the paver's two reports around its last laying, and its
  deadline is when that ends. Finished sections make no difference to the work.
- A cell that's short of passes is `covered`, `cold`, `late` or `open`, whichever fits first. It's
  cold if the latest sweep that certainly followed its last laying had both readings under the
  minimum. Sweeps are timed by their later report, and if several tie, all must be cold. A step that
  rolls nothing says nothing about temperature, and a cell that last read too hot is open.
- If that same latest sweep, and any that tie with it, had both readings at least 10 °C over the minimum,
  the window is stretched to end 5 minutes after it, unless it already ends later. A reading over the
  maximum is hot enough. A cooler sweep takes the extra time away again, and a hot one can make a `late`
  cell `open`, but not a `covered` one.
- The extra time ends with the layer's `cooling_minutes`. So if `window_minutes` is missing, or is that
  or more, a hot sweep gives none.
- A cell that an upper layer's paver has crept over stays open until that paver has moved 0.5 m. Only
  later reports could tell it from a standing paver's wandering fix, so rule 10 comes before rule 8.

The rest are the program's own.
- A cell has the passes of its center. A patch's distances and offsets are those of its cells'
  centers, and cells are connected if they share a side. A patch is cut at the stretch's ends.
- A road is cut off square at its ends, except where another part of it runs past them. If its
  centerline's last point is its first, it's a ring, and has no ends.
- A machine has to move 0.5 m before it's taken to have set off, or 0.5 m back from its farthest
  point to have reversed, so the wandering fix of one that's standing sweeps nothing. A wrong fix
  that's further off than that, but within the top speed, can't be told from driving.
- A bad fix isn't a stop, so that 0.5 m is measured across it, within README.md's limits. The steps to
  and from it sweep nothing, but count as travel, and keep apart the sweeps before and after them.
- A turn of more than a right angle is a reversal. Crossing a spot again in the same direction is a
  new sweep only after more than a drum's width of travel, or else at least 10 s later with a move
  of over 0.5 m across a long gap.
- What a fix jumps or drifts is taken off that travel, so a jump doesn't make a second sweep. Jumps
  in a row count as a long gap if together they last longer than the road's longest gap. Those that
  bring the fix back to within 0.5 m of where the machine stood don't count toward that. That goes for
  the first ten places where it stands before it drives on.
- Between two crossings, jumps out and back cancel, if the roller could have driven from where the
  first one left to where the last one landed, and that's over 0.5 m. Otherwise they cost no more
  than one jump between those two places.
- If a fix jumps to a spot over a drum's width off the roller's way, stays within 20 cm of it, and
  jumps back to where the roller could have driven, the straight line that it hid counts as travel.
- Between two reports, the narrower width is swept, centered on the straight line between them.
  Both temperatures have to be in the range, which includes its ends. A gap or a speed that's
  exactly at the road's limit is allowed.
- To allow for noise, a machine may seem to get up to 20 cm ahead of the top speed, for less than a
  second. The two ends of a run between gaps or jumps get no such allowance, so a machine that's
  always too fast sweeps nothing. Noise can still cost coverage at very nearly the top speed.
- A pass goes to the layer that the pavers' reports put on top at its time. If a sweep may have been
  either before or after a paver, it counts toward neither layer.
- Where a layer is laid again, as in a repair or an overlap at a joint, its count starts over.
- Road that no paver reported is `unpaved`. It's in no patch, but it lowers `compacted_percent`,
  which is of the whole stretch, is rounded down, and is left out if the stretch has no cell.
- A batch is saved whole or refused whole. It's refused if a report is over 5 minutes in the future,
  names a layer that the road lacks, or differs from one that the machine sent for the same time.
- An accuracy is rounded up to a nanometer. Having none differs from having any, and `null` is
  refused.
- A section can be finished while it's short of passes, but not if none of it is paved. A reopened
  section can still be read by its id.
- An empty `at` or `window_minutes` is a bad value. With no `at`, the work leaves out reports that are
  dated in the future, while coverage, patches and grid count them.
