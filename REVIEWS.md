# Reviews

## 2027-01-08, at 5f2f10e

All of this was tried on the built server. These went right:
- Noisy, shuffled and repeated reports, on straight and curved roads at real survey coordinates.
- 120 random days with two pavers, two rollers, gaps, and wild and poor fixes. Stretches added up to the
  whole road, the work's areas added up, and `at` matched a road that was never sent the later reports.
- The extra time at 89.999, 90 and 155 °C, and with a tie. Odd times and queries, and each role.
- Two foremen finishing one stretch at once, a retried section, paging past reopened sections, and a kill
  while four rollers posted, which lost none of 7,189 acknowledged reports.
- 100,000 m² with 424,000 reports, which took about 5 s and 400 MB. Six such surveys at once took 11 s and
  1.6 GB, and held up no machine.

### Bugs

Each has a new road from (0, 0) to (20, 0), 4 m wide, with the default limits. Layer 1 needs 2 passes at 80
to 150 °C, and is paved all over from 08:00:00 to 08:00:10. One roller, 2 m wide, reports 120 °C from
08:05:00, on y = 1 and with no accuracy unless the case says otherwise. Answers are `m2_by_passes`.

**1. An accuracy that flickers on the way back wipes out the whole of the next run.**
- Input: x = 0, 1, … 20, a second apart. Then back on y = -1 at 1 m/s, four reports a second: x = 19.75,
  19.5, … 0.25, with `accuracy_m` 0.06, 0.04, 0.06 and so on by turns. Then from 08:05:40, x = 0, 1, … 20
  again, a second apart.
- Right: [40, 0, 40]. The left half was rolled twice with good fixes. Each short spell of poor fixes is a
  jump, and jumps in a row that last over the longest gap are a long gap (NOTES.md). These last 20 s.
  README.md excuses only "one short spell". With *every* fix on the way back poor, the program gets it right.
- Seen: [40, 40]. The work still has all 80 m² open, and a section is finished at 0% where it should be 50%.
- The same happened on the same lane at 10 reports a second and 0.5 m/s, with every fifth fix poor, or a random
  half. At 1.5 m/s, a random half cost the second pass on 38 m² in one of two tries.

**2. Single wild fixes, a minute apart, let a later jump backward invent a pass.**
- Input: x = 0, 1, … 10, a second apart. The roller then stands at x = 10 for 400 more reports, a second
  apart, of which the 60th, 120th, 180th, 240th and 300th have y = 100. A second later come x = 5, 6, … 20.
- Right: [40, 40], as it is without the five wild fixes. It's one run, and a jump adds no pass (rule 1).
  There's no gap, the jumps aren't in a row, and the last wild fix was 100 s before the jump backward.
- Seen: [40, 30, 10], so 10 m² that were rolled once are called compacted.

**3. One bad fix in ten can cost a slow roller all of its work.**
- Input: x = 0, 0.05, … 20 at ten reports a second, which is 0.5 m/s. The 10th, 20th and so on have y = 100.
- Right: [48, 32], as it is at 1 m/s. Eight steps in ten are good, and README.md says that a fix that jumps
  away and comes back "costs only the steps that it spoils".
- Seen: [80], so nothing was rolled. It's the same if those reports are in place, with `accuracy_m` 0.06.
- NOTES.md's 0.5 m for setting off allows this, so the two pages disagree. The roller never stood, though.

### For the owner to decide

These follow from what README.md or NOTES.md says, but could hurt a user. Each was seen.
- **One wrong fix from a paver erases real passes.** A paver does 0.1 m/s and reports every 10 s. One fix is
  30 m back, which is within the top speed, so that road counts as laid again. Compacted area fell from 76 m²
  to 40. Pavers can't send an accuracy, and README.md warns only that bad fixes invent passes.
- **A paver that's silent while it waits for a truck leaves unpaved slivers.** README.md asks for that silence.
  With an 8 m screed and 2 cm of noise, six stops left 2.9 m² unpaved, and a fully rolled road at 99.39%. The
  slivers are in no patch, and no rolling mends them. A paver that kept reporting got 100%.
- **Bad fixes that are sent as good invent passes.** A standing roller whose fix swung by 0.6 m gave 1.2 m²
  20 passes, and one fix that was 3 m behind called 4 m² compacted after a single run.
- **A way back in one short spell of poor fixes costs the next run.** With a 5 s spell, 40 m² lost a pass.
- **A paver that's set to the wrong layer can't be corrected.** All 80 m² stayed `covered`, with no passes.
  And if an upper layer's paver doesn't report, its rolling goes to a layer that was laid 30 minutes before.
- **The extra time stops at `cooling_minutes`**, which is NOTES.md's open question. With 60 of those, asphalt
  that read 100 °C at 08:58 was `late` at 09:01. The ticket's words would keep it open until 09:03.

## 2027-01-08, at 43c60aa

This looked where the review above didn't, mostly with good fixes, and didn't try its bugs again. All of it was
on the built server. These went right:
- 60 random roads with sharp bends, hairpins, crossings and rings, out to the largest coordinates. Their cells
  matched a brute-force model to within 2 mm, their patches matched a flood fill, and stretches shared no cell.
- 40 rollers that sped up, stopped and changed lanes, at 0.5 to 20 reports a second, with and without noise. Every
  cell over 12 cm from a drum's edge had its true count. Noisy screeds of 4 to 16 m left no holes
  over 30 cm from theirs.
- Reports from the years 0, 1, 1969 and 1980, a leap second, `at` in 9999, and unknown fields in a report.
- A 10,000-point road, a batch spread over 10,000 minutes, 360,000 reports in shuffled batches, the grid of a
  39 km road (9 s), and paging through 254 roads.
- Data from the build at 1dec256, before accuracies. Five data files cut short in turn, which either lost nothing
  or stopped the start. A second server on the same folder, and two rollers that used one `Idempotency-Key`.

### Bugs

**1. After a month of a roller that never stops reporting, no stretch that it went near can be surveyed.**
- Input: a road from (0, 0) to (8000, 0), 4 m wide, with the default limits. Layer 1 needs 2 passes at 80 to
  150 °C, and its first 20 m are paved from 08:00:00 to 08:00:10. From 08:05:00 one roller, 2 m wide on y = 1 at
  120 °C, reports once a second for 33 days, which is 2,851,200 reports. It works 200 m of new road for 10 hours a
  day at 1 m/s, and then parks with its tracker on. At second `s` of day `d`, both from 0, x is `200 * d` plus:
  - `abs((s + 200) % 400 - 200)` while `s` < 36,000,
  - then 0 while `s` < 86,200,
  - and then `s - 86200`.

  Ask for layer 1's `coverage?to_m=20`.
- Right: 200, with 40 m² compacted, as it is after 32 days. Only about 54,000 reports were made on that stretch, all
  on the first day. README.md says that a survey "keeps the reports that were made on its stretch", and gets 507
  only "if those don't fit in 1 GB". If the tracker is silent for two minutes each night, the answer is right.
- Seen: 507 `over_memory`, "ask for less at a time". Asking for less doesn't help: `to_m=1` gets 507 from coverage,
  patches, grid and work, as does the work for a meter that's 5 km along. Finishing the 20 m gets 500 `unsure`, and
  saves no section. It was the same after 50 days. Reports can't be removed, so only an early `at` still gets an
  answer, and a section can't take one.

### For the owner to decide

Each was seen, and none breaks a written rule. A road is 4 m wide unless the case says otherwise.
- **A tiny kink at the end of a centerline adds road that nobody will pave.** With (0, 0), (20, 0), (20, 0.002), a
  fully rolled road had 3.16 m² unpaved and stood at 96.2%. With a last point of (19.998, 0), it stood at 92.67%.
  A drawing's doubled end point could do that. Only an exact repeat is refused, and a road can't be changed.
- **A misspelled option is ignored.** `work?window=20` answered for 240 minutes, so a foreman who doesn't check the
  answer's `window_minutes` gets deadlines that are hours late. A misspelled field in a report is refused.
- **Two rollers that are given one name lose their passes, with no warning.** README.md asks for a name each, but
  the server starts with `ROLLER_TOKENS=r:…,r:…`. Two runs in opposite directions got 204, and rolled 4 m² of 80.
- **A patch across a ring's start isn't located by its distances.** On a 125.6 m ring, one that was under 2 m long
  ran from 0 to 125.642. Only `worst_spot` says where it is.
- **Some surveys are slow for their size.** 20 m of road took 21 s once a roller had parked on it for 55 hours, with
  a fix that wandered by about a meter and had no accuracy. An empty road of 200 by 50 m, with a centerline point
  every 2 cm, took 27 s.
