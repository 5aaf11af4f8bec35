# Reviews

## 2027-01-08, at 5f2f10e

All of this was tried on the built server. These went right:
- Noisy, shuffled and repeated reports, on straight and curved roads at real survey coordinates.
- 120 random days with two pavers, two rollers, gaps, and wild and poor fixes. Stretches added up to the
  whole road, the work's areas added up, and `at` matched a road that was never sent the later reports.
- The extra time at 89.999, 90 and 155 °C, and with a tie. Odd times and queries, and each role.
- Two foremen finishing one stretch at once, a retried section, paging past reopened sections, and a kill
  while four rollers posted, which lost none of 7,189 acknowledged reports.
- 100,000 m² with 424,000 reports, which took about 5 s and 400 MB. Six such surveys at once took 11 s and
  1.6 GB, and held up no machine.

### Bugs

Each has a new road from (0, 0) to (20, 0), 4 m wide, with the default limits. Layer 1 needs 2 passes at 80
to 150 °C, and is paved all over from 08:00:00 to 08:00:10. One roller, 2 m wide, reports 120 °C from
08:05:00, on y = 1 and with no accuracy unless the case says otherwise. Answers are `m2_by_passes`.

**1. An accuracy that flickers on the way back wipes out the whole of the next run.**
- Input: x = 0, 1, … 20, a second apart. Then back on y = -1 at 1 m/s, four reports a second: x = 19.75,
  19.5, … 0.25, with `accuracy_m` 0.06, 0.04, 0.06 and so on by turns. Then from 08:05:40, x = 0, 1, … 20
  again, a second apart.
- Right: [40, 0, 40]. The left half was rolled twice with good fixes. Each short spell of poor fixes is a
  jump, and jumps in a row that last over the longest gap are a long gap (NOTES.md). These last 20 s.
  README.md excuses only "one short spell". With *every* fix on the way back poor, the program gets it right.
- Seen: [40, 40]. The work still has all 80 m² open, and a section is finished at 0% where it should be 50%.
- The same happened on the same lane at 10 reports a second and 0.5 m/s, with every fifth fix poor, or a random
  half. At 1.5 m/s, a random half cost the second pass on 38 m² in one of two tries.

**2. Single wild fixes, a minute apart, let a later jump backward invent a pass.**
- Input: x = 0, 1, … 10, a second apart. The roller then stands at x = 10 for 400 more reports, a second
  apart, of which the 60th, 120th, 180th, 240th and 300th have y = 100. A second later come x = 5, 6, … 20.
- Right: [40, 40], as it is without the five wild fixes. It's one run, and a jump adds no pass (rule 1).
  There's no gap, the jumps aren't in a row, and the last wild fix was 100 s before the jump backward.
- Seen: [40, 30, 10], so 10 m² that were rolled once are called compacted.

**3. One bad fix in ten can cost a slow roller all of its work.**
- Input: x = 0, 0.05, … 20 at ten reports a second, which is 0.5 m/s. The 10th, 20th and so on have y = 100.
- Right: [48, 32], as it is at 1 m/s. Eight steps in ten are good, and README.md says that a fix that jumps
  away and comes back "costs only the steps that it spoils".
- Seen: [80], so nothing was rolled. It's the same if those reports are in place, with `accuracy_m` 0.06.
- NOTES.md's 0.5 m for setting off allows this, so the two pages disagree. The roller never stood, though.

### For the owner to decide

These follow from what README.md or NOTES.md says, but could hurt a user. Each was seen.
- **One wrong fix from a paver erases real passes.** A paver does 0.1 m/s and reports every 10 s. One fix is
  30 m back, which is within the top speed, so that road counts as laid again. Compacted area fell from 76 m²
  to 40. Pavers can't send an accuracy, and README.md warns only that bad fixes invent passes.
- **A paver that's silent while it waits for a truck leaves unpaved slivers.** README.md asks for that silence.
  With an 8 m screed and 2 cm of noise, six stops left 2.9 m² unpaved, and a fully rolled road at 99.39%. The
  slivers are in no patch, and no rolling mends them. A paver that kept reporting got 100%.
- **Bad fixes that are sent as good invent passes.** A standing roller whose fix swung by 0.6 m gave 1.2 m²
  20 passes, and one fix that was 3 m behind called 4 m² compacted after a single run.
- **A way back in one short spell of poor fixes costs the next run.** With a 5 s spell, 40 m² lost a pass.
- **A paver that's set to the wrong layer can't be corrected.** All 80 m² stayed `covered`, with no passes.
  And if an upper layer's paver doesn't report, its rolling goes to a layer that was laid 30 minutes before.
- **The extra time stops at `cooling_minutes`**, which is NOTES.md's open question. With 60 of those, asphalt
  that read 100 °C at 08:58 was `late` at 09:01. The ticket's words would keep it open until 09:03.
