# Notes

## Open questions
SPEC.md is a brief, so these were decided without the owner.
- **What coordinates do the machines send?** Taken to be meters on the site's flat survey grid, for
  the middle of the drum or screed. Latitude and longitude have to be projected first.
- **Does a tandem roller make one pass or two?** One. A machine has one position and one drum.
- **What finishes a section, and what about reports that arrive later?** A foreman finishes it,
  which fixes its totals. Later reports show only in the live coverage, unless an inspector reopens
  the section and it's finished again.
- **Can a wrong report be taken back,** as when a paver was set to the wrong layer? Not today.
  Reports are the evidence, so none is ever changed or removed.
- **Does a road's width vary?** Taken to be constant. Work outside that width isn't measured, so a
  lay-by needs a road of its own.

## Rules that must always hold
1. One sweep over a spot is one pass, however often the roller reports and however long it stands.
2. A pass counts only if the asphalt was within its layer's temperature range.
3. Rolling one layer never counts toward another.
4. Nothing is paved or rolled across a long gap or an impossible jump in a machine's positions.
5. An acknowledged report is never lost, and sending reports twice or out of order changes nothing.
6. Every paved spot that's short of passes is in exactly one patch, and is never called compacted.
7. A finished section's totals never change, and no part of a layer is in two finished sections.
