// How much of a stretch is compacted.
import ./grid { Strip }

// These count cells. `by_passes[n]` is how many of the paved ones have n passes.
pub data Totals { unpaved: Int, under_rolled: Int, compacted: Int, by_passes: List<Int> }

pub fn Totals.new(strips: [Strip], required: Int) -> Totals {
  claim result.unpaved + result.under_rolled + result.compacted == strips.sum(strip => strip.cells)
  claim result.under_rolled == cells_short_of(strips, required)
  claim result.compacted
    == strips.sum(strip => if strip.passes is some(n) and n >= required { strip.cells } else { 0 })

  var totals = Totals { unpaved: 0, under_rolled: 0, compacted: 0, by_passes: [] }
  for strip in strips {
    if strip.passes is some(passes) {
      if passes < required {
        totals.under_rolled += strip.cells
      } else {
        totals.compacted += strip.cells
      }

      totals.by_passes.grow_to(passes + 1, 0)
      totals.by_passes[passes] += strip.cells
    } else {
      totals.unpaved += strip.cells
    }
  }

  totals
}

pub spec fn cells_short_of(strips: [Strip], required: Int) -> Int {
  strips.sum(strip => if strip.passes is some(n) and n < required { strip.cells } else { 0 })
}

pub fn Totals.paved(self) -> Int { @under_rolled + @compacted }

pub fn Totals.cells(self) -> Int { @unpaved + @paved() }
