// Gathers the cells that need more rolling into connected patches.
import graph { UnionFind }
import ./grid { Extent, Strip, has_outlooks }
import ./outlook { Outlook }
import ./tiles { Cell }
import ./totals { cells_short_of }

// `worst` is one of the cells that have the fewest passes.
pub data Patch {
  cells: Int,
  extent: Extent,
  fewest_passes: Int,
  worst: Cell,
  outlook: Outlook? = none,
}

// Cells are connected if they share a side and a condition. The strips are in the order that
// `grid.survey` gives, and the patches are in order along the road.
pub fn find(strips: [Strip], required: Int) -> List<Patch> {
  claim result.sum(patch => patch.cells) == cells_short_of(strips, required)
  claim every patch in result { patch.fewest_passes < required }
  claim if has_outlooks(strips, required) {
    every patch in result { patch.outlook is not none }
  }

  var groups = connect(strips, required), by_group = Map<Size, Patch>()
  for at, strip in strips {
    invariant by_group.values().sum(each => each.cells) == cells_short_of(strips[..at], required)
    invariant every _, each in by_group { each.fewest_passes < required }
    invariant if has_outlooks(strips, required) {
      every _, each in by_group { each.outlook is not none }
    }

    patch = Patch.from_strip(strip, required) else continue
    group = groups.find(at)
    by_group[group] = if by_group.get(group) is some(rest) { rest.joined(patch) } else { patch }
  }

  by_group.values().sorted_by(patch => (patch.extent.from, patch.extent.left))
}

// Returns none unless the strip is paved and short of passes.
fn Patch.from_strip(strip: Strip, required: Int) -> Patch? {
  passes = try strip.passes
  if passes >= required { return none }
  Patch {
    cells: strip.cells,
    extent: strip.extent,
    fewest_passes: passes,
    worst: strip.first,
    outlook: strip.outlook,
  }
}

fn Patch.joined(self, other: Patch) -> Patch {
  worse = if other.fewest_passes < @fewest_passes { other } else { self }
  Patch {
    ..worse,
    cells: @cells + other.cells,
    extent: @extent.joined(other.extent),
    outlook: outlook.joined(@outlook, other.outlook),
  }
}

// Groups the positions of the strips that are short of passes, alike and touching.
fn connect(strips: [Strip], required: Int) -> UnionFind {
  is_short = strips.map(strip => Patch.from_strip(strip, required) is not none)
  var groups = UnionFind()
  for at, strip in strips {
    if not is_short[at] { continue }

    Cell { row, column } = strip.first
    if at > 0 and is_short[at - 1] and end_of(strips[at - 1]) == (row, column) {
      if are_alike(strips[at - 1], strip) { _ = groups.union(at - 1, at) }
    }

    first_below = strips.partition_point(other => end_of(other) <= (row - 1, column))
    for below in first_below..at {
      if start_of(strips[below]) >= (row - 1, strip.end_column()) { break }
      if is_short[below] and are_alike(strips[below], strip) { _ = groups.union(below, at) }
    }
  }

  groups
}

fn are_alike(one: Strip, other: Strip) -> Bool {
  one.outlook?.condition == other.outlook?.condition
}

fn start_of(strip: Strip) -> (Int, Int) { (strip.first.row, strip.first.column) }

fn end_of(strip: Strip) -> (Int, Int) { (strip.first.row, strip.end_column()) }
