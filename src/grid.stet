// Sweeps the machines' legs over a stretch of road, and counts each cell's passes on one layer.
import ./geometry { Point }
import ./layer { Layer, LayerNumber }
import ./leg { Leg }
import ./outlook { Outlook, Timing }
import ./passes
import ./surface { Location, RoadTile, Surface }
import ./sweeps { sweeps_over }
import ./tiles { Cell, Tile, cells_per_side }
import ./units { Millimeters }

// Neighboring cells that have the same count and condition, from `first` eastward. `passes` is none
// where the layer wasn't laid.
pub data Strip { first: Cell, cells: Size, passes: Int?, extent: Extent, outlook: Outlook? = none }

// The least and greatest distances and offsets of some cells' centers.
pub data Extent { from: Millimeters, to: Millimeters, left: Millimeters, right: Millimeters }

fn Extent.at(location: Location) -> Extent {
  Location { distance, offset } = location
  Extent { from: distance, to: distance, left: offset, right: offset }
}

pub fn Extent.joined(self, other: Extent) -> Extent {
  Extent {
    from: min(@from, other.from),
    to: max(@to, other.to),
    left: min(@left, other.left),
    right: max(@right, other.right),
  }
}

// The column just east of the strip.
pub fn Strip.end_column(self) -> Int { @first.column + @cells }

pub fn Strip.next_cell(self) -> Cell { Cell { row: @first.row, column: @end_column() } }

// Returns each of the surface's cells once, by row and then by column. A cell has the count of its
// center. With a `timing`, those that are short of passes have its outlook too.
pub fn survey(
  surface: Surface,
  legs: [Leg],
  number: LayerNumber,
  layer: Layer,
  timing: Timing? = none,
) -> List<Strip> {
  claim if timing is not none { has_outlooks(result, layer.required_passes) }

  legs_by_tile = legs_near_tiles(surface, legs)
  var strips = List<Strip>()
  for band in surface.tiles.chunks_by(each => each.tile.row) {
    for row in 0..cells_per_side {
      for road_tile in band {
        var nearby = List<read Leg>()
        for at in legs_by_tile[road_tile.tile] { nearby.push(legs[at]) }

        for column in 0..cells_per_side {
          cell = road_tile.tile.cell(row, column)
          location = surface.locate(road_tile, cell.center()) else continue
          sweeps = sweeps_over(cell.center(), nearby)
          count = passes.count(sweeps, number, layer)
          is_short = count is some(made) and made < layer.required_passes
          ahead = if is_short and timing is some(asked) {
            outlook.of_point(sweeps, number, layer, asked)
          } else {
            none
          }

          add_cell(edit strips, cell, count, location, ahead)
        }
      }
    }
  }

  strips
}

// Each strip that's short of passes has an outlook.
pub spec fn has_outlooks(strips: [Strip], required: Int) -> Bool {
  every strip in strips {
    if strip.passes is some(made) and made < required { strip.outlook is not none }
  }
}

// For each of the surface's tiles, the positions of the legs that may reach it, in order.
fn legs_near_tiles(surface: Surface, legs: [Leg]) -> Map<Tile, List<Int>> {
  var found = Map.of(surface.tiles, each => (each.tile, List<Int>()))
  for at, leg in legs {
    for tile in tiles.near(leg.axis(), leg.reach(), surface.bounds) {
      if edit found.get(tile) is some(nearby) { nearby.push(at) }
    }
  }

  found
}

fn add_cell(
  edit strips: List<Strip>,
  cell: Cell,
  count: Int?,
  location: Location,
  ahead: Outlook?,
) {
  extent = Extent.at(location)
  if edit strips.last() is some(last)
      and last.passes == count
      and last.outlook?.condition == ahead?.condition
      and cell == last.next_cell() {
    last.cells += 1
    last.extent = last.extent.joined(extent)
    last.outlook = outlook.joined(last.outlook, ahead)
    return
  }

  strips.push(Strip { first: cell, cells: 1, passes: count, extent, outlook: ahead })
}
