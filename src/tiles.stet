// The grid's cells are 10 cm squares on the survey grid's axes. They're grouped into tiles of a
// square meter, so that each cell is only compared with what's near its tile.
import ./geometry { Bounds, Point, Segment }
import ./units { Millimeters }

pub const cell_size: Millimeters = 100
pub const cells_per_side = 10

const tile_size = cell_size * cells_per_side

// A tile's diagonal in millimeters, rounded up.
pub const diagonal = F64(tile_size) * 1.415

// Rows count north from the origin, and columns east.
pub data Cell { row: Int, column: Int }
pub data Tile { row: Int, column: Int }

pub fn square_meters(cells: Int) -> F64 { F64(cells * cell_size * cell_size) / 1e6 }

pub fn Cell.center(self) -> Point {
  Point { x: @column * cell_size + cell_size / 2, y: @row * cell_size + cell_size / 2 }
}

pub fn Tile.cell(self, row: Int, column: Int) -> Cell {
  Cell { row: @row * cells_per_side + row, column: @column * cells_per_side + column }
}

pub fn Tile.center(self) -> Point {
  Point { x: @column * tile_size + tile_size / 2, y: @row * tile_size + tile_size / 2 }
}

pub fn Tile.at(point: Point) -> Tile {
  Tile { row: point.y.floor_div(tile_size), column: point.x.floor_div(tile_size) }
}

// Returns each tile in `bounds` that has a point within `reach` of the segment, and a few that
// nearly do.
pub fn near(segment: Segment, reach: Millimeters, bounds: Bounds) -> List<Tile> {
  var found = List<Tile>()
  if segment.bounds().widened(reach).overlap(bounds) is some(shared) {
    add_near(edit found, segment, reach, Tile.at(shared.low), Tile.at(shared.high))
  }

  found
}

// This halves the block of tiles and skips the halves that are out of reach, so a long diagonal
// costs about its length, and not the area of its bounds.
// allow(deep-input): each call halves the block, whose sides are Ints.
fn add_near(edit found: List<Tile>, segment: Segment, reach: Millimeters, low: Tile, high: Tile) {
  require low.row <= high.row, low.column <= high.column
  decreases high.row - low.row + high.column - low.column

  corner = Point { x: low.column * tile_size, y: low.row * tile_size }
  center = Point {
    x: (low.column + high.column + 1) * tile_size / 2,
    y: (low.row + high.row + 1) * tile_size / 2,
  }

  if segment.project(center).distance > F64(reach) + corner.to(center).length() { return }

  if low == high {
    found.push(low)
  } else if high.row - low.row > high.column - low.column {
    row = (low.row + high.row).floor_div(2)
    add_near(edit found, segment, reach, low, Tile { ..high, row })
    add_near(edit found, segment, reach, Tile { ..low, row: row + 1 }, high)
  } else {
    column = (low.column + high.column).floor_div(2)
    add_near(edit found, segment, reach, low, Tile { ..high, column })
    add_near(edit found, segment, reach, Tile { ..low, column: column + 1 }, high)
  }
}
