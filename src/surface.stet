// Which cells make up a stretch of road, and how far along the road each one is.
import ./alignment { Alignment, Stretch }
import ./geometry { Bounds, Point, Segment }
import ./tiles { Tile }
import ./units { Millimeters, nearest_int }

// `distance` is that of the centerline's nearest point. `offset` is positive to its right.
pub data Location { distance: Millimeters, offset: Millimeters }

// A straight piece of the centerline, which begins `start` along the road.
data Piece { segment: Segment, start: F64 }

fn Piece.distance_to(self, point: Point) -> F64 { @segment.project(point).distance }

pub type RoadTile {
  pub readonly tile: Tile,
  pieces: List<Int> = [],  // The positions of those that may be the nearest to one of its cells.
  nearest: F64 = F64.infinity(),  // How far its center is from the nearest of them.
}

pub type Surface {
  pub readonly bounds: Bounds,
  pub readonly tiles: List<RoadTile>,  // By row, and then by column.
  pieces: List<Piece>,
  stretch: Stretch,
  width: Millimeters,
}

// The stretch has to be on the road.
pub fn Surface.new(alignment: Alignment, stretch: Stretch) -> Surface {
  pieces = pieces_of(alignment)
  reach = alignment.width / 2 + tiles.cell_size  // with room for rounding
  parts = pieces.filter_map(piece => piece.part_in(stretch))
  var bounds = parts[0].bounds()
  for part in parts { bounds = bounds.joined(part.bounds().widened(reach)) }

  var by_tile = Map<Tile, RoadTile>()
  for part in parts {
    for tile in tiles.near(part, reach, bounds) { by_tile[tile] = RoadTile { tile } }
  }

  // The pieces outside the stretch matter too, since a cell may be nearer to one of those.
  for at, piece in pieces {
    for tile in tiles.near(piece.segment, reach, bounds) {
      if edit by_tile.get(tile) is some(road_tile) { road_tile.consider(pieces, at) }
    }
  }

  road_tiles = by_tile.values().sorted_by(each => (each.tile.row, each.tile.column))
  Surface { bounds, tiles: road_tiles, pieces, stretch, width: alignment.width }
}

// A piece that's a whole diagonal further from the tile's center than another is can't be the
// nearest to any of its cells.
fn RoadTile.consider(edit self, all: [Piece], at: Int) {
  center = @tile.center()
  distance = all[at].distance_to(center)
  if distance < @nearest {
    @nearest = distance
    @pieces.retain(each => all[each].distance_to(center) <= distance + tiles.diagonal)
  }

  if distance <= @nearest + tiles.diagonal { @pieces.push(at) }
}

// Returns none if the point, which is in `tile`, is off the road or outside the stretch.
pub fn Surface.locate(self, tile: RoadTile, point: Point) -> Location? {
  at = try tile.pieces.min_by(each => @pieces[each].distance_to(point))
  piece = @pieces[at]
  projection = piece.segment.project(point)
  length = piece.segment.length()
  if at == 0 and projection.along < 0.0 { return none }
  if at == @pieces.size - 1 and projection.along >= length { return none }

  distance = nearest_int(piece.start + projection.along.clamp(0.0, length))
  offset = nearest_int(if projection.is_left { -projection.distance } else { projection.distance })
  if not (@stretch.has(distance) and -@width <= 2 * offset < @width) { return none }
  Location { distance, offset }
}

fn pieces_of(alignment: Alignment) -> List<Piece> {
  var pieces = List<Piece>(), start = F64(alignment.start)
  for i in 1..alignment.centerline.size {
    segment = Segment { from: alignment.centerline[i - 1], to: alignment.centerline[i] }
    pieces.push(Piece { segment, start })
    start += segment.length()
  }

  pieces
}

fn Piece.part_in(self, stretch: Stretch) -> Segment? {
  from = max(F64(stretch.from) - @start, 0.0)
  to = min(F64(stretch.to) - @start, @segment.length())
  if from > to { return none }
  Segment { from: @segment.point_at(from), to: @segment.point_at(to) }
}
