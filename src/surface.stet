// Which cells make up a stretch of road, and how far along the road each one is.
import ./alignment { Alignment, Stretch }
import ./geometry { Bounds, Point, Segment }
import ./tiles { Tile }
import ./units { Millimeters, nearest_int }

// `distance` is that of the centerline's nearest point. `offset` is positive to its right.
pub data Location { distance: Millimeters, offset: Millimeters }

// A straight piece of the centerline, which begins `start` along the road.
data Piece { segment: Segment, start: F64 }

// `pieces` has the positions of those that are near enough to matter here.
pub type RoadTile { pub readonly tile: Tile, pieces: List<Int> }

pub type Surface {
  pub readonly bounds: Bounds,
  pub readonly tiles: List<RoadTile>,  // By row, and then by column.
  pieces: List<Piece>,
  stretch: Stretch,
  width: Millimeters,
}

// The stretch has to be on the road.
pub fn Surface.new(alignment: Alignment, stretch: Stretch) -> Surface {
  pieces = pieces_of(alignment)
  reach = alignment.width / 2 + tiles.cell_size  // with room for rounding
  parts = pieces.filter_map(piece => piece.part_in(stretch))
  var bounds = parts[0].bounds()
  for part in parts { bounds = bounds.joined(part.bounds().widened(reach)) }

  var nearby = Map<Tile, List<Int>>()
  for part in parts {
    for tile in tiles.near(part, reach, bounds) { nearby[tile] = [] }
  }

  // The pieces outside the stretch matter too, since a cell may be nearer to one of those.
  for at, piece in pieces {
    for tile in tiles.near(piece.segment, reach, bounds) {
      if edit nearby.get(tile) is some(found) { found.push(at) }
    }
  }

  var road_tiles = nearby.map((tile, found) => RoadTile { tile, pieces: found })
  road_tiles.sort_by(each => (each.tile.row, each.tile.column))
  Surface { bounds, tiles: road_tiles, pieces, stretch, width: alignment.width }
}

// Returns none if the point, which is in `tile`, is off the road or outside the stretch.
pub fn Surface.locate(self, tile: RoadTile, point: Point) -> Location? {
  at = try tile.pieces.min_by(each => @pieces[each].segment.project(point).distance)
  piece = @pieces[at]
  projection = piece.segment.project(point)
  length = piece.segment.length()
  if at == 0 and projection.along < 0.0 { return none }
  if at == @pieces.size - 1 and projection.along >= length { return none }

  distance = nearest_int(piece.start + projection.along.clamp(0.0, length))
  offset = nearest_int(if projection.is_left { -projection.distance } else { projection.distance })
  if not (@stretch.has(distance) and -@width <= 2 * offset < @width) { return none }
  Location { distance, offset }
}

fn pieces_of(alignment: Alignment) -> List<Piece> {
  var pieces = List<Piece>(), start = F64(alignment.start)
  for i in 1..alignment.centerline.size {
    segment = Segment { from: alignment.centerline[i - 1], to: alignment.centerline[i] }
    pieces.push(Piece { segment, start })
    start += segment.length()
  }

  pieces
}

fn Piece.part_in(self, stretch: Stretch) -> Segment? {
  from = max(F64(stretch.from) - @start, 0.0)
  to = min(F64(stretch.to) - @start, @segment.length())
  if from > to { return none }
  Segment { from: @segment.point_at(from), to: @segment.point_at(to) }
}
