// Which cells make up a stretch of road, and how far along the road each one is.
import ./alignment { Alignment, Stretch }
import ./geometry { Bounds, Point, Segment }
import ./tiles { Tile }
import ./units { Millimeters, nearest_int }

// `distance` is that of the centerline's nearest point, leaving out an end that the cell is past.
// `offset` is positive to its right.
pub data Location { distance: Millimeters, offset: Millimeters }

// A straight piece of the centerline, which begins `start` along the road. Only the first has no
// `previous`, unless the road is a ring.
data Piece { segment: Segment, start: F64, previous: Segment? }

fn Piece.distance_to(self, point: Point) -> F64 { @segment.project(point).distance }

// Returns whether the point is level with the piece, or outside the bend that it begins with.
fn Piece.faces(self, point: Point) -> Bool {
  along = @segment.project(point).along
  if along >= 0.0 { return along < @segment.length() }
  @previous is some(previous) and previous.project(point).along >= previous.length()
}

// The piece faces the point. Outside a sharp bend, the two pieces may have it on different sides.
fn Piece.has_on_left(self, point: Point) -> Bool {
  projection = @segment.project(point)
  if projection.along < 0.0
      and @previous is some(previous)
      and previous.project(point).is_left != projection.is_left {
    turns_left = previous.project(@segment.to).is_left
    return not turns_left
  }

  projection.is_left
}

pub type RoadTile {
  pub readonly tile: Tile,
  is_near_an_end: Bool,
  pieces: List<Int> = [],  // The positions of those that may be the nearest to one of its cells.
  nearest: F64 = F64.infinity(),  // How far its center is from the nearest of them.
}

pub type Surface {
  pub readonly bounds: Bounds,
  pub readonly tiles: List<RoadTile>,  // By row, and then by column.
  pieces: List<Piece>,
  stretch: Stretch,
  width: Millimeters,
}

// The stretch has to be on the road.
pub fn Surface.new(alignment: Alignment, stretch: Stretch) -> Surface {
  pieces = pieces_of(alignment)
  reach = alignment.width / 2 + tiles.cell_size  // with room for rounding
  parts = pieces.filter_map(piece => piece.part_in(stretch))
  var bounds = parts[0].bounds()
  for part in parts { bounds = bounds.joined(part.bounds().widened(reach)) }

  ends = [pieces[0].segment.from, pieces[pieces.size - 1].segment.to]
  var by_tile = Map<Tile, RoadTile>()
  for part in parts {
    for tile in tiles.near(part, reach, bounds) {
      is_near_an_end =
        ends.any(end => end.to(tile.center()).length() <= F64(reach) + tiles.diagonal)
      by_tile[tile] = RoadTile { tile, is_near_an_end }
    }
  }

  // The pieces outside the stretch matter too, since a cell may be nearer to one of those.
  for at, piece in pieces {
    for tile in tiles.near(piece.segment, reach, bounds) {
      if edit by_tile.get(tile) is some(road_tile) { road_tile.consider(pieces, at) }
    }
  }

  road_tiles = by_tile.values().sorted_by(each => (each.tile.row, each.tile.column))
  Surface { bounds, tiles: road_tiles, pieces, stretch, width: alignment.width }
}

// A piece that's a whole diagonal further from the tile's center than another is can't be the
// nearest to any of its cells. But past an end of the road, the nearest piece doesn't face a cell,
// and a further one may.
fn RoadTile.consider(edit self, all: [Piece], at: Int) {
  if @is_near_an_end { return @pieces.push(at) }

  center = @tile.center()
  distance = all[at].distance_to(center)
  if distance < @nearest {
    @nearest = distance
    @pieces.retain(each => all[each].distance_to(center) <= distance + tiles.diagonal)
  }

  if distance <= @nearest + tiles.diagonal { @pieces.push(at) }
}

// Returns none if the point, which is in `tile`, is off the road or outside the stretch.
pub fn Surface.locate(self, tile: RoadTile, point: Point) -> Location? {
  at = try tile.pieces.min_by(each => {
    if @pieces[each].faces(point) { @pieces[each].distance_to(point) } else { F64.infinity() }
  })

  piece = @pieces[at]
  if not piece.faces(point) { return none }

  projection = piece.segment.project(point)
  distance = nearest_int(piece.start + max(projection.along, 0.0))
  offset = nearest_int(projection.distance) * if piece.has_on_left(point) { -1 } else { 1 }
  if not (@stretch.has(distance) and -@width <= 2 * offset < @width) { return none }
  Location { distance, offset }
}

fn pieces_of(alignment: Alignment) -> List<Piece> {
  points = alignment.centerline
  last = Segment { from: points[points.size - 2], to: points[points.size - 1] }
  var pieces = List<Piece>(), start = F64(alignment.start)
  var previous: Segment? = if last.to == points[0] { last } else { none }
  for i in 1..points.size {
    segment = Segment { from: points[i - 1], to: points[i] }
    pieces.push(Piece { segment, start, previous })
    start += segment.length()
    previous = segment
  }

  pieces
}

fn Piece.part_in(self, stretch: Stretch) -> Segment? {
  from = max(F64(stretch.from) - @start, 0.0)
  to = min(F64(stretch.to) - @start, @segment.length())
  if from > to { return none }
  Segment { from: @segment.point_at(from), to: @segment.point_at(to) }
}
